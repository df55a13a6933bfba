// The algebra behind the claims about lining up.
part of fit

// A factor that isn't 0 can be canceled.
proof fn cancels(a: Complex, b: Complex, factor: Complex) {
  require factor.re != 0 or factor.im != 0
  claim if a.times(factor) == b.times(factor) { a == b }
}

// The code rounds the exact place of `from`, which is (x, y) / whole from the first landmark.
proof fn nearest_by_fractions(fit: Fit, from: Point, to: Point) {
  claim {
    (drawn, moved) = (span(fit.drawing), step(fit.recording.first, to))
    whole = drawn.re * drawn.re + drawn.im * drawn.im
    exact = step(fit.drawing.first, from).times(drawn.conjugate()).times(span(fit.recording))
    is_nearest(fit, from, to)
      == (rounds_to(exact.re, whole, moved.re) and rounds_to(exact.im, whole, moved.im))
  }
}

spec fn rounds_to(numerator: Int, denominator: Int, rounded: Int) -> Bool {
  opaque
  -denominator < 2 * (rounded * denominator - numerator) <= denominator
}
