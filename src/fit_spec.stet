// The terms of the claims about lining up. None of them calls the code that it judges.
part of fit

// In millionths. Multiplying by a complex number turns and scales, and never mirrors.
spec data Complex { re: Int, im: Int }

spec fn step(from: Point, to: Point) -> Complex {
  Complex { re: to.x.units - from.x.units, im: to.y.units - from.y.units }
}

spec fn span(landmarks: Landmarks) -> Complex { step(landmarks.first, landmarks.second) }

spec fn Complex.times(self, other: Complex) -> Complex {
  Complex { re: @re * other.re - @im * other.im, im: @re * other.im + @im * other.re }
}

spec fn Complex.minus(self, other: Complex) -> Complex {
  Complex { re: @re - other.re, im: @im - other.im }
}

spec fn Complex.conjugate(self) -> Complex { Complex { re: @re, im: -@im } }

// The exact place of `from` in the recording is
//   recording.first + (from - drawing.first) * span(recording) / span(drawing).
// This is the way from there to `to`, multiplied by span(drawing) so that it's whole.
spec fn miss(fit: Fit, from: Point, to: Point) -> Complex {
  step(fit.recording.first, to)
    .times(span(fit.drawing))
    .minus(step(fit.drawing.first, from).times(span(fit.recording)))
}

// The two turn and scale by the same factor, and agree exactly on where one point goes.
pub spec fn are_identical(a: Fit, b: Fit) -> Bool {
  span(a.recording).times(span(b.drawing)) == span(b.recording).times(span(a.drawing))
    and miss(a, b.drawing.first, b.recording.first) == Complex { re: 0, im: 0 }
}

// On each axis, `to` is within half a millionth of the exact place of `from`. A tie goes up.
pub spec fn is_nearest(fit: Fit, from: Point, to: Point) -> Bool {
  back = span(fit.drawing).conjugate()
  (error, whole) = (miss(fit, from, to).times(back), span(fit.drawing).times(back).re)
  -whole < 2 * error.re <= whole and -whole < 2 * error.im <= whole
}

// The points that make a shape, in order.
pub spec fn points_of(shape: Shape) -> [Point] {
  match shape {
    :polygon(polygon) => polygon.corners
    :circle(circle) => [circle.center, circle.rim]
    :ring(ring) => [ring.center, ring.rim, ring.other_rim]
  }
}

pub spec fn are_one_kind(a: Shape, b: Shape) -> Bool {
  (a, b) is (:polygon(_), :polygon(_)) | (:circle(_), :circle(_)) | (:ring(_), :ring(_))
}
