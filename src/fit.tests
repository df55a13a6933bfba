import ./fixtures { at }

type Small = Int where -50 <= it <= 50

const drawing = Landmarks { first: at(10, 10), second: at(20, 10) }

fn fit_to(first: Point, second: Point) -> Fit {
  Fit { drawing, recording: Landmarks { first, second } }
}

test "a point follows a shift, a turn and a scale, and is never mirrored" {
  expect fit_to(at(15, 7), at(25, 7)).point(at(12, 13)) == at(17, 10)
  expect fit_to(at(0, 0), at(0, 10)).point(at(12, 13)) == at(-3, 2)
  expect fit_to(at(0, 0), at(-30, 0)).point(at(12, 13)) == at(-6, -9)
}

test "a point is rounded to the nearest millionth" {
  third = fit_to(at(0, 0), at(30, 0)).reversed()
  expect third.point(at(1, -2)) == Point { x: 10.333333, y: 9.333333 }
  expect third.point(at(2, -1)) == Point { x: 10.666667, y: 9.666667 }
}

test "a zone holds the same places after the camera has moved" (x: Small, y: Small, dx: Small) {
  // This turns by the angle of a 3-4-5 triangle, and scales by 5.
  moved = [at(10, 10), at(20, 10), at(x, y)].map(point => {
    (px, py) = (point.x.to_int(:down), point.y.to_int(:down))
    at(3 * px - 4 * py + dx, 4 * px + 3 * py - 9)
  })

  shape = each(
    Shape.box(at(-20, -5), at(30, 25)),
    :circle(Circle { center: at(1, 2), rim: at(31, 2) }),
    :ring(Ring { center: at(1, 2), rim: at(9, 2), other_rim: at(1, 42) }),
  )
  fit = fit_to(moved[0], moved[1])
  placed = fit.shape(shape) else panic("it's in range")
  expect placed.contains(moved[2]) == shape.contains(at(x, y))
  expect fit.reversed().shape(placed) == shape
}

test "fits are the same only if they agree exactly, by whatever landmarks" (x: Small, y: Small) {
  fit = fit_to(at(150, 40), at(228, 54))
  drawn = Landmarks.between(at(x, y), at(3, -7)) else return
  other = Fit { drawing: drawn, recording: fit.landmarks(drawn) else panic("it's in range") }
  expect fit.is_same_as(other) and other.is_same_as(fit)

  (first, second) = (other.recording.first, other.recording.second)
  recording = each(
    Landmarks { first: Point { ..first, x: first.x + 0.000001 }, second },
    Landmarks { first, second: Point { ..second, y: second.y - 0.000001 } },
    Landmarks { first: second, second: first },
  )
  nudged = Fit { ..other, recording }
  expect not fit.is_same_as(nudged) and not nudged.is_same_as(fit)
}

test "a shape that would land out of range has no place" {
  expect fit_to(at(0, 0), at(900_000, 0)).shape(Shape.box(at(0, 0), at(50, 50))) is none
}

test "the farthest points don't overflow" {
  (low, high) = (at(-1_000_000, -1_000_000), at(1_000_000, 1_000_000))
  fit = Fit {
    drawing: Landmarks { first: low, second: high },
    recording: Landmarks { first: high, second: low },
  }

  expect fit.point(high) == low
    and fit.point(at(1_000_000, -1_000_000)) == at(-1_000_000, 1_000_000)
  expect fit.is_same_as(fit.reversed())
}
