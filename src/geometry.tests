import ./fixtures { at }

type Small = Int where -6 <= it <= 6

test "a box holds what's between its sides" (a: Point, b: Point, point: Point) {
  is_between =
    min(a.x, b.x) <= point.x <= max(a.x, b.x) and min(a.y, b.y) <= point.y <= max(a.y, b.y)
  expect Shape.box(a, b).contains(point) == is_between
}

test "a triangle holds what's on the inner side of each edge" (corners: [(Small, Small); 3]) {
  triangle = Shape.polygon(Polygon { corners: corners.map(((x, y)) => at(x, y)) })
  if not triangle.has_area() { return }
  for x in -7..=7 {
    for y in -7..=7 {
      sides = [(0, 1), (1, 2), (2, 0)].map(((from, to)) => {
        (a, b) = (corners[from], corners[to])
        (b.0 - a.0) * (y - a.1) - (b.1 - a.1) * (x - a.0)
      })

      expect triangle.contains(at(x, y)) == (sides.all(s => s >= 0) or sides.all(s => s <= 0))
    }
  }
}

// A plain version, whose ray is slanted so that it meets no corner, and needs no rule for one.
fn encloses(corners: [(Int, Int)], x: Int, y: Int) -> Bool {
  var crossed = 0
  for i, corner in corners {
    next = corners[(i + 1) % corners.size]
    a = (corner.0 - x, corner.1 - y)
    b = (next.0 - x, next.1 - y)
    turn = a.0 * b.1 - a.1 * b.0
    if turn == 0 and a.0 * b.0 <= 0 and a.1 * b.1 <= 0 { return true }

    // The ray goes 1 right for each 101 up.
    (a_side, b_side) = ((101 * a.0 + a.1).sign(), (101 * b.0 + b.1).sign())
    if a_side != b_side and turn.sign() == b_side { crossed += 1 }
  }

  crossed % 2 == 1
}

test "any polygon holds what a ray in another direction says it does" (
  first: [(Small, Small); 3],
  rest: List<(Small, Small)>,
) {
  corners = (copy first[..] + rest).map(((x, y)) => (Int(x), Int(y)))
  shape = Shape.polygon(Polygon { corners: corners.map(((x, y)) => at(x, y)) })
  for x in -7..=7 {
    for y in -7..=7 { expect shape.contains(at(x, y)) == encloses(corners, x, y) }
  }
}

test "the middle of a star, which it encloses twice, is outside it" {
  star = Shape.polygon(Polygon { corners: [at(0, 6), at(4, -6), at(-6, 2), at(6, 2), at(-4, -6)] })
  expect not star.contains(at(0, 0)) and star.contains(at(0, 2)) and star.contains(at(0, 4))
}

test "the notch of a concave polygon is outside it" {
  shape = Shape.polygon(Polygon { corners: [at(0, 0), at(8, 0), at(8, 8), at(4, 4), at(0, 8)] })
  expect shape.contains(at(1, 4)) and shape.contains(at(4, 4)) and shape.contains(at(7, 6))
  expect not shape.contains(at(4, 5)) and not shape.contains(at(4, 8))
  expect not shape.contains(at(-1, 4)) and not shape.contains(at(-1, 8))
}

test "a circle includes its rim, and not a millionth more" {
  circle = Shape.circle(Circle { center: at(10, 10), rim: at(15, 10) })
  expect circle.contains(at(10, 10)) and circle.contains(at(13, 14))
  expect not circle.contains(Point { x: 13, y: 14.000001 })
}

test "a ring leaves out its hole, whichever rim was drawn first" {
  (rim, other_rim) = each((at(2, 0), at(0, 5)), (at(0, 5), at(2, 0)))
  ring = Shape.ring(Ring { center: at(0, 0), rim, other_rim })
  expect [0, 1, 2, 3, 5, 6].filter(x => ring.contains(at(-x, 0))) == [2, 3, 5]
}

test "a point or a line has no area" {
  expect not Shape.box(at(0, 0), at(0, 9)).has_area() and Shape.box(at(0, 0), at(1, 9)).has_area()
  expect not Shape.circle(Circle { center: at(1, 1), rim: at(1, 1) }).has_area()
  expect not Shape.ring(Ring { center: at(0, 0), rim: at(3, 4), other_rim: at(5, 0) }).has_area()
}

test "a number becomes the nearest coordinate, if it's in range" {
  expect coordinate(0.1) == 0.1 and coordinate(-2.3456789) == -2.345679
  expect coordinate(each(1_000_000.1, F64.infinity())) is none
}
