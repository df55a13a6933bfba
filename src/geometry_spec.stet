// What it means for a shape to hold a point. None of these terms calls the code that it judges.
part of geometry

// A shape holds its border and what that encloses.
pub spec fn holds(shape: Shape, point: Point) -> Bool {
  match shape {
    :polygon(polygon) => is_on_outline(polygon.corners, point)
      or crossings(polygon.corners, polygon.corners.size, point) % 2 == 1
    :circle(circle) => beyond_rim(circle.center, circle.rim, point) <= 0
    :ring(ring) => {
      one = beyond_rim(ring.center, ring.rim, point)
      other = beyond_rim(ring.center, ring.other_rim, point)
      one <= 0 <= other or other <= 0 <= one
    }
  }
}

// This is 0 on the circle through `rim`, less inside it and more outside it.
spec fn beyond_rim(center: Point, rim: Point, point: Point) -> Int {
  (x, y) = (point.x.units - center.x.units, point.y.units - center.y.units)
  (rim_x, rim_y) = (rim.x.units - center.x.units, rim.y.units - center.y.units)
  x * x + y * y - (rim_x * rim_x + rim_y * rim_y)
}

// This is 0 on the line through `a` and `b`, and has a different sign on each side of it.
spec fn side_of(a: Point, b: Point, point: Point) -> Int {
  (b.x.units - a.x.units) * (point.y.units - a.y.units)
    - (b.y.units - a.y.units) * (point.x.units - a.x.units)
}

spec fn is_between(a: Point, b: Point, point: Point) -> Bool {
  min(a.x, b.x) <= point.x <= max(a.x, b.x) and min(a.y, b.y) <= point.y <= max(a.y, b.y)
}

spec fn is_on_edge(a: Point, b: Point, point: Point) -> Bool {
  opaque
  side_of(a, b, point) == 0 and is_between(a, b, point)
}

// The edge `i` runs from this corner to the corner `i`.
spec fn corner_before(corners: [Point], i: Int) -> Point {
  corners.get(if i == 0 { corners.size - 1 } else { i - 1 }) else Point { x: 0, y: 0 }
}

spec fn is_on_outline(corners: [Point], point: Point) -> Bool {
  any i in 0..corners.size { is_on_edge(corner_before(corners, i), corners[i], point) }
}

// Whether the edge passes the point on the side of greater x. An edge has its end of lesser y and
// not its other one, so that a corner is passed only once.
spec fn passes(a: Point, b: Point, point: Point) -> Bool {
  opaque
  (a.y <= point.y < b.y and side_of(a, b, point) > 0)
    or (b.y <= point.y < a.y and side_of(b, a, point) > 0)
}

// How many of the first `count` edges pass the point.
spec fn crossings(corners: [Point], count: Int, point: Point) -> Int {
  claim result >= 0

  if not 0 < count <= corners.size { return 0 }
  is_passed = passes(corner_before(corners, count - 1), corners[count - 1], point)
  crossings(corners, count - 1, point) + if is_passed { 1 } else { 0 }
}
