// Points and the shapes of zones. Coordinates are exact decimals, so whether a sample on a border
// is inside never depends on a float's rounding.
part geometry_spec, geometry_proofs

import json { Json }

pub type Millionths = Decimal(6)

// The range lets a product of three distances, which lining up needs, fit in an i128.
pub type Coordinate = Millionths where -1_000_000 <= it <= 1_000_000

pub data Point is Json { x: Coordinate, y: Coordinate }

// The way from one point to another, in millionths of a unit.
pub data Offset { x: Distance, y: Distance }

pub type Distance = Int where -2_000_000_000_000 <= it <= 2_000_000_000_000

// A radius is given by a point on the rim, so a shape can be moved, turned and scaled by moving
// just its points.
pub type Shape = polygon(Polygon) | circle(Circle) | ring(Ring)

pub type Corners = List<Point> where it.size >= 3, "needs three corners"

pub data Polygon { corners: Corners }
pub data Circle { center: Point, rim: Point }

// Either rim may be the inner one.
pub data Ring { center: Point, rim: Point, other_rim: Point }

pub Shape is Json { tag = :member("kind") }

// Returns the nearest coordinate, or none if the number is out of range.
pub fn coordinate(number: F64) -> Coordinate? {
  Coordinate.of(try Millionths.from_float(number, :half_even))
}

pub fn Point.from_millionths(x: i128, y: i128) -> Point? {
  Point { x: try from_millionths(x), y: try from_millionths(y) }
}

fn from_millionths(count: i128) -> Coordinate? {
  Coordinate.of(Millionths.units(try Int.of(count)))
}

pub fn Point.offset_to(self, other: Point) -> Offset {
  Offset { x: other.x.units - @x.units, y: other.y.units - @y.units }
}

pub fn Offset.dot(self, other: Offset) -> i128 { i128(@x) * other.x + i128(@y) * other.y }
pub fn Offset.cross(self, other: Offset) -> i128 { i128(@x) * other.y - i128(@y) * other.x }

fn squared_distance(from: Point, to: Point) -> i128 {
  offset = from.offset_to(to)
  offset.dot(offset)
}

// Returns the upright rectangle that has these opposite corners.
pub fn Shape.box(first: Point, second: Point) -> Shape {
  corners: List<Point> = [
    first,
    Point { ..first, x: second.x },
    second,
    Point { ..first, y: second.y },
  ]
  :polygon(Polygon { corners })
}

// The border counts as inside.
pub fn Shape.contains(self, point: Point) -> Bool {
  claim result == holds(self, point)

  match self {
    :polygon(polygon) => polygon.contains(point)
    :circle(circle) =>
      squared_distance(circle.center, point) <= squared_distance(circle.center, circle.rim)
    :ring(ring) => {
      one = squared_distance(ring.center, ring.rim)
      other = squared_distance(ring.center, ring.other_rim)
      min(one, other) <= squared_distance(ring.center, point) <= max(one, other)
    }
  }
}

// A point is inside if a ray from it toward greater x crosses an odd number of edges.
fn Polygon.contains(self, point: Point) -> Bool {
  claim result
    == (is_on_outline(@corners, point) or crossings(@corners, @corners.size, point) % 2 == 1)

  var is_inside = false, from = point.offset_to(@corners[@corners.size - 1])
  for i, corner in @corners {
    invariant is_inside == (crossings(@corners, i, point) % 2 == 1)

    to = point.offset_to(corner)
    proof edge_by_offsets(corner_before(@corners, i), corner, point, from, to)
    if min(from.y, to.y) <= 0 <= max(from.y, to.y) {
      side = from.cross(to)
      if side == 0 and from.dot(to) <= 0 { return true }  // It's on this edge.
      if (from.y > 0) != (to.y > 0) and (side > 0) == (to.y > 0) { is_inside = not is_inside }
    }

    from = to
  }

  is_inside
}

// False for a shape that's only a point or a line, which is surely a slip of the hand.
pub fn Shape.has_area(self) -> Bool {
  match self {
    :polygon(polygon) => {
      spokes = polygon.corners.map(corner => polygon.corners[0].offset_to(corner))
      spokes.any(one => spokes.any(other => one.cross(other) != 0))
    }
    :circle(circle) => circle.center != circle.rim
    :ring(ring) =>
      squared_distance(ring.center, ring.rim) != squared_distance(ring.center, ring.other_rim)
  }
}

// Returns points that reach as far as the shape does, up, down, left and right, or as far as
// coordinates go.
pub fn Shape.extremes(self) -> List<Point> {
  match self {
    :polygon(polygon) => polygon.corners
    :circle(circle) => square_around(circle.center, circle.rim)
    :ring(ring) => square_around(ring.center, ring.rim) + square_around(ring.center, ring.other_rim)
  }
}

fn square_around(center: Point, rim: Point) -> List<Point> {
  radius = F64(rim.x - center.x).hypot(F64(rim.y - center.y))
  [-radius, radius].map(reach => Point {
    x: nearest_coordinate(F64(center.x) + reach),
    y: nearest_coordinate(F64(center.y) + reach),
  })
}

fn nearest_coordinate(number: F64) -> Coordinate {
  coordinate(number.clamp(-1_000_000.0, 1_000_000.0)) else panic("it's in range")
}
