// The reasons why a shape holds just what it should.
part of geometry

// The code judges an edge by the offsets from the point to its ends.
proof fn edge_by_offsets(a: Point, b: Point, point: Point, from: Offset, to: Offset) {
  require from == point.offset_to(a) and to == point.offset_to(b)
  claim is_on_edge(a, b, point)
    == (min(from.y, to.y) <= 0 <= max(from.y, to.y) and from.cross(to) == 0 and from.dot(to) <= 0)
  claim if not is_on_edge(a, b, point) {
    passes(a, b, point) == ((from.y > 0) != (to.y > 0) and (from.cross(to) > 0) == (to.y > 0))
  }
}

pub proof fn a_box_holds_just_what_is_between_its_sides(first: Point, second: Point, point: Point) {
  claim Shape.box(first, second).contains(point) == is_between(first, second, point)

  (a, b, c, d) = (first, Point { ..first, x: second.x }, second, Point { ..first, y: second.y })
  upright_edge(d, a, point)
  upright_edge(a, b, point)
  upright_edge(b, c, point)
  upright_edge(c, d, point)  // The prover can do without this one, but all four sides count.
  :polygon(box) = Shape.box(first, second) else return
  prove crossings(box.corners, 1, point) == if passes(d, a, point) { 1 } else { 0 }
}

// This is for an edge that runs along either axis.
proof fn upright_edge(a: Point, b: Point, point: Point) {
  require a.x == b.x or a.y == b.y
  claim is_on_edge(a, b, point) == is_between(a, b, point)
  claim passes(a, b, point) == (min(a.y, b.y) <= point.y < max(a.y, b.y) and point.x < a.x)
}

// The harm: a polygon never holds a point that a straight line parts from all of its corners.
pub proof fn a_polygon_holds_nothing_beyond_its_corners(
  polygon: Polygon,
  a: Point,
  b: Point,
  point: Point,
) {
  require every corner in polygon.corners { side_of(a, b, corner) >= 0 }
  require side_of(a, b, point) < 0
  claim not polygon.contains(point)

  corners = polygon.corners
  prove every i in 0..corners.size {
    not is_on_edge(corner_before(corners, i), corners[i], point)
      and passes(corner_before(corners, i), corners[i], point)
        == (b.y < a.y and (corner_before(corners, i).y > point.y) != (corners[i].y > point.y))
  } by {
    parted_edge(a, b, corner_before(corners, i), corners[i], point)
  }

  passed_in_pairs(corners, corners.size, point, b.y < a.y)
}

// An edge on the far side of a line passes the point only if the ray meets that line.
proof fn parted_edge(a: Point, b: Point, from: Point, to: Point, point: Point) {
  require side_of(a, b, from) >= 0 and side_of(a, b, to) >= 0 and side_of(a, b, point) < 0
  claim not is_on_edge(from, to, point)
  claim passes(from, to, point) == (b.y < a.y and (from.y > point.y) != (to.y > point.y))

  (near, far) =
    (side_of(a, b, from) - side_of(a, b, point), side_of(a, b, to) - side_of(a, b, point))
  (u, v) = (point.offset_to(from), point.offset_to(to))
  side = side_of(from, to, point)
  prove (a.y.units - b.y.units) * side == v.y * near - u.y * far
  prove (a.x.units - b.x.units) * side == v.x * near - u.x * far
}

// An outline that passes a point on its way down has to pass it again on its way back up.
proof fn passed_in_pairs(corners: [Point], count: Int, point: Point, is_ahead: Bool) {
  require 0 <= count <= corners.size
  require every i in 0..corners.size {
    passes(corner_before(corners, i), corners[i], point)
      == (is_ahead and (corner_before(corners, i).y > point.y) != (corners[i].y > point.y))
  }

  claim (crossings(corners, count, point) % 2 == 1)
    == (is_ahead
      and (corner_before(corners, 0).y > point.y) != (corner_before(corners, count).y > point.y))

  if count > 0 { passed_in_pairs(corners, count - 1, point, is_ahead) }
}
