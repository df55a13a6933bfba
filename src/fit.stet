// Lines the drawing up with a recording, by the shift, turn and scale that take two landmarks on
// one to the same two on the other.
part fit_spec, fit_proofs

import json { Json }
import ./geometry { Circle, Offset, Point, Polygon, Ring, Shape }

pub data Landmarks is Json { first: Point, second: Point }
  where first != second, "the two landmarks must be apart"

// A fit keeps the drawing's landmarks as they were when it was made, so choosing new ones later
// doesn't move any zone.
pub data Fit is Json { drawing: Landmarks, recording: Landmarks }

// For a recording whose coordinates are the drawing's own.
pub fn Fit.as_drawn() -> Fit {
  claim result.drawing == result.recording

  landmarks = Landmarks { first: Point { x: 0, y: 0 }, second: Point { x: 1, y: 0 } }
  Fit { drawing: landmarks, recording: landmarks }
}

pub fn Fit.reversed(self) -> Fit {
  claim result.drawing == @recording and result.recording == @drawing

  Fit { drawing: @recording, recording: @drawing }
}

// Whether the two are exactly the same shift, turn and scale, even if by different landmarks.
pub fn Fit.is_same_as(self, other: Fit) -> Bool {
  claim if self == other { result }
  claim result == are_identical(self, other)

  // By the same landmarks on the drawing, even a millionth's difference in the recording counts.
  claim if @drawing == other.drawing { result == (@recording == other.recording) }

  proof cancels(span(@recording), span(other.recording), span(@drawing))
  proof cancels(
    step(@recording.first, other.recording.first),
    Complex { re: 0, im: 0 },
    span(@drawing),
  )
  @takes_exactly(other.drawing.first, other.recording.first)
    and @takes_exactly(other.drawing.second, other.recording.second)
}

// True if each point makes a triangle of the same proportions with its own landmarks.
fn Fit.takes_exactly(self, from: Point, to: Point) -> Bool {
  drawn = @drawing.first.offset_to(@drawing.second)
  recorded = @recording.first.offset_to(@recording.second)
  product(@drawing.first.offset_to(from), recorded)
    == product(@recording.first.offset_to(to), drawn)
}

// As complex numbers, so the lengths multiply and the angles add.
fn product(a: Offset, b: Offset) -> (i128, i128) {
  (i128(a.x) * b.x - i128(a.y) * b.y, i128(a.x) * b.y + i128(a.y) * b.x)
}

// Returns where a point of the drawing is in the recording, to the nearest millionth, or none if
// that's beyond the range of coordinates.
pub fn Fit.point(self, point: Point) -> Point? {
  claim if point == @drawing.first { result == @recording.first }
  claim if point == @drawing.second { result == @recording.second }
  claim if @drawing == @recording { result == point }
  claim every to: Point { (result == to) == is_nearest(self, point, to) }

  (x, y) = turn_and_scale(
    @drawing.first.offset_to(point),
    @drawing.first.offset_to(@drawing.second),
    @recording.first.offset_to(@recording.second),
  )
  prove every to: Point {
    is_nearest(self, point, to) == (step(@recording.first, to) == Complex { re: x, im: y })
  } by {
    nearest_by_fractions(self, point, to)
  }

  Point.from_millionths(@recording.first.x.units + x, @recording.first.y.units + y)
}

// Does to `offset` what takes `drawn` to `recorded`.
fn turn_and_scale(offset: Offset, drawn: Offset, recorded: Offset) -> (i128, i128) {
  require drawn.x != 0 or drawn.y != 0
  claim if offset.x == 0 and offset.y == 0 { result.0 == 0 and result.1 == 0 }
  claim if offset == drawn { result.0 == recorded.x and result.1 == recorded.y }
  claim if drawn == recorded { result.0 == offset.x and result.1 == offset.y }
  claim every n: Int {
    way = Complex { re: drawn.x, im: drawn.y }
    whole = way.re * way.re + way.im * way.im
    exact = Complex { re: offset.x, im: offset.y }
      .times(way.conjugate())
      .times(Complex { re: recorded.x, im: recorded.y })
    (result.0 == n) == rounds_to(exact.re, whole, n)
      and (result.1 == n) == rounds_to(exact.im, whole, n)
  }

  // The offset goes along/whole of the way with `drawn`, and across/whole of its length to one
  // side.
  (along, across, whole) = (drawn.dot(offset), drawn.cross(offset), drawn.dot(drawn))
  x = along * recorded.x - across * recorded.y
  y = along * recorded.y + across * recorded.x
  (nearest(x, whole), nearest(y, whole))
}

fn nearest(numerator: i128, denominator: i128) -> i128 {
  require denominator > 0
  claim every n: Int { (result == n) == rounds_to(numerator, denominator, n) }

  (2 * numerator + denominator).floor_div(2 * denominator)
}

pub fn Fit.shape(self, shape: Shape) -> Shape? {
  claim (result is none) == any point in points_of(shape) { @point(point) is none }
  claim if result is some(placed) {
    (from, to) = (points_of(shape), points_of(placed))
    are_one_kind(shape, placed)
      and from.size == to.size
      and every i in 0..from.size { @point(from[i]) == to[i] }
  }

  match shape {
    :polygon(polygon) => {
      var corners = List<Point>()
      for corner in polygon.corners { corners.push(try @point(corner)) }
      :polygon(Polygon { corners })
    }
    :circle(circle) =>
      :circle(Circle { center: try @point(circle.center), rim: try @point(circle.rim) })
    :ring(ring) => :ring(Ring {
      center: try @point(ring.center),
      rim: try @point(ring.rim),
      other_rim: try @point(ring.other_rim),
    })
  }
}

// Also none if the drawing shrinks so much that the two fall together.
pub fn Fit.landmarks(self, landmarks: Landmarks) -> Landmarks? {
  claim if @point(landmarks.first) is some(first)
      and @point(landmarks.second) is some(second)
      and first != second {
    result == Landmarks { first, second }
  } else {
    result is none
  }

  Landmarks.between(try @point(landmarks.first), try @point(landmarks.second))
}

pub fn Landmarks.between(first: Point, second: Point) -> Landmarks? {
  if first == second { none } else { Landmarks { first, second } }
}
