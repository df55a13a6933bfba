// The part of the arena that's on the screen, and how the cursor moves in it. Floats are fine here,
// since nothing in this module affects a score.
import ./geometry { Coordinate, Millionths, Point }

// A box that's always wholly in view. A screen of another shape shows more on two sides.
pub data Viewport { x: F64, y: F64, half_width: F64, half_height: F64 }

const margin = 1.1

// Zooming stops where a step is the smallest that a coordinate can take, and where all
// coordinates are in view.
const min_half_size = 0.00002
const max_half_size = 2_000_000.0

const steps_across = 40.0

pub fn Viewport.fitting(points: [Point]) -> Viewport {
  var low = points.first() else Point { x: 0, y: 0 }, high = low
  for point in points {
    low = Point { x: min(low.x, point.x), y: min(low.y, point.y) }
    high = Point { x: max(high.x, point.x), y: max(high.y, point.y) }
  }

  (width, height) = (F64(high.x - low.x), F64(high.y - low.y))

  // A mouse that never moved, or only along a line, still needs room to draw around it.
  least = if low == high { 2.0 } else { max(max(width, height) / 4.0, 2.0 * min_half_size) }
  Viewport {
    x: F64(low.x) + width / 2.0,
    y: F64(low.y) + height / 2.0,
    half_width: max(width, least) * margin / 2.0,
    half_height: max(height, least) * margin / 2.0,
  }
}

// A factor below 1 zooms in.
pub fn Viewport.zoom(edit self, center: Point, factor: F64) {
  if not min_half_size <= max(@half_width, @half_height) * factor <= max_half_size { return }
  self = Viewport {
    x: F64(center.x),
    y: F64(center.y),
    half_width: @half_width * factor,
    half_height: @half_height * factor,
  }
}

// Pans just far enough to show the point.
pub fn Viewport.follow(edit self, point: Point) {
  @x = @x.clamp(F64(point.x) - @half_width, F64(point.x) + @half_width)
  @y = @y.clamp(F64(point.y) - @half_height, F64(point.y) + @half_height)
}

// The cursor's step in millionths is 1, 2 or 5 times a power of ten, so that zones get round
// coordinates.
fn Viewport.step(self) -> Int {
  most = 2_000_000.0 * max(@half_width, @half_height) / steps_across
  var power = 1
  while F64(power * 10) <= most { power *= 10 }
  power * ([5, 2].first_where(digit => F64(power * digit) <= most) else 1)
}

// Returns the point this many steps away. It stops at the edge of the range of coordinates.
pub fn Viewport.stepped(self, from: Point, right: Int, down: Int) -> Point {
  Point {
    x: if right == 0 { from.x } else { @on_grid(F64(from.x), right) },
    y: if down == 0 { from.y } else { @on_grid(F64(from.y), down) },
  }
}

// Returns the point of the cursor's grid that's nearest to the middle.
pub fn Viewport.center(self) -> Point { Point { x: @on_grid(@x, 0), y: @on_grid(@y, 0) } }

fn Viewport.on_grid(self, coordinate: F64, steps: Int) -> Coordinate {
  step = @step()
  nearest = (coordinate * 1_000_000.0 / F64(step)).round().to_int() else panic("it's in range")
  Millionths.units((nearest + steps) * step).clamp(-1_000_000, 1_000_000)
}
