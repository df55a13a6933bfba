// Draws lines in the arena's coordinates with Braille characters, whose 2 by 4 dots are about
// square. As in a video, y grows downward.
import math { tau }
import extra/tui { Frame, Style }
import ./geometry { Point, Shape }
import ./viewport { Viewport }

// A cell has only one style, so a new pen replaces the dots that an earlier one left there.
data Cell { dots: u8 = 0, pen: Size = 0 }

// A position in dots from the top left corner, which may be off the screen.
data Spot { x: F64, y: F64 }

pub type Plot {
  pub readonly columns: Size,
  pub readonly rows: Size,
  pub readonly viewport: Viewport,
  dots_per_unit: F64,
  cells: List<Cell>,
  pens: List<Style> = [Style {}],
}

const blank_braille = 0x2800
const dot_bits: [[u8; 2]; 4] = [[0x01, 0x08], [0x02, 0x10], [0x04, 0x20], [0x40, 0x80]]

pub fn Plot.new(columns: Size, rows: Size, viewport: Viewport) -> Plot {
  dots_per_unit = min(F64(columns) / viewport.half_width, F64(2 * rows) / viewport.half_height)
  Plot { columns, rows, viewport, dots_per_unit, cells: List.filled(columns * rows, Cell {}) }
}

pub fn Plot.pick_pen(edit self, style: Style) { @pens.push(style) }

pub fn Plot.line(edit self, from: Point, to: Point) { @join(@spot(from), @spot(to)) }

pub fn Plot.outline(edit self, shape: Shape) {
  match shape {
    :polygon(polygon) => for i, corner in polygon.corners {
      @line(corner, polygon.corners[(i + 1) % polygon.corners.size])
    }
    :circle(circle) => @circle(circle.center, circle.rim)
    :ring(ring) => for rim in [ring.rim, ring.other_rim] { @circle(ring.center, rim) }
  }
}

pub fn Plot.circle(edit self, center: Point, rim: Point) {
  (middle, edge) = (@spot(center), @spot(rim))
  radius = (edge.x - middle.x).hypot(edge.y - middle.y)

  // With this many sides, none strays a third of a dot from the true circle.
  sides = (16.0 + 4.0 * radius.sqrt()).to_int_clamped(16, 65_536)
  var from = Spot { ..middle, x: middle.x + radius }
  for side in 1..=sides {
    angle = tau * F64(side) / F64(sides)
    to = Spot { x: middle.x + radius * angle.cos(), y: middle.y + radius * angle.sin() }
    @join(from, to)
    from = to
  }
}

pub fn Plot.crosshair(edit self, point: Point) {
  (center, arm) = (@spot(point), 3.0)
  @join(Spot { ..center, x: center.x - arm }, Spot { ..center, x: center.x + arm })
  @join(Spot { ..center, y: center.y - arm }, Spot { ..center, y: center.y + arm })
}

// Returns the column and row of a point's cell, if it's on the screen.
pub fn Plot.cell_of(self, point: Point) -> (Int, Int)? {
  (x, y) = try @dot_at(@spot(point))
  (x / 2, y / 4)
}

// Returns the column and row of the cell that's nearest to the point. The plot has to have one.
pub fn Plot.nearest_cell(self, point: Point) -> (Int, Int) {
  spot = @spot(point)
  ((spot.x / 2.0).to_int_clamped(0, @columns - 1), (spot.y / 4.0).to_int_clamped(0, @rows - 1))
}

pub fn Plot.has_dots(self, column: Size, row: Size) -> Bool {
  @cells[row * @columns + column].dots != 0
}

// Returns none if it's beyond the range of coordinates.
pub fn Plot.middle_of(self, column: Int, row: Int) -> Point? {
  Point {
    x: try geometry.coordinate(@viewport.x + F64(2 * column + 1 - @columns) / @dots_per_unit),
    y: try geometry.coordinate(@viewport.y + F64(4 * row + 2 - 2 * @rows) / @dots_per_unit),
  }
}

pub fn Plot.paint(self, edit frame: Frame) {
  for i, cell in @cells {
    if cell.dots == 0 { continue }
    glyph = Char.of(blank_braille + u32(cell.dots)) else panic("it's a Braille character")
    frame.put(i % @columns, i / @columns, "{glyph}", @pens[cell.pen])
  }
}

fn Plot.spot(self, point: Point) -> Spot {
  Spot {
    x: (F64(point.x) - @viewport.x) * @dots_per_unit + F64(@columns),
    y: (F64(point.y) - @viewport.y) * @dots_per_unit + F64(2 * @rows),
  }
}

// The line is walked only where it's on the screen, so zooming in doesn't slow it down.
fn Plot.join(edit self, from: Spot, to: Spot) {
  (dx, dy) = (to.x - from.x, to.y - from.y)
  across = visible_range(from.x, dx, F64(2 * @columns)) else return
  down = visible_range(from.y, dy, F64(4 * @rows)) else return
  (enter, leave) = (max(across.0, down.0), min(across.1, down.1))
  if enter > leave { return }

  steps = ((leave - enter) * max(dx.abs(), dy.abs())).ceil().to_int_clamped(1, 65_536)
  for step in 0..=steps {
    share = enter + (leave - enter) * F64(step) / F64(steps)
    @dot(Spot { x: from.x + dx * share, y: from.y + dy * share })
  }
}

// Returns the shares of the way along a line at which it enters and leaves 0..size, on one axis.
fn visible_range(start: F64, change: F64, size: F64) -> (F64, F64)? {
  if max(start, start + change) < 0.0 or min(start, start + change) > size { return none }
  if min(start, start + change) >= 0.0 and max(start, start + change) <= size { return (0.0, 1.0) }
  (one, other) = (-start / change, (size - start) / change)
  (max(min(one, other), 0.0), min(max(one, other), 1.0))
}

fn Plot.dot(edit self, spot: Spot) {
  (x, y) = @dot_at(spot) else return
  pen = @pens.size - 1
  edit cell = @cells[y / 4 * @columns + x / 2]
  if cell.pen != pen { cell = Cell { pen } }
  cell.dots |= dot_bits[y % 4][x % 2]
}

fn Plot.dot_at(self, spot: Spot) -> (Int, Int)? {
  if @cells.is_empty() { return none }
  (try spot.x.floor().to_int(0, 2 * @columns - 1), try spot.y.floor().to_int(0, 4 * @rows - 1))
}
