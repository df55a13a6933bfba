// Finds room on the map for the zones' names.
import extra/tui
import ./design { Zone }
import ./geometry { Point, Shape }
import ./plot { Plot }
import ./viewport { Viewport }

// Some cells that are side by side. `column` is the first.
pub data Span { column: Int, row: Int, width: Size }

// The cells from one corner to another, with both included.
data Area { left: Int, top: Int, right: Int, bottom: Int }

// `zone` is a position in the design's zones.
pub data Label { zone: Size, span: Span }

pub type Layout {
  columns: Size,
  rows: Size,
  landmarks: List<(Int, Int)>,
  pub readonly labels: List<Label> = [],
}
  // Each name is wholly on the map, and covers no landmark.
  claim every label in @labels {
    span = label.span
    0 <= span.column <= @columns - span.width
      and 0 <= span.row < @rows
      and every (column, row) in @landmarks {
        row != span.row or column < span.column or column >= span.column + span.width
      }
  }

  // Two names in one row have a cell between them.
  claim every j in 0..@labels.size {
    every i in 0..j {
      (a, b) = (@labels[i].span, @labels[j].span)
      a.row != b.row or a.column + a.width < b.column or b.column + b.width < a.column
    }
  }

// A name goes on the top of its part, where it hides the least. Those that can't are moved only
// afterward, so that they don't take the places of those that can. `shapes` has each zone's parts,
// and `landmarks` has the column and row of each landmark.
pub fn lay_out(
  plot: Plot,
  zones: [Zone],
  shapes: [List<Shape>],
  take landmarks: List<(Int, Int)>,
) -> Layout {
  var layout = Layout { columns: plot.columns, rows: plot.rows, landmarks }
  var crowded = List<(Label, Shape)>()
  for zone, own in shapes {
    width = tui.display_width(zones[zone].name)
    for shape in own {
      (middle, row) = plot.cell_of(top_of(shape)) else continue
      label = Label { zone, span: Span { column: max(middle - width / 2, 0), row, width } }
      if not layout.add(label) { crowded.push((label, shape)) }
    }
  }

  for (label, shape) in crowded { layout.add_nearby(label, Footprint(shape, plot)) }
  layout
}

fn top_of(shape: Shape) -> Point {
  extremes = shape.extremes()
  top = extremes.map(point => point.y).min() else panic("a shape has points")
  Point { ..Viewport.fitting(extremes).center(), y: top }
}

// `others` has at least the labels in the span's row.
fn Layout.is_free(self, span: Span, others: [Label]) -> Bool {
  end = span.column + span.width
  0 <= span.column
    and end <= @columns
    and 0 <= span.row < @rows
    and not @landmarks.any(((column, row)) => row == span.row and span.column <= column < end)
    and not others.any(label => {
      other = label.span
      other.row == span.row and other.column <= end and span.column <= other.column + other.width
    })
}

// Returns false if the place isn't free.
fn Layout.add(edit self, label: Label) -> Bool {
  if not @is_free(label.span, @labels) { return false }
  @labels.push(label)
  true
}

// Moves the label as little as it can, to have its middle on its part, or failing that to touch it.
// If no such place is free, it's left out.
fn Layout.add_nearby(edit self, label: Label, footprint: Footprint) {
  wanted = label.span
  var places = @free_places(footprint.area(), wanted.width)
  places.sort_by(span => ((span.row - wanted.row).abs(), (span.column - wanted.column).abs()))
  nearest = places.first_where(span => footprint.covers(span.column + span.width / 2, span.row))
    else places.first_where(span => footprint.touches(span))
  if nearest is some(span) { _ = @add(Label { ..label, span }) }
}

// Returns those that are in the area or next to it.
fn Layout.free_places(self, area: Area, width: Size) -> List<Span> {
  var places = List<Span>()
  for row in area.top - 1..=area.bottom + 1 {
    in_row = @labels.filter(label => label.span.row == row)
    for column in max(area.left - width, 0)..=area.right + 1 {
      span = Span { column, row, width }
      if @is_free(span, in_row) { places.push(span) }
    }
  }

  places
}

// The cells that one part of a zone takes up on the map. `traced` has nothing but its outline.
type Footprint { shape: Shape, traced: Plot }

fn Footprint.new(take shape: Shape, plot: Plot) -> Footprint {
  var traced = Plot(plot.columns, plot.rows, plot.viewport)
  traced.outline(shape)
  Footprint { shape, traced }
}

// Returns as much of the box around the part as is on the map.
fn Footprint.area(self) -> Area {
  cells = @shape.extremes().map(point => @traced.nearest_cell(point))
  columns = cells.map(((column, _)) => column).sorted()
  rows = cells.map(((_, row)) => row).sorted()
  last = cells.size - 1
  Area { left: columns[0], top: rows[0], right: columns[last], bottom: rows[last] }
}

// Whether the cell is on the map, and has some of the outline or has its middle in the part.
fn Footprint.covers(self, column: Int, row: Int) -> Bool {
  if not (0 <= column < @traced.columns and 0 <= row < @traced.rows) { return false }
  @traced.has_dots(column, row)
    or (@traced.middle_of(column, row) is some(point) and @shape.contains(point))
}

fn Footprint.touches(self, span: Span) -> Bool {
  for row in span.row - 1..=span.row + 1 {
    for column in span.column - 1..=span.column + span.width {
      if @covers(column, row) { return true }
    }
  }

  false
}
