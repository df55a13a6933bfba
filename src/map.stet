// The picture of the open recording: its track, the zones over it and the cursor.
import extra/tui { Color, Frame, Style }
import ./app { App }
import ./design { Zone }
import ./fit { Landmarks }
import ./geometry { Point, Shape }
import ./labels { Label, Layout, Span }
import ./plot { Plot }
import ./sketch { Sketch }
import ./timeline { Rules }
import ./track { Elapsed, Sample }
import ./viewport { Viewport }

const zone_colors: List<Color> = [:cyan, :green, :magenta, :red, :numbered(75), :numbered(208)]
const track_style = Style { dim: true }
pub const highlight_style = Style { color: :yellow, bold: true }
const landmark_style = Style { reverse: true }
const cursor_style = Style { bold: true }

pub fn zone_style(zone: Size) -> Style { Style { color: zone_colors[zone % zone_colors.size] } }

// From the bottom up: the track, the zones, the highlight, names, the cursor and the landmarks.
pub fn draw(edit frame: Frame, app: App) {
  track = app.study.track else return
  (design, fit) = (app.study.design, app.shown_fit())
  shapes = design.shapes(fit) else []

  var plot = Plot(frame.columns, frame.rows, app.viewport)
  plot.pick_pen(track_style)
  if app.shown_times() is some((from, to)) {
    draw_track(edit plot, track.samples, from, to, design.rules)
  }

  for zone, own in shapes {
    plot.pick_pen(zone_style(zone))
    for shape in own { plot.outline(shape) }
  }

  plot.pick_pen(highlight_style)
  for piece in app.highlighted() {
    path = piece.path(track.samples)
    for i, sample in path { plot.line(path[max(i - 1, 0)].position, sample.position) }
  }

  plot.paint(edit frame)
  marks = landmark_cells(plot, design.landmarks_on(fit))
  var layout = Layout(frame.columns, frame.rows, marks.map(mark => (mark.column, mark.row)))
  place_names(edit layout, plot, design.zones, shapes)
  for label in layout.labels {
    frame.put(
      label.span.column,
      label.span.row,
      design.zones[label.zone].name,
      zone_style(label.zone),
    )
  }

  if app.is_on_map { draw_cursor(edit frame, app) }
  for mark in marks {
    frame.put(mark.column, mark.row, "{mark.number}", landmark_style)
  }
}

data LandmarkCell { number: Int, column: Int, row: Int }

// Returns those that are on the screen.
fn landmark_cells(plot: Plot, landmarks: Landmarks?) -> List<LandmarkCell> {
  shown = landmarks else return []
  [(1, shown.first), (2, shown.second)].filter_map(((number, point)) => {
    (column, row) = try plot.cell_of(point)
    LandmarkCell { number, column, row }
  })
}

fn draw_cursor(edit frame: Frame, app: App) {
  var plot = Plot(frame.columns, frame.rows, app.viewport)
  plot.pick_pen(cursor_style)
  if app.sketch is some(sketch) { draw_sketch(edit plot, sketch, app.cursor) }
  plot.crosshair(app.cursor)
  plot.paint(edit frame)
}

// No line is drawn across a long gap, since nobody knows where the mouse went.
fn draw_track(edit plot: Plot, all_samples: [Sample], from: Elapsed, to: Elapsed, rules: Rules) {
  samples = track.spanning(all_samples, from, to)
  for i, sample in samples {
    if i > 0 and sample.time - samples[i - 1].time <= rules.max_gap {
      plot.line(samples[i - 1].position, sample.position)
    } else if from <= sample.time <= to {
      plot.line(sample.position, sample.position)
    }
  }
}

// Shows what a point at the cursor would make.
fn draw_sketch(edit plot: Plot, sketch: Sketch, cursor: Point) {
  if sketch.finished_by(cursor) is some(shape) { return plot.outline(shape) }
  if sketch.tool is :ring and sketch.points is [center] { return plot.circle(center, cursor) }
  for i, point in sketch.points { plot.line(point, sketch.points.get(i + 1) else cursor) }
}

// A name goes on the top of its part, where it hides the least. Those that can't are moved only
// afterward, so that they don't take the places of those that can.
fn place_names(edit layout: Layout, plot: Plot, zones: [Zone], shapes: [List<Shape>]) {
  var crowded = List<(Label, Shape)>()
  for zone, own in shapes {
    width = tui.display_width(zones[zone].name)
    for shape in own {
      (middle, row) = plot.cell_of(top_of(shape)) else continue
      label = Label { zone, span: Span { column: max(middle - width / 2, 0), row, width } }
      if not layout.add(label) { crowded.push((label, shape)) }
    }
  }

  for (label, shape) in crowded {
    traced = plot.with_only(shape)
    layout.add_nearby(
      label,
      plot.area_of(shape),
      (column, row) => traced.is_covered(column, row, shape),
    )
  }
}

fn top_of(shape: Shape) -> Point {
  extremes = shape.extremes()
  top = extremes.map(point => point.y).min() else panic("a shape has points")
  Point { ..Viewport.fitting(extremes).center(), y: top }
}
