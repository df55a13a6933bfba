// The picture of the open recording: its track, the zones over it and the cursor.
import extra/tui { Color, Frame, Style }
import ./app { App }
import ./fit { Landmarks }
import ./geometry { Point, Shape }
import ./plot { Plot }
import ./schedule { Period, Schedule }
import ./sketch { Sketch }
import ./timeline { Rules }
import ./track { Sample }
import ./viewport { Viewport }

const zone_colors: List<Color> = [:cyan, :green, :magenta, :red, :numbered(75), :numbered(208)]
const track_style = Style { dim: true }
pub const highlight_style = Style { color: :yellow, bold: true }
const landmark_style = Style { reverse: true }
const cursor_style = Style { bold: true }

pub fn zone_style(zone: Size) -> Style { Style { color: zone_colors[zone % zone_colors.size] } }

// From the bottom up: the track, the zones, the highlight, names, the cursor and the landmarks.
pub fn draw(edit frame: Frame, app: App) {
  track = app.study.track else return
  (design, fit) = (app.study.design, app.shown_fit())
  shapes = design.shapes(fit) else []

  var plot = Plot(frame.columns, frame.rows, app.viewport)
  plot.pick_pen(track_style)

  // A recording whose start is in doubt has no period, but its track is needed to line it up.
  shown = if app.study.is_start_in_doubt() {
    Schedule { length: track.length }.whole()
  } else {
    app.period()
  }

  if shown is some(period) { draw_track(edit plot, track.samples, period, design.rules) }
  for zone, own in shapes {
    plot.pick_pen(zone_style(zone))
    for shape in own { plot.outline(shape) }
  }

  plot.pick_pen(highlight_style)
  for part in app.highlighted() {
    path = part.path(track.samples)
    for i, sample in path { plot.line(path[max(i - 1, 0)].position, sample.position) }
  }

  plot.paint(edit frame)
  marks = landmark_cells(plot, design.landmarks_on(fit))
  for zone, own in shapes {
    for shape in own {
      draw_name(edit frame, plot, shape, design.zones[zone].name, zone_style(zone), marks)
    }
  }

  if app.is_on_map { draw_cursor(edit frame, app) }
  for mark in marks {
    frame.put(mark.column, mark.row, "{mark.number}", landmark_style)
  }
}

data LandmarkCell { number: Int, column: Int, row: Int }

// Returns those that are on the screen.
fn landmark_cells(plot: Plot, landmarks: Landmarks?) -> List<LandmarkCell> {
  shown = landmarks else return []
  [(1, shown.first), (2, shown.second)].filter_map(((number, point)) => {
    (column, row) = try plot.cell_of(point)
    LandmarkCell { number, column, row }
  })
}

fn draw_cursor(edit frame: Frame, app: App) {
  var plot = Plot(frame.columns, frame.rows, app.viewport)
  plot.pick_pen(cursor_style)
  if app.sketch is some(sketch) { draw_sketch(edit plot, sketch, app.cursor) }
  plot.crosshair(app.cursor)
  plot.paint(edit frame)
}

// No line is drawn across a long gap, since nobody knows where the mouse went.
fn draw_track(edit plot: Plot, all_samples: [Sample], period: Period, rules: Rules) {
  samples = track.spanning(all_samples, period.from, period.to)
  for i, sample in samples {
    if i > 0 and sample.time - samples[i - 1].time <= rules.max_gap {
      plot.line(samples[i - 1].position, sample.position)
    } else if period.from <= sample.time <= period.to {
      plot.line(sample.position, sample.position)
    }
  }
}

// Shows what a point at the cursor would make.
fn draw_sketch(edit plot: Plot, sketch: Sketch, cursor: Point) {
  if sketch.finished_by(cursor) is some(shape) { return plot.outline(shape) }
  if sketch.tool is :ring and sketch.points is [center] { return plot.circle(center, cursor) }
  for i, point in sketch.points { plot.line(point, sketch.points.get(i + 1) else cursor) }
}

// Writes the name on the top of the shape, where it hides the least, and beside any landmark there.
fn draw_name(
  edit frame: Frame,
  plot: Plot,
  shape: Shape,
  name: Str,
  style: Style,
  marks: [LandmarkCell],
) {
  extremes = shape.extremes()
  top = extremes.map(point => point.y).min() else panic("a shape has points")
  (column, row) = plot.cell_of(Point { ..Viewport.fitting(extremes).center(), y: top }) else return
  width = tui.display_width(name)
  var start = max(column - width / 2, 0)
  if marks.first_where(mark => mark.row == row and start <= mark.column < start + width)
      is some(mark) {
    fits_before = mark.column >= width
    start = if mark.column > column and fits_before { mark.column - width } else { mark.column + 1 }
  }

  frame.put(start, row, name, style)
}
