// The picture of the open recording: its track, the zones over it and the cursor.
import extra/tui { Color, Frame, Style }
import ./app { App }
import ./design { Zone }
import ./fit { Landmarks }
import ./geometry { Point, Shape }
import ./labels { Label }
import ./plot { Plot }
import ./sketch { Sketch }
import ./tally { PeriodPiece }
import ./timeline { Rules }
import ./track { Elapsed, Sample }

const zone_colors: List<Color> = [:cyan, :green, :magenta, :red, :numbered(75), :numbered(208)]
const track_style = Style { dim: true }
pub const highlight_style = Style { color: :yellow, bold: true }
const landmark_style = Style { reverse: true }
const cursor_style = Style { bold: true }

pub fn zone_style(zone: Size) -> Style { Style { color: zone_colors[zone % zone_colors.size] } }

// Each layer is drawn over the ones before it.
pub fn draw(edit frame: Frame, app: App) {
  track = app.study.track else return
  (design, fit) = (app.study.design, app.shown_fit())
  shapes = design.shapes(fit) else []

  var plot = Plot(frame.columns, frame.rows, app.viewport)
  if app.shown_times() is some((from, to)) {
    draw_track(edit plot, track.samples, from, to, design.rules)
  }

  draw_zones(edit plot, shapes)
  draw_highlight(edit plot, track.samples, app.highlighted())
  plot.paint(edit frame)

  marks = landmark_cells(plot, design.landmarks_on(fit))
  layout = labels.lay_out(plot, design.zones, shapes, marks.map(mark => (mark.column, mark.row)))
  draw_names(edit frame, layout.labels, design.zones)
  if app.is_on_map { draw_cursor(edit frame, app) }
  for mark in marks {
    frame.put(mark.column, mark.row, "{mark.number}", landmark_style)
  }
}

// No line is drawn across a long gap, since nobody knows where the mouse went.
fn draw_track(edit plot: Plot, all_samples: [Sample], from: Elapsed, to: Elapsed, rules: Rules) {
  plot.pick_pen(track_style)
  samples = track.spanning(all_samples, from, to)
  for i, sample in samples {
    if i > 0 and sample.time - samples[i - 1].time <= rules.max_gap {
      plot.line(samples[i - 1].position, sample.position)
    } else if from <= sample.time <= to {
      plot.line(sample.position, sample.position)
    }
  }
}

fn draw_zones(edit plot: Plot, shapes: [List<Shape>]) {
  for zone, own in shapes {
    plot.pick_pen(zone_style(zone))
    for shape in own { plot.outline(shape) }
  }
}

fn draw_highlight(edit plot: Plot, samples: [Sample], pieces: [PeriodPiece]) {
  plot.pick_pen(highlight_style)
  for piece in pieces {
    path = piece.path(samples)
    for i, sample in path { plot.line(path[max(i - 1, 0)].position, sample.position) }
  }
}

data LandmarkCell { number: Int, column: Int, row: Int }

// Returns those that are on the screen.
fn landmark_cells(plot: Plot, landmarks: Landmarks?) -> List<LandmarkCell> {
  shown = landmarks else return []
  [(1, shown.first), (2, shown.second)].filter_map(((number, point)) => {
    (column, row) = try plot.cell_of(point)
    LandmarkCell { number, column, row }
  })
}

fn draw_names(edit frame: Frame, placed: [Label], zones: [Zone]) {
  for label in placed {
    frame.put(label.span.column, label.span.row, zones[label.zone].name, zone_style(label.zone))
  }
}

fn draw_cursor(edit frame: Frame, app: App) {
  var plot = Plot(frame.columns, frame.rows, app.viewport)
  plot.pick_pen(cursor_style)
  if app.sketch is some(sketch) { draw_sketch(edit plot, sketch, app.cursor) }
  plot.crosshair(app.cursor)
  plot.paint(edit frame)
}

// Shows what a point at the cursor would make.
fn draw_sketch(edit plot: Plot, sketch: Sketch, cursor: Point) {
  if sketch.finished_by(cursor) is some(shape) { return plot.outline(shape) }
  if sketch.tool is :ring and sketch.points is [center] { return plot.circle(center, cursor) }
  for i, point in sketch.points { plot.line(point, sketch.points.get(i + 1) else cursor) }
}
