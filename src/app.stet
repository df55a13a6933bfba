// The state of the interface, and what the technician can do to it. This module knows nothing
// about keys or the screen.
import ./geometry { Point }
import ./study { Study }
import ./viewport { Viewport }

pub data App {
  study: Study,
  viewport: Viewport,
  // In the open recording's coordinates.
  cursor: Point,
}

pub fn App.new(take study: Study) -> App {
  viewport = whole_view(study)
  App { study, viewport, cursor: viewport.center() }
}

// The view that shows all of the track, and the zones if they're lined up with it.
fn whole_view(study: Study) -> Viewport {
  var points = List<Point>()
  if study.track() is some(track) { points = track.samples.map(sample => sample.position) }
  if study.fit() is not none {
    for shape in study.shapes() { points.append(shape.extremes()) }
  }

  Viewport.fitting(points)
}

pub fn App.show_all(edit self) {
  @viewport = whole_view(@study)
  @viewport.follow(@cursor)
}

// Goes round from the last recording to the first.
pub fn App.step_recording(edit self, steps: Int) {
  @study.open((@study.current + steps).floor_mod(@study.batch.size))
  @viewport = whole_view(@study)
  @cursor = @viewport.center()
}

pub fn App.move_cursor(edit self, right: Int, down: Int) {
  @put_cursor(@viewport.stepped(@cursor, right, down))
}

fn App.put_cursor(edit self, point: Point) {
  @cursor = point
  @viewport.follow(point)
}

pub fn App.zoom(edit self, factor: F64) { @viewport.zoom(@cursor, factor) }
