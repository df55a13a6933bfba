// The layout of the screen.
import extra/term_ui as ui
import extra/tui { Style }
import ./app { App }
import ./geometry { Point }
import ./keys
import ./map

// This runs again after every key, so it changes the state only inside a handler.
pub fn show(edit app: App) {
  keys.handle(edit app)
  title(app)
  if app.study.track() is none {
    ui.text(app.study.outcome.value.status(), style: ui.theme().error)
    ui.spacer()
  } else {
    ui.canvas((edit frame) => map.draw(edit frame, app))
  }

  ui.label(keys.hint, style: ui.theme().muted)
}

fn title(app: App) {
  study = app.study
  name = " {study.recording().name} ({study.current + 1} of {study.batch.size})"
  ui.row(style: Style { reverse: true }, () => {
    ui.label(name, style: Style { reverse: true, bold: true }, width: :fill)
    ui.label("{point_text(app.cursor)} ", style: Style { reverse: true })
  })
}

fn point_text(point: Point) -> Text {
  "x {point.x.text().without_trailing_zeros()}  y {point.y.text().without_trailing_zeros()}"
}
