// What each key does.
import extra/term_ui as ui
import extra/tui { Key }
import ./app { App }

// Each arrow, and how far it goes right and down.
const arrows: [(Key, Int, Int); 4] = [(:left, -1, 0), (:right, 1, 0), (:up, 0, -1), (:down, 0, 1)]
const stride = 5

pub const hint = "arrows move  + - zoom  [ ] recording  q quit"

fn is_typed(char: Char) -> Bool { ui.is_pressed(:char(char)) }

pub fn handle(edit app: App) {
  cursor_keys(edit app)
  zoom_keys(edit app)
  if is_typed('[') { app.step_recording(-1) }
  if is_typed(']') { app.step_recording(1) }
  if is_typed('q') { ui.quit() }
}

fn cursor_keys(edit app: App) {
  for (key, right, down) in arrows {
    if ui.is_pressed(key) { app.move_cursor(right, down) }
    if ui.is_pressed(key, mods: :shift) { app.move_cursor(stride * right, stride * down) }
  }
}

fn zoom_keys(edit app: App) {
  if is_typed('+') or is_typed('=') { app.zoom(0.5) }
  if is_typed('-') { app.zoom(2.0) }
  if is_typed('0') { app.show_all() }
}
