// What each key does.
import extra/term_ui as ui
import extra/tui { Key }
import ./app { App }
import ./sketch { Tool }

// Each arrow, and how far it goes right and down.
const arrows: [(Key, Int, Int); 4] = [(:left, -1, 0), (:right, 1, 0), (:up, 0, -1), (:down, 0, 1)]
const stride = 5
const page = 10

const tool_keys: [(Char, Tool); 6] = [
  ('b', :box),
  ('c', :circle),
  ('r', :ring),
  ('p', :polygon),
  ('m', :mark),
  ('l', :line_up),
]

// Every key, as the help lists them.
pub const reference: [(Str, Str); 22] = [
  ("arrows", "move the cursor, further with Shift"),
  ("j", "jump to an x and y that you type"),
  ("+ - 0", "zoom in, zoom out, show everything"),
  ("b c r p", "draw a box, a circle, a ring or a polygon"),
  ("Enter", "place a point (Backspace takes it back)"),
  ("m", "mark two landmarks on the drawing"),
  ("l", "line up: find those landmarks in this recording"),
  ("a", "accept the drawing where it's shown"),
  ("A", "the same, for the rest whose tracks enter a zone"),
  ("s g", "set the samples in a stay, or the longest gap"),
  ("z", "set the x and y that stand in for a lost mouse"),
  ("f", "set when this recording's test starts"),
  ("d i", "set the duration of every test, or its bins' length"),
  ("< >", "go through the whole test and its bins"),
  ("Tab", "go to the scores, the order and the map"),
  (", .", "go through a number's pieces of track"),
  ("n x", "rename or remove the zone selected in the scores"),
  ("", "to join two zones, give one the other's name"),
  ("[ ]", "previous or next recording"),
  ("t e", "show the table for the batch, or export it"),
  ("Esc", "cancel, go back or clear the highlight"),
  ("u q", "undo, or quit (each change is saved as you make it)"),
]

// The keys that matter most at the moment.
pub fn hint(app: App) -> Str {
  if app.batch_table is not none {
    "arrows select  Tab next zone  Enter show on the map  e export  q quit"
  } else if app.sketch is not none {
    "arrows move  j jump  + - zoom  Enter place  Backspace take back  Esc cancel"
  } else if app.is_on_map {
    "b c r p draw  m mark  l line up  Tab scores  [ ] file  t table  ? help  q quit"
  } else {
    "arrows select  , . one piece at a time  + - zoom  Tab next  Esc map  ? help"
  }
}

fn is_typed(char: Char) -> Bool { ui.is_pressed(:char(char)) }

pub fn handle(edit app: App) {
  ui.intercept_keys(_ => {
    app.notice.clear()
    false
  })

  dispatch(edit app) catch refusal { app.notice = refusal.reason }
}

fn dispatch(edit app: App) {
  if is_typed('?') { app.shows_help = true }
  if app.batch_table is not none { return table_keys(edit app) }

  zoom_keys(edit app)
  if app.is_on_map {
    cursor_keys(edit app)
  } else {
    selection_keys((right, down) => app.move_selection(right, down))
  }

  if app.sketch is not none { return sketch_keys(edit app) }

  for (char, tool) in tool_keys {
    if is_typed(char) { app.begin_sketch(tool) }
  }

  bin_keys(edit app)
  if ui.is_pressed(:tab) { app.next_pane() }
  if ui.is_pressed(:escape) { app.back() }
  if is_typed(',') { app.step_piece(-1) }
  if is_typed('.') { app.step_piece(1) }
  if is_typed('a') { app.accept() }
  if is_typed('A') { app.accept_for_the_rest() }
  if app.highlight is :number {
    if is_typed('n') { app.ask(:other_name) }
    if is_typed('x') { app.remove_zone() }
  }

  if is_typed('s') { app.ask(:min_samples) }
  if is_typed('g') { app.ask(:max_gap) }
  if is_typed('z') { app.ask(:stand_in) }
  if is_typed('f') { app.ask(:start) }
  if is_typed('d') { app.ask(:duration) }
  if is_typed('i') { app.ask(:bin_length) }
  if is_typed('t') { app.open_table() }
  if is_typed('e') { app.begin_export() }
  if is_typed('u') { app.undo() }
  if is_typed('[') { app.step_recording(-1) }
  if is_typed(']') { app.step_recording(1) }
  if is_typed('q') { ui.quit() }
}

fn table_keys(edit app: App) {
  selection_keys((right, down) => app.move_in_table(right, down))
  bin_keys(edit app)
  if ui.is_pressed(:tab) { app.next_zone() }
  if ui.is_pressed(:enter) or ui.is_pressed(:escape) or is_typed('t') { app.close_table() }
  if is_typed('e') { app.begin_export() }
  if is_typed('q') { ui.quit() }
}

fn sketch_keys(edit app: App) {
  if ui.is_pressed(:enter) or is_typed(' ') { app.place_point() }
  if ui.is_pressed(:backspace) { app.take_back_point() }
  if ui.is_pressed(:escape) { app.sketch = none }
}

fn cursor_keys(edit app: App) {
  for (key, right, down) in arrows {
    if ui.is_pressed(key) { app.move_cursor(right, down) }
    if ui.is_pressed(key, mods: :shift) { app.move_cursor(stride * right, stride * down) }
  }

  if is_typed('j') { app.ask(:position) }
}

fn selection_keys(move: fn(Int, Int)) {
  for (key, right, down) in arrows {
    if ui.is_pressed(key) { move(right, down) }
  }

  if ui.is_pressed(:page_up) { move(0, -page) }
  if ui.is_pressed(:page_down) { move(0, page) }
}

fn bin_keys(edit app: App) {
  if is_typed('<') { app.step_bin(-1) }
  if is_typed('>') { app.step_bin(1) }
}

fn zoom_keys(edit app: App) {
  if is_typed('+') or is_typed('=') { app.zoom(0.5) }
  if is_typed('-') { app.zoom(2.0) }
  if is_typed('0') { app.show_all() }
}
