// Runs the view with no terminal, for the tests that type keys.
import csv
import extra/term_ui as ui
import extra/tui { Frame }
import ./app { App }
import ./design { Design }
import ./fixtures { lined_up, nest_and_toy, turned_walk, walk }
import ./map
import ./recording { Recording }
import ./study { Study }
import ./view

pub const up = "\x1b[A"
pub const down = "\x1b[B"
pub const right = "\x1b[C"
pub const left = "\x1b[D"
pub const page_up = "\x1b[5~"
pub const page_down = "\x1b[6~"
pub const escape = "\x1b"
pub const backspace = "\x7f"
pub const shift_right = "\x1b[1;2C"

pub data Desk { app: App, session: ui.Session }

pub fn batch() -> List<Recording> {
  [
    Recording.parse("a.csv", walk),
    Recording.parse("b.csv", turned_walk),
    Recording.parse("c.csv", ""),
  ]
}

pub fn Desk.new(design: Design, recordings: List<Recording> = batch()) -> Desk {
  Desk { app: App(Study(design, recordings)), session: ui.Session.new((80, 24)) }
}

// The nest and the toy are drawn, and the first recording is lined up.
pub fn Desk.with_zones() -> Desk { Desk(lined_up(nest_and_toy(), batch()[0])) }

pub fn Desk.with_demo(recordings: List<Recording> = fixtures.demo_batch()) -> Desk {
  Desk(Design.from_saved(fixtures.demo_design), recordings)
}

// Quits, and opens the saved design over these recordings.
pub fn Desk.reopen(edit self, recordings: List<Recording>) {
  self = Desk(Design.from_saved(@app.study.design.to_saved()), recordings)
}

// Types the keys, and returns what's then on the screen.
pub fn Desk.frame_after(edit self, keys: Str) -> Frame {
  @session.send_keys(keys, uses_alt: false)
  @session.render((edit provider) => with ui.View = edit provider { view.show(edit @app) })
}

pub fn Desk.press(edit self, keys: Str) -> Text { @frame_after(keys).text() }

// Types the keys, and returns a zone's visits and its time inside, outside and unknown.
pub fn Desk.numbers_after(edit self, keys: Str, name: Str = "new") -> Text {
  _ = @press(keys)
  zone = @app.study.design.find_zone(name) else panic("there's no such zone")
  fixtures.counts(@app.tally(zone) else panic("it wasn't scored"))
}

pub fn Desk.exported(self) -> Text { fixtures.table_of(@app.study.design, @app.study.batch.value) }

// Types the keys, and returns these columns of the recording's rows in the table.
pub fn Desk.rows_after(edit self, keys: Str, name: Str, headings: [Str]) -> List<Text> {
  _ = @press(keys)
  text = @exported()
  var reader = csv.reader(text, ','), rows = List<Text>()
  expect reader.next()
  columns = headings.map(heading => reader.row.find(heading) else panic("there's no {heading}"))
  while reader.next() {
    if reader.row[0] == name {
      rows.push(columns.map(column => reader.row[column]).join(" "))
    }
  }

  rows
}

// Types the keys, and returns each of the recording's rows in the table as its status, its period
// and the center's visits and time inside, outside and unknown.
pub fn Desk.center_after(edit self, keys: Str, name: Str = "mouse1.csv") -> List<Text> {
  rows = @rows_after(keys, name, [
    "status",
    "bin",
    "from_s",
    "to_s",
    "center visits",
    "center inside_s",
    "center outside_s",
    "center unknown_s",
  ])
  rows.map(row => Text(row.trim()))
}

// Types the keys, and returns the times at which each highlighted piece's track begins and ends. It
// checks that the track has every sample between those.
pub fn Desk.lit_after(edit self, keys: Str) -> List<Text> {
  _ = @press(keys)
  samples = (@app.study.track else panic("it can be read")).samples
  @app.highlighted().map(piece => {
    path = piece.path(samples)
    (from, to) = (path[0].time, path[path.size - 1].time)
    expect path == samples.filter(sample => from <= sample.time <= to)
    "{from.text().without_trailing_zeros()} to {to.text().without_trailing_zeros()}"
  })
}

// Types the keys, and returns the map alone, with its styles.
pub fn Desk.map_after(edit self, keys: Str) -> List<List<tui.Run>> {
  var frame = Frame.new((40, 20))
  _ = @press(keys)
  map.draw(edit frame, @app)
  frame.runs()
}

// The map has two rows above it, three below, and 47 columns of scores beside it. This returns each
// of its lines, and the line that's beside that.
fn split_at_map(frame: Frame) -> List<(Text, Text)> {
  frame.text().lines()[2..frame.rows - 3].map(line => {
    cells = line.char_list().map(char => "{char}")
    on_map = cells.first_items(frame.columns - 47)
    (on_map.join(""), cells[on_map.size..].join(""))
  })
}

// Types the keys, and returns the lines of the map as it's laid out on the screen.
pub fn Desk.map_lines_after(edit self, keys: Str) -> List<Text> {
  split_at_map(@frame_after(keys)).map(((on_map, _)) => on_map)
}

// Types the keys, and returns what's beside the map as one line, however it was wrapped.
pub fn Desk.panel_after(edit self, keys: Str) -> Text {
  lines = split_at_map(@frame_after(keys)).map(((_, beside)) => beside)
  lines.join(" ").words().list().join(" ")
}

pub fn has_row(screen: Str, cells: Str) -> Bool {
  screen.lines().any(line => line.words().list().join(" ").ends_with(cells))
}
