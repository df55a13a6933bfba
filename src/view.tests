// A Session runs the view with no terminal.
import ./design { Design }
import ./fixtures { at, lined_up, nest_and_toy, turned_walk, walk }
import ./recording { Recording }
import ./study { Study }

const up = "\x1b[A"
const down = "\x1b[B"
const right = "\x1b[C"
const left = "\x1b[D"
const shift_right = "\x1b[1;2C"

type Desk { app: App, session: ui.Session }

fn batch() -> List<Recording> {
  [
    Recording.parse("a.csv", walk),
    Recording.parse("b.csv", turned_walk),
    Recording.parse("c.csv", ""),
  ]
}

fn Desk.new(design: Design) -> Desk {
  Desk { app: App(Study(design, batch())), session: ui.Session.new((80, 24)) }
}

// The nest and the toy are drawn, and the first recording is lined up.
fn Desk.with_zones() -> Desk { Desk(lined_up(nest_and_toy(), batch()[0])) }

// Types the keys, and returns what's then on the screen.
fn Desk.press(edit self, keys: Str) -> Text {
  @session.send_keys(keys, uses_alt: false)
  frame = @session.render((edit provider) => with ui.View = edit provider { show(edit @app) })
  frame.text()
}

test "the track and the zones' names are drawn" {
  var desk = Desk.with_zones()
  screen = desk.press("")
  expect screen.contains("nest") and screen.contains("toy")
  expect screen.chars.any(c => c is '⠁'..='⣿')
}

test "the arrows move the cursor, and further with Shift" {
  var desk = Desk.with_zones()
  expect desk.press("").contains("x 17.5  y 17.5")
  expect desk.press("{up}{up}{down}{left}").contains("x 17  y 17")
  expect desk.press("{shift_right}").contains("x 19.5  y 17")
  expect desk.press("++{right}").contains("x 19.8  y 17")
}

test "the brackets go round the batch, and a bad file says what's wrong" {
  var desk = Desk.with_zones()
  expect desk.press("]").contains("b.csv (2 of 3)")
  expect desk.press("[[").contains("unreadable: the file is empty")
}

test "a screen of any size can be drawn" (columns: u8, rows: u8) {
  var desk = Desk.with_zones()
  desk.session.resize((columns, rows))
  _ = desk.press("")
}
