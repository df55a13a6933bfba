import ./design { Design }
import ./desk { Desk, backspace, batch, down, escape, has_row, left, right, shift_right, up }
import ./fit { Fit, Landmarks }
import ./fixtures { at, line_up_at_an_angle, lined_up, nest_and_toy, place, turned_walk, walk }
import ./geometry { Polygon, Ring, Shape }
import ./plot { Plot }
import ./recording { Recording }
import ./results
import ./score

test "the track and the zones' names are drawn" {
  var desk = Desk.with_zones()
  screen = desk.press("")
  expect screen.contains("nest") and screen.contains("toy")
  expect screen.chars.any(c => c is '⠁'..='⣿')
}

test "the cursor isn't hidden by a zone's name" {
  var desk = Desk.with_zones()
  expect desk.press("").lines().count(line => line.contains("toy")) == 3
  expect desk.press("j30 25\r").lines().count(line => line.contains("toy")) == 2
}

test "the arrows move the cursor, and further with Shift" {
  var desk = Desk.with_zones()
  expect desk.press("").contains("x 17.5  y 17.5")
  expect desk.press("{up}{up}{down}{left}").contains("x 17  y 17")
  expect desk.press("{shift_right}").contains("x 19.5  y 17")
  expect desk.press("++{right}").contains("x 19.8  y 17")
}

test "0 brings the zones back into view when the cursor is far from them" {
  var desk = Desk.with_zones()
  expect desk.press("j100 17\r0").lines().count(line => line.contains("toy")) == 3
}

test "0 shows the whole track, the zones and the cursor, from anywhere" (cursor: Point, zooms: u8) {
  var desk = Desk.with_zones()
  _ = desk.press("j{cursor.x} {cursor.y}\r{"+".repeat(zooms % 4)}0")
  track = desk.app.study.track else panic("it can be read")
  points = track.samples.map(sample => sample.position)
    + nest_and_toy().zones.flat_map(zone => zone.parts[0].shape.extremes())
    + [cursor]
  plot = Plot(40, 20, desk.app.viewport)
  expect desk.app.cursor == cursor and points.all(point => plot.cell_of(point) is not none)
}

test "the brackets go round the batch, and a bad file says what's wrong" {
  var desk = Desk.with_zones()
  expect desk.press("]").contains("b.csv (2 of 3)")
  expect desk.press("[[").contains("unreadable: the file is empty")
}

test "zones are drawn a point at a time, and named" {
  var desk = Desk(Design {})
  expect desk.press("b").contains("Box: place one corner.")
  _ = desk.press("{place(["0 0", "10, 10"])}nest\rc{place(["30 30", "35 30"])} toy \r")
  expect desk.app.study.design.zones == nest_and_toy().zones
  expect desk.app.study.outcome.value is :scored(_, _)
}

test "a ring takes three points, and a polygon ends on its last or first corner" {
  var desk = Desk(Design {})
  _ = desk.press("r{place(["5 5", "6 5", "8 5"])}halo\r")
  _ = desk.press(
    "p{place(["0 0", "0 0", "9 0", "7 7"])}{backspace}{place(["0 9", each("0 9", "0 0")])}wedge\r"
  )
  expect desk.app.study.design.zones.flat_map(zone => zone.parts).map(part => part.shape) == [
    Shape.ring(Ring { center: at(5, 5), rim: at(6, 5), other_rim: at(8, 5) }),
    :polygon(Polygon { corners: [at(0, 0), at(9, 0), at(0, 9)] }),
  ]
}

test "a slip is refused with the reason, and the design stays as it was" {
  var desk = Desk.with_zones()
  before = desk.app.study.design
  (keys, reason) = each(
    ("b\r{right}\r", "no area"),
    ("c\r{right}\ra>b\r", "A name can't"),
    ("j1 2 3\r", "Type two numbers"),
    ("j1 2e9\r", "Type two numbers"),
    ("]b", "Line this recording up"),
    ("[b", "can't be read"),
    ("]l", "First press m"),
    ("]m", "Line this recording up"),
    ("[A", "can't be read"),
    ("\tn \r", "A name can't"),
    ("s0\r", "Type a whole number"),
    ("g0.0001\r", "Type a number of seconds"),
    ("zabc\r", "Type one number"),
    ("z0 0\r", "Type one number"),
    ("z2000000\r", "Type one number"),
    ("znan\r", "Type one number"),
    ("z999,999\r", "Type one number"),
    ("f-1\r", "seconds, 0 or more"),
    ("fabc\r", "seconds, 0 or more"),
    ("fnan\r", "seconds, 0 or more"),
    ("f15\r", "before the recording ends, at 15.000 s"),
    ("[f1\r", "can't be read"),
    ("d0\r", "seconds, 0.001 or more"),
    ("d1e30\r", "seconds, 0.001 or more"),
    ("i0.5\r", "seconds, 1 or more"),
    (">", "There are no bins."),
    ("u", "nothing to undo"),
  )
  expect desk.press(keys).contains(reason) and desk.app.study.design == before
  expect not desk.press(escape).contains(reason)
}

test "Esc drops a sketch, and u takes a zone back" {
  var desk = Desk(Design {})
  _ = desk.press("c\r{right}\rdot{escape}{escape}")
  expect desk.app.sketch is none and desk.app.study.design == Design {}
  _ = desk.press("c\r{right}\rdot\ru")
  expect desk.app.study.design == Design {} and desk.app.study.outcome.value is :not_lined_up
}

// Marks two landmarks on the first recording, and finds them in the second.
fn line_up_second() -> Text { "m{place(["0 0", "40 0"])}]l{place(["100 0", "100 80"])}" }

test "once it's lined up, a turned recording gets the same score" {
  var desk = Desk.with_zones()
  first = desk.app.study.outcome.value
  _ = desk.press(line_up_second())
  expect desk.app.study.current == 1 and desk.app.study.outcome.value == first
  expect desk.app.study.design.zones == nest_and_toy().zones
}

test "a zone drawn over a turned recording goes on the drawing" {
  var desk = Desk.with_zones()
  _ = desk.press("{line_up_second()}b{place(["100 0", "80 20"])}den\r")
  expect desk.app.study.design.zones[2].shapes_on(Fit.as_drawn())
    == [Shape.polygon(Polygon { corners: [at(0, 0), at(0, 10), at(10, 10), at(10, 0)] })]
}

test "marking new landmarks moves no zone" {
  var desk = Desk.with_zones()
  _ = desk.press(line_up_second())
  before = desk.app.study.outcome.value
  _ = desk.press("m{place(["40 60", "100 20"])}")
  expect desk.app.study.design.landmarks_on(Fit.as_drawn())
    == Landmarks { first: at(30, 30), second: at(10, 0) }
  expect desk.app.study.outcome.value == before
}

test "the drawing follows the cursor while lining up, and Esc puts it back" {
  var desk = Desk.with_zones()
  _ = desk.press("m{place(["0 0", "40 0"])}]l{place(["100 0", "100 0"])}j100 80\r")
  expect desk.app.shown_fit().point(at(30, 30)) == at(40, 60)
  _ = desk.press(escape)
  expect desk.app.shown_fit() == Fit.as_drawn() and desk.app.study.fit() is none
}

test "landmarks that would throw a zone out of range are refused" {
  var desk = Desk.with_zones()
  expect desk.press("m{place(["0 0", "1 0"])}]l{place(["0 0", "90000 0"])}").contains("beyond")
  expect desk.app.study.fit() is none
}

test "a zone or a landmark that has no place on the drawing is refused" {
  var desk = Desk.with_zones()
  (spots, keys, reason) = each(
    ("0.01 0", draw("c", ["0 0", "900 0"]), "too far from the landmarks"),
    ("0.01 0", "m{place(["0 0", "900 0"])}", "can't be put on the drawing"),
    ("4000 0", "m{place(["0 0", "0.000001 0"])}", "can't be put on the drawing"),
  )
  _ = desk.press("m{place(["0 0", "40 0"])}]l{place(["0 0", spots])}")
  before = desk.app.study.design
  expect desk.press(keys).contains(reason) and desk.app.study.design == before
}

test "a recording that a later zone is out of range on says so, and has no numbers" {
  var desk = Desk.with_zones()
  _ = desk.press("m{place(["0 0", "40 0"])}]l{place(["0 0", "4000 0"])}[")
  screen = desk.press("{draw("c", ["0 0", "90000 0"])}]")
  expect has_row(screen, "nest - - - - -") and screen.contains("Its landmarks put a zone")
  expect desk.press("t").contains("its landmarks put a zone beyond")
}

test "a accepts one recording as shown, and A the rest, but none that's already lined up" {
  var desk = Desk(nest_and_toy(), batch() + [Recording.parse("d.csv", "{walk}\n")])
  expect desk.press("a").contains("Lined up 1 more recording with")
  expect desk.press("uA").contains("Lined up 2 more recordings")
  _ = desk.press("{line_up_second()}[A]")
  expect desk.app.study.fit()?.recording.first == at(100, 0)
}

test "the scores and the order of visits are beside the map" {
  var desk = Desk.with_zones()
  screen = desk.press("")
  expect has_row(screen, "nest 2 4.000 6.000 5.000 0.000")
    and has_row(screen, "toy 1 2.000 8.000 5.000 5.000")
  expect has_row(screen, "toy 2 5.000 7.000 2.000") and screen.contains("15.000 s long")
}

test "a recording that isn't lined up has no numbers, and says what to do" {
  var desk = Desk.with_zones()
  screen = desk.press("]")
  expect has_row(screen, "nest - - - - -") and screen.contains("isn't lined up")
}

// The demo's design, over two walks along the edge of a box. The first is lined up at an angle.
fn Desk.on_edge() -> Desk {
  var desk = Desk.with_demo([
    Recording.parse("edge.csv", fixtures.edge_walk()),
    Recording.parse("later.csv", fixtures.edge_walk(10)),
  ])
  _ = desk.press(line_up_at_an_angle())
  desk
}

fn draw(tool: Str, positions: [Str]) -> Text { "{tool}{place(positions)}new\r" }

test "the demo's design gives the numbers that it did when it was saved" {
  var desk = Desk.with_demo()
  expect desk.numbers_after("", "center") == "3 18.300 68.200 3.500"
  expect desk.numbers_after("]", "center") == "2 4.800 83.200 2.000"
}

test "a box on the third mouse holds its border, and is on the other mice too" {
  var desk = Desk.with_demo()
  _ = desk.press("]]{line_up_at_an_angle()}")
  expect desk.numbers_after(draw("b", ["190 230", "290 330"])) == "1 2.500 83.500 4.000"
  expect desk.press("\t{down.repeat(6)}.").contains("2.500 s, from 75.200 to 77.700")
  expect desk.numbers_after("]") == "2 3.700 82.800 3.500"
  expect desk.numbers_after("]") == "0 0.000 88.000 2.000"
}

test "a box on the third mouse loses no sample from any of several visits" {
  var desk = Desk.with_demo()
  _ = desk.press("]]{line_up_at_an_angle()}")
  expect desk.numbers_after(draw("b", ["350 170", "450 270"])) == "7 25.200 60.800 4.000"
}

test "each shape that's drawn on a lined-up recording holds its border" {
  var desk = Desk.on_edge()
  keys = each(
    draw("b", ["150 100", "250 200"]),
    draw("c", ["200 150", "250 150"]),
    draw("r", ["200 150", "250 150", "280 150"]),
    draw("p", ["200 100", "250 150", "200 200", "150 150", "150 150"]),
  )
  expect desk.numbers_after(keys) == "1 3.900 0.000 0.000"
}

test "a zone holds nothing that's a millionth beyond its border" {
  var desk = Desk.on_edge()
  keys = draw("b", ["150.000001 100.000001", "249.999999 199.999999"])
  expect desk.numbers_after(keys) == "0 0.000 3.900 0.000"
}

test "a zone follows a fresh lining up, and has its border again when that's put back" {
  var desk = Desk.on_edge()
  _ = desk.press(draw("b", ["150 100", "250 200"]))
  expect desk.numbers_after("l{place(["1150 40", "1470 500"])}") == "0 0.000 3.900 0.000"
  expect desk.numbers_after(line_up_at_an_angle()) == "1 3.900 0.000 0.000"
  expect desk.numbers_after("]{line_up_at_an_angle()}") == "1 3.900 0.000 0.000"
}

test "a zone keeps its border if other landmarks line its recording up in just the same way" {
  var desk = Desk.on_edge()
  _ = desk.press("{draw("b", ["150 100", "250 200"])}]am{place(["10 10", "40 30"])}[")
  expect desk.numbers_after("l{place(["214 132", "420 330"])}") == "1 3.900 0.000 0.000"
}

test "a zone keeps its border where new landmarks are placed just as they were marked" {
  var desk = Desk.on_edge()
  _ = desk.press(draw("b", ["150 100", "250 200"]))
  for spots in [place(["160 70", "433 481"]), place(["101 333", "399 17"])] {
    expect desk.numbers_after("m{spots}]l{spots}") == "1 3.900 0.000 0.000"
  }
}

test "new landmarks are shown where they were marked, and where they were placed" {
  var desk = Desk.on_edge()
  _ = desk.press("m{place(["160 70", "433 481"])}")
  expect desk.app.study.design.landmarks_on(desk.app.shown_fit())
    == Landmarks { first: at(160, 70), second: at(433, 481) }
  _ = desk.press("]l{place(["7 11", "301 97"])}")
  expect desk.app.study.design.landmarks_on(desk.app.shown_fit())
    == Landmarks { first: at(7, 11), second: at(301, 97) }
}

test "marking the landmarks where they were placed changes nothing" {
  var desk = Desk.on_edge()
  before = desk.app.study.design
  _ = desk.press("m{place(["150 40", "470 500"])}")
  expect desk.app.sketch is none and desk.app.study.design == before
}

test "Tab goes to the scores, the order and the map, and the selection stays in its table" {
  var desk = Desk.with_zones()
  _ = desk.press("\t{down}{down}{down}{left}{right}")
  expect (desk.app.highlight, desk.app.zone, desk.app.measure) == (:number, 1, :inside)
  _ = desk.press("\t{down.repeat(5)}")
  expect desk.app.highlight is :visit and desk.app.visit == 2
  _ = desk.press(each("\t", "]", escape.repeat(2)))
  expect desk.app.highlight is :nothing and desk.app.is_on_map
}

test "each number highlights the track that it came from" {
  var desk = Desk.with_zones()
  expect desk.press("\t").contains("nest, visits: 2 pieces, 4.000 s in all")
  expect desk.lit_after("") == ["0 to 2", "13 to 15"]
  expect desk.press("{right}{right}").contains("nest, outside: 2 pieces, 6.000 s in all")
  expect desk.lit_after("") == ["2 to 7", "12 to 13"]
  expect desk.press(right).contains("nest, unknown: 1 piece, 5.000 s in all")
  expect desk.lit_after("") == ["7 to 12"]
  expect desk.press("\t{down}").contains("Visit 2 of 3, to toy: 2.000 s, from 5.000 to 7.000")
  expect desk.lit_after("") == ["5 to 7"]
}

test "a latency highlights the track up to the first visit, with any gap on the way" {
  var desk = Desk.with_zones()
  expect desk.press("s3\r\t{right.repeat(4)}").contains("nest, latency: 3 pieces, 13.000 s in all")
  expect desk.lit_after("") == ["0 to 7", "7 to 12", "12 to 13"]
  expect desk.press("f5.5\r").contains("3 pieces, 7.500 s in all")
  expect desk.lit_after("") == ["5 to 7", "7 to 12", "12 to 13"]
  expect desk.press("i9\r>").contains("nest, latency: a bin has none")
    and desk.lit_after("").is_empty()
  expect desk.press("<d7.5\r").contains("latency: there's no visit")
    and desk.lit_after("").is_empty()
}

test "the pieces can be gone through one at a time" {
  var desk = Desk.with_zones()
  expect desk.press("\t..").contains("piece 2 of 2, 2.000 s, from 13.000 to 15.000")
  expect desk.lit_after("") == ["13 to 15"] and desk.app.cursor == at(8, 4)
  _ = desk.press(each(".", ",,"))
  expect desk.lit_after("").size == 2
}

// Returns whether the map has highlighted dots in its top half, by the nest, and in its bottom
// half, by the toy.
fn lit_halves(keys: Str) -> (Bool, Bool) {
  var desk = Desk.with_zones(), frame = tui.Frame.new((40, 20))
  _ = desk.press(keys)
  map.draw(edit frame, desk.app)
  rows = frame.runs().map(row => row.any(run => run.style == map.highlight_style))
  (rows[..10].has(true), rows[10..].has(true))
}

test "the highlight is painted where the mouse was" {
  expect lit_halves("") == (false, false)
  expect lit_halves("\t") == (true, false)
  expect lit_halves("\t{down}") == (false, true)
}

test "a new stay or gap changes the scores at once" {
  var desk = Desk.with_zones()
  expect has_row(desk.press("s3\r"), "nest 1 2.000 8.000 5.000 13.000")
  screen = desk.press("s1\rg5\r")
  expect has_row(screen, "toy 2 8.000 7.000 0.000 3.000")
    and screen.contains("Stay 1 sample, gap over 5 s")
}

test "only a selected zone is renamed or removed" {
  var desk = Desk.with_zones()
  expect has_row(desk.press("x\t{down}nball\r"), "ball 1 2.000 8.000 5.000 5.000")
  expect desk.press("x").contains("Removed ball.") and desk.app.zone == 0
  expect desk.press("x").contains("Draw a zone")
  expect desk.press("uuu").contains("toy") and desk.app.study.design.zones == nest_and_toy().zones
}

test "the table has every recording, for one zone at a time" {
  var desk = Desk.with_zones()
  screen = desk.press("t")
  expect has_row(screen, "a.csv 2 4.000 6.000 5.000 0.000 15.000 nest > toy > nest")
  expect has_row(screen, "b.csv - - - - - - not lined up") and screen.contains("scored: 1 of 3")
  expect has_row(
    desk.press("\r{line_up_second()}t\t"),
    "b.csv 1 2.000 8.000 5.000 5.000 15.000 nest > toy > nest",
  )
}

test "there's no table to show or export until there's a zone" {
  var desk = Desk(Design {})
  expect desk.press(each("t", "e")).contains("Draw a zone first.")
  expect desk.app.batch_table is none and desk.app.export is :idle
}

test "a number in the table leads to its track" {
  var desk = Desk.with_zones()
  screen = desk.press("{line_up_second()}[t{down}\t{right}\r")
  expect screen.contains("b.csv (2 of 3)") and desk.lit_after("") == ["5 to 7"]
}

test "? lists the keys" {
  var desk = Desk.with_zones()
  screen = desk.press("?")
  expect keys.reference.all(((key, action)) => screen.contains("{key.pad_end(9)}{action}"))
  expect screen.contains("Keys (Esc closes this)") and screen.contains("to join two zones")
  expect not desk.press(escape).contains("rename")
}

test "each screen can be drawn at any size" (columns: u8, rows: u8, screen: u8) {
  var desk = Desk.with_zones()
  desk.session.resize((columns, rows))
  _ = desk.press(["", "\t", "t", "?", "r\r", "s", "[", "f1\rd20\ri2\r>t"][screen % 8])
}

// Each step can add a part, and every part is drawn at every step.
type Choices = List<u8> where it.size <= 400

test "whatever is pressed, the scores are those of the design and the recording" (
  choices: Choices,
) {
  set_time_limit(120s)

  // Single keys seldom finish anything, so whole jobs are among the steps.
  jobs: List<Text> = [
    "\r",
    "\t",
    escape,
    backspace,
    up,
    down,
    left,
    right,
    "s1\r",
    "g9\r",
    "z30\r",
    "f6.5\r",
    "d10\r",
    "i2\r",
    "i1\r>>",
    "name\r",
    "toy\r",
    line_up_second(),
    "c\r{shift_right}\r{choices.size}\r",
  ]
  steps = jobs + "bcrpmlaAjsgzfdinxute[]<>,.+-0?".char_list().map(key => "{key}")
  var desk = Desk.with_zones()
  for choice in choices {
    _ = desk.press(steps[choice % steps.size])
    study = desk.app.study
    expect study.outcome.value == score.outcome(study.design, batch()[study.current])
    if desk.app.batch_table is some(outcomes) {
      expect outcomes.value == results.outcomes(study.design, batch())
    }
  }
}
