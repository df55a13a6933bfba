// Joining zones by their names, from the keys to the screen and the table.
import ./design { Design }
import ./desk { Desk, down, escape, has_row, up }
import ./fixtures { line_up_at_an_angle, place }
import ./map
import ./recording { Recording }
import ./results
import ./tally

// The keys that select a zone in the scores, starting from the map.
fn Desk.keys_to(self, name: Str) -> Text {
  zone = @app.study.design.find_zone(name) else panic("there's no such zone")
  "\t{up.repeat(@app.zone)}{down.repeat(zone)}"
}

// Returns the screen just after the renaming, and then goes back to the map.
fn Desk.rename(edit self, name: Str, new_name: Str) -> Text {
  screen = @press("{@keys_to(name)}n{new_name}\r")
  _ = @press(escape)
  screen
}

fn Desk.names(self) -> Text { @app.study.design.zones.map(zone => zone.name).join(" ") }

fn Desk.with_corners_joined() -> Desk {
  var desk = Desk.with_demo()
  for name in ["NW", "NE", "SW", "SE"] { _ = desk.rename(name, "corner") }
  desk
}

// The zones that have columns in the exported table.
fn Desk.zones_in_table(self) -> List<Text> {
  headings = results.to_csv(@app.study.design, [], [])
  headings.split(',').filter_map(heading => heading.strip_suffix(" visits").map(name => Text(name)))
}

// The text on the map that's in a zone's color.
fn Desk.drawn_for(edit self, zone: Size) -> Text {
  runs = @map_after("").flat_map(row => row.filter(run => run.style == map.zone_style(zone)))
  runs.map(run => run.text).join(" ")
}

test "a zone that's given another's name is joined to it, and one undo parts them" {
  var desk = Desk.with_demo()
  expect not desk.rename("NW", "corner").contains("joined")
  before = desk.app.study.design
  screen = desk.rename("NE", "corner")
  expect screen.contains("The two zones were joined as corner. Press u to undo.")
  expect desk.names() == "center toy corner SW SE"
  expect has_row(screen, "corner 5 13.800 72.700 3.500 0.000")

  expect desk.numbers_after("u", "corner") == "3 10.100 76.400 3.500"
  expect desk.numbers_after("", "NE") == "2 3.700 82.800 3.500"
  expect desk.app.study.design == before
}

test "joined corners have one set of columns and one name in the order" {
  var desk = Desk.with_corners_joined()
  expect desk.zones_in_table() == ["center", "toy", "corner"]
  expect desk.numbers_after("", "corner") == "12 30.900 55.600 3.500"
  expect desk.numbers_after("", "center") == "3 18.300 68.200 3.500"
  expect desk.rows_after("", "mouse1.csv", ["corner latency_s", "order"])[0]
    .starts_with("0.000 corner > toy > corner > toy > center > corner > corner > ")
  expect desk.numbers_after("]", "corner") == "15 46.700 41.300 2.000"
}

test "each of the joined corners is labeled, and their visits are lit together" {
  var desk = Desk.with_corners_joined()
  expect desk.drawn_for(2).count("corner") == 4
  expect desk.press(desk.keys_to("corner")).contains("corner, visits: 12 pieces, 30.900 s in all")
  expect desk.app.highlighted().size == 12
}

test "a landmark hides no letter of a corner's name, even on the smallest screen" {
  var desk = Desk.with_corners_joined()
  (landmark, label) = each(("0 0", "1corner"), ("9 0", "corner1"), ("46 0", "corner1"))
  lines = desk.map_lines_after("{escape}m{place([landmark, "50 50"])}")
  expect lines.any(line => line.contains(label)) and lines.sum(line => line.count("corner")) == 4
}

test "a joined zone is scored over a test and its bins" {
  var desk = Desk.with_corners_joined()
  columns = tally.Measure.all.map(measure => "corner {measure.column}")
  expect desk.rows_after("f20.8\rd60\ri20\r", "mouse1.csv", columns.map(column => column[..])) == [
    "8 23.800 32.700 3.500 0.800",
    "5 7.000 9.500 3.500 ",
    "1 3.400 16.600 0.000 ",
    "2 13.400 6.600 0.000 ",
  ]
}

test "a new zone that's given another's name is joined to it, on every recording" {
  var desk = Desk.with_demo()
  before = desk.app.study.design
  screen = desk.press("c{place(["5 25", "9 25"])}toy\r")
  expect screen.contains("were joined as toy") and desk.names() == "center toy NW NE SW SE"
  expect has_row(screen, "toy 5 14.000 72.500 3.500 2.200")

  var later = Desk(Design.from_saved(desk.app.study.design.to_saved()), fixtures.demo_batch())
  expect later.numbers_after("[{line_up_at_an_angle()}", "toy") == "7 24.900 61.100 4.000"

  _ = desk.press("u")
  expect desk.app.study.design == before
}

test "a joined zone takes the earlier one's place, and is the one that's selected" {
  var desk = Desk.with_demo()
  (name, new_name) = each(("center", "SE"), ("SE", "center"))
  screen = desk.rename(name, new_name)
  expect desk.names() == "{new_name} toy NW NE SW"
  expect has_row(screen, "{new_name} 6 23.500 63.000 3.500 14.500")
  expect desk.press("x").contains("Removed {new_name}.")
}

test "a zone's own name changes nothing, and a name in another case joins nothing" {
  var desk = Desk.with_demo()
  _ = desk.rename("center", "SE")
  before = desk.app.study.design
  name = each("NW", "SE")
  expect not desk.rename(name, name).contains("joined")
  expect desk.app.study.design == before
  expect not desk.rename("NW", "ne").contains("joined") and desk.names() == "SE toy ne NE SW"
  _ = desk.press("uu")
  expect desk.names() == "center toy NW NE SW SE"
}

test "a joined zone is renamed and removed as a whole" {
  var desk = Desk.with_corners_joined()
  expect not desk.rename("corner", "nook").contains("joined")
  expect desk.numbers_after("", "nook") == "12 30.900 55.600 3.500"

  _ = desk.press("x")
  expect desk.zones_in_table() == ["center", "toy"] and desk.drawn_for(2) == ""
  expect desk.numbers_after("u", "nook") == "12 30.900 55.600 3.500"
  expect desk.drawn_for(2).count("nook") == 4
}

test "two joined zones are joined with all of their parts" {
  var desk = Desk.with_demo()
  for (name, new_name) in [("NW", "NE"), ("SW", "SE"), ("SE", "NE")] {
    _ = desk.rename(name, new_name)
  }

  expect desk.numbers_after("", "NE") == "12 30.900 55.600 3.500"
}

test "a part keeps its border where it was drawn, though the rest was drawn elsewhere" {
  var desk = Desk.with_demo([Recording.parse("edge.csv", fixtures.edge_walk())])
  _ = desk.press("{line_up_at_an_angle()}b{place(["150 100", "250 200"])}")
  if each(true, false) {
    _ = desk.press("SE\r")
  } else {
    _ = desk.press("new\r")
    _ = desk.rename("new", "SE")
  }

  expect desk.numbers_after("", "SE") == "1 3.900 0.000 0.000"
  expect Design.from_saved(desk.app.study.design.to_saved()) == desk.app.study.design
}
