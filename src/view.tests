// The main screen: the cursor, the scores beside the map, the help and the terminal's size.
import ./desk { Desk, down, escape, has_row, left, right, shift_right, up }
import ./fixtures { nest_and_toy }
import ./plot { Plot }

test "the track and the zones' names are drawn" {
  var desk = Desk.with_zones()
  screen = desk.press("")
  expect screen.contains("nest") and screen.contains("toy")
  expect screen.chars.any(c => c is '⠁'..='⣿')
}

test "the cursor isn't hidden by a zone's name" {
  var desk = Desk.with_zones()
  expect desk.press("").lines().count(line => line.contains("toy")) == 3
  expect desk.press("j30 25\r").lines().count(line => line.contains("toy")) == 2
}

test "the arrows move the cursor, and further with Shift" {
  var desk = Desk.with_zones()
  expect desk.press("").contains("x 17.5  y 17.5")
  expect desk.press("{up}{up}{down}{left}").contains("x 17  y 17")
  expect desk.press("{shift_right}").contains("x 19.5  y 17")
  expect desk.press("++{right}").contains("x 19.8  y 17")
}

test "0 brings the zones back into view when the cursor is far from them" {
  var desk = Desk.with_zones()
  expect desk.press("j100 17\r0").lines().count(line => line.contains("toy")) == 3
}

test "0 shows the whole track, the zones and the cursor, from anywhere" (cursor: Point, zooms: u8) {
  var desk = Desk.with_zones()
  _ = desk.press("j{cursor.x} {cursor.y}\r{"+".repeat(zooms % 4)}0")
  track = desk.app.study.track else panic("it can be read")
  points = track.samples.map(sample => sample.position)
    + nest_and_toy().zones.flat_map(zone => zone.parts[0].shape.extremes())
    + [cursor]
  plot = Plot(40, 20, desk.app.viewport)
  expect desk.app.cursor == cursor and points.all(point => plot.cell_of(point) is not none)
}

test "the brackets go round the batch, and a bad file says what's wrong" {
  var desk = Desk.with_zones()
  expect desk.press("]").contains("b.csv (2 of 3)")
  expect desk.press("[[").contains("unreadable: the file is empty")
}

test "the scores and the order of visits are beside the map" {
  var desk = Desk.with_zones()
  screen = desk.press("")
  expect has_row(screen, "nest 2 4.000 6.000 5.000 0.000")
    and has_row(screen, "toy 1 2.000 8.000 5.000 5.000")
  expect has_row(screen, "toy 2 5.000 7.000 2.000") and screen.contains("15.000 s long")
}

test "the demo's design gives the numbers that it did when it was saved" {
  var desk = Desk.with_demo()
  expect desk.numbers_after("", "center") == "3 18.300 68.200 3.500"
  expect desk.numbers_after("]", "center") == "2 4.800 83.200 2.000"
}

test "a new stay or gap changes the scores at once" {
  var desk = Desk.with_zones()
  expect has_row(desk.press("s3\r"), "nest 1 2.000 8.000 5.000 13.000")
  screen = desk.press("s1\rg5\r")
  expect has_row(screen, "toy 2 8.000 7.000 0.000 3.000")
    and screen.contains("Stay 1 sample, gap over 5 s")
}

test "? lists the keys" {
  var desk = Desk.with_zones()
  screen = desk.press("?")
  expect keys.reference.all(((key, action)) => screen.contains("{key.pad_end(9)}{action}"))
  expect screen.contains("Keys (Esc closes this)") and screen.contains("to join two zones")
  expect not desk.press(escape).contains("rename")
}

test "each screen can be drawn at any size" (columns: u8, rows: u8, screen: u8) {
  var desk = Desk.with_zones()
  desk.session.resize((columns, rows))
  _ = desk.press(["", "\t", "t", "?", "r\r", "s", "[", "f1\rd20\ri2\r>t"][screen % 8])
}
