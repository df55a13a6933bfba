// Selecting a number or a visit, and which pieces of track that picks. map.tests checks the dots.
import extra/tui
import ./desk { Desk, down, escape, left, page_down, page_up, right }
import ./fixtures { at }
import ./map

test "Tab goes to the scores, the order and the map, and the selection stays in its table" {
  var desk = Desk.with_zones()
  _ = desk.press("\t{down}{down}{down}{left}{right}")
  expect (desk.app.highlight, desk.app.zone, desk.app.measure) == (:number, 1, :inside)
  _ = desk.press("\t{down.repeat(5)}")
  expect desk.app.highlight is :visit and desk.app.visit == 2
  _ = desk.press(each("\t", "]", escape.repeat(2)))
  expect desk.app.highlight is :nothing and desk.app.is_on_map
}

test "Page Down and Page Up go ten visits at a time" {
  var desk = Desk.with_demo()
  expect desk.press("\t\t{page_down}").contains("Visit 11 of 19, to center")
  expect desk.press(page_up).contains("Visit 1 of 19, to NW")
}

test "each number highlights the track that it came from" {
  var desk = Desk.with_zones()
  expect desk.press("\t").contains("nest, visits: 2 pieces, 4.000 s in all")
  expect desk.lit_after("") == ["0 to 2", "13 to 15"]
  expect desk.press("{right}{right}").contains("nest, outside: 2 pieces, 6.000 s in all")
  expect desk.lit_after("") == ["2 to 7", "12 to 13"]
  expect desk.press(right).contains("nest, unknown: 1 piece, 5.000 s in all")
  expect desk.lit_after("") == ["7 to 12"]
  expect desk.press("\t{down}").contains("Visit 2 of 3, to toy: 2.000 s, from 5.000 to 7.000")
  expect desk.lit_after("") == ["5 to 7"]
}

test "a latency highlights the track up to the first visit, with any gap on the way" {
  var desk = Desk.with_zones()
  expect desk.press("s3\r\t{right.repeat(4)}").contains("nest, latency: 3 pieces, 13.000 s in all")
  expect desk.lit_after("") == ["0 to 7", "7 to 12", "12 to 13"]
  expect desk.press("f5.5\r").contains("3 pieces, 7.500 s in all")
  expect desk.lit_after("") == ["5 to 7", "7 to 12", "12 to 13"]
  expect desk.press("i9\r>").contains("nest, latency: a bin has none")
    and desk.lit_after("").is_empty()
  expect desk.press("<d7.5\r").contains("latency: there's no visit")
    and desk.lit_after("").is_empty()
}

test "the pieces can be gone through one at a time" {
  var desk = Desk.with_zones()
  expect desk.press("\t..").contains("piece 2 of 2, 2.000 s, from 13.000 to 15.000")
  expect desk.lit_after("") == ["13 to 15"] and desk.app.cursor == at(8, 4)
  _ = desk.press(each(".", ",,"))
  expect desk.lit_after("").size == 2
}

// Returns whether the map has highlighted dots in its top half, by the nest, and in its bottom
// half, by the toy.
fn lit_halves(keys: Str) -> (Bool, Bool) {
  var desk = Desk.with_zones(), frame = tui.Frame.new((40, 20))
  _ = desk.press(keys)
  map.draw(edit frame, desk.app)
  rows = frame.runs().map(row => row.any(run => run.style == map.highlight_style))
  (rows[..10].has(true), rows[10..].has(true))
}

test "the highlight is painted where the mouse was" {
  expect lit_halves("") == (false, false)
  expect lit_halves("\t") == (true, false)
  expect lit_halves("\t{down}") == (false, true)
}
