// Marking landmarks with m, and lining a recording up by them with l.
import ./desk { Desk, escape, has_row }
import ./fit { Fit, Landmarks }
import ./fixtures { at, draw, line_up_second, nest_and_toy, place }
import ./geometry { Polygon, Shape }

test "a recording that isn't lined up has no numbers, and says what to do" {
  var desk = Desk.with_zones()
  screen = desk.press("]")
  expect has_row(screen, "nest - - - - -") and screen.contains("isn't lined up")
}

test "once it's lined up, a turned recording gets the same score" {
  var desk = Desk.with_zones()
  first = desk.app.study.outcome.value
  _ = desk.press(line_up_second())
  expect desk.app.study.current == 1 and desk.app.study.outcome.value == first
  expect desk.app.study.design.zones == nest_and_toy().zones
}

test "a zone drawn over a turned recording goes on the drawing" {
  var desk = Desk.with_zones()
  _ = desk.press("{line_up_second()}b{place(["100 0", "80 20"])}den\r")
  expect desk.app.study.design.zones[2].shapes_on(Fit.as_drawn())
    == [Shape.polygon(Polygon { corners: [at(0, 0), at(0, 10), at(10, 10), at(10, 0)] })]
}

test "marking new landmarks moves no zone" {
  var desk = Desk.with_zones()
  _ = desk.press(line_up_second())
  before = desk.app.study.outcome.value
  _ = desk.press("m{place(["40 60", "100 20"])}")
  expect desk.app.study.design.landmarks_on(Fit.as_drawn())
    == Landmarks { first: at(30, 30), second: at(10, 0) }
  expect desk.app.study.outcome.value == before
}

test "the drawing follows the cursor while lining up, and Esc puts it back" {
  var desk = Desk.with_zones()
  _ = desk.press("m{place(["0 0", "40 0"])}]l{place(["100 0", "100 0"])}j100 80\r")
  expect desk.app.shown_fit().point(at(30, 30)) == at(40, 60)
  _ = desk.press(escape)
  expect desk.app.shown_fit() == Fit.as_drawn() and desk.app.study.fit() is none
}

test "landmarks that would throw a zone out of range are refused" {
  var desk = Desk.with_zones()
  expect desk.press("m{place(["0 0", "1 0"])}]l{place(["0 0", "90000 0"])}").contains("beyond")
  expect desk.app.study.fit() is none
}

test "a zone or a landmark that has no place on the drawing is refused" {
  var desk = Desk.with_zones()
  (spots, keys, reason) = each(
    ("0.01 0", draw("c", ["0 0", "900 0"]), "too far from the landmarks"),
    ("0.01 0", "m{place(["0 0", "900 0"])}", "can't be put on the drawing"),
    ("4000 0", "m{place(["0 0", "0.000001 0"])}", "can't be put on the drawing"),
  )
  _ = desk.press("m{place(["0 0", "40 0"])}]l{place(["0 0", spots])}")
  before = desk.app.study.design
  expect desk.press(keys).contains(reason) and desk.app.study.design == before
}

test "a recording that a later zone is out of range on says so, and has no numbers" {
  var desk = Desk.with_zones()
  _ = desk.press("m{place(["0 0", "40 0"])}]l{place(["0 0", "4000 0"])}[")
  screen = desk.press("{draw("c", ["0 0", "90000 0"])}]")
  expect has_row(screen, "nest - - - - -") and screen.contains("Its landmarks put a zone")
  expect desk.press("t").contains("its landmarks put a zone beyond")
}
