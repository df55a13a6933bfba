// What becomes of a test's start when its recording is edited or renamed.
import ./desk { Desk, has_row }
import ./fixtures { demo_mouse }
import ./recording { Recording }

const asked = "start to be set again (was 20.800 s)"

// The first mouse was given a start, and then a blank line.
fn Desk.with_edited_mouse() -> Desk {
  var desk = Desk.with_demo()
  _ = desk.press("f20.8\rd60\r")
  desk.reopen([
    Recording.parse("mouse1.csv", "{demo_mouse(1)}\n"),
    Recording.parse("mouse2.csv", demo_mouse(2)),
  ])
  desk
}

test "an edited recording gets no numbers until its start is set again" {
  var desk = Desk.with_edited_mouse()
  expect desk.center_row_after("", "mouse1.csv") == "not lined up"
  expect desk.center_row_after("a", "mouse1.csv") == asked
  expect desk.center_row_after("", "mouse2.csv") == "scored 2 4.800 55.200 0.000"
  expect desk.center_row_after("f20.8\r", "mouse1.csv") == "scored 2 12.000 44.500 3.500"
  expect desk.center_row_after("u", "mouse1.csv") == asked
  expect desk.center_row_after("f\r", "mouse1.csv") == "scored 3 18.300 38.200 3.500"

  desk.reopen(desk.app.study.batch.value)
  expect desk.center_row_after("", "mouse1.csv") == "scored 3 18.300 38.200 3.500"
}

test "the screen asks for the start, and meanwhile has the whole track and no period" {
  var desk = Desk.with_edited_mouse(), unedited = Desk.with_demo()
  screen = desk.press("a]]")
  expect screen.contains(asked) and screen.contains("Press f")
  expect has_row(screen, "center - - - - -") and not screen.contains("from 0.000")
  expect desk.map_after("") == unedited.map_after("")
  expect desk.press("t").contains(asked)
}

test "no start is asked for after a new name, or an edit to a recording that had none" {
  var desk = Desk.with_demo()
  _ = desk.press("f20.8\rd60\r")
  desk.reopen([
    Recording.parse("first.csv", demo_mouse(1)),
    Recording.parse("mouse2.csv", "{demo_mouse(2)}\n"),
  ])
  expect desk.center_row_after("]a", "first.csv") == "scored 2 12.000 44.500 3.500"
  expect desk.center_row_after("", "mouse2.csv") == "scored 2 4.800 55.200 0.000"
}
