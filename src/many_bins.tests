// A recording whose test would have more than 100,000 bins, as one bad time can give it.
import ./desk { Desk, has_row }
import ./fixtures { demo_batch }
import ./recording { Recording }

// A recording whose last row is at this time, and then the demo's.
fn late_batch(time: Str, blank_lines: Size = 0) -> List<Recording> {
  text = "time,x,y\n0,5,5\n0.1,5,5\n{time},5,5\n{"\n".repeat(blank_lines)}"
  [Recording.parse("late.csv", text)] + demo_batch()
}

// The late recording is open and lined up.
fn Desk.with_last_row_at(time: Str) -> Desk {
  var desk = Desk.with_demo(late_batch(time))
  _ = desk.press("a")
  desk
}

fn Desk.status_after(edit self, keys: Str) -> Text {
  _ = @press(keys)
  @app.study.outcome.value.status()
}

test "a recording with too many bins has one row, and the others are scored" {
  var desk = Desk.with_last_row_at("1799000000")
  expect desk.status_after("i60\r") == "too many bins"
  expect desk.rows_after("", "late.csv", ["status", "bin"]) == ["too many bins "]
  expect desk.rows_after("", "mouse1.csv", ["bin"]) == ["all", "1", "2"]

  columns = ["bin", "center visits", "center inside_s", "center outside_s", "center unknown_s"]
  expect desk.rows_after("d60\r", "late.csv", columns)
    == ["all 0 0.000 0.100 59.900", "1 0 0.000 0.100 59.900"]
}

test "the screen says that there are too many bins, and doesn't go round them" {
  var desk = Desk.with_last_row_at("1799000000")
  screen = desk.press("i60\r")
  expect screen.contains("too many bins") and has_row(screen, "center - - - - -")
  expect has_row(desk.press("t"), "late.csv - - - - - - too many bins")
  expect desk.press("\r]<").contains("Bin 2 of 2") and desk.press(">").contains("Whole test")
}

test "a test may have 100,000 bins, and no more" {
  (time, keys, status) = each(
    ("100000", "i1\r", "scored"),
    ("100000.001", "i1\r", "too many bins"),
    ("100000.001", "i1\rf0.001\r", "scored"),
    ("1799000000", "", "scored"),
    ("90", "i1\rd200000\r", "scored, 199910.000 s short"),
  )
  var desk = Desk.with_last_row_at(time)
  expect desk.status_after(keys) == status
}

test "lining up is asked for first, then the start, and only then are there too many bins" {
  var desk = Desk.with_demo(late_batch("1799000000"))
  _ = desk.press("f2\ri60\r")
  desk.reopen(late_batch("1799000000", blank_lines: 1))
  expect desk.status_after("") == "not lined up" and desk.panel_after("").contains("isn't lined up")
  expect not desk.press("").contains("start")

  expect desk.status_after("a") == "start to be set again (was 2.000 s)"
  expect desk.panel_after("").contains("Press f to set this test's start again.")

  expect desk.status_after("f\r") == "too many bins"
  expect desk.panel_after("").contains("Its test would have over 100,000 bins.")

  desk.reopen(late_batch("1799000000", blank_lines: 2))
  expect desk.status_after("a") == "start to be set again (was 0.000 s)"
}
