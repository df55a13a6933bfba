// A recording whose test would have more than 100,000 bins, as one bad time can give it.
import ./desk { Desk, has_row }
import ./fixtures { demo_batch }
import ./recording { Recording }

// The demo, and a recording that's open and lined up, whose last row is at this time.
fn Desk.with_last_row_at(time: Str) -> Desk {
  late = Recording.parse("late.csv", "time,x,y\n0,5,5\n0.1,5,5\n{time},5,5\n")
  var desk = Desk.with_demo([late] + demo_batch())
  _ = desk.press("a")
  desk
}

fn Desk.status_after(edit self, keys: Str) -> Text {
  _ = @press(keys)
  @app.study.outcome.value.status()
}

test "a recording with too many bins has one row, and the others are scored" {
  var desk = Desk.with_last_row_at("1799000000")
  expect desk.status_after("i60\r") == "too many bins"
  expect desk.rows_after("", "late.csv", ["status", "bin"]) == ["too many bins "]
  expect desk.rows_after("", "mouse1.csv", ["bin"]) == ["all", "1", "2"]

  columns = ["bin", "center visits", "center inside_s", "center outside_s", "center unknown_s"]
  expect desk.rows_after("d60\r", "late.csv", columns)
    == ["all 0 0.000 0.100 59.900", "1 0 0.000 0.100 59.900"]
}

test "the screen says that there are too many bins, and doesn't go round them" {
  var desk = Desk.with_last_row_at("1799000000")
  screen = desk.press("i60\r")
  expect screen.contains("too many bins") and has_row(screen, "center - - - - -")
  expect has_row(desk.press("t"), "late.csv - - - - - - too many bins")
  expect desk.press("\r]<").contains("Bin 2 of 2") and desk.press(">").contains("Whole test")
}

test "a test may have 100,000 bins, and no more" {
  (time, keys, status) = each(
    ("100000", "i1\r", "scored"),
    ("100000.001", "i1\r", "too many bins"),
    ("100000.001", "i1\rf0.001\r", "scored"),
    ("1799000000", "", "scored"),
    ("90", "i1\rd200000\r", "scored, 199910.000 s short"),
  )
  var desk = Desk.with_last_row_at(time)
  expect desk.status_after(keys) == status
}
