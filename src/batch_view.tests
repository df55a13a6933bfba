// The batch's table on the screen.
import ./design { Design }
import ./desk { Desk, down, has_row, right }
import ./fixtures { line_up_second }

test "the table has every recording, for one zone at a time" {
  var desk = Desk.with_zones()
  screen = desk.press("t")
  expect has_row(screen, "a.csv 2 4.000 6.000 5.000 0.000 15.000 nest > toy > nest")
  expect has_row(screen, "b.csv - - - - - - not lined up") and screen.contains("scored: 1 of 3")
  expect has_row(
    desk.press("\r{line_up_second()}t\t"),
    "b.csv 1 2.000 8.000 5.000 5.000 15.000 nest > toy > nest",
  )
}

test "there's no table to show or export until there's a zone" {
  var desk = Desk(Design {})
  expect desk.press(each("t", "e")).contains("Draw a zone first.")
  expect desk.app.batch_table is none and desk.app.export is :idle
}

test "a number in the table leads to its track" {
  var desk = Desk.with_zones()
  screen = desk.press("{line_up_second()}[t{down}\t{right}\r")
  expect screen.contains("b.csv (2 of 3)") and desk.lit_after("") == ["5 to 7"]
}
