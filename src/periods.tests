// The test period and its bins, from the keys to the screen and the table. On the demo, the first
// mouse is in the center from 14.5 to 20.8, 40.5 to 46.4 and 50.2 to 56.3 s, and is lost from 31.0
// to 34.5 s.
import ./design { Design }
import ./desk { Desk, batch, down, has_row, left, right }
import ./fixtures { demo_mouse, line_up_at_an_angle, lined_up, nest_and_toy, place }
import ./recording { Recording }

test "with nothing set, each recording has one row, for all of it" {
  var desk = Desk.with_demo()
  expect desk.center_after("") == ["scored all 0.000 90.000 3 18.300 68.200 3.500"]
  expect desk.rows_after("", "mouse3.csv", ["status", "bin", "to_s"]) == ["not lined up  "]
  screen = desk.press("")
  expect screen.contains("Whole test, from 0.000 to 90.000 s") and not screen.contains("Test:")
}

test "bins follow the test's row, and divide its visits and its time" {
  var desk = Desk.with_demo()
  expect desk.center_after("i16\r") == [
    "scored all 0.000 90.000 3 18.300 68.200 3.500",
    "scored 1 0.000 16.000 1 1.500 14.500 0.000",
    "scored 2 16.000 32.000 0 4.800 10.200 1.000",
    "scored 3 32.000 48.000 1 5.900 7.600 2.500",
    "scored 4 48.000 64.000 1 6.100 9.900 0.000",
    "scored 5 64.000 80.000 0 0.000 16.000 0.000",
    "scored 6 80.000 90.000 0 0.000 10.000 0.000",
  ]
  expect desk.rows_after("", "mouse1.csv", ["order"])[1..3]
    == ["NW > toy > NE > toy > center", "SE > NE > NW"]
}

test "a visit counts if it ends after the start, however few samples are left of it" {
  var desk = Desk.with_demo()
  (start, row) = each(
    ("20.6", "scored all 20.600 80.600 3 12.200 44.300 3.500"),
    ("20.8", "scored all 20.800 80.800 2 12.000 44.500 3.500"),
  )
  expect desk.center_after("f{start}\rd60\r") == [row]
  expect desk.center_after("", "mouse2.csv") == ["scored all 0.000 60.000 2 4.800 55.200 0.000"]
  expect desk.press("").contains("Test: start {start} s, duration 60 s")
  expect desk.press("]").contains("Test: duration 60 s")
}

test "a visit that begins on an edge is after it" {
  var desk = Desk.with_demo()
  expect desk.center_after("d14.5\r") == ["scored all 0.000 14.500 0 0.000 14.500 0.000"]
  expect desk.center_after("d14.55\r") == ["scored all 0.000 14.550 1 0.050 14.500 0.000"]
  expect desk.center_after("d29\ri14.5\r")[1..]
    == ["scored 1 0.000 14.500 0 0.000 14.500 0.000", "scored 2 14.500 29.000 1 6.300 8.200 0.000"]
}

test "a recording that ends too soon is scored as far as it goes, and says so" {
  var desk = Desk.with_demo()
  rows = desk.center_after("f40\rd60\ri20\r")
  expect rows[0] == "scored, 10.000 s short all 40.000 90.000 2 12.000 38.000 0.000"
  expect rows[3].starts_with("scored, 10.000 s short 3 80.000 90.000 ")
  expect desk.rows_after("", "mouse1.csv", ["status"]) == List.filled(4, "scored, 10.000 s short")
  expect desk.press("").contains("scored, 10.000 s short")
  expect not desk.press("]").contains("short")

  screen = desk.press("t")
  expect screen.contains("Recordings scored: 2 of 3. Short: 1.")
  expect screen.contains("50.000 10.000 s short: ")
  expect screen.contains("Test: duration 60 s, bins of 20 s")
}

test "a visit that begins as the recording ends is in the last bin" {
  five_rows = "time,x,y\n0,25,25\n1,25,5\n2,25,5\n3,25,5\n4,25,25"
  var desk = Desk.with_demo([Recording.parse("five.csv", five_rows)])
  expect desk.center_after("as1\ri2\r{each("", "d4\r")}", "five.csv") == [
    "scored all 0.000 4.000 2 1.000 3.000 0.000",
    "scored 1 0.000 2.000 1 1.000 1.000 0.000",
    "scored 2 2.000 4.000 1 0.000 2.000 0.000",
  ]
}

test "each setting changes no lining up, and is undone or cleared by a blank answer" {
  var desk = Desk.with_demo()
  (key, before) = (each("f", "d", "i"), desk.app.study.design)
  _ = desk.press("{key}12.345\r")
  after = desk.app.study.design
  expect after != before and after.recordings == before.recordings
  expect Design.from_saved(after.to_saved()) == after
  expect not desk.press(each("u", "{key}\r", "{key} \r")).contains("Test:")
  expect desk.app.study.design == before
}

test "seconds may have a decimal comma, and are rounded to a millisecond" {
  var desk = Desk.with_demo()
  rows = desk.center_after("f20,8\rd60,0004\ri20,0\rg1,0\r")
  expect rows.size == 4 and rows[0] == "scored all 20.800 80.800 2 12.000 44.500 3.500"
  expect desk.app.question is none
}

test "a start survives lining up afresh, saving and a new name" {
  var desk = Desk.with_demo()
  _ = desk.press("f20.8\rl{place(["0 0", "50 50"])}")
  saved = Design.from_saved(desk.app.study.design.to_saved())
  var later = Desk(saved, [Recording.parse("renamed.csv", demo_mouse(1))])
  expect later.rows_after("", "renamed.csv", ["from_s", "to_s"]) == ["20.800 90.000"]
}

test "a start doesn't line a recording up, and is still there once it is" {
  var desk = Desk.with_demo()
  expect desk.rows_after("[f5\r", "mouse3.csv", ["status"]) == ["not lined up"]
  expect desk.rows_after(line_up_at_an_angle(), "mouse3.csv", ["from_s", "to_s"])
    == ["5.000 90.000"]
}

test "a start survives beginning a blank drawing on another recording" {
  var desk = Desk(Design {})
  _ = desk.press("f2\r]b{place(["0 0", "10 10"])}nest\r[")
  expect has_row(desk.press("a"), "Whole test, from 2.000 to 15.000 s")
}

test "a start that's too late in the design's file can be set again" {
  var design = Desk.with_zones().app.study.design
  design.starts[design.recordings.keys()[0]] = 15
  var desk = Desk(design)
  expect desk.press("\t").contains("It ends before its test starts.")
  expect desk.numbers_after("f\r", "nest") == "2 4.000 6.000 5.000"
}

test "a latency runs from the test's start, and is blank with no visit and in a bin" {
  var desk = Desk.with_demo()
  (keys, latencies) = each(
    ("", "14.500"),
    ("i16\r", "14.500,,,,,,"),
    ("f20.6\rd60\r", "0.000"),
    ("f20.8\rd60\r", "19.700"),
    ("d14.5\r", ""),
    ("d14.55\r", "14.500"),
    ("f40\rd60\ri20\r", "0.500,,,"),
  )
  expect desk.rows_after(keys, "mouse1.csv", ["center latency_s"]).join(",") == latencies
  center = desk.numbers_after("", "center")
  expect has_row(desk.press(""), "center {center} {latencies.cut(',').0}".trim())
}

test "a zone that the mouse starts in has a latency of 0" {
  var desk = Desk.with_demo()
  expect desk.rows_after("", "mouse1.csv", ["NW latency_s"]) == ["0.000"]
}

test "back on the whole test, a latency lights the track from its start to the visit" {
  var desk = Desk.with_demo()
  expect desk.lit_after("i16\r>>t<<{right.repeat(4)}\r") == ["0 to 14.5"]
  expect desk.lit_after("f2.05\r") == ["2 to 14.5"]
}

test "a bin has its own numbers, order and highlights, on the map and in the batch's table" {
  var desk = Desk.with_demo()
  var screen = desk.press("i16\r>>")
  expect screen.contains("Bin 2 of 6, from 16.000 to 32.000 s") and screen.contains("bins of 16 s")
  expect has_row(screen, "center 0 4.800 10.200 1.000")
  expect desk.lit_after("\t").is_empty()
  expect desk.lit_after(right) == ["16 to 20.8"]
  expect desk.lit_after("{right}{right}") == ["31 to 34.5"]
  expect desk.press("\t{down}").contains("Visit 2 of 3, to NE")

  screen = desk.press("t")
  expect screen.contains("Bin 2 of 6, from 16.000 to 32.000 s")
  expect has_row(screen, "mouse1.csv 0 4.800 10.200 1.000 16.000 SE > NE > NW")
  second = desk.rows_after("", "mouse2.csv", [
    "center visits",
    "center inside_s",
    "center outside_s",
    "center unknown_s",
    "length_s",
    "order",
  ])
  expect has_row(screen, "mouse2.csv {second[2]}")
  desk.session.resize((100, 24))
  screen = desk.press("<")
  expect has_row(screen, "mouse1.csv 1 1.500 14.500 0.000 16.000 NW > toy > NE > toy > center")
  expect desk.lit_after("{left}{left}\r") == ["14.5 to 16"]
}

test "the bins go round, by way of the whole test" {
  var desk = Desk.with_demo()
  expect desk.press("i16\r<").contains("Bin 6 of 6, from 80.000 to 90.000 s")
  expect desk.press(">").contains("Whole test, from 0.000 to 90.000 s")
}

test "a recording that lacks the bin has no numbers there" {
  var desk = Desk.with_demo()
  var screen = desk.press("f60\ri20\r\t>>>")
  expect screen.contains("Bin 3, but this recording has only 2")
  expect desk.panel_after("").contains("This recording ends before this bin.")
  expect has_row(screen, "center - - - - -") and desk.lit_after("{right}{right}.").is_empty()
  expect desk.press("]").contains("Bin 3 of 5, from 40.000 to 60.000 s")

  screen = desk.press("t")
  expect has_row(screen, "mouse1.csv - - - - - - no such bin")
    and not screen.contains("mouse2.csv  -")
}

test "the whole test is shown once no recording has the bin" {
  var desk = Desk.with_demo()
  expect desk.press("i16\r<{each("u", "i\r", "i45\r", "d20\r")}").contains("Whole test")
}

test "the scores, the order, the highlight and the batch's table are those of the test" {
  var design = Design { ..lined_up(nest_and_toy(), batch()[0]), duration: 4 }
  design.starts[design.recordings.keys()[0]] = 1.5
  var desk = Desk(design)
  screen = desk.press("\t{right}{right}")
  expect has_row(screen, "nest 1 0.500 3.500 0.000 0.000")
    and has_row(screen, "toy 2 5.000 5.500 0.500")
  expect desk.lit_after("") == ["2 to 6"]
  expect desk.press("\t").contains("Visit 1 of 2, to nest: 0.500 s, from 1.500 to 2.000")
  expect desk.lit_after("") == ["1 to 2"]
  expect has_row(desk.press("t"), "a.csv 1 0.500 3.500 0.000 0.000 4.000 nest > toy")
}
