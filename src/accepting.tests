// Accepting the drawing where it's shown, for the open recording with a, or for the rest with A.
// The demo's third mouse is in pixels, so its track is in no zone.
import ./design { Design }
import ./desk { Desk, batch }
import ./fixtures {
  at, demo_batch, demo_mouse, line_up_at_an_angle, line_up_second, nest_and_toy, place, walk,
}
import ./recording { Recording }

test "a accepts one recording as shown, and A the rest, but none that's already lined up" {
  var desk = Desk(nest_and_toy(), batch() + [Recording.parse("d.csv", "{walk}\n")])
  expect desk.press("a").contains("Lined up 1 more recording with")
  expect desk.press("uA").contains("Lined up 2 more recordings")
  _ = desk.press("{line_up_second()}[A]")
  expect desk.app.study.fit()?.recording.first == at(100, 0)
}

fn Desk.with_fourth(text: Str) -> Desk {
  Desk.with_demo(demo_batch() + [Recording.parse("mouse4.csv", text)])
}

test "A skips a track that's in no zone, even the open one, and a still lines it up" {
  var desk = Desk.with_fourth("{demo_mouse(1)}\n")
  (there, on) = each(("", "]]"), ("]]", ""))
  expect desk.press("{there}A")
    .contains("Lined up 1 more recording. Skipped 1 that's in no zone: mouse3.csv.")
  expect desk.center_after("", "mouse3.csv") == ["not lined up"]
  expect desk.center_after("", "mouse4.csv") == ["scored all 0.000 90.000 3 18.300 68.200 3.500"]
  expect desk.center_after("{on}a", "mouse3.csv")
    == ["scored all 0.000 90.000 0 0.000 86.000 4.000"]
}

test "A counts all that it skipped, and skipping changes nothing" {
  var desk = Desk.with_fourth("{demo_mouse(3)}\n")
  expect desk.press("[A")
    .contains("Lined up 0 more recordings. Skipped 2 that are in no zone, first mouse3.csv.")
  expect desk.press("u").contains("nothing to undo")
}

test "identical files count once when they're lined up, and each counts when they're skipped" {
  copies = [
    ("a.csv", "{demo_mouse(1)}\n"),
    ("b.csv", "{demo_mouse(1)}\n"),
    ("c.csv", demo_mouse(3)),
  ]
  var desk =
    Desk.with_demo(demo_batch() + copies.map(((name, text)) => Recording.parse(name, text)))
  expect desk.press("A")
    .contains("Lined up 1 more recording. Skipped 2 that are in no zone, first mouse3.csv.")
  expect desk.press("a").contains("Lined up 0 more recordings with the drawing as it's shown.")
}

test "a track that's in no zone stays lined up, once a or l has done that" {
  var desk = Desk.with_demo()
  _ = desk.press("[{each("a", "l{place(["0 0", "1 1"])}")}")
  before = desk.app.study.design
  expect not desk.press(each("A", "]A")).contains("Skipped") and desk.app.study.design == before
}

test "one position in a zone is enough for A, and so is none at all, but a stand-in isn't one" {
  (keys, rows, status) = each(
    ("", "0,99,99\n1,10,10\n2,99,99", "scored"),
    ("d0.5\r", "0,99,99\n1,10,10\n2,99,99", "scored"),
    ("", "0,99,99\n1,10.000001,10", "not lined up"),
    ("", "0,,\n1,,", "scored"),
    ("z0\r", "0,0,0\n1,0,0", "scored"),
    ("z0\r", "0,0,0\n1,99,99", "not lined up"),
  )
  var desk = Desk.with_fourth("time,x,y\n{rows}")
  expect desk.rows_after("{keys}A", "mouse4.csv", ["status"]) == [status]
}

test "A looks for the track where the open recording has the zones" {
  (mouse, status) = each((3, "scored"), (1, "not lined up"))
  var desk = Desk.with_fourth("{demo_mouse(mouse)}\n")
  expect desk.rows_after("]]{line_up_at_an_angle()}A", "mouse4.csv", ["status"]) == [status]
}

test "with no zones, A skips nothing" {
  var desk = Desk(Design {}, demo_batch())
  expect desk.press("A").contains("Lined up 3 more recordings with the drawing as it's shown.")
}
