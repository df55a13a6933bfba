// The stand-in that some trackers write for a lost mouse, from the keys to the map and the table.
import ./design { Design, Zone }
import ./desk { Desk, right }
import ./fixtures { at, line_up_at_an_angle }
import ./geometry { Shape }
import ./recording { Recording }
import ./timeline { Rules }

fn Desk.with_mouse(text: Str) -> Desk { Desk.with_demo([Recording.parse("mouse.csv", text)]) }

test "with a stand-in of 0, a lost mouse isn't credited to the corner" {
  var desk = Desk.with_mouse(fixtures.demo_mouse_with(1, "0"))
  expect desk.numbers_after("a", "NW") == "3 13.700 76.300 0.000"
  expect desk.numbers_after("z0\r", "NW") == "3 10.100 76.400 3.500"
  expect desk.numbers_after("", "center") == "3 18.300 68.200 3.500"
  expect desk.press("").contains("Stand-in for lost: 0")
  expect desk.numbers_after(each("u", "z\r", "z \r"), "NW") == "3 13.700 76.300 0.000"
  expect not desk.press("").contains("Stand-in")
}

test "a stand-in is in the recording's own coordinates, and changes no lining up" {
  var desk = Desk.with_mouse(fixtures.demo_mouse_with(3, "-1"))
  expect desk.numbers_after(line_up_at_an_angle(), "center") == "4 12.000 78.000 0.000"
  expect desk.numbers_after("z-1\r", "center") == "4 12.000 74.000 4.000"

  var blank = Desk.with_mouse(fixtures.demo_mouse(3))
  expect desk.map_after("") == blank.map_after("{line_up_at_an_angle()}]")
  expect desk.map_after("\t{right.repeat(3)}") == blank.map_after("\t{right.repeat(3)}")
}

test "a row is lost only if both its x and its y are the stand-in" {
  (positions, before, after) = each(
    (["0,0", "0,5", "5,0", "0.0,0.0"], "1 3.900 0.000 0.000", "1 1.900 0.000 2.000"),
    (["0,0", "0,0", "0,0", "0,0"], "1 3.900 0.000 0.000", "0 0.000 0.000 3.900"),
  )
  var text = "time,x,y\n"
  for i in 0..40 { text.add("{i / 10}.{i % 10},{positions[i / 10]}\n") }
  var desk = Desk.with_mouse(text)
  expect desk.numbers_after("a", "NW") == before
  expect desk.numbers_after("z0\r", "NW") == after
}

// The last test compares a batch that has a stand-in with one that has those positions left blank.
// There are so few places that many rows have the stand-in, for x, for y or for both.
type Place = Int where -1 <= it <= 1
type Rows = List<(Place, Place)> where it.size <= 12

type Step = choose(Place?) | undo | next
type Steps = List<Step> where it.size <= 5

// Each recording is lined up, and has a blank position wherever it would have had `blanked`.
fn desk_for(batch: [Rows], blanked: Place?) -> Desk {
  var recordings = List<Recording>()
  for number, rows in batch {
    var text = "time,x,y\n"
    for second, (x, y) in rows {
      text.add("{second},{if blanked == x and blanked == y { "," } else { "{x},{y}.0" }}\n")
    }

    recordings.push(Recording.parse("{number}.csv", "{text}{rows.size},,\n"))
  }

  design = Design {
    zones: [Zone("corner", Shape.box(at(-1, -1), at(0, 0)))],
    rules: Rules { min_samples: 2, max_gap: 2 },
  }

  var desk = Desk(design, recordings)
  _ = desk.press("a]".repeat(batch.size))
  desk
}

fn check_alike(take desk: Desk, take blank: Desk) {
  expect desk.app.study.outcome.value == blank.app.study.outcome.value
  expect desk.exported() == blank.exported()

  // These show the plain map, each number's highlight and then a visit's.
  for keys in ["", "\t", right, right, right, ".", right, "\t"] {
    expect desk.map_after(keys) == blank.map_after(keys) and desk.app.cursor == blank.app.cursor
  }
}

test "rows at the stand-in are in every way blank, and no others are" (
  first: Rows,
  second: Rows,
  steps: Steps,
) {
  set_time_limit(120s)
  var desk = desk_for([first, second], none), stand_in: Place? = none, past = List<Place?>()
  _ = desk.press("]]")
  for step in steps {
    match step {
      :choose(place) => {
        _ = desk.press("z{place.map(number => "{number}") else ""}\r")
        if place != stand_in { past.push(replace(edit stand_in, place)) }
      }
      :undo => {
        stand_in = past.pop() else continue
        _ = desk.press("u")
      }
      :next => _ = desk.press("]")
    }

    var blank = desk_for([first, second], stand_in)
    _ = blank.press("]".repeat(2 + desk.app.study.current))
    check_alike(desk, blank)
  }
}
