// A batch with a stand-in is compared with the same batch with those positions left blank.
import ./design { Design, Zone }
import ./desk { Desk, right }
import ./fixtures { at }
import ./geometry { Shape }
import ./timeline { Rules }

// There are so few places that many rows have the stand-in, for x, for y or for both.
type Place = Int where -1 <= it <= 1
type Rows = List<(Place, Place)> where it.size <= 12

type Step = choose(Place?) | undo | next
type Steps = List<Step> where it.size <= 5

// Each recording is lined up, and has a blank position wherever it would have had `blanked`.
fn desk_for(batch: [Rows], blanked: Place?) -> Desk {
  var recordings = List<Recording>()
  for number, rows in batch {
    var text = "time,x,y\n"
    for second, (x, y) in rows {
      text.add("{second},{if blanked == x and blanked == y { "," } else { "{x},{y}.0" }}\n")
    }

    recordings.push(Recording.parse("{number}.csv", "{text}{rows.size},,\n"))
  }

  design = Design {
    zones: [Zone("corner", Shape.box(at(-1, -1), at(0, 0)))],
    rules: Rules { min_samples: 2, max_gap: 2 },
  }

  var desk = Desk(design, recordings)
  _ = desk.press("a]".repeat(batch.size))
  desk
}

fn check_alike(take desk: Desk, take blank: Desk) {
  expect desk.app.study.outcome.value == blank.app.study.outcome.value
  expect desk.exported() == blank.exported()

  // These show the plain map, each number's highlight and then a visit's.
  for keys in ["", "\t", right, right, right, ".", right, "\t"] {
    expect desk.map_after(keys) == blank.map_after(keys) and desk.app.cursor == blank.app.cursor
  }
}

test "rows at the stand-in are in every way blank, and no others are" (
  first: Rows,
  second: Rows,
  steps: Steps,
) {
  set_time_limit(120s)
  var desk = desk_for([first, second], none), stand_in: Place? = none, past = List<Place?>()
  _ = desk.press("]]")
  for step in steps {
    match step {
      :choose(place) => {
        _ = desk.press("z{place.map(number => "{number}") else ""}\r")
        if place != stand_in { past.push(replace(edit stand_in, place)) }
      }
      :undo => {
        stand_in = past.pop() else continue
        _ = desk.press("u")
      }
      :next => _ = desk.press("]")
    }

    var blank = desk_for([first, second], stand_in)
    _ = blank.press("]".repeat(2 + desk.app.study.current))
    check_alike(desk, blank)
  }
}
