// The zones' names are read back from the map.
import ./desk { Desk, down, escape }
import ./fixtures { place }

// Types the keys, and returns the words on the map in alphabetical order. A landmark is a word too.
fn Desk.words_after(edit self, keys: Str) -> Text {
  frame = @frame_after(keys)
  var text = ""

  // The map has two rows above it, three below, and 47 columns of scores beside it.
  for line in frame.text().lines()[2..frame.rows - 3] {
    for char in line.char_list().first_items(frame.columns - 47) {
      text.add(match char {
        '\u{2800}'..='⣿' => " "
        '1' | '2' => " {char} "
        else => "{char}"
      })
    }

    text.add(" ")
  }

  text.words().list().sorted().join(" ")
}

test "joined corners and a strip along each wall all have their names" {
  var desk = Desk.with_demo()
  desk.session.resize(each((80, 24), (120, 40)))
  _ = desk.press("\t{down}{down}ncorner\r{"{down}ncorner\r".repeat(3)}{escape}{escape}")
  for corners in [["0 0", "50 5"], ["0 45", "50 50"], ["0 0", "5 50"], ["45 0", "50 50"]] {
    _ = desk.press("b{place(corners)}wall\r")
  }

  expect desk.words_after("") == "1 2 center corner corner corner corner toy wall wall wall wall"
}

test "a circle on the toy's rim doesn't hide its name" {
  var desk = Desk.with_demo()
  desk.session.resize(each((80, 24), (120, 40)))
  expect desk.words_after("c{place(["35 15", "42 15"])}near\r") == "1 2 NE NW SE SW center near toy"
}
