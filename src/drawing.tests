// Drawing, renaming and removing zones, and what a slip of the hand does.
import ./design { Design }
import ./desk { Desk, backspace, down, escape, has_row, right }
import ./fixtures { at, nest_and_toy, place }
import ./geometry { Polygon, Ring, Shape }

test "zones are drawn a point at a time, and named" {
  var desk = Desk(Design {})
  expect desk.press("b").contains("Box: place one corner.")
  _ = desk.press("{place(["0 0", "10, 10"])}nest\rc{place(["30 30", "35 30"])} toy \r")
  expect desk.app.study.design.zones == nest_and_toy().zones
  expect desk.app.study.outcome.value is :scored(_, _)
}

test "a ring takes three points, and a polygon ends on its last or first corner" {
  var desk = Desk(Design {})
  _ = desk.press("r{place(["5 5", "6 5", "8 5"])}halo\r")
  _ = desk.press(
    "p{place(["0 0", "0 0", "9 0", "7 7"])}{backspace}{place(["0 9", each("0 9", "0 0")])}wedge\r"
  )
  expect desk.app.study.design.zones.flat_map(zone => zone.parts).map(part => part.shape) == [
    Shape.ring(Ring { center: at(5, 5), rim: at(6, 5), other_rim: at(8, 5) }),
    :polygon(Polygon { corners: [at(0, 0), at(9, 0), at(0, 9)] }),
  ]
}

test "the space bar places a point too" {
  var desk = Desk.with_demo()
  expect desk.numbers_after("bj15 15\r j35 35\r new\r") == "3 18.300 68.200 3.500"
}

test "Esc drops a sketch, and u takes a zone back" {
  var desk = Desk(Design {})
  _ = desk.press("c\r{right}\rdot{escape}{escape}")
  expect desk.app.sketch is none and desk.app.study.design == Design {}
  _ = desk.press("c\r{right}\rdot\ru")
  expect desk.app.study.design == Design {} and desk.app.study.outcome.value is :not_lined_up
}

test "only a selected zone is renamed or removed" {
  var desk = Desk.with_zones()
  expect has_row(desk.press("x\t{down}nball\r"), "ball 1 2.000 8.000 5.000 5.000")
  expect desk.press("x").contains("Removed ball.") and desk.app.zone == 0
  expect desk.press("x").contains("Draw a zone")
  expect desk.press("uuu").contains("toy") and desk.app.study.design.zones == nest_and_toy().zones
}

test "a slip is refused with the reason, and the design stays as it was" {
  var desk = Desk.with_zones()
  before = desk.app.study.design
  (keys, reason) = each(
    ("b\r{right}\r", "no area"),
    ("c\r{right}\ra>b\r", "A name can't"),
    ("j1 2 3\r", "Type two numbers"),
    ("j1 2e9\r", "Type two numbers"),
    ("]b", "Line this recording up"),
    ("[b", "can't be read"),
    ("]l", "First press m"),
    ("]m", "Line this recording up"),
    ("[A", "can't be read"),
    ("\tn \r", "A name can't"),
    ("s0\r", "Type a whole number"),
    ("s\r", "Type a whole number, 1 or more."),
    ("g\r", "Type a number of seconds, 0.001 or more."),
    ("g0.0001\r", "Type a number of seconds"),
    ("zabc\r", "Type one number"),
    ("z0 0\r", "Type one number"),
    ("z2000000\r", "Type one number"),
    ("znan\r", "Type one number"),
    ("z999,999\r", "Type one number"),
    ("f-1\r", "seconds, 0 or more"),
    ("fabc\r", "seconds, 0 or more"),
    ("fnan\r", "seconds, 0 or more"),
    ("f15\r", "before the recording ends, at 15.000 s"),
    ("[f1\r", "can't be read"),
    ("d0\r", "seconds, 0.001 or more"),
    ("d1e30\r", "seconds, 0.001 or more"),
    ("i0.5\r", "seconds, 1 or more"),
    (">", "There are no bins."),
    ("u", "nothing to undo"),
  )
  expect desk.press(keys).contains(reason) and desk.app.study.design == before
  expect not desk.press(escape).contains(reason)
}
