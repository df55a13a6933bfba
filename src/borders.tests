// A zone holds just what it was drawn around, on a recording that's lined up at an angle.
import ./desk { Desk, down }
import ./fit { Landmarks }
import ./fixtures { at, draw, line_up_at_an_angle, place }
import ./recording { Recording }

// The demo's design, over two walks along the edge of a box. The first is lined up at an angle.
fn Desk.on_edge() -> Desk {
  var desk = Desk.with_demo([
    Recording.parse("edge.csv", fixtures.edge_walk()),
    Recording.parse("later.csv", fixtures.edge_walk(10)),
  ])
  _ = desk.press(line_up_at_an_angle())
  desk
}

test "a box on the third mouse holds its border, and is on the other mice too" {
  var desk = Desk.with_demo()
  _ = desk.press("]]{line_up_at_an_angle()}")
  expect desk.numbers_after(draw("b", ["190 230", "290 330"])) == "1 2.500 83.500 4.000"
  expect desk.press("\t{down.repeat(6)}.").contains("2.500 s, from 75.200 to 77.700")
  expect desk.numbers_after("]") == "2 3.700 82.800 3.500"
  expect desk.numbers_after("]") == "0 0.000 88.000 2.000"
}

test "a box on the third mouse loses no sample from any of several visits" {
  var desk = Desk.with_demo()
  _ = desk.press("]]{line_up_at_an_angle()}")
  expect desk.numbers_after(draw("b", ["350 170", "450 270"])) == "7 25.200 60.800 4.000"
}

test "each shape that's drawn on a lined-up recording holds its border" {
  var desk = Desk.on_edge()
  keys = each(
    draw("b", ["150 100", "250 200"]),
    draw("c", ["200 150", "250 150"]),
    draw("r", ["200 150", "250 150", "280 150"]),
    draw("p", ["200 100", "250 150", "200 200", "150 150", "150 150"]),
  )
  expect desk.numbers_after(keys) == "1 3.900 0.000 0.000"
}

test "a zone holds nothing that's a millionth beyond its border" {
  var desk = Desk.on_edge()
  keys = draw("b", ["150.000001 100.000001", "249.999999 199.999999"])
  expect desk.numbers_after(keys) == "0 0.000 3.900 0.000"
}

test "a zone follows a fresh lining up, and has its border again when that's put back" {
  var desk = Desk.on_edge()
  _ = desk.press(draw("b", ["150 100", "250 200"]))
  expect desk.numbers_after("l{place(["1150 40", "1470 500"])}") == "0 0.000 3.900 0.000"
  expect desk.numbers_after(line_up_at_an_angle()) == "1 3.900 0.000 0.000"
  expect desk.numbers_after("]{line_up_at_an_angle()}") == "1 3.900 0.000 0.000"
}

test "a zone keeps its border if other landmarks line its recording up in just the same way" {
  var desk = Desk.on_edge()
  _ = desk.press("{draw("b", ["150 100", "250 200"])}]am{place(["10 10", "40 30"])}[")
  expect desk.numbers_after("l{place(["214 132", "420 330"])}") == "1 3.900 0.000 0.000"
}

test "a zone keeps its border where new landmarks are placed just as they were marked" {
  var desk = Desk.on_edge()
  _ = desk.press(draw("b", ["150 100", "250 200"]))
  for spots in [place(["160 70", "433 481"]), place(["101 333", "399 17"])] {
    expect desk.numbers_after("m{spots}]l{spots}") == "1 3.900 0.000 0.000"
  }
}

test "new landmarks are shown where they were marked, and where they were placed" {
  var desk = Desk.on_edge()
  _ = desk.press("m{place(["160 70", "433 481"])}")
  expect desk.app.study.design.landmarks_on(desk.app.shown_fit())
    == Landmarks { first: at(160, 70), second: at(433, 481) }
  _ = desk.press("]l{place(["7 11", "301 97"])}")
  expect desk.app.study.design.landmarks_on(desk.app.shown_fit())
    == Landmarks { first: at(7, 11), second: at(301, 97) }
}

test "marking the landmarks where they were placed changes nothing" {
  var desk = Desk.on_edge()
  before = desk.app.study.design
  _ = desk.press("m{place(["150 40", "470 500"])}")
  expect desk.app.sketch is none and desk.app.study.design == before
}
