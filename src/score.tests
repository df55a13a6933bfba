import ./design { Zone, ZonePart }
import ./tally
import ./fit { Fit, Landmarks }
import ./fixtures { all_of, at, lined_up, nest_and_toy, numbers, turned_walk, walk }

fn scored(design: Design, recording: Recording) -> Score {
  :scored(score, _) = outcome(design, recording) else panic("it wasn't scored")
  score
}

fn Score.order_text(self, design: Design) -> Text {
  tally.order_text(self, all_of(@length), design)
}

fn fit_to(first: geometry.Point, second: geometry.Point) -> Fit {
  Fit {
    drawing: Landmarks { first: at(0, 0), second: at(10, 0) },
    recording: Landmarks { first, second },
  }
}

test "a walk gets the same visits, times and order from either camera" {
  (text, fit) = each((walk, Fit.as_drawn()), (turned_walk, fit_to(at(100, 0), at(100, 20))))
  recording = Recording.parse("a.csv", text)
  design = lined_up(nest_and_toy(), recording, fit)
  score = scored(design, recording)
  expect score.zones.map(numbers) == ["2 4.000 6.000 5.000", "1 2.000 8.000 5.000"]
  expect score.length == 15 and score.order_text(design) == "nest > toy > nest"
}

// The first version saved the box from 150 100 to 250 200 like this, rounded to the drawing.
const rounded_box = `
  {"zones": [{"name": "box", "shape": {"kind": "polygon", "corners": [
    {"x": 1.33758, "y": 7.452229}, {"x": 13.757962, "y": 5.22293},
    {"x": 15.987261, "y": 17.643312}, {"x": 3.566879, "y": 19.872611}
  ]}}]}
  `

test "a zone that was saved without the fit that it was drawn on keeps its numbers" {
  recording = Recording.parse("a.csv", fixtures.edge_walk())
  fit = Fit {
    drawing: Landmarks { first: at(0, 0), second: at(50, 50) },
    recording: Landmarks { first: at(150, 40), second: at(470, 500) },
  }

  design = lined_up(Design.from_saved(rounded_box), recording, fit)
  saved = each(design, Design.from_saved(design.to_saved()))
  expect numbers(scored(saved, recording).zones[0]) == "1 2.000 1.900 0.000"
}

test "zones that overlap are each scored by themselves" {
  recording = Recording.parse("a.csv", walk)
  var design = lined_up(nest_and_toy(), recording)
  design.zones.push(Zone("all", Shape.box(at(0, 0), at(40, 40))))
  score = scored(design, recording)
  expect numbers(score.zones[2]) == "2 10.000 0.000 5.000"
  expect score.order_text(design) == "nest > all > toy > all > nest"
}

test "visits that begin at rows of the same time are in the order of those rows" {
  recording = Recording.parse("a.csv", "time,x,y\n0,30,30\n0,30,30\n0,5,5\n1,5,5")
  design = lined_up(nest_and_toy(), recording)
  expect scored(design, recording).order_text(design) == "toy > nest"
}

test "a recording that never saw the mouse is all unknown" {
  recording = Recording.parse("a.csv", "time,x,y\n0,,\n0.5,,")
  expect numbers(scored(lined_up(nest_and_toy(), recording), recording).zones[0])
    == "0 0.000 0.000 0.500"
}

test "lining up goes with a file's contents, and not its name" {
  design = lined_up(nest_and_toy(), Recording.parse("a.csv", walk))
  expect outcome(design, Recording.parse("renamed.csv", walk)).status() == "scored"
  expect outcome(design, Recording.parse("a.csv", turned_walk)).status() == "not lined up"
}

test "a recording that can't be scored says why" {
  expect outcome(nest_and_toy(), Recording.parse("a.csv", "")).status()
    == "unreadable: the file is empty"
  recording = Recording.parse("a.csv", walk)
  design = lined_up(nest_and_toy(), recording, fit_to(at(0, 0), at(900_000, 0)))
  expect outcome(design, recording) is :out_of_range
}

test "a recording isn't scored if a design that was edited by hand starts its test too late" {
  recording = Recording.parse("a.csv", walk)
  var design = lined_up(nest_and_toy(), recording)
  design.starts[design.recordings.keys()[0]] = each(15, 99)
  expect outcome(design, recording).status() == "it ends before its test starts"
}

// Scores a mouse that's at each x for a second, with a stay of 2, in a zone whose parts span these.
fn numbers_in(spans: [(Int, Int)], xs: [Int]) -> Text {
  var text = "time,x,y\n"
  for second, x in xs { text.add("{second},{x},0\n") }
  recording = Recording.parse("a.csv", text)
  parts = spans.map(((low, high)) => ZonePart { shape: Shape.box(at(low, 0), at(high, 1)) })
  design = Design { zones: [Zone { name: "arms", parts }], rules: Rules { min_samples: 2 } }
  numbers(scored(lined_up(design, recording), recording).zones[0])
}

test "a zone has the visits to each of its parts" {
  expect numbers_in([(0, 1), (8, 9)], [0, 0, 5, 5, 9, 9, 9, 5, 5]) == "2 5.000 3.000 0.000"
}

test "time where a zone's parts overlap counts once" {
  expect numbers_in([(0, 5), (3, 9)], [0, 0, 4, 4, 9, 9, 20, 20]) == "1 6.000 1.000 0.000"
}

test "jitter between two parts neither splits a visit nor keeps it from counting" {
  expect numbers_in([(0, 4), (5, 9)], [20, 4, 5, 4, 5, 20, 20]) == "1 4.000 2.000 0.000"
  expect numbers_in([(0, 3), (5, 9)], [3, 3, 4, 5, 5, 20, 20]) == "1 5.000 1.000 0.000"
}

type Spot = Int where 0 <= it <= 9

test "a box scores the same in two parts, wherever it's cut" (xs: List<Spot>, a: Spot, b: Spot) {
  (one, other) = (a.clamp(2, 7), b.clamp(2, 7))
  walked = [0] + xs.map(x => Int(x))
  expect numbers_in([(2, max(one, other)), (min(one, other), 7)], walked)
    == numbers_in([(2, 7)], walked)
}
