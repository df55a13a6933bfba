// Short ways for tests to make values.
import ./design { Design, LinedUp, Zone }
import ./fit { Fit }
import ./geometry { Circle, Point, Shape }
import ./recording { Recording }
import ./results
import ./schedule { Period, Schedule }
import ./score { ZoneScore }
import ./tally { Measure, Tally }
import ./timeline { Rules }
import ./track { Elapsed }

pub fn at(x: Int, y: Int) -> Point {
  Point.from_millionths(i128(x) * 1_000_000, i128(y) * 1_000_000) else panic("it's out of range")
}

// A mouse visits the nest, brushes past the toy, visits the toy, is lost for 5 s and goes home.
pub const walk = """
  time,x,y
  0,5,5
  1,6,8
  2,20,10
  3,28,30
  4,20,35
  5,30,30
  6,31,31
  7,32,30
  8,,
  12,20,20
  13,8,4
  14,2,2
  15,0,0
  """

// The same walk, from a camera that's turned a quarter and has twice the scale.
pub const turned_walk = """
  time,x,y
  0,90,10
  1,84,12
  2,80,40
  3,40,56
  4,30,40
  5,40,60
  6,38,62
  7,40,64
  8,,
  12,60,40
  13,92,16
  14,96,4
  15,100,0
  """

pub fn nest_and_toy() -> Design {
  Design {
    zones: [
      Zone("nest", Shape.box(at(0, 0), at(10, 10))),
      Zone("toy", :circle(Circle { center: at(30, 30), rim: at(35, 30) })),
    ],
    rules: Rules { min_samples: 2, max_gap: 1 },
  }
}

pub fn lined_up(take design: Design, recording: Recording, fit: Fit = Fit.as_drawn()) -> Design {
  :readable(file) = recording.contents else panic("it can't be read")
  design.recordings[file.fingerprint] = LinedUp { file: recording.name, fit }
  design
}

pub fn all_of(length: Elapsed) -> Period { Schedule { length }.whole() }

// Visits, and time inside, outside and unknown.
pub fn counts(tally: Tally) -> Text {
  [Measure.visits, :inside, :outside, :unknown].map(measure => tally.number(measure)).join(" ")
}

// The same, over the whole recording.
pub fn numbers(zone: ZoneScore) -> Text { counts(Tally(zone, all_of(zone.length))) }

// The table that an export would write.
pub fn table_of(design: Design, batch: [Recording]) -> Text {
  results.to_csv(design, batch, results.outcomes(design, batch))
}

// The zones' names in a design's file.
pub fn names_in(saved: [u8]) -> List<Text> {
  Design.from_saved(saved).zones.map(zone => Text(zone.name))
}

// This file is as the first version saved it, so it also shows that such designs still open.
pub const demo_design: [u8] = embed "../demo/design.json"
pub const demo_mice = embed "../demo/mice/"

pub fn demo_batch() -> List<Recording> {
  demo_mice.map(((name, bytes)) => Recording.parse(name, bytes))
}

// The file of the demo's first, second or third mouse.
pub fn demo_mouse(number: Int) -> Text { demo_mice[number - 1].1.utf8_lossy() }

// The same, from a tracker that writes this for both x and y when it has lost the mouse.
pub fn demo_mouse_with(number: Int, stand_in: Str) -> Text {
  demo_mouse(number).replace(",,\n", ",{stand_in},{stand_in}\n")
}

// A mouse spends a second at the middle of each side of the box from 150 100 to 250 200.
pub fn edge_walk(first_second: Int = 0) -> Text {
  var text = "time,x,y\n"
  for second, position in ["200,100", "250,150", "200,200", "150,150"] {
    for tenth in 0..10 { text.add("{first_second + second}.{tenth},{position}\n") }
  }

  text
}

// The keys that place a point at each of these positions, such as "0 0".
pub fn place(positions: [Str]) -> Text { positions.map(position => "j{position}\r\r").join("") }

// The keys that draw a zone named new, with a tool's key such as b.
pub fn draw(tool: Str, positions: [Str]) -> Text { "{tool}{place(positions)}new\r" }

// The keys that draw a small circle, where it doesn't matter what's drawn.
pub fn draw_dot(name: Str = "dot") -> Text { "c\r{place(["20 20"])}{name}\r" }

// The keys that line a recording up as README.md does the demo's third mouse.
pub fn line_up_at_an_angle() -> Text { "l{place(["150 40", "470 500"])}" }

// The keys that mark two landmarks on `walk`, and find them in `turned_walk`, which comes next.
pub fn line_up_second() -> Text { "m{place(["0 0", "40 0"])}]l{place(["100 0", "100 80"])}" }
