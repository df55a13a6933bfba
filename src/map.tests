// The highlight is read back from the map dot by dot, and compared with where the mouse was.
import ./design { Design, Zone, ZonePart }
import ./desk { Desk, down, right }
import ./fixtures { at, lined_up }
import ./grid
import ./recording { Recording }
import ./timeline { Piece }
import ./track { Elapsed, Seconds }
import ./viewport { Viewport }

table Heading | dx: Int | dy: Int {
  east        | 1       | 0
  west        | -1      | 0
  south       | 0       | 1
  north       | 0       | -1
}

// The mouse goes straight, a dot a second. If it isn't seen, it's found again at the leg's end.
data Leg { heading: Heading, seconds: LegSeconds, is_seen: Bool }

type LegSeconds = Int where 1 <= it <= 5
type Legs = List<Leg> where it.size <= 10
type Dot = (Int, Int)

// Where the mouse really was in each second, and its recording.
fn walk(legs: [Leg]) -> (List<Dot>, Recording) {
  var dots: List<Dot> = [(0, 0)], text = "time,x,y\n0,0,0\n", x = 0, y = 0
  for leg in legs {
    for second in 1..=leg.seconds {
      (x, y) = (x + leg.heading.dx, y + leg.heading.dy)
      position = if leg.is_seen or second == leg.seconds { "{x},{y}" } else { "," }
      text.add("{dots.size},{position}\n")
      dots.push((x, y))
    }
  }

  (dots, Recording.parse("walk.csv", text))
}

// The zones' tops are off the map, so their names hide nothing. Their borders cross the track.
fn desk_for(recording: Recording) -> Desk {
  zones: List<Zone> = [
    Zone("west", Shape.box(at(-99, -99), at(0, 99))),
    Zone("north", Shape.box(at(-99, -99), at(99, 1))),
  ]
  design = Design { zones, rules: Rules { min_samples: 2, max_gap: 2 } }
  Desk(lined_up(design, recording), [recording])
}

// Each of a Braille character's eight dots, from its lowest bit.
const braille_dots: [Dot; 8] = [(0, 0), (0, 1), (0, 2), (1, 0), (1, 1), (1, 2), (0, 3), (1, 3)]

// Draws the map with a dot for each unit, from -52 to 51 each way.
fn lit_dots(app: App, style: Style = highlight_style) -> List<Dot> {
  var frame = Frame.new((52, 26)), lit = List<Dot>()
  viewport = Viewport { x: -0.5, y: -0.5, half_width: 52.0, half_height: 52.0 }
  draw(edit frame, App { ..app, viewport })
  for row, runs in frame.runs() {
    var column = 0
    for run in runs {
      for glyph in run.text.chars {
        if run.style == style {
          for bit, (x, y) in braille_dots {
            if ((Int(glyph) >> bit) & 1) == 1 { lit.push((2 * column + x - 52, 4 * row + y - 52)) }
          }
        }

        column += 1
      }
    }
  }

  lit.sorted()
}

fn dots_during(pieces: [Piece], dots: [Dot]) -> List<Dot> {
  var during = Set<Dot>()
  for piece in pieces {
    during.extend(dots[piece.from.to_int(:down)..=piece.to.to_int(:down)])
  }

  during.keys().sorted()
}

fn text_in_style(frame: Frame, style: Style) -> List<Text> {
  runs = frame.runs().flat_map(row => row.filter(run => run.style == style))
  runs.map(run => Text(run.text.trim()))
}

fn check_numbers(legs: [Leg]) {
  (dots, recording) = walk(legs)
  for zone in 0..2 {
    for column, state in [timeline.State.inside, :inside, :outside, :unknown] {
      var desk = desk_for(recording)
      frame = desk.frame_after("\t{down.repeat(zone)}{right.repeat(column)}")
      score = desk.app.study.score() else panic("it's lined up")
      pieces = score.zones[zone].pieces.filter(piece => piece.state == state)
      seconds = pieces.sum(piece => piece.duration().to_int(:down))
      number = if column == 0 { "{pieces.size}" } else { "{seconds}.000" }
      expect text_in_style(frame, grid.selected_style) == [number]
      expect lit_dots(desk.app) == dots_during(pieces, dots)

      for piece in pieces {
        _ = desk.press(".")
        expect lit_dots(desk.app) == dots_during([piece], dots)
      }
    }
  }
}

fn check_visits(legs: [Leg]) {
  (dots, recording) = walk(legs)
  var desk = desk_for(recording)
  order = (desk.app.study.score() else panic("it's lined up")).order
  for i, visit in order {
    frame = desk.frame_after(if i == 0 { "\t\t" } else { down })
    piece = visit.piece
    expect text_in_style(frame, grid.selected_style)
      == ["{i + 1}", "{piece.from}", "{piece.to}", "{piece.duration()}"]
    expect lit_dots(desk.app) == dots_during([piece], dots)
  }
}

test "a number lights just the dots where the mouse was in its time" (legs: Legs) {
  set_time_limit(120s)
  check_numbers(legs)
}

test "a visit lights just the dots where the mouse was during it" (legs: Legs) {
  set_time_limit(120s)
  check_visits(legs)
}

// In half seconds, so that an edge can be between two samples.
type Halves = Int where 0 <= it <= 20

fn halves(count: Int) -> Elapsed { Seconds.units(500 * count) }

// The seconds in which the mouse was seen that are nearest to each end, and not between them.
fn widened(from: Elapsed, to: Elapsed, samples: [Sample]) -> Piece {
  first = samples.last_where(sample => sample.time <= from) else panic("it's seen at the start")
  last = samples.first_where(sample => sample.time >= to) else panic("it's seen at the end")
  Piece { state: :inside, first: 0, end: 0, from: first.time, to: last.time }
}

test "a bin's number lights just the dots of its time, as far as the nearest samples" (
  legs: Legs,
  start: Halves,
  bin_length: Halves,
  bin: Halves,
) {
  set_time_limit(120s)
  (dots, recording) = walk(legs)
  var desk = desk_for(recording)
  first_half = start % max(2 * (dots.size - 1), 1)
  _ = desk.press("f{halves(first_half)}\ri{halves(bin_length + 2)}\r{">".repeat(bin % 4)}\t")
  period = desk.app.period() else panic("it's the only recording")
  samples = (desk.app.study.track else panic("it can be read")).samples
  pieces = (desk.app.study.score() else panic("it's lined up")).zones[0].pieces
  for column, state in [timeline.State.inside, :inside, :outside, :unknown] {
    var lit = List<Piece>()
    for piece in pieces {
      has_time = max(piece.from, period.from) < min(piece.to, period.to)
      begins =
        period.from <= piece.from < period.to or piece.from == period.to == Seconds(dots.size - 1)
      is_carried_over = column == 0 and not begins and period.from > halves(first_half)
      if piece.state == state and (has_time or begins) and not is_carried_over {
        lit.push(widened(max(piece.from, period.from), min(piece.to, period.to), samples))
      }
    }

    expect lit_dots(desk.app) == dots_during(lit, dots)
    _ = desk.press(right)
  }
}

test "the map has only the period's track, and nothing from across a long gap" {
  east = Leg { heading: :east, seconds: 5, is_seen: true }
  (_, recording) = walk([east, Leg { ..east, is_seen: false }, east])
  var desk = Desk(Design {}, [recording])
  (keys, first, last) = each((">", 1, 5), (">>", 4, 5), (">>>", 10, 11), ("d2\r", 1, 4))
  _ = desk.press("f1.5\ri3\r{keys}")
  expect lit_dots(App { ..desk.app, is_on_map: false }, track_style)
    == List.filled_by(last - first + 1, i => (first + i, 0))
}

test "the map has no track if a design that was edited by hand starts the test too late" {
  (_, recording) = walk([Leg { heading: :east, seconds: 5, is_seen: true }])
  var design = lined_up(Design {}, recording)
  design.starts[design.recordings.keys()[0]] = 5
  expect lit_dots(App { ..Desk(design, [recording]).app, is_on_map: false }, track_style).is_empty()
}

test "no line is drawn across a long gap unless it's highlighted" {
  (_, recording) = walk([Leg { heading: :east, seconds: 5, is_seen: false }])
  var frame = Frame.new((4, 1))
  viewport = Viewport { x: 3.5, y: 1.5, half_width: 4.0, half_height: 2.0 }
  app = Desk(Design {}, [recording]).app
  draw(edit frame, App { ..app, viewport, is_on_map: false })
  expect frame.text().trim() == "⠁ ⠈"
}

test "time before the mouse is first seen, or after it's last seen, lights only that spot" {
  var desk = desk_for(Recording.parse("a.csv", "time,x,y\n0,,\n1,3,4\n2,4,4\n3,5,4\n4,,"))
  _ = desk.press("\t{right.repeat(3)}")
  expect lit_dots(desk.app) == [(3, 4), (5, 4)]
}

test "the bar below the map shows when the highlighted pieces happened" {
  var desk = Desk.with_zones()
  expect desk.press("\t").lines().has("{"█".repeat(10)}▆{"·".repeat(58)}▆{"█".repeat(10)}")
  expect desk.press("..").lines().has("{"·".repeat(69)}▆{"█".repeat(10)}")
}

test "each part of a zone is in view, with the zone's color and name" {
  (_, recording) = walk([])
  boxes = [Shape.box(at(-40, -40), at(-20, -20)), Shape.box(at(20, 20), at(40, 40))]
  arms = Zone { name: "arm", parts: boxes.map(shape => ZonePart { shape }) }
  var desk = Desk(lined_up(Design { zones: [arms] }, recording), [recording])
  colored = desk.map_after("").flat_map(row => row.filter(run => run.style == zone_style(0)))
  expect colored.count(run => run.text.contains("arm")) == 2

  dots = lit_dots(desk.app, zone_style(0))
  expect dots.has((-40, -30)) and dots.has((40, 30))
}
