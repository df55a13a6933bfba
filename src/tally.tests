import ./fixtures { at }
import ./geometry { Shape }
import ./schedule { Schedule }
import ./timeline { Rules, State }
import ./track { Sample, Track }

// Times are drawn in ticks of half a second, and rows come on whole seconds. So an edge may be on a
// sample or between two, and a row may have the time of the last, or come after a long gap.
data Row { wait: Wait, x: Place? }
data Trial { rows: Rows, stay: Stay, start: Ticks, duration: Ticks?, bin_length: Ticks? }

type Wait = Int where 0 <= it <= 3
type Place = Int where 0 <= it <= 3
type Rows = List<Row> where it.size <= 16
type Stay = Int where 1 <= it <= 2
type Ticks = Int where 0 <= it <= 12

fn seconds(ticks: Int) -> Seconds { Seconds.units(500 * ticks) }

fn ticks(time: Seconds) -> Int { time.units / 500 }

// The two zones overlap.
fn Trial.score(self) -> Score {
  var samples = List<Sample>(), clock = 0
  for row in @rows {
    clock += row.wait
    if row.x is some(x) {
      samples.push(Sample { time: Seconds(clock), position: at(x, 0) })
    }
  }

  shapes: List<List<Shape>> = [[Shape.box(at(1, 0), at(2, 1))], [Shape.box(at(0, 0), at(1, 1))]]
  Score(Track { samples, length: Seconds(clock) }, shapes, Rules { min_samples: @stay, max_gap: 2 })
}

fn Trial.schedule(self, length: Elapsed) -> Schedule {
  var planned = Schedule { length, start: seconds(@start % max(ticks(length), 1)) }
  if @duration is some(duration) { planned.duration = seconds(duration + 1) }
  if @bin_length is some(bin_length) { planned.bin_length = seconds(bin_length + 2) }
  planned
}

// A plain version of the rules for a test and its bins, which README.md and NOTES.md give. It gives
// a visit the time at which it counts as beginning, and finds its bin by dividing.
fn model_begins(visit: Piece, planned: Schedule) -> Elapsed? {
  end = planned.start + (planned.duration else planned.length)
  begins = if visit.from < planned.start < visit.to { planned.start } else { visit.from }
  is_in_test = planned.start <= begins < end or begins == end == planned.length
  if is_in_test { begins } else { none }
}

fn model_counts(visit: Piece, planned: Schedule, bin: Size) -> Bool {
  begins = model_begins(visit, planned) else return false
  if bin == 0 { return true }
  bin_length = planned.bin_length else panic("it has bins")
  bin == min(ticks(begins - planned.start) / ticks(bin_length) + 1, planned.bin_count())
}

fn model_latency(zone: ZoneScore, planned: Schedule) -> Text {
  visits = zone.pieces.filter(piece => piece.state is :inside)
  first = visits.filter_map(visit => model_begins(visit, planned)).min() else return ""
  "{first - planned.start}"
}

// Asks of each tick in the period what the mouse was doing then.
fn model_time(zone: ZoneScore, period: Period, state: State) -> Text {
  var count = 0
  for tick in ticks(period.from)..ticks(period.to) {
    count += zone.pieces.count(piece => {
      piece.state == state and piece.from <= seconds(tick) < piece.to
    })
  }

  "{seconds(count)}"
}

test "each period has the numbers and the order that the plain version gives it" (trial: Trial) {
  scored = trial.score()
  planned = trial.schedule(scored.length)
  for period in planned.periods() {
    visits = scored.order.filter(visit => model_counts(visit.piece, planned, period.bin))
    expect order(scored, period).map(visit => (visit.zone, visit.piece.whole))
      == visits.map(visit => (visit.zone, visit.piece))

    for i, zone in scored.zones {
      tally = Tally(zone, period)
      expect Measure.all.map(measure => tally.number(measure)) == [
        "{visits.count(visit => visit.zone == i)}",
        model_time(zone, period, :inside),
        model_time(zone, period, :outside),
        model_time(zone, period, :unknown),
        if period.bin == 0 { model_latency(zone, planned) } else { "" },
      ]
    }
  }
}

test "the bins add up to the test, and each period's times to its length" (trial: Trial) {
  scored = trial.score()
  periods = trial.schedule(scored.length).periods()
  tallies = periods.map(period => Tally(scored.zones[0], period))
  for i, tally in tallies {
    expect tally.time(:inside) + tally.time(:outside) + tally.time(:unknown) == periods[i].length()
  }

  (whole, bins) = (tallies[0], tallies[1..])
  if bins.is_empty() { return }
  expect bins.sum(bin => bin.behind(:visits).size) == whole.behind(:visits).size
  for measure in [Measure.inside, :outside, :unknown] {
    expect bins.sum(bin => bin.time(measure)) == whole.time(measure)
  }
}

// Returns each period's order, as the zones' positions. There's a row each second.
fn orders(places: [Place], planned: Schedule) -> List<List<Size>> {
  rows = List.filled_by(places.size, i => Row { wait: min(i, 1), x: places[i] })
  scored = Trial { rows, stay: 1, start: 0, duration: none, bin_length: none }.score()
  planned.periods().map(period => order(scored, period).map(visit => visit.zone))
}

test "visits that are under way at the start count once, in the order in which they began" {
  expect orders([0, 1, 1, 1, 1], Schedule { length: 4, start: 2, bin_length: 1 })
    == [[1, 0], [1, 0], []]
}

test "a visit that ends just as the test starts is left out" {
  expect orders([0, 0, 2, 2], Schedule { length: 3, start: 2 }) == [[0]]
}

test "a visit that begins just as the test ends is left out, unless the recording ends too" {
  expect orders([3, 3, 0, 0], Schedule { length: 3, duration: 2, bin_length: 1 }) == [[], [], []]
  expect orders([3, 3, 0], Schedule { length: 2, duration: 2, bin_length: 1 }) == [[1], [], [1]]
  expect orders([0], Schedule { length: 0, bin_length: 1 }) == [[1], [1]]
}
