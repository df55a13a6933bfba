// A recorded track, and reading one from a CSV file.
import csv
import ./geometry { Coordinate, Point }

// Times are whole milliseconds, so they add up exactly, both here and as they're shown.
pub type Seconds = Decimal(3)

// The range is some 30,000 years, which keeps sums of times from overflowing.
pub type Elapsed = Seconds where 0 <= it <= 1_000_000_000_000

// A moment at which the tracker saw the mouse. `time` counts from the recording's first row.
pub data Sample { time: Elapsed, position: Point }

// Rows in which the tracker had lost the mouse aren't samples, but they do count toward `length`.
pub data Track { samples: List<Sample>, length: Elapsed } where is_in_order(samples, length)

fn is_in_order(samples: [Sample], length: Elapsed) -> Bool {
  samples.all(sample => sample.time <= length)
    and every i in 1..samples.size { samples[i - 1].time <= samples[i].time }
}

// Some trackers write a stand-in, such as 0, for both x and y when they've lost the mouse.
pub fn Track.without(self, stand_in: Coordinate) -> Track {
  lost = Point { x: stand_in, y: stand_in }
  Track { samples: @samples.filter(sample => sample.position != lost), length: @length }
}

pub spec fn is_sorted_by_time(samples: [Sample]) -> Bool {
  every j in 0..samples.size {
    every i in 0..j { samples[i].time <= samples[j].time }
  }
}

// The path has all the samples in that time. Only its first can be earlier, and only its last
// later, and then no other sample is nearer to the edge.
pub spec fn spans(path: [Sample], samples: [Sample], from: Elapsed, to: Elapsed) -> Bool {
  (every sample in samples {
    if from <= sample.time <= to { path.has(sample) }
  })
    and every i, sample in path {
      samples.has(sample)
        and (sample.time >= from
          or (i == 0 and not any other in samples { sample.time < other.time <= from }))
        and (sample.time <= to
          or (i == path.size - 1 and not any other in samples { to <= other.time < sample.time }))
    }
}

// Returns the samples from one time to another. Where an edge isn't on a sample, the nearest one
// beyond it is included.
pub fn spanning(samples: [Sample], from: Elapsed, to: Elapsed) -> [Sample] {
  claim if is_sorted_by_time(samples) and from <= to { spans(result, samples, from, to) }

  // It cuts nothing from samples that are all within the times.
  claim if every sample in samples { from <= sample.time <= to } { result == samples }

  first = samples.partition_point(sample => sample.time < from)
  end = samples.partition_point(sample => sample.time <= to)
  starts_between = first > 0 and samples.get(first)?.time != from
  ends_between = end < samples.size and samples.get(end - 1)?.time != to
  samples[if starts_between { first - 1 } else { first }..if ends_between { end + 1 } else { end }]
}

// Why a file isn't a track, in words for the technician.
pub data BadTrack { reason: Text }

data Columns { time: Size, x: Size, y: Size }

// Whether the numbers so far have had a point, and a comma.
data Marks { has_point: Bool = false, has_comma: Bool = false }

const time_headings: List<Text> = ["time", "t", "time_s", "seconds"]
const lost_marks: List<Text> = ["", "-", "na", "nan"]
const line_breaks = ascii_set("\r\n")
const runs_on = "a cell in quotes runs on past the end of the line"

// Another column can be so full of commas that the guess is wrong, so the headings settle it.
fn find_separator(text: Str) -> csv.Separator {
  guess = csv.guess_separator(text)
  separators: List<csv.Separator> = [guess, '\t', ';', '|', ',']
  separators.first_where(separator => has_headings(text, separator)) else guess
}

fn has_headings(text: Str, separator: csv.Separator) -> Bool {
  var reader = csv.reader(text, separator)
  has_row = reader.next() catch _ { return false }
  _ = find_columns(reader.row) catch _ { return false }
  has_row
}

fn find_columns(headings: [Text]) -> Columns {
  Columns {
    time: find_column(headings, time_headings),
    x: find_column(headings, ["x"]),
    y: find_column(headings, ["y"]),
  }
}

// A row has to fit on a line, since there's no telling one long note from two ditto marks with rows
// between them.
fn next_row(edit reader: csv.Reader) -> Bool {
  has_row = reader.next() catch problem {
    // A stray quote runs on to the next one, so the mistake is where the row began.
    if problem.line > reader.line { fail bad_line(reader.line, runs_on) }
    fail BadTrack { reason: "{problem}" }
  }

  if has_row and reader.row.any(cell => cell.find_in(line_breaks) is not none) {
    fail bad_line(reader.line, runs_on)
  }

  has_row
}

pub fn parse(text: Str) -> Track {
  var reader = csv.reader(text, find_separator(text))
  if not next_row(edit reader) { fail BadTrack { reason: "the file is empty" } }
  columns = find_columns(reader.row)
  width = reader.row.size

  var samples = List<Sample>(), start: Seconds? = none, latest: Elapsed = 0, marks = Marks {}
  while next_row(edit reader) {
    (row, line) = (reader.row[..], reader.line)
    if row.all(cell => cell.is_blank()) { continue }
    if row.size != width {
      fail bad_line(line, "it has {row.size} cells, and not {width}")
    }

    // This comes first, since a misread time could also seem to go backward.
    for column in [columns.time, columns.x, columns.y] { marks.add(row[column]) }
    if marks.has_point and marks.has_comma {
      fail bad_line(
        line,
        "the numbers have both a point and a comma, so one may be a thousands separator",
      )
    }

    stamp = parse_seconds(row[columns.time]) else fail bad_line(line, "the time isn't a number")
    origin = start else stamp
    elapsed = stamp.checked_sub(origin) else fail bad_line(line, "the time is out of range")
    if elapsed < latest { fail bad_line(line, "the time goes backward") }
    latest = Elapsed.of(elapsed) else fail bad_line(line, "the time is out of range")
    start = origin

    x = parse_coordinate(row[columns.x], line)
    y = parse_coordinate(row[columns.y], line)
    if x is some(seen_x) and y is some(seen_y) {
      samples.push(Sample { time: latest, position: Point { x: seen_x, y: seen_y } })
    }
  }

  if start is none {
    fail BadTrack { reason: "there are no rows below the headings" }
  }

  Track { samples, length: latest }
}

fn find_column(headings: [Text], names: [Text]) -> Size {
  cleaned = headings.map(heading => heading.trim().lower_ascii())
  if cleaned.count(heading => names.has(heading)) > 1 {
    fail BadTrack { reason: "more than one column could be {names[0]}" }
  }

  cleaned.find_where(heading => names.has(heading))
    else fail BadTrack { reason: "no column is headed {names[0]}" }
}

fn Marks.add(edit self, cell: Str) {
  if not @has_point and cell.has('.') { @has_point = is_number_with_marks(cell) }
  if not @has_comma and cell.has(',') { @has_comma = is_number_with_marks(cell) }
}

// True of 1,002.5 as well, but not of n.a.
fn is_number_with_marks(cell: Str) -> Bool {
  cell.replace(",", "").replace(".", "").trim().to_float() is not none
}

fn bad_line(line: Size, reason: Str) -> BadTrack { BadTrack { reason: "line {line}: {reason}" } }

// Returns none if the cell says that the tracker had lost the mouse.
fn parse_coordinate(cell: Str, line: Size) -> Coordinate? {
  if parse_number(cell) is some(number) and not number.is_nan() {
    return geometry.coordinate(number) else fail bad_line(line, "a position is beyond ±1,000,000")
  }

  if not lost_marks.has(cell.trim().lower_ascii()) {
    fail bad_line(line, "a position isn't a number")
  }

  none
}

// Rounds to the nearest millisecond.
pub fn parse_seconds(text: Str) -> Seconds? { Seconds.from_float(try parse_number(text), :half_up) }

// Accepts a decimal comma as well as a point.
fn parse_number(text: Str) -> F64? {
  text.trim().to_float() else text.trim().replace(",", ".").to_float()
}
