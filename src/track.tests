import ./fixtures { at }

fn reason(text: Str) -> Text {
  _ = parse(text) catch problem { return problem.reason }
  "it was accepted"
}

test "times count from the first row, and other columns are ignored" {
  expect parse("frame, Y ,X,Time\r\n1,2,1,100.5\r\n\r\n2,4,3,100.5333333\r\n,,,\r\n") == Track {
    samples: [Sample { time: 0, position: at(1, 2) }, Sample { time: 0.033, position: at(3, 4) }],
    length: 0.033,
  }
}

test "tabs, semicolons, decimal commas and exponents are read" {
  text = each("t\tx\ty\n0\t1.5\t-2e-3\n", "\u{feff}t;x;y\n0;1,5;-0,002\n")
  expect parse(text).samples == [Sample { time: 0, position: Point { x: 1.5, y: -0.002 } }]
}

test "commas in another column don't hide the tabs" {
  text = "time\tx\ty\tbox (l, t, w, h, a)\n0\t1\t2\t1, 2, 3, 4, 5\n"
  expect parse(text).samples == [Sample { time: 0, position: at(1, 2) }]
}

test "whichever the separator is, the others mean nothing in another column" {
  signs = [",", ";", "\t", "|"]
  separator = each(signs)
  sign = each(signs.filter(other => other != separator))
  (heading, note) = ("h{sign}".repeat(each(0, 1, 9)), "1{sign}".repeat(each(0, 1, 9)))
  var text = ""
  place = each(0..=3)
  for i, row in [["time", "x", "y"], ["0", "1", "2"], ["1", "3", "4"]] {
    var cells = row.map(cell => Text(cell))
    cells.insert(place, if i == 0 { heading } else { note })
    text.add("{cells.join(separator)}\n")
  }

  expect parse(text).samples
    == [Sample { time: 0, position: at(1, 2) }, Sample { time: 1, position: at(3, 4) }]
}

test "a row where the mouse was lost has no sample, but counts toward the length" {
  lost = each("", " ", "-", "NA", "NaN", "nan")
  expect parse("time,x,y\n1,{lost},{lost}\n2,5,5\n3,5,{lost}\n4,{lost},5")
    == Track { samples: [Sample { time: 1, position: at(5, 5) }], length: 3 }
}

test "two rows may have the same time" { expect parse("time,x,y\n1,0,0\n1,1,1").samples.size == 2 }

test reason {
  ""                              => "the file is empty"
  "time,x,y\n"                    => "there are no rows below the headings"
  "0,1,2\n1,1,2"                  => "no column is headed time"
  "time,x,y,x\n0,1,2,3"           => "more than one column could be x"
  "time,x,y\n0,1,2\n1,1"          => "line 3: it has 2 cells, and not 3"
  "time,x,y\n0,1,2\n0,5,1,5,2,5"  => "line 3: it has 6 cells, and not 3"
  "time,x,y\nsoon,1,2"            => "line 2: the time isn't a number"
  "time,x,y\nnan,1,2"             => "line 2: the time isn't a number"
  "time,x,y\n2,1,2\n1,,"          => "line 3: the time goes backward"
  "time,x,y\n0,1,2\n2e12,1,2"     => "line 3: the time is out of range"
  "time,x,y\n-9e15,1,2\n9e15,1,2" => "line 3: the time is out of range"
  "time,x,y\n0,left,"             => "line 2: a position isn't a number"
  "time;x;y\n0,5;n.a.;1"          => "line 2: a position isn't a number"
  "time,x,y\n0,1,1000001"         => "line 2: a position is beyond ±1,000,000"
}

test "broken quotes are reported with their line" {
  expect reason("time,x,y\n0,\"1,2") == "a quote isn't closed, on line 2"
}

test "what a tracker writes is read back" (rows: List<(u16, Point)>) {
  var text = "time,x,y\n0,,\n", samples = List<Sample>(), time: Elapsed = 0
  for (step, position) in rows {
    time += Seconds.units(step)
    text.add("{time},{position.x},{position.y}\n")
    samples.push(Sample { time, position })
  }

  expect parse(text) == Track { samples, length: time }
}

// The demo's first mouse, with a fourth column that has this note at these times.
fn with_notes(note: Str, times: [Str], separator: Str = ",") -> Text {
  var text = ""
  for i, line in fixtures.demo_mouse(1).lines() {
    cell = if i == 0 { "note" } else if times.has(line.cut(',').0) { note } else { "" }
    text.add("{line.replace(",", separator)}{separator}{cell}\n")
  }

  text
}

test "two ditto marks don't hide the minute of track between them" {
  expect reason(with_notes(`"`, ["10", "70"], each(",", "\t")))
    == "line 102: a cell in quotes runs on past the end of the line"
}

test "a note in quotes on one line changes nothing" {
  expect parse(with_notes(`"grooms, then rears"`, ["10"])) == parse(fixtures.demo_mouse(1))
}

// What a person might leave in a notes column, and whether its quotes end on its own line.
table Note     | text: Str    | is_closed: Bool {
  blank        | ""           | true
  quoted       | `"a, b; c"`  | true
  inches       | `"5"" wide"` | true
  ditto        | `"`          | false
  ditto_space  | `" `         | false
  unfinished   | `"a`         | false
  two_lines    | "\"a\nb\""   | false
  old_mac      | "\"a\rb\""   | false
  just_a_break | "\"\n\""     | false
}

// `is_empty` leaves the time and the position out, and `follows_space` puts a blank line first.
data NotedLine { note: Note, is_empty: Bool, follows_space: Bool }

test "every line is read as a row, or else the first whose note runs on is named" (
  heading: Note,
  lines: List<NotedLine>,
  is_note_first: Bool,
  style: u8,
) {
  (separator, ending) = ([",", "\t", ";", "|"][style % 4], ["\n", "\r\n"][style / 4 % 2])
  plain = NotedLine { note: :blank, is_empty: false, follows_space: false }
  var text = "", samples = List<Sample>(), runs_on_at: Int? = none
  for i, line in [NotedLine { ..plain, note: heading }, plain] + lines {
    if line.follows_space { text.add(ending) }
    if not line.note.is_closed and runs_on_at is none { runs_on_at = text.count("\n") + 1 }

    // A row with a note and no time is refused for that.
    is_empty = line.is_empty and line.note is not :quoted | :inches
    cells = if i == 0 { "time,x,y" } else if is_empty { ",," } else { "{i - 1},{i},7" }
    if i > 0 and not is_empty {
      samples.push(Sample { time: Seconds(i - 1), position: at(i, 7) })
    }

    halves = [cells.replace(",", separator), Text(line.note.text)]
    text.add(
      "{(if is_note_first { halves.reversed() } else { copy halves[..] }).join(separator)}{ending}"
    )
  }

  // A stray quote among the headings hides the separator, so it can seem to be inside a cell.
  if runs_on_at == 1 and reason(text).starts_with("an unquoted cell contains a quote, on line 1 ") {
    expect heading is :ditto | :ditto_space | :unfinished
  } else if runs_on_at is some(line) {
    expect [
      "line {line}: a cell in quotes runs on past the end of the line",
      "a quote isn't closed, on line {line}",
    ].has(reason(text))
  } else {
    expect parse(text).samples == samples
  }
}

fn mixed_marks(line: Int) -> Text {
  "line {line}: the numbers have both a point and a comma, so one may be a thousands separator"
}

test "a thousands separator isn't taken for a decimal comma, if there's a point too" {
  var text = "time,x,y\n"
  first_x = each("998.5", "998")
  for i in 0..20 {
    text.add("{i / 10}.{i % 10},{if i < 10 { first_x } else { `"1,002"` }},5\n")
  }

  expect reason(text) == mixed_marks(12)
}

test "a time with a thousands separator is reported as that, and not as going backward" {
  expect reason("time,x,y\n999.5,1,1\n\"1,000\",1,1") == mixed_marks(3)
}

test "a point in another column doesn't clash with decimal commas" {
  text = with_notes("v1.2", ["10"], ";").replace(".", ",").replace("v1,2", "v1.2")
  expect text.contains("v1.2") and parse(text) == parse(fixtures.demo_mouse(1))
}

// The ways to write a number. `digits` follows its whole part.
table Style           | digits: Str | has_point: Bool | has_comma: Bool {
  whole               | ""          | false           | false
  point               | ".500"      | true            | false
  comma               | ",500"      | false           | true
  thousands_and_point | ",000.5"    | true            | true
  thousands_and_comma | ".000,5"    | true            | true
}

// A position that's none is blank.
data StyledRow { time: Style, x: Style?, y: Style?, note: Style }

// In thousandths.
fn Style.value(self, whole: Int) -> Int {
  1000 * whole + if self is :whole { 0 } else { 500 }
}

fn check_styles(rows: [StyledRow]) {
  var text = "y;note.a,b;time;x\n0;;0;0\n", styles = List<Style>()
  var samples: List<Sample> = [Sample { time: 0, position: at(0, 0) }], mixed_at: Int? = none
  for i, row in rows {
    (x, y) =
      (row.x.map(style => "3{style.digits}") else "", row.y.map(style => "4{style.digits}") else "")
    text.add("{y};5{row.note.digits};{i + 1}{row.time.digits};{x}\n")
    styles.append([some(row.time), row.x, row.y].filter_map(style => style))
    if mixed_at is none
        and styles.any(style => style.has_point)
        and styles.any(style => style.has_comma) {
      mixed_at = i + 3
    }

    if row.x is some(x_style) and row.y is some(y_style) {
      position = Point.from_millionths(1000 * x_style.value(3), 1000 * y_style.value(4))
        else panic("it's in range")
      samples.push(Sample { time: Seconds.units(row.time.value(i + 1)), position })
    }
  }

  if mixed_at is some(line) {
    expect reason(text) == mixed_marks(line)
  } else {
    expect parse(text).samples == samples
  }
}

test "a file is read with one decimal mark, or else refused by the line that has shown both" (
  rows: List<StyledRow>,
) {
  check_styles(rows)
}

fn row_with(style: Style, column: Int) -> StyledRow {
  [time, x, y, note] = [0, 1, 2, 3].map(i => if i == column { style } else { Style.whole })
    else panic("there are four")
  StyledRow { time, x, y, note }
}

test "any two of the time, x and y have to agree on the mark, and no other column does" {
  check_styles([row_with(each(Style.all), each(0..4)), row_with(each(Style.all), each(0..4))])
}

test "the samples that span two times go beyond them only where an edge is between samples" {
  samples = parse("time,x,y\n0,0,0\n1,1,0\n1,2,0\n2,3,0\n3,4,0\n3,5,0\n4,6,0").samples
  expect spanning(samples, 1, 3) == samples[1..6]
  expect spanning(samples, 1.5, 2.5) == samples[2..5]
  expect spanning(samples, 3.2, 3.4) == samples[5..]
  expect spanning(samples[1..3], 0, 0.5) == samples[1..2]
  expect spanning(samples[1..3], 2, 3) == samples[2..3]
  expect spanning([], 0, 1).is_empty()
}
