// The results table for a batch, as CSV with a row for each recording's test and each of its bins.
import csv
import ./design { Design }
import ./recording { Recording }
import ./schedule { Period, whole_test }
import ./score { Outcome, Score }
import ./tally { Measure, Tally }

// Excel needs this to read names that aren't ASCII.
const byte_order_mark = "\u{feff}"

pub fn outcomes(design: Design, batch: [Recording]) -> List<Outcome> {
  claim result.size == batch.size
  claim every i, recording in batch { identical(result[i], score.outcome(design, recording)) }

  batch.map(recording => score.outcome(design, recording))
}

// A recording that wasn't scored has its reason and blank cells, so that nobody averages in zeros.
pub fn to_csv(design: Design, batch: [Recording], outcomes: [Outcome]) -> Text {
  require outcomes.size == batch.size

  var headings: List<Text> = [
    "recording", "status", "min_samples", "max_gap_s", "bin", "from_s", "to_s", "length_s",
  ]
  for zone in design.zones {
    for measure in Measure.all { headings.push("{zone.name} {measure.column}") }
  }

  headings.push("order")

  var writer = csv.Writer.for_people(',', line_ending: :lf)
  writer.write_row(headings)
  for i, outcome in outcomes {
    (name, status) = (batch[i].name, outcome.status())
    if outcome is :scored(scored, planned) {
      for period in planned.periods() {
        writer.write_row(scored_row(name, status, design, scored, period))
      }
    } else {
      var cells: List<Text> = [name, status]
      cells.grow_to(headings.size, "")
      writer.write_row(cells)
    }
  }

  "{byte_order_mark}{writer.take_text()}"
}

fn scored_row(name: Str, status: Str, design: Design, scored: Score, period: Period) -> List<Text> {
  var cells: List<Text> = [
    name,
    status,
    "{design.rules.min_samples}",
    "{design.rules.max_gap}",
    if period.bin == whole_test { "all" } else { "{period.bin}" },
    "{period.from}",
    "{period.to}",
    "{period.length()}",
  ]
  for zone in scored.zones {
    counted = Tally(zone, period)
    for measure in Measure.all { cells.push(counted.number(measure)) }
  }

  cells.push(tally.order_text(scored, period, design))
  cells
}

// Tells a table that this program wrote from a recording, or any other file.
pub fn is_table(bytes: [u8]) -> Bool {
  text = bytes.strip_prefix(byte_order_mark) else bytes

  // A sign such as + in one zone's name makes the writer put every heading in quotes.
  text.starts_with("recording,status,min_samples,")
    or text.starts_with(`"recording","status","min_samples",`)
}
