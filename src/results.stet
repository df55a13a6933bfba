// The results table for a batch, as CSV with a row for each recording.
import csv
import ./design { Design }
import ./recording { Recording }
import ./score { Measure, Outcome }

// Excel needs this to read names that aren't ASCII.
const byte_order_mark = "\u{feff}"

pub fn outcomes(design: Design, batch: [Recording]) -> List<Outcome> {
  claim result.size == batch.size
  claim every i, recording in batch { identical(result[i], score.outcome(design, recording)) }

  batch.map(recording => score.outcome(design, recording))
}

// A recording that wasn't scored has its reason and blank cells, so that nobody averages in zeros.
pub fn to_csv(design: Design, batch: [Recording], outcomes: [Outcome]) -> Text {
  require outcomes.size == batch.size

  var headings: List<Text> = ["recording", "status", "min_samples", "max_gap_s", "length_s"]
  for zone in design.zones {
    for measure in Measure.all { headings.push("{zone.name} {measure.column}") }
  }

  headings.push("order")

  var writer = csv.Writer.for_people(',', line_ending: :lf)
  writer.write_row(headings)
  for i, outcome in outcomes {
    var cells: List<Text> = [batch[i].name, outcome.status()]
    if outcome is :scored(scored) {
      cells.extend(["{design.rules.min_samples}", "{design.rules.max_gap}", "{scored.length}"])
      for zone in scored.zones {
        for measure in Measure.all { cells.push(zone.number(measure)) }
      }

      cells.push(scored.order_text(design))
    }

    cells.grow_to(headings.size, "")
    writer.write_row(cells)
  }

  "{byte_order_mark}{writer.take_text()}"
}

// Tells a table that this program wrote from a recording, or any other file.
pub fn is_table(bytes: [u8]) -> Bool {
  text = bytes.strip_prefix(byte_order_mark) else bytes

  // A sign such as + in one zone's name makes the writer put every heading in quotes.
  text.starts_with("recording,status,min_samples,")
    or text.starts_with(`"recording","status","min_samples",`)
}
