// The numbers beside the map: each zone's scores, and the order of the visits.
import extra/term_ui as ui
import extra/tui { Run, Style }
import ./app { App }
import ./design { Design }
import ./grid { Column }
import ./map
import ./schedule { max_bins }
import ./score { Outcome }
import ./tally { Measure, is_number_for }
import ./track { Elapsed }

pub fn show(app: App, screen_columns: Size, screen_rows: Size) {
  (design, scored) = (app.study.design, app.study.score())
  longest = design.zones.map(zone => tui.display_width(zone.name)).max() else 0
  name = Column { title: "Zone", width: max(min(longest, screen_columns / 8), 6), align: :left }
  time_width = time_width_for(scored?.length else 0)
  columns = [name] + measure_columns(time_width)
  ui.column(width: :fixed(columns.sum(column => column.width + 1)), () => {
    if not design.zones.is_empty() {
      height = max(min(design.zones.size, screen_rows / 2), 1) + 1
      grid.show(
        columns,
        design.zones.size,
        app.zone,
        :fixed(height),
        (row, column) => score_cell(app, row, column),
      )
      ui.label("")
    }

    if scored is not none and app.period() is not none and not design.zones.is_empty() {
      order_list(app, name, time_width)
    } else {
      ui.text(advice(design, app.study.outcome.value))
      ui.spacer()
    }

    gap = seconds_text(design.rules.max_gap)
    ui.label(
      "Stay {design.rules.min_samples.with_noun("sample", "samples")}, gap over {gap}",
      style: ui.theme().muted,
    )
    if design.stand_in is some(stand_in) {
      ui.label(
        "Stand-in for lost: {stand_in.text().without_trailing_zeros()}",
        style: ui.theme().muted,
      )
    }

    test_settings(app)
  })
}

// Shows those of the open recording's start, the duration and the bins' length that are set.
pub fn test_settings(app: App) {
  design = app.study.design
  start = app.study.schedule()?.start else 0
  var settings = List<Text>()
  if start > 0 { settings.push("start {seconds_text(start)}") }
  if design.duration is some(duration) { settings.push("duration {seconds_text(duration)}") }
  if design.bin_length is some(length) { settings.push("bins of {seconds_text(length)}") }
  if not settings.is_empty() {
    ui.text("Test: {settings.join(", ")}", style: ui.theme().muted)
  }
}

fn seconds_text(time: Elapsed) -> Text { "{time.text().without_trailing_zeros()} s" }

// No time is longer than its recording.
pub fn time_width_for(length: Elapsed) -> Size { max("{length}".size, "Unknown".size) }

pub fn measure_columns(time_width: Size) -> List<Column> {
  Measure.all.map(measure => Column {
    title: measure.title,
    width: if measure is :visits { 6 } else { time_width },
  })
}

// Says why there are no numbers, and what to do about it.
fn advice(design: Design, outcome: Outcome) -> Text {
  match outcome {
    :unreadable(_) => "This recording gets no numbers."
    :start_in_doubt(_) =>
      "Press f to set this test's start again. The file has changed since it was set."
    _ if design.zones.is_empty() =>
      "Draw a zone: press b for a box, c for a circle, r for a ring or p for a polygon."
    :not_lined_up => "This recording isn't lined up. Press l to find the two landmarks in it, or a to accept the drawing where it is."
    :out_of_range => "Its landmarks put a zone out of range. Press l to line it up again."
    :starts_too_late => "It ends before its test starts. Press f to set the start."
    :too_many_bins => "Its test would have over {max_bins.with_commas()} bins. Check its times, or press d for a duration or i for longer bins."
    :scored(_, _) => "This recording ends before this bin."
  }
}

fn zone_name(design: Design, zone: Size) -> Run {
  Run { text: design.zones[zone].name, style: map.zone_style(zone) }
}

fn score_cell(app: App, zone: Size, column: Size) -> Run {
  // The number that's shown as selected is the count or the total of the selection's pieces.
  claim if column > 0 and result.style != (Style {}) and app.tally(zone) is some(counted) {
    if counted.is_blank(app.measure) {
      result.text == ""
    } else {
      is_number_for(result.text, app.measure, app.selected_pieces())
    }
  }

  if column == 0 { return zone_name(app.study.design, zone) }
  measure = Measure.all[column - 1]
  is_selected = app.highlight is :number and zone == app.zone and measure == app.measure
  Run {
    text: app.tally(zone)?.number(measure) else "-",
    style: if is_selected { selection_style(app) } else { Style {} },
  }
}

fn order_list(app: App, name: Column, time_width: Size) {
  columns = [
    name,
    Column { title: "Order", width: 6 },
    Column { title: "From", width: time_width },
    Column { title: "To", width: time_width },
    Column { title: "Dwell", width: time_width },
  ]
  order = app.order()
  grid.show(columns, order.size, app.visit, :fill, (row, column) => {
    visit = order[row]
    if column == 0 { return zone_name(app.study.design, visit.zone) }
    Run {
      text: match column {
        1 => "{row + 1}"
        2 => "{visit.piece.from}"
        3 => "{visit.piece.to}"
        else => "{visit.piece.duration()}"
      },
      style: if app.highlight is :visit and row == app.visit {
        selection_style(app)
      } else {
        Style {}
      },
    }
  })
}

// A selection stays lit while the arrows are back on the map, but less brightly.
fn selection_style(app: App) -> Style {
  Style { ..grid.selected_style, reverse: not app.is_on_map }
}
