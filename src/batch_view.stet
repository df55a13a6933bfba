// The results for the whole batch: a row for each recording, for one zone at a time.
import extra/term_ui as ui
import extra/tui { Run, Style }
import ./app { App }
import ./grid { Column }
import ./map
import ./panel
import ./score { Outcome }
import ./tally { Measure, Tally }

const short_style = Style { color: :yellow }

pub fn show(app: App, outcomes: [Outcome], screen_columns: Size) {
  (design, batch) = (app.study.design, app.study.batch.value)
  scored = outcomes.count(outcome => outcome is :scored(_, _))
  short = outcomes.count(outcome => outcome.is_short())
  panel.test_settings(app)
  ui.styled_text([
    Run { text: "Zone {app.zone + 1} of {design.zones.size}: " },
    Run { text: design.zones[app.zone].name, style: map.zone_style(app.zone) },
    Run { text: ". Recordings scored: {scored} of {batch.size}." },
    Run { text: if short > 0 { " Short: {short}." } else { "" }, style: short_style },
  ])

  longest_name = batch.map(recording => tui.display_width(recording.name)).max() else 0
  lengths =
    outcomes.filter_map(outcome => if outcome is :scored(score, _) { score.length } else { none })
  time_width = panel.time_width_for(lengths.max() else 0)
  var columns = [
    Column {
      title: "Recording",
      width: max(min(longest_name, screen_columns / 3), 9),
      align: :left,
    },
  ]
    + panel.measure_columns(time_width)
    + [Column { title: "Length", width: time_width }]
  rest = max(screen_columns - columns.sum(column => column.width + 1), 0)
  columns.push(Column { title: "Order", width: rest, align: :left })
  grid.show(
    columns,
    batch.size,
    app.study.current,
    :fill,
    (row, column) => cell(app, outcomes[row], row, column),
  )
}

fn cell(app: App, outcome: Outcome, row: Size, column: Size) -> Run {
  is_current = row == app.study.current
  if column == 0 {
    return Run { text: app.study.batch.value[row].name, style: Style { bold: is_current } }
  }

  if Measure.all.get(column - 1) is some(measure) {
    return Run {
      text: if outcome is :scored(score, planned) and planned.period(app.bin) is some(period) {
        Tally(score.zones[app.zone], period).number(measure)
      } else {
        "-"
      },
      style: if is_current and measure == app.measure { grid.selected_style } else { Style {} },
    }
  }

  is_length = column == Measure.all.size + 1
  :scored(score, planned) = outcome else {
    if is_length { return Run { text: "-" } }
    return Run { text: outcome.status(), style: ui.theme().error }
  }

  (period, style) =
    (planned.period(app.bin), if outcome.is_short() { short_style } else { Style {} })
  if is_length {
    return Run { text: period.map(shown => "{shown.length()}") else "-", style }
  }

  order = period.map(shown => tally.order_text(score, shown, app.study.design)) else "no such bin"
  Run {
    text: if outcome.is_short() { "{planned.shortfall()} s short: {order}" } else { order },
    style,
  }
}
