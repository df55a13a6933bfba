// The layout of the screen.
import extra/term_ui as ui
import extra/tui { Style }
import ./app { App, EarlierTable, Question }
import ./batch_view
import ./geometry { Point }
import ./keys
import ./map
import ./panel
import ./schedule { whole_test }
import ./strip
import ./tally { PeriodPiece }

const alarm_style = Style { color: :red, bold: true }
const notice_style = Style { color: :yellow, bold: true }

// This runs again after every key, so it changes the state only inside a handler.
pub fn show(edit app: App) {
  keys.handle(edit app)
  title(app)
  period_line(app)
  if not app.alarm.is_empty() { ui.text(app.alarm, style: alarm_style) }
  ui.with_size((columns, rows) => {
    if app.batch_table is some(outcomes) {
      batch_view.show(app, outcomes.value, columns)
    } else {
      recording_view(app, columns, rows)
    }
  })

  status_line(app)
  ui.label(keys.hint(app), style: ui.theme().muted)
  if app.question is some(question) { question_dialog(edit app, prompt(question)) }
  if app.export is :asking(earlier) { replace_dialog(edit app, earlier) }
  if app.shows_help { help_dialog(edit app) }
}

fn help_dialog(edit app: App) {
  ui.dialog("help", "Keys (Esc closes this)", width: :fixed(64), () => {
    for (key, action) in keys.reference { ui.label("{key.pad_end(9)}{action}") }
    if ui.is_pressed(:escape) or ui.is_pressed(:char('?')) { app.shows_help = false }
  })
}

fn status_line(app: App) {
  if app.question is none and not app.notice.is_empty() {
    return ui.text(app.notice, style: notice_style)
  }

  ui.label(if app.sketch is some(sketch) { sketch.instruction() } else { caption(app) })
}

fn time_strip(app: App) {
  ui.canvas(height: :fixed(1), (edit frame) => {
    if app.highlight is not :nothing and app.study.score() is some(score) {
      frame.put(
        0,
        0,
        strip.text(app.highlighted(), score.length, frame.columns),
        map.highlight_style,
      )
    }
  })
}

// Says what's highlighted.
fn caption(app: App) -> Text {
  if app.batch_table is not none {
    return if app.study.score() is none { app.study.outcome.value.status() } else { "" }
  }

  (zones, pieces) = (app.study.design.zones, app.selected_pieces())
  match app.highlight {
    :nothing => ""
    :visit => {
      order = app.order()
      "Visit {app.visit + 1} of {order.size}, to {zones[order[app.visit].zone].name}: {span(pieces[0])}"
    }
    :number => {
      counted = app.tally(app.zone) else return ""
      subject = "{zones[app.zone].name}, {app.measure.name}"
      if counted.is_blank(app.measure) {
        return "{subject}: {if app.bin == whole_test { "there's no visit" } else { "a bin has none" }}"
      }

      if app.piece is some(one) {
        return "{subject}: piece {one + 1} of {pieces.size}, {span(pieces[one])}"
      }

      "{subject}: {pieces.size.with_noun("piece", "pieces")}, {counted.time(app.measure)} s in all"
    }
  }
}

fn span(piece: PeriodPiece) -> Text { "{piece.duration()} s, from {piece.from} to {piece.to}" }

table prompt(question: Question) -> Str {
  :position    => "Jump to x and y"
  :new_name(_) => "Name the new zone"
  :other_name  => "Rename the selected zone"
  :min_samples => "How many samples in a row make a stay?"
  :max_gap     => "After how many seconds is a gap unknown time?"
  :stand_in    => "Which number in x and y means lost? (blank for none)"
  :start       => "At how many seconds does this test start? (blank for 0)"
  :duration    => "How many seconds does every test last? (blank for all)"
  :bin_length  => "How many seconds long is a bin? (blank for none)"
}

fn question_dialog(edit app: App, heading: Str) {
  ui.dialog("question", heading, width: :fixed(62), () => {
    if ui.text_input("answer", edit app.typed) {
      app.answer() catch refusal { app.notice = refusal.reason }
    }

    if ui.is_pressed(:escape) { app.question = none }
    if not app.notice.is_empty() { ui.text(app.notice, style: notice_style) }
    ui.label("Enter accept  Esc cancel", style: ui.theme().muted)
  })
}

fn replace_dialog(edit app: App, earlier: EarlierTable) {
  ui.dialog("replace", "Replace the earlier table?", width: :fixed(62), () => {
    if earlier.has_changed {
      ui.text("The file changed while you were being asked.", style: notice_style)
    }

    ui.text("{earlier.file} holds a different table, and all that's in it would be lost.")
    ui.label("y replace it  n or Esc leave it", style: ui.theme().muted)
    if ui.is_pressed(:char('y')) { app.export = :agreed(earlier) }
    if ui.is_pressed(:char('n')) or ui.is_pressed(:escape) { app.decline_export() }
  })
}

fn recording_view(app: App, columns: Size, rows: Size) {
  ui.row(height: :fill, gap: 1, () => {
    if app.study.track is none {
      ui.text(app.study.outcome.value.status(), style: ui.theme().error, width: :fill)
    } else {
      ui.canvas((edit frame) => map.draw(edit frame, app))
    }

    panel.show(app, columns, rows)
  })

  time_strip(app)
}

fn title(app: App) {
  study = app.study
  name = " {study.recording().name} ({study.current + 1} of {study.batch.size})"
  length = if study.track is some(track) { ", {track.length} s long" } else { "" }
  ui.row(style: Style { reverse: true }, () => {
    ui.label("{name}{length}", style: Style { reverse: true, bold: true }, width: :fill)
    ui.label("{point_text(app.cursor)} ", style: Style { reverse: true })
  })
}

// Says which period the numbers are for, and what's amiss with the recording's test.
fn period_line(app: App) {
  outcome = app.study.outcome.value
  ui.row(gap: 2, () => {
    ui.label(period_text(app))
    if app.study.design.bin_length is not none { ui.label("< > bins", style: ui.theme().muted) }
    ui.spacer()
    if outcome.warns_of_period() { ui.label(outcome.status(), style: notice_style) }
  })
}

fn period_text(app: App) -> Text {
  name = if app.bin == whole_test { "Whole test" } else { "Bin {app.bin}" }
  planned = app.study.schedule() else return name
  period = app.period() else return "{name}, but this recording has only {planned.bin_count()}"
  count = if app.bin == whole_test { "" } else { " of {planned.bin_count()}" }
  "{name}{count}, from {period.from} to {period.to} s"
}

fn point_text(point: Point) -> Text {
  "x {point.x.text().without_trailing_zeros()}  y {point.y.text().without_trailing_zeros()}"
}
