// Draws a table whose cells can each have a style, so that a single number can be selected.
import extra/term_ui as ui
import extra/tui { Run, Style }

pub data Column { title: Str, width: Size, align: ui.Align = :right }

pub const selected_style = Style { color: :yellow, bold: true, reverse: true }

// If the rows don't all fit, it shows those around `anchor`. `cell` takes a row and a column.
pub fn show(
  columns: [Column],
  count: Size,
  anchor: Size,
  height: ui.Length,
  cell: fn(Size, Size) -> Run,
) {
  ui.with_size(height: height, (_, rows) => {
    show_row(columns, column => Run {
      text: columns[column].title,
      style: Style { underline: true },
    })

    room = max(rows - 1, 0)
    first = max(min(anchor - room / 2, count - room), 0)
    for row in first..min(first + room, count) { show_row(columns, column => cell(row, column)) }
  })
}

fn show_row(columns: [Column], cell: fn(Size) -> Run) {
  ui.row(
    gap: 1,
    () => for i, column in columns {
      run = cell(i)
      ui.label(run.text, style: run.style, align: column.align, width: :fixed(column.width))
    },
  )
}
