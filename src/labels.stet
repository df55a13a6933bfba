// Finds room on the map for the zones' names.

// Some cells that are side by side. `column` is the first.
pub data Span { column: Int, row: Int, width: Size }

// `zone` is a position in the design's zones.
pub data Label { zone: Size, span: Span }

pub type Layout {
  columns: Size,
  rows: Size,
  landmarks: List<(Int, Int)>,
  pub readonly labels: List<Label> = [],
}
  // Each name is wholly on the map, and covers no landmark.
  claim every label in @labels {
    span = label.span
    0 <= span.column <= @columns - span.width
      and 0 <= span.row < @rows
      and every (column, row) in @landmarks {
        row != span.row or column < span.column or column >= span.column + span.width
      }
  }

  // Two names in one row have a cell between them.
  claim every j in 0..@labels.size {
    every i in 0..j {
      (a, b) = (@labels[i].span, @labels[j].span)
      a.row != b.row or a.column + a.width < b.column or b.column + b.width < a.column
    }
  }

// `landmarks` has the column and row of each.
pub fn Layout.new(columns: Size, rows: Size, take landmarks: List<(Int, Int)>) -> Layout {
  Layout { columns, rows, landmarks }
}

fn Layout.is_free(self, span: Span) -> Bool {
  end = span.column + span.width
  0 <= span.column
    and end <= @columns
    and 0 <= span.row < @rows
    and not @landmarks.any(((column, row)) => row == span.row and span.column <= column < end)
    and not @labels.any(label => {
      other = label.span
      other.row == span.row and other.column <= end and span.column <= other.column + other.width
    })
}

// Returns false if the place isn't free.
pub fn Layout.add(edit self, label: Label) -> Bool {
  if not @is_free(label.span) { return false }
  @labels.push(label)
  true
}

// Moves the label as little as it can, to have its middle on the part, or failing that to touch it.
// If no such place is free, it's left out.
pub fn Layout.add_nearby(edit self, label: Label, part: [Span]) {
  width = label.span.width
  on = part.flat_map(run => spans(run.row, run.column - width / 2, run.width, width))
  if @add_nearest(label, on) { return }

  beside = part.flat_map(run => [-1, 0, 1].flat_map(down => {
    spans(run.row + down, run.column - width, width + run.width + 1, width)
  }))

  _ = @add_nearest(label, beside)
}

// Returns this many spans, each a column further than the last.
fn spans(row: Int, first_column: Int, count: Size, width: Size) -> List<Span> {
  List.filled_by(count, i => Span { column: first_column + i, row, width })
}

// A place in the same row is always the nearer.
fn Layout.add_nearest(edit self, label: Label, take places: List<Span>) -> Bool {
  wanted = label.span
  places.sort_by(span => ((span.row - wanted.row).abs(), (span.column - wanted.column).abs()))
  for span in places {
    if @add(Label { ..label, span }) { return true }
  }

  false
}
