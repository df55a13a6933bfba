// Finds room on the map for the zones' names.

// Some cells that are side by side. `column` is the first.
pub data Span { column: Int, row: Int, width: Size }

// The cells from one corner to another, with both included.
pub data Area { left: Int, top: Int, right: Int, bottom: Int }

// `zone` is a position in the design's zones.
pub data Label { zone: Size, span: Span }

pub type Layout {
  columns: Size,
  rows: Size,
  landmarks: List<(Int, Int)>,
  pub readonly labels: List<Label> = [],
}
  // Each name is wholly on the map, and covers no landmark.
  claim every label in @labels {
    span = label.span
    0 <= span.column <= @columns - span.width
      and 0 <= span.row < @rows
      and every (column, row) in @landmarks {
        row != span.row or column < span.column or column >= span.column + span.width
      }
  }

  // Two names in one row have a cell between them.
  claim every j in 0..@labels.size {
    every i in 0..j {
      (a, b) = (@labels[i].span, @labels[j].span)
      a.row != b.row or a.column + a.width < b.column or b.column + b.width < a.column
    }
  }

// `landmarks` has the column and row of each.
pub fn Layout.new(columns: Size, rows: Size, take landmarks: List<(Int, Int)>) -> Layout {
  Layout { columns, rows, landmarks }
}

// `others` has at least the labels in the span's row.
fn Layout.is_free(self, span: Span, others: [Label]) -> Bool {
  end = span.column + span.width
  0 <= span.column
    and end <= @columns
    and 0 <= span.row < @rows
    and not @landmarks.any(((column, row)) => row == span.row and span.column <= column < end)
    and not others.any(label => {
      other = label.span
      other.row == span.row and other.column <= end and span.column <= other.column + other.width
    })
}

// Returns false if the place isn't free.
pub fn Layout.add(edit self, label: Label) -> Bool {
  if not @is_free(label.span, @labels) { return false }
  @labels.push(label)
  true
}

// Moves the label as little as it can, to have its middle on its part, or failing that to touch it.
// If no such place is free, it's left out. The part is within `area`, and `is_on_part` takes a
// column and a row.
pub fn Layout.add_nearby(edit self, label: Label, area: Area, is_on_part: fn(Int, Int) -> Bool) {
  wanted = label.span
  var places = @free_places(area, wanted.width)
  places.sort_by(span => ((span.row - wanted.row).abs(), (span.column - wanted.column).abs()))
  nearest = places.first_where(span => is_on_part(span.column + span.width / 2, span.row))
    else places.first_where(span => span.touches(is_on_part))
  if nearest is some(span) { _ = @add(Label { ..label, span }) }
}

// Returns those that are in the area or next to it.
fn Layout.free_places(self, area: Area, width: Size) -> List<Span> {
  var places = List<Span>()
  for row in area.top - 1..=area.bottom + 1 {
    in_row = @labels.filter(label => label.span.row == row)
    for column in max(area.left - width, 0)..=area.right + 1 {
      span = Span { column, row, width }
      if @is_free(span, in_row) { places.push(span) }
    }
  }

  places
}

fn Span.touches(self, is_on_part: fn(Int, Int) -> Bool) -> Bool {
  for row in @row - 1..=@row + 1 {
    for column in @column - 1..=@column + @width {
      if is_on_part(column, row) { return true }
    }
  }

  false
}
