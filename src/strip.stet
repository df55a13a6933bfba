// A bar under the map that shows when the highlighted pieces happened.
import ./tally { PeriodPiece }
import ./track { Elapsed }

const bars: [Char; 9] = ['·', '▁', '▂', '▃', '▄', '▅', '▆', '▇', '█']

// Each column is an equal share of the recording, and is taller the more of it that the pieces
// cover. Even the shortest piece shows.
pub fn text(pieces: [PeriodPiece], length: Elapsed, columns: Size) -> Text {
  if columns == 0 { return "" }

  // Times are scaled by `columns`, so that each column is exactly `width` wide.
  width = i128(max(length.units, 1))
  var covered = List.filled(columns, i128(0))
  for piece in pieces {
    (from, to) = (i128(piece.from.units) * columns, i128(piece.to.units) * columns)
    first = min(Int(from / width), columns - 1)
    last = max(Int((to - 1) / width), first)
    for column in first..=last {
      covered[column] += max(min(to, (column + 1) * width) - max(from, column * width), 1)
    }
  }

  var line = ""
  for share in covered {
    line.push_char(bars[Int((8 * min(share, width) + width - 1) / width)])
  }

  line
}
