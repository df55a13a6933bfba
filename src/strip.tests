import ./timeline { Piece }

fn piece(from: Elapsed, to: Elapsed) -> PeriodPiece {
  PeriodPiece { whole: Piece { state: :inside, first: 0, end: 0, from, to }, from, to }
}

test "a column is as tall as its share of highlighted time" {
  expect text([piece(0, 2), piece(5, 8)], 10, 5) == "█·▄█·"
}

test "a piece that takes no time still shows, even at either end" {
  expect text([piece(0, 0), piece(10, 10)], 10, 4) == "▁··▁"
  expect text([piece(0, 0)], 0, 2) == "█·"
}
