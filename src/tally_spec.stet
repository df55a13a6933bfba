// The terms of the claims about a period's numbers. None of them calls the code that it judges.
part of tally

// The piece has some time in the period, or else begins in it. One that begins right at its end is
// in it only if the recording ends there too.
pub spec fn is_in(piece: Piece, period: Period) -> Bool {
  piece.from < period.from < piece.to or begins_in(piece, period)
}

spec fn begins_in(piece: Piece, period: Period) -> Bool {
  period.from <= piece.from < period.to or (piece.from == period.to and period.ends_recording)
}

// A visit counts where it begins. One that's under way at the test's start begins there.
pub spec fn is_visit_in(piece: Piece, period: Period) -> Bool {
  starts_test = period.bin == whole_test or period.bin == 1
  piece.state is :inside
    and (begins_in(piece, period) or (starts_test and piece.from < period.from < piece.to))
}

pub spec fn cut_to(piece: Piece, period: Period) -> PeriodPiece {
  PeriodPiece {
    whole: piece,
    from: if piece.from < period.from { period.from } else { piece.from },
    to: if piece.to > period.to { period.to } else { piece.to },
  }
}

// The zone's pieces that are in the period, each cut to it.
pub spec fn pieces_in(zone: ZoneScore, period: Period) -> [PeriodPiece] {
  zone.pieces.filter(piece => is_in(piece, period)).map(piece => cut_to(piece, period))
}

// Those that count toward this number. For a latency, they're the ones before the first visit.
pub spec fn pieces_for(pieces: [PeriodPiece], period: Period, measure: Measure) -> [PeriodPiece] {
  match measure {
    :visits => pieces.filter(piece => is_visit_in(piece.whole, period))
    :inside => pieces.filter(piece => piece.whole.state is :inside)
    :outside => pieces.filter(piece => piece.whole.state is :outside)
    :unknown => pieces.filter(piece => piece.whole.state is :unknown)
    :latency => {
      first = pieces.find_where(piece => is_visit_in(piece.whole, period))
      if period.bin == whole_test { pieces[..first else 0] } else { [] }
    }
  }
}

// The text says how many the pieces are, or else how long they last in all.
pub spec fn is_number_for(text: Str, measure: Measure, pieces: [PeriodPiece]) -> Bool {
  if measure is :visits { return text == signed_decimal(pieces.size) }
  every total: Seconds {
    if total.units == pieces.sum(piece => piece.to.units - piece.from.units) { text == "{total}" }
  }
}

// A zone's visits in the period, or else its time there in milliseconds.
pub spec fn amount(zone: ZoneScore, period: Period, measure: Measure) -> Int {
  pieces = pieces_for(pieces_in(zone, period), period, measure)
  if measure is :visits {
    pieces.size
  } else {
    pieces.sum(piece => piece.to.units - piece.from.units)
  }
}
