// What holds of the numbers for a test and its bins, and why.
part of tally

pub proof fn numbers_are_amounts(zone: ZoneScore, period: Period, measure: Measure) {
  require period.is_within(zone.length)
  claim if measure is :visits {
    Tally(zone, period).behind(measure).size == amount(zone, period, measure)
  } else {
    Tally(zone, period).time(measure).units == amount(zone, period, measure)
  }
}

pub proof fn times_add_up(zone: ZoneScore, period: Period) {
  require period.is_within(zone.length)
  claim amount(zone, period, :inside)
      + amount(zone, period, :outside)
      + amount(zone, period, :unknown)
    == period.to.units - period.from.units

  // Each of the three is a sum over the pieces, and those cover the period between them.
  amount_by_pieces(zone, period, :inside)
  amount_by_pieces(zone, period, :outside)
  amount_by_pieces(zone, period, :unknown)
  overlaps_add_up(zone.pieces, zone.length, period, zone.pieces.size)
  shares_add_up(zone.pieces, period)
}

pub proof fn bins_add_up(zone: ZoneScore, planned: Schedule, measure: Measure) {
  require planned.length == zone.length and planned.bin_length is not none
  require measure is not :latency
  claim planned.periods()[1..].sum(bin => amount(zone, bin, measure))
    == amount(zone, planned.whole(), measure)

  periods = planned.periods()
  first_bins_add_up(zone, periods[1..], measure)
}

// The harm: no choice of period changes what the mouse was doing at a moment, or leaves one out.
pub proof fn a_moment_keeps_its_state(
  zone: ZoneScore,
  period: Period,
  moment: Elapsed,
  state: State,
) {
  require period.is_within(zone.length)
  claim (any piece in pieces_in(zone, period) {
    piece.whole.state == state and piece.from <= moment < piece.to
  })
    == (period.from <= moment < period.to
      and any piece in zone.pieces { piece.state == state and piece.from <= moment < piece.to })
}

pub proof fn nothing_set_cuts_nothing(zone: ZoneScore) {
  claim {
    period = Schedule { length: zone.length }.whole()
    every piece in zone.pieces {
      is_in(piece, period)
        and is_visit_in(piece, period) == (piece.state is :inside)
        and cut_to(piece, period) == PeriodPiece { whole: piece, from: piece.from, to: piece.to }
    }
  }
}

// A latency runs from the test's start to the earliest visit, and is blank just if there's none.
pub proof fn latency_ends_at_first_visit(zone: ZoneScore, period: Period) {
  require period.is_within(zone.length)
  claim Tally(zone, period).is_blank(:latency)
    == (period.bin != whole_test or amount(zone, period, :visits) == 0)
  claim if period.bin == whole_test
      and pieces_for(pieces_in(zone, period), period, :visits).first() is some(visit) {
    amount(zone, period, :latency) == visit.from.units - period.from.units
  }

  pieces = pieces_in(zone, period)
  pieces_follow_on(zone, period)
  if pieces.find_where(piece => is_visit_in(piece.whole, period)) is some(first) {
    prove pieces_for(pieces, period, :visits).first() == pieces[first]
    time_before(pieces, first)
  }
}

proof fn pieces_follow_on(zone: ZoneScore, period: Period) {
  require period.is_within(zone.length)
  claim if pieces_in(zone, period).first() is some(piece) { piece.from == period.from }
  claim every i in 1..pieces_in(zone, period).size {
    pieces_in(zone, period)[i].from == pieces_in(zone, period)[i - 1].to
  }

  first = zone.pieces.partition_point(piece => is_before(piece, period))
  end = zone.pieces.partition_point(piece => not is_after(piece, period))
  filter_is_slice(zone.pieces, first, end, piece => is_in(piece, period))
}

proof fn time_before(pieces: [PeriodPiece], count: Size) {
  require count < pieces.size and every i in 1..pieces.size { pieces[i].from == pieces[i - 1].to }
  claim pieces[..count].sum(piece => piece.to.units - piece.from.units)
    == pieces[count].from.units - pieces[0].from.units

  if count > 0 { time_before(pieces, count - 1) }
}

// What one piece adds to an amount.
spec fn share(piece: Piece, period: Period, measure: Measure) -> Int {
  match measure {
    :visits => if is_visit_in(piece, period) { 1 } else { 0 }
    :inside => if piece.state is :inside { overlap(piece, period) } else { 0 }
    :outside => if piece.state is :outside { overlap(piece, period) } else { 0 }
    :unknown => if piece.state is :unknown { overlap(piece, period) } else { 0 }
    :latency => 0
  }
}

spec fn overlap(piece: Piece, period: Period) -> Int {
  max(min(piece.to.units, period.to.units) - max(piece.from.units, period.from.units), 0)
}

proof fn amount_by_pieces(zone: ZoneScore, period: Period, measure: Measure) {
  require measure is not :latency
  claim amount(zone, period, measure) == zone.pieces.sum(piece => share(piece, period, measure))

  match measure {
    :visits | :latency => visits_by_pieces(zone.pieces, period)
    :inside => time_by_pieces(zone.pieces, period, :inside, measure)
    :outside => time_by_pieces(zone.pieces, period, :outside, measure)
    :unknown => time_by_pieces(zone.pieces, period, :unknown, measure)
  }
}

proof fn time_by_pieces(pieces: [Piece], period: Period, state: State, measure: Measure) {
  require every piece in pieces { piece.from <= piece.to }
  require (state, measure) is (:inside, :inside) | (:outside, :outside) | (:unknown, :unknown)
  claim pieces
      .filter(piece => is_in(piece, period))
      .map(piece => cut_to(piece, period))
      .filter(piece => piece.whole.state == state)
      .sum(piece => piece.to.units - piece.from.units)
    == pieces.sum(piece => share(piece, period, measure))

  if pieces.size > 0 {
    time_by_pieces(pieces[..pieces.size - 1], period, state, measure)
  }
}

proof fn visits_by_pieces(pieces: [Piece], period: Period) {
  claim pieces
      .filter(piece => is_in(piece, period))
      .map(piece => cut_to(piece, period))
      .filter(piece => is_visit_in(piece.whole, period)).size
    == pieces.sum(piece => share(piece, period, :visits))

  if pieces.size > 0 { visits_by_pieces(pieces[..pieces.size - 1], period) }
}

proof fn shares_add_up(pieces: [Piece], period: Period) {
  claim pieces.sum(piece => share(piece, period, :inside))
      + pieces.sum(piece => share(piece, period, :outside))
      + pieces.sum(piece => share(piece, period, :unknown))
    == pieces.sum(piece => overlap(piece, period))
}

proof fn overlaps_add_up(pieces: [Piece], length: Elapsed, period: Period, count: Size) {
  require score.fill(pieces, length) and count <= pieces.size
  claim pieces[..count].sum(piece => overlap(piece, period))
    == if count == 0 {
      0
    } else {
      max(min(pieces[count - 1].to.units, period.to.units) - period.from.units, 0)
    }

  if count > 0 { overlaps_add_up(pieces, length, period, count - 1) }
}

// One period that runs from the first bin to the end of `last`.
spec fn up_to(bins: [Period], last: Period) -> Period {
  Period { ..last, bin: whole_test, from: min(bins.first()?.from else 0, last.to) }
}

proof fn first_bins_add_up(zone: ZoneScore, bins: [Period], measure: Measure) {
  require measure is not :latency and bins.size > 0
  require every i, bin in bins { bin.bin == i + 1 and bin.is_within(zone.length) }
  require every i in 1..bins.size { bins[i].from == bins[i - 1].to }
  require every i in 0..bins.size - 1 { bins[i].to < zone.length }
  claim bins[0].from <= bins[bins.size - 1].from
  claim bins.sum(bin => amount(zone, bin, measure))
    == amount(zone, up_to(bins, bins[bins.size - 1]), measure)

  last = bins[bins.size - 1]
  amount_by_pieces(zone, last, measure)
  amount_by_pieces(zone, up_to(bins, last), measure)
  if bins.size > 1 {
    first_bins_add_up(zone, bins[..bins.size - 1], measure)
    amount_by_pieces(zone, up_to(bins, bins[bins.size - 2]), measure)
  }
}

proof fn filter_needs_only<T: Exact>(items: [T], first: Int, end: Int, keeps: fn(T) -> Bool) {
  require 0 <= first <= end <= items.size
  require every i, item in items {
    if keeps(item) { first <= i < end }
  }

  claim identical(items.filter(keeps), items[first..end].filter(keeps))
}

proof fn filter_is_slice<T: Exact>(items: [T], first: Int, end: Int, keeps: fn(T) -> Bool) {
  require 0 <= first <= end <= items.size
  require every i, item in items { keeps(item) == (first <= i < end) }
  claim identical(items.filter(keeps), items[first..end])

  filter_needs_only(items, first, end, keeps)
  filter_all(items[first..end], keeps)
}
