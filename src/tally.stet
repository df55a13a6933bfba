// The share of a recording's score that falls in a period. Visits and gaps are found on the whole
// recording, and this only divides them at the period's edges.
part tally_spec, tally_proofs

import ./design { Design }
import ./schedule { Period, Schedule, whole_test }
import ./score { Score, ZoneScore }
import ./timeline { Piece, State }
import ./track { Elapsed, Sample, Seconds }

// The numbers that are reported for each zone.
pub table Measure | title: Str | column: Str {
  visits          | "Visits"   | "visits"
  inside          | "Inside"   | "inside_s"
  outside         | "Outside"  | "outside_s"
  unknown         | "Unknown"  | "unknown_s"
  latency         | "Latency"  | "latency_s"
}

// As much of a piece as is in a period. These are the pieces that the screen counts and highlights.
pub data PeriodPiece { whole: Piece, from: Elapsed, to: Elapsed }

pub fn PeriodPiece.duration(self) -> Seconds { @to - @from }

// Returns the samples that the piece's time runs between.
pub fn PeriodPiece.path(self, samples: [Sample]) -> [Sample] {
  claim if track.is_sorted_by_time(samples) and @from <= @to {
    track.spans(result, @whole.path(samples), @from, @to)
  }

  track.spanning(@whole.path(samples), @from, @to)
}

fn within(piece: Piece, period: Period) -> PeriodPiece {
  PeriodPiece { whole: piece, from: max(piece.from, period.from), to: min(piece.to, period.to) }
}

// A piece of no time that's right on the edge belongs to the later period.
fn is_before(piece: Piece, period: Period) -> Bool {
  piece.from < period.from and piece.to <= period.from
}

fn is_after(piece: Piece, period: Period) -> Bool {
  piece.from >= period.to and not period.ends_recording
}

// A visit that's under way at a period's start counts there only if that's the test's start too.
fn counts_earlier_visits(period: Period) -> Bool { period.bin <= 1 }

// One zone's score for a period.
pub type Tally { period: Period, pieces: List<PeriodPiece> }
  claim every piece in @pieces { is_in(piece.whole, @period) }

pub fn Tally.new(zone: ZoneScore, period: Period) -> Tally {
  require period.is_within(zone.length)
  claim result.period == period and result.pieces == pieces_in(zone, period)

  // A table can have thousands of bins, so each one mustn't look at every piece.
  first = zone.pieces.partition_point(piece => is_before(piece, period))
  end = zone.pieces.partition_point(piece => not is_after(piece, period))
  proof filter_is_slice(zone.pieces, first, end, piece => is_in(piece, period))
  Tally { period, pieces: zone.pieces[first..end].map(piece => within(piece, period)) }
}

// The pieces that a number is made from, which are also the ones to highlight for it.
pub fn Tally.behind(self, measure: Measure) -> List<PeriodPiece> {
  claim result == pieces_for(@pieces, @period, measure)

  match measure {
    :visits => @pieces.filter(piece => @is_visit(piece))
    :inside => @pieces.filter(piece => piece.whole.state is :inside)
    :outside => @pieces.filter(piece => piece.whole.state is :outside)
    :unknown => @pieces.filter(piece => piece.whole.state is :unknown)
    :latency => if @first_visit() is some(first) { copy @pieces[..first] } else { [] }
  }
}

// Returns the position of the visit that ends the latency. A bin has none.
fn Tally.first_visit(self) -> Size? {
  if @period.bin == whole_test { @pieces.find_where(piece => @is_visit(piece)) } else { none }
}

pub fn Tally.is_blank(self, measure: Measure) -> Bool {
  measure is :latency and @first_visit() is none
}

fn Tally.is_visit(self, piece: PeriodPiece) -> Bool {
  piece.whole.state is :inside
    and (piece.whole.from >= @period.from or counts_earlier_visits(@period))
}

pub fn Tally.time(self, measure: Measure) -> Seconds {
  Seconds.units(@behind(measure).sum(piece => piece.to.units - piece.from.units))
}

pub fn Tally.number(self, measure: Measure) -> Text {
  claim if @is_blank(measure) {
    result == ""
  } else {
    is_number_for(result, measure, @behind(measure))
  }

  if @is_blank(measure) { return "" }
  if measure is :visits { "{@behind(measure).size}" } else { "{@time(measure)}" }
}

// A visit that counts in the period. `zone` is a position in the design's zones.
pub data CountedVisit { zone: Size, piece: PeriodPiece }

pub fn order(score: Score, period: Period) -> List<CountedVisit> {
  require period.is_within(score.length)

  // It has the visits that count in the period, in the order that they have in the recording.
  claim result
    == score.order
      .filter(visit => is_visit_in(visit.piece, period))
      .map(visit => CountedVisit { zone: visit.zone, piece: cut_to(visit.piece, period) })

  first = if counts_earlier_visits(period) {
    0
  } else {
    score.order.partition_point(visit => visit.piece.from < period.from)
  }

  end = score.order.partition_point(visit => not is_after(visit.piece, period))
  proof filter_needs_only(score.order, first, end, visit => is_visit_in(visit.piece, period))
  score.order[first..end]
    .filter(visit => not is_before(visit.piece, period))
    .map(visit => CountedVisit { zone: visit.zone, piece: within(visit.piece, period) })
}

pub fn order_text(score: Score, period: Period, design: Design) -> Text {
  order(score, period).map(visit => design.zones[visit.zone].name).join(" > ")
}
