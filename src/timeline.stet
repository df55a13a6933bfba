// Cuts a recording into pieces of time that are inside a zone, outside it or unknown. Every number
// that the program reports is a count or a sum of these pieces.
part timeline_spec

import json { Json }
import ./track { Elapsed, Sample, Seconds, Track }

pub type SampleCount = Int where it >= 1, "must be 1 or more"
pub type GapLimit = Elapsed where it > 0, "must be more than 0"

pub data Rules is Json {
  // It takes this many samples in a row to enter a zone, and as many to leave it.
  min_samples: SampleCount = 5,
  // More time than this between two samples is a long gap.
  max_gap: GapLimit = 1,
}

pub type State = inside | outside | unknown

// A piece has the samples `first..end`, and an unknown one has none. An inside piece is a visit.
pub data Piece { state: State, first: Size, end: Size, from: Elapsed, to: Elapsed }

pub fn Piece.duration(self) -> Seconds { @to - @from }

// Returns the samples that the piece's time runs between. For unknown time, those are where the
// mouse was lost and where it was found.
pub fn Piece.path(self, samples: [Sample]) -> [Sample] {
  require @first <= @end <= samples.size

  if @state is :unknown {
    return samples[max(@first - 1, 0)..min(@end + 1, samples.size)]
  }

  runs_on = @end < samples.size and samples[@end].time == @to
  samples[@first..if runs_on { @end + 1 } else { @end }]
}

// The track that's drawn for an inside or outside piece begins and ends just when its time does.
pub proof fn path_spans_its_time(piece: Piece, samples: [Sample], rules: Rules) {
  require piece.state is not :unknown and is_tracked(piece, samples, rules)
  claim piece.path(samples).first()?.time == piece.from
  claim piece.path(samples).last()?.time == piece.to

  // It's all of the piece's own samples, and at most one more, which is never across a long gap.
  claim piece.path(samples)
    == samples[
      piece.first..if is_break(samples, rules, piece.end) { piece.end } else { piece.end + 1 }
    ]
}

// The track that's drawn for unknown time is just where the mouse was lost and where it was found,
// or the one of those that the recording has.
pub proof fn unknown_path_joins_its_ends(piece: Piece, track: Track, rules: Rules) {
  require piece.state is :unknown
    and piece.first == piece.end
    and respects_gaps(piece, track, rules)
  claim {
    path = piece.path(track.samples)
    (was_seen, is_found) = (piece.first > 0, piece.first < track.samples.size)
    path.size == (if was_seen { 1 } else { 0 }) + (if is_found { 1 } else { 0 })
      and (not was_seen
        or (path[0] == track.samples[piece.first - 1] and path[0].time == piece.from))
      and (not is_found
        or (path.last() == track.samples[piece.first] and path.last()?.time == piece.to))
  }
}

// `is_inside` says of each sample whether its position is in the zone.
pub fn cut(track: Track, is_inside: [Bool], rules: Rules) -> List<Piece> {
  require is_inside.size == track.samples.size
  claim every piece in result { follows_stays(piece, track.samples, is_inside, rules) }
  claim every piece in result {
    respects_gaps(piece, track, rules) and piece.from <= piece.to
  }

  claim reaches(result, track.samples.size, track.length)
  claim result.sum(piece => piece.to.units - piece.from.units) == track.length.units

  // The harm, by the clock: no moment of a long gap is counted as inside or outside.
  claim every piece in result {
    every i in 1..track.samples.size {
      (lost, found) = (track.samples[i - 1].time, track.samples[i].time)
      found - lost <= rules.max_gap
        or piece.state is :unknown
        or piece.to <= lost
        or found <= piece.from
    }
  }

  samples = track.samples
  var pieces = List<Piece>(), next: Size = 0, clock: Elapsed = 0
  while next < samples.size {
    invariant next <= samples.size and reaches(pieces, next, clock)
    invariant every piece in pieces { follows_stays(piece, samples, is_inside, rules) }
    invariant every piece in pieces {
      respects_gaps(piece, track, rules) and piece.from <= piece.to
    }

    invariant pieces.sum(piece => piece.to.units - piece.from.units) == clock.units
    invariant clock
      == if next == 0 {
        0
      } else {
        samples[if is_break(samples, rules, next) { next - 1 } else { next }].time
      }

    if clock < samples[next].time { pieces.push(unknown(next, clock, samples[next].time)) }
    piece = piece_at(samples, is_inside, rules, next)
    pieces.push(piece)
    (next, clock) = (piece.end, piece.to)
  }

  if clock < track.length { pieces.push(unknown(next, clock, track.length)) }
  pieces
}

fn unknown(next: Size, from: Elapsed, to: Elapsed) -> Piece {
  Piece { state: :unknown, first: next, end: next, from, to }
}

// Returns the inside or outside piece that begins at the sample `first`. A sample's position holds
// until the next sample, unless a long gap comes between them.
fn piece_at(samples: [Sample], is_inside: [Bool], rules: Rules, first: Size) -> Piece {
  require first < samples.size and is_inside.size == samples.size
  claim result.first == first and result.state is not :unknown
  claim is_tracked(result, samples, rules) and follows_stays(result, samples, is_inside, rules)

  entry = next_entry(samples, is_inside, rules, first)
  is_visit = entry == first
  end = if is_visit { visit_end(samples, is_inside, rules, first) } else { entry }
  is_cut_off = end == samples.size or follows_gap(samples, rules, end)
  Piece {
    state: if is_visit { :inside } else { :outside },
    first,
    end,
    from: samples[first].time,
    to: samples[if is_cut_off { end - 1 } else { end }].time,
  }
}

// Returns the first sample of the next stay that's long enough, or else where the tracking stops.
fn next_entry(samples: [Sample], is_inside: [Bool], rules: Rules, from: Size) -> Size {
  require from < samples.size and is_inside.size == samples.size
  claim from <= result <= samples.size and is_unbroken(samples, rules, from, result)
  claim every i in from..result { not stays(samples, is_inside, rules, i, true) }
  claim if result == from { stays(samples, is_inside, rules, from, true) }

  var entry = from
  for i in from..samples.size {
    invariant from <= entry <= i < entry + rules.min_samples
      and is_unbroken(samples, rules, from, i)
    invariant every j in entry..i { is_inside[j] }  // This run isn't yet long enough to be a stay.
    invariant every j in from..entry { not stays(samples, is_inside, rules, j, true) }

    if i > from and follows_gap(samples, rules, i) { return i }
    if not is_inside[i] {
      entry = i + 1
    } else if i + 1 - entry >= rules.min_samples {
      return entry
    }
  }

  samples.size
}

// Returns the position after the last inside sample of the visit that begins at `first`.
fn visit_end(samples: [Sample], is_inside: [Bool], rules: Rules, first: Size) -> Size {
  require first < samples.size and is_inside.size == samples.size
  proved require stays(samples, is_inside, rules, first, true)
  claim first + rules.min_samples <= result <= samples.size and is_inside[result - 1]
  claim is_unbroken(samples, rules, first, result) and has_left(samples, is_inside, rules, result)
  claim every i in first..result { not stays(samples, is_inside, rules, i, false) }

  var end = first + 1
  for i in first + 1..samples.size {
    invariant first < end <= i < end + rules.min_samples and is_unbroken(samples, rules, first, i)

    // The samples since `end` are a slip outside, which may yet turn out to be jitter.
    invariant is_inside[end - 1] and every j in end..i { not is_inside[j] }

    if follows_gap(samples, rules, i) { return end }
    if is_inside[i] { end = i + 1 } else if i + 1 - end >= rules.min_samples { return end }
  }

  end
}

fn follows_gap(samples: [Sample], rules: Rules, i: Size) -> Bool {
  require 0 < i < samples.size

  samples[i].time - samples[i - 1].time > rules.max_gap
}
