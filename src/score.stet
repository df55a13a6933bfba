// Scores a recording under a design.
part score_spec, score_proofs

import ./design { Design }
import ./fit { Fit }
import ./geometry { Shape }
import ./recording { Recording }
import ./schedule { Schedule }
import ./timeline { Piece, Rules }
import ./track { Elapsed, Track }

pub type ZoneScore { pub readonly pieces: List<Piece>, pub readonly length: Elapsed }
  claim @pieces.sum(piece => piece.to.units - piece.from.units) == @length.units
  claim are_in_sequence(@pieces) and fill(@pieces, @length)

// A zone's shapes are scored as one area. Adding up a score for each would count their overlaps
// twice, and a border between two of them would split a visit.
pub fn ZoneScore.new(track: Track, shapes: [Shape], rules: Rules) -> ZoneScore {
  claim is_zone_score(result, track, shapes, rules)

  is_inside = if shapes is [only] {
    track.samples.map(sample => only.contains(sample.position))  // This is faster than the loop.
  } else {
    track.samples.map(sample => shapes.any(shape => shape.contains(sample.position)))
  }

  pieces = timeline.cut(track, is_inside, rules)
  proof timeline_is_in_sequence(pieces, track, is_inside, rules)
  ZoneScore { pieces, length: track.length }
}

// `zone` is a position in the design's zones.
pub data Visit { zone: Size, piece: Piece }

// `order` has every visit, by when it began. Visits that begin at the same sample are in the
// design's order.
pub type Score {
  pub readonly length: Elapsed,
  pub readonly zones: List<ZoneScore>,
  pub readonly order: List<Visit>,
}
  // The harm, by the clock: no visit is listed after one that began later.
  claim every j in 0..@order.size {
    every i in 0..j { @order[i].piece.from <= @order[j].piece.from }
  }

  claim every visit in @order {
    visit.piece.state is :inside and visit.piece.from <= visit.piece.to <= @length
  }

pub fn Score.new(track: Track, shapes: [List<Shape>], rules: Rules) -> Score {
  claim result.length == track.length and result.zones.size == shapes.size
  claim every i in 0..shapes.size { is_zone_score(result.zones[i], track, shapes[i], rules) }
  claim is_order_of(result.order, result.zones)

  zones = shapes.map(own => ZoneScore(track, own, rules))
  order = order_of(zones)
  prove every visit in order {
    visit.piece.first < track.samples.size
      and visit.piece.from == track.samples[visit.piece.first].time
  }

  proof later_samples_are_no_earlier(track)
  Score { length: track.length, zones, order }
}

fn order_of(zones: [ZoneScore]) -> List<Visit> {
  claim is_order_of(result, zones)

  var order = List<Visit>()
  for zone, scored in zones {
    for k, piece in scored.pieces {
      invariant every visit in order { visit.zone <= zone and is_visit_to(zones, visit) }
      invariant every visit in order {
        if visit.zone == zone {
          every later in k..scored.pieces.size { visit.piece.first < scored.pieces[later].first }
        }
      }

      invariant every z in 0..zone {
        every each in zones[z].pieces {
          if each.state is :inside { order.has(Visit { zone: z, piece: each }) }
        }
      }

      invariant every m in 0..k {
        if scored.pieces[m].state is :inside { order.has(Visit { zone, piece: scored.pieces[m] }) }
      }

      invariant every j in 0..order.size {
        every i in 0..j { is_listed_before(order[i], order[j]) }
      }

      if piece.state is :inside { order.push(Visit { zone, piece }) }
    }
  }

  order.sort_by(visit => visit.piece.first)

  // The sort is stable, so visits that begin at the same sample stay in their zones' order.
  prove every j in 0..order.size {
    every i in 0..j { comes_before(order[i], order[j]) }
  }

  order
}

// The score is of the whole recording, whatever the schedule is.
pub type Outcome =
  | scored(Score, Schedule)
  | not_lined_up
  | out_of_range
  | start_in_doubt(was: Elapsed)
  | starts_too_late
  | too_many_bins
  | unreadable(Text)

pub fn outcome(design: Design, recording: Recording) -> Outcome {
  // A recording is scored by its own lining up, and only if it has one.
  claim match recording.contents {
    :not_a_track(_, reason) | :not_opened(reason) =>
      result is :unreadable(given) and given == reason
    :readable(file) => match design.recordings.get(file.fingerprint) {
      none => result is :not_lined_up
      some(own) => if any zone in design.zones { zone.shapes_on(own.fit) is none } {
        result is :out_of_range
      } else {
        match design.timing_of(recording.name, file) {
          :start_in_doubt(was) => result is :start_in_doubt(given) and given == was
          :starts_too_late => result is :starts_too_late
          :too_many_bins(_) => result is :too_many_bins
          :scheduled(own_schedule) => result is :scored(score, planned)
            and planned == own_schedule
            and is_score(score, file.track(design.stand_in).value, design, own.fit)
        }
      }
    }
  }

  // The harm: whatever times a file has, it can't swamp the table, which has a row for each period.
  claim if result is :scored(_, planned) { planned.period(100_001) is none }

  match recording.contents {
    :not_a_track(_, reason) | :not_opened(reason) => :unreadable(reason)
    :readable(file) => {
      fit = design.fit_of(file.fingerprint) else return :not_lined_up
      shapes = design.shapes(fit) else return :out_of_range
      match design.timing_of(recording.name, file) {
        :start_in_doubt(was) => :start_in_doubt(was)
        :starts_too_late => :starts_too_late
        :too_many_bins(_) => :too_many_bins
        :scheduled(planned) =>
          :scored(Score(file.track(design.stand_in).value, shapes, design.rules), planned)
      }
    }
  }
}

// The harm: no change to the other zones, such as joining two of them, moves a zone's numbers on
// any recording.
pub proof fn a_zone_is_scored_by_itself(
  a: Design,
  b: Design,
  recording: Recording,
  i: Size,
  j: Size,
) {
  require a.rules == b.rules and a.stand_in == b.stand_in and a.recordings == b.recordings
  require a.starts == b.starts and a.duration == b.duration and a.bin_length == b.bin_length
  require i < a.zones.size and j < b.zones.size and a.zones[i] == b.zones[j]
  claim if outcome(a, recording) is :scored(before, planned)
      and outcome(b, recording) is :scored(after, replanned) {
    before.zones[i] == after.zones[j] and planned == replanned
  }
}

pub fn Outcome.is_short(self) -> Bool { self is :scored(_, planned) and planned.shortfall() > 0 }

// Whether the status belongs beside the period's times, as a warning about them.
pub fn Outcome.warns_of_period(self) -> Bool {
  match self {
    :scored(_, _) => @is_short()
    :start_in_doubt(_) | :too_many_bins => true
    :not_lined_up | :out_of_range | :starts_too_late | :unreadable(_) => false
  }
}

pub fn Outcome.status(self) -> Text {
  match self {
    :scored(_, planned) if @is_short() => "scored, {planned.shortfall()} s short"
    :scored(_, _) => "scored"
    :not_lined_up => "not lined up"
    :out_of_range => "its landmarks put a zone beyond ±1,000,000"
    :start_in_doubt(was) => "start to be set again (was {was} s)"
    :starts_too_late => "it ends before its test starts"
    :too_many_bins => "too many bins"
    :unreadable(reason) => "unreadable: {reason}"
  }
}
