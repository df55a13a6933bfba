// The terms of the claims about a timeline. None of them calls the code that it judges.
part of timeline

// The pieces are the whole track, cut by the rules about stays and gaps.
pub spec fn is_timeline(pieces: [Piece], track: Track, is_inside: [Bool], rules: Rules) -> Bool {
  reaches(pieces, track.samples.size, track.length) and every piece in pieces {
    follows_stays(piece, track.samples, is_inside, rules)
      and respects_gaps(piece, track, rules)
      and piece.from <= piece.to
  }
}

// The tracking is broken just before the sample `i` if a long gap comes there, and at both ends of
// the recording.
pub spec fn is_break(samples: [Sample], rules: Rules, i: Int) -> Bool {
  i <= 0 or i >= samples.size or samples[i].time - samples[i - 1].time > rules.max_gap
}

// There's no break among the samples `first..end`.
pub spec fn is_unbroken(samples: [Sample], rules: Rules, first: Int, end: Int) -> Bool {
  every i in first + 1..end { not is_break(samples, rules, i) }
}

// The chosen number of samples from `first` on are all on this side of the border, with no break.
pub spec fn stays(
  samples: [Sample],
  is_inside: [Bool],
  rules: Rules,
  first: Int,
  side: Bool,
) -> Bool {
  end = first + rules.min_samples
  0 <= first
    and end <= is_inside.size
    and is_unbroken(samples, rules, first, end)
    and every i in first..end { is_inside[i] == side }
}

// From the sample `end` on, the mouse is outside for the chosen number of samples, or until the
// tracking breaks.
pub spec fn has_left(samples: [Sample], is_inside: [Bool], rules: Rules, end: Int) -> Bool {
  end >= 0 and every i in end..min(end + rules.min_samples, is_inside.size) {
    if is_inside[i] { not is_unbroken(samples, rules, end - 1, i + 1) }
  }
}

// A visit begins with a stay inside, ends on a sample inside once the mouse has really left, and
// has no stay outside. No stay inside begins in an outside piece.
pub spec fn follows_stays(
  piece: Piece,
  samples: [Sample],
  is_inside: [Bool],
  rules: Rules,
) -> Bool {
  match piece.state {
    :inside => piece.first + rules.min_samples <= piece.end <= is_inside.size
      and stays(samples, is_inside, rules, piece.first, true)
      and is_inside[piece.end - 1]
      and has_left(samples, is_inside, rules, piece.end)
      and every i in piece.first..piece.end { not stays(samples, is_inside, rules, i, false) }
    :outside => every i in piece.first..piece.end { not stays(samples, is_inside, rules, i, true) }
    :unknown => piece.first == piece.end
  }
}

// Unknown time is exactly a break. Other time runs from a piece's first sample to the sample after
// its last, and never crosses a break.
pub spec fn respects_gaps(piece: Piece, track: Track, rules: Rules) -> Bool {
  samples = track.samples
  if piece.state is :unknown {
    piece.first <= samples.size
      and is_break(samples, rules, piece.first)
      and piece.from == (if piece.first == 0 { 0 } else { samples[piece.first - 1].time })
      and piece.to
        == (if piece.first == samples.size { track.length } else { samples[piece.first].time })
  } else {
    is_tracked(piece, samples, rules)
  }
}

pub spec fn is_tracked(piece: Piece, samples: [Sample], rules: Rules) -> Bool {
  piece.first < piece.end <= samples.size
    and is_unbroken(samples, rules, piece.first, piece.end)
    and piece.from == samples[piece.first].time
    and piece.to
      == samples[if is_break(samples, rules, piece.end) { piece.end - 1 } else { piece.end }].time
}

// The pieces follow one another from the start, up to this sample and this time, so nothing is
// left out or used twice.
pub spec fn reaches(pieces: [Piece], end: Int, to: Elapsed) -> Bool {
  last = pieces.last() else return end == 0 and to == 0
  pieces[0].first == 0
    and pieces[0].from == 0
    and last.end == end
    and last.to == to
    and every k in 1..pieces.size {
      pieces[k].first == pieces[k - 1].end and pieces[k].from == pieces[k - 1].to
    }
}
