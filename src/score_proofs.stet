// The reasons why a score's order is right.
part of score

// Before they're sorted, visits are listed a zone at a time.
spec fn is_listed_before(a: Visit, b: Visit) -> Bool {
  a.zone < b.zone or (a.zone == b.zone and a.piece.first < b.piece.first)
}

proof fn timeline_is_in_sequence(pieces: [Piece], track: Track, is_inside: [Bool], rules: Rules) {
  require timeline.is_timeline(pieces, track, is_inside, rules)
  claim are_in_sequence(pieces) and fill(pieces, track.length)

  prove every piece in pieces { piece.first <= piece.end }
}

proof fn later_samples_are_no_earlier(track: Track) {
  claim every j in 0..track.samples.size {
    every i in 0..=j { track.samples[i].time <= track.samples[j].time }
  }
}
