// The terms of the claims about a score. None of them calls the code that it judges.
part of score

// The zone's pieces are this track, cut at the border of this shape by these rules.
pub spec fn is_zone_score(zone: ZoneScore, track: Track, shape: Shape, rules: Rules) -> Bool {
  opaque
  is_inside = track.samples.map(sample => geometry.holds(shape, sample.position))
  zone.length == track.length and timeline.is_timeline(zone.pieces, track, is_inside, rules)
}

pub spec fn counts_toward(piece: Piece, measure: Measure) -> Bool {
  match measure {
    :visits | :inside => piece.state is :inside
    :outside => piece.state is :outside
    :unknown => piece.state is :unknown
  }
}
