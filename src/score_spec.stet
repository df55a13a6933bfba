// The terms of the claims about a score. None of them calls the code that it judges.
part of score

// Each of the design's zones is scored in its place, where this fit puts it, by the design's rules.
pub spec fn is_score(score: Score, track: Track, design: Design, fit: Fit) -> Bool {
  score.length == track.length
    and score.zones.size == design.zones.size
    and is_order_of(score.order, score.zones)
    and every i, zone in design.zones {
      zone.shapes_on(fit) is some(shapes)
        and is_zone_score(score.zones[i], track, shapes, design.rules)
    }
}

// The zone's pieces are this track, cut by these rules where it enters and leaves all that these
// shapes cover.
pub spec fn is_zone_score(zone: ZoneScore, track: Track, shapes: [Shape], rules: Rules) -> Bool {
  opaque
  is_inside =
    track.samples.map(sample => shapes.any(shape => geometry.holds(shape, sample.position)))
  zone.length == track.length and timeline.is_timeline(zone.pieces, track, is_inside, rules)
}

// The order has each zone's visits and nothing else. As each comes strictly before the next, none
// is there twice.
pub spec fn is_order_of(order: [Visit], zones: [ZoneScore]) -> Bool {
  opaque
  (every visit in order { is_visit_to(zones, visit) })
    and (every zone, scored in zones {
      every piece in scored.pieces {
        if piece.state is :inside { order.has(Visit { zone, piece }) }
      }
    })
    and every j in 0..order.size {
      every i in 0..j { comes_before(order[i], order[j]) }
    }
}

spec fn is_visit_to(zones: [ZoneScore], visit: Visit) -> Bool {
  visit.zone < zones.size
    and visit.piece.state is :inside
    and zones[visit.zone].pieces.has(visit.piece)
}

spec fn comes_before(a: Visit, b: Visit) -> Bool {
  a.piece.first < b.piece.first or (a.piece.first == b.piece.first and a.zone < b.zone)
}

// Whatever follows a visit begins at a later sample.
spec fn are_in_sequence(pieces: [Piece]) -> Bool {
  every j in 0..pieces.size {
    every i in 0..j {
      if pieces[i].state is :inside { pieces[i].first < pieces[j].first }
    }
  }
}

// The pieces follow one another in time, from the recording's start to its end.
pub spec fn fill(pieces: [Piece], length: Elapsed) -> Bool {
  (if pieces.last() is some(last) {
    pieces[0].from == 0 and last.to == length
  } else {
    length == 0
  })
    and (every piece in pieces { piece.from <= piece.to <= length })
    and (every k in 1..pieces.size { pieces[k].from == pieces[k - 1].to })
    and every j in 0..pieces.size {
      every i in 0..j { pieces[i].to <= pieces[j].from }
    }
}
