// The terms of the claims about joining a study's zones, and lining its recordings up.
part of study

// The two zones are now one of this name, with the parts of both, in the place of the earlier. The
// rest are as they were.
spec fn are_joined(before: [Zone], after: [Zone], earlier: Size, later: Size, name: Str) -> Bool {
  earlier < later < before.size
    and after.get(earlier) is some(joined)
    and after == before.without(later).with_item_at(earlier, joined)
    and joined.name == name
    and joined.parts == before[earlier].parts + before[later].parts
}

spec fn has_fingerprint(recording: Recording, fingerprint: Str) -> Bool {
  recording.contents is :readable(file) and file.fingerprint == fingerprint
}

// There are zones and the mouse was seen, but with this fit it's never in one.
spec fn is_seen_in_no_zone(recording: Recording, design: Design, fit: Fit) -> Bool {
  :readable(file) = recording.contents else return false
  samples = file.track(design.stand_in).samples
  not design.zones.is_empty() and not samples.is_empty() and every zone in design.zones {
    zone.shapes_on(fit) is some(shapes) and every shape in shapes {
      every sample in samples { not geometry.holds(shape, sample.position) }
    }
  }
}

// The open recording now has this fit. Every other is as it was, whether or not it's in the batch.
spec fn is_open_given_fit(before: Study, after: Design, fit: Fit) -> Bool {
  every fingerprint: Text {
    is_open = has_fingerprint(before.batch.value[before.current], fingerprint)
    after.fit_of(fingerprint) == if is_open { fit } else { before.design.fit_of(fingerprint) }
  }
}

// Each recording in the batch that had no fit now has this one, unless it's seen in no zone. Every
// other is as it was, whether or not it's in the batch.
spec fn are_rest_given_fit(before: Study, after: Design, fit: Fit) -> Bool {
  every fingerprint: Text {
    had = before.design.fit_of(fingerprint)
    is_given = had is none and any other in before.batch.value {
      has_fingerprint(other, fingerprint) and not is_seen_in_no_zone(other, before.design, fit)
    }

    after.fit_of(fingerprint) == if is_given { fit } else { had }
  }
}

// The open recording can be read, and this fit puts every zone in range.
spec fn can_take(study: Study, fit: Fit) -> Bool {
  study.batch.value[study.current].contents is :readable(_)
    and every zone in study.design.zones { zone.shapes_on(fit) is not none }
}

// Drawing changes no lining up, unless it begins a blank drawing on a recording that had none. Then
// that's the only one that's lined up.
spec fn is_drawn_on(before: Study, after: Design) -> Bool {
  open = before.batch.value[before.current]
  if open.contents is :readable(file) and before.design.recordings.has(file.fingerprint) {
    after.recordings == before.design.recordings
  } else {
    before.design.zones.is_empty() and before.design.landmarks is none and every fingerprint: Text {
      after.fit_of(fingerprint)
        == if has_fingerprint(open, fingerprint) { Fit.as_drawn() } else { none }
    }
  }
}
