// A design and a batch of recordings, one of which is open. Every change to either goes through
// this module, which scores the open recording again.
part study_spec

import ./design { Design, LinedUp, Zone, ZoneName, ZonePart }
import ./fit { Fit, Landmarks }
import ./geometry { Coordinate, Shape }
import ./recording { Readable, Recording }
import ./schedule { BinLength, Schedule, TestDuration, Timing, can_start }
import ./score { Outcome, Score }
import ./timeline { Rules }
import ./track { Elapsed, Track }

pub type Study {
  pub readonly batch: Frozen<List<Recording>>,
  pub readonly design: Design,
  pub readonly current: Size,
  // The open recording's track, which is none if it can't be read.
  pub readonly track: Frozen<Track>?,
  pub readonly outcome: Frozen<Outcome>,
  // Earlier designs, for undo.
  history: List<Frozen<Design>> = [],
}
  // The score is never out of date.
  claim @current < @batch.size
    and identical(@outcome.value, score.outcome(@design, @batch.value[@current]))

  // The track that's drawn is the one that was scored.
  claim @current < @batch.size
    and if @batch.value[@current].contents is :readable(file) {
      @track == file.track(@design.stand_in)
    } else {
      @track is none
    }

  // A refused change changes nothing.
  claim every pub method {
    if fails { identical(self, old self) }
  }

  // Each change to the design is one step for undo.
  claim every pub method except [undo] {
    if @design == old @design {
      identical(@history, old @history)
    } else {
      identical(@history, old @history + [Frozen.of(old @design)])
    }
  }

  claim every pub method { identical(@batch, old @batch) }
  claim every pub method except [open] { @current == old @current }

  // Nothing else lines a recording up, or changes how one is.
  claim every pub method except [line_up, accept, accept_for_the_rest, add_zone, mark, undo] {
    @design.recordings == old @design.recordings
  }

  // Nothing else changes when a test starts.
  claim every pub method except [set_start, undo] {
    @design.starts == old @design.starts and @design.starts_by_name == old @design.starts_by_name
  }

// Why a change can't be made, in words for the technician.
pub data Refusal { reason: Text }

pub fn Study.new(take design: Design, take batch: List<Recording>) -> Study {
  require not batch.is_empty()
  claim identical(result.design, old design) and identical(result.batch.value, old batch)

  outcome = Frozen.of(score.outcome(design, batch[0]))
  track = track_of(design, batch[0])
  Study { batch: Frozen.of(batch), design, current: 0, track, outcome }
}

fn track_of(design: Design, recording: Recording) -> Frozen<Track>? {
  if recording.contents is :readable(file) { file.track(design.stand_in) } else { none }
}

pub fn Study.open(edit self, position: Size) {
  require position < @batch.size
  claim @current == position and identical(@design, old @design)

  @outcome = Frozen.of(score.outcome(@design, @batch.value[position]))
  @track = track_of(@design, @batch.value[position])
  @current = position
}

pub fn Study.recording(self) -> read Recording { @batch.value[@current] }

pub fn Study.score(self) -> read Score? {
  if @outcome.value is :scored(score, _) { score } else { none }
}

// Returns none if the open recording can't be read.
pub fn Study.timing(self) -> Timing? {
  :readable(file) = @recording().contents else return none
  @design.timing_of(@recording().name, file)
}

pub fn Study.schedule(self) -> Schedule? { (try @timing()).schedule() }

// The most bins that any recording has, of those that don't have too many.
pub fn Study.bin_count(self) -> Size {
  var most: Size = 0
  for recording in @batch.value {
    if recording.contents is :readable(file)
        and @design.timing_of(recording.name, file) is :scheduled(planned) {
      most = max(most, planned.bin_count())
    }
  }

  most
}

// Returns none if the open recording isn't lined up.
pub fn Study.fit(self) -> Fit? {
  claim if @batch.value[@current].contents is :readable(file)
      and @design.recordings.get(file.fingerprint) is some(own) {
    result == own.fit
  } else {
    result is none
  }

  if @recording().contents is :readable(file) { @design.fit_of(file.fingerprint) } else { none }
}

// Until a recording is lined up, the drawing is shown in its own coordinates.
pub fn Study.shown_fit(self) -> Fit { @fit() else Fit.as_drawn() }

fn Study.change(edit self, take design: Design) {
  if design == @design { return }
  earlier = @swap_design(design)
  @history.push(Frozen.of(earlier))
}

// Returns the design that it replaces.
fn Study.swap_design(edit self, take design: Design) -> Design {
  @outcome = Frozen.of(score.outcome(design, @batch.value[@current]))
  @track = track_of(design, @batch.value[@current])
  replace(edit @design, design)
}

pub fn Study.undo(edit self) {
  claim fails == (old @history).is_empty()
  claim if succeeds { identical(old @history, @history + [Frozen.of(@design)]) }

  earlier = @history.pop() else fail Refusal { reason: "There's nothing to undo." }
  _ = @swap_design(earlier.value)
}

fn Study.file(self) -> read Readable {
  :readable(file) = @recording().contents
    else fail Refusal { reason: "This recording can't be read." }
  file
}

fn Study.fingerprint(self) -> Text { @file().fingerprint }

// Returns the design to draw on, and how it fits the open recording. A blank drawing takes the
// coordinates of the recording that it's begun on.
pub fn Study.ready_to_draw(self) -> (Design, Fit) {
  fingerprint = @fingerprint()
  if @fit() is some(fit) { return (@design, fit) }
  if not @design.zones.is_empty() or @design.landmarks is not none {
    fail Refusal { reason: "Line this recording up before you draw on it." }
  }

  only = LinedUp { file: @recording().name, fit: Fit.as_drawn() }
  (Design { ..@design, recordings: Map.of_pairs([(fingerprint, only)]) }, only.fit)
}

// `shape` is in the open recording's coordinates. If a zone has the name already, the shape is
// joined to it, and its position is returned.
pub fn Study.add_zone(edit self, typed_name: Str, shape: Shape) -> Size? {
  // On the recording that it's drawn on, the new part is exactly the shape that was drawn.
  claim if succeeds {
    @fit() is some(fit)
      and @design.zones.get(result else (old @design.zones).size) is some(zone)
      and zone.parts.last()?.shape_on(fit) == shape
  }

  claim if succeeds { is_drawn_on(old self, @design) }
  claim @design == Design { ..old @design, zones: @design.zones, recordings: @design.recordings }
  claim if succeeds {
    (before, name) = (old @design.zones, typed_name.trim())
    @fit() is some(drawn_on)
      and if result is some(joined) {
        before.get(joined)?.name == name
          and @design.zones.get(joined) is some(zone)
          and @design.zones == before.with_item_at(joined, zone)
          and zone.name == name
          and zone.parts == before[joined].parts + [ZonePart { shape, drawn_on }]
      } else {
        @design.zones.last() is some(added)
          and @design.zones == before + [added]
          and added.name == name
          and added.parts == [ZonePart { shape, drawn_on }]
      }
  }

  (design, fit) = @ready_to_draw()

  // Other recordings get the zone by way of the drawing, so it needs a place there.
  if fit.reversed().shape(shape) is none {
    fail Refusal { reason: "That's too far from the landmarks." }
  }

  added = Zone(parse_name(typed_name), shape, fit)
  namesake = design.find_zone(added.name)
  var zones = design.zones
  if namesake is some(other) { zones[other].parts.append(added.parts) } else { zones.push(added) }
  @change(Design { ..design, zones })  // allow(slow-guard): a design has few zones.
  namesake
}

// If another zone has the name, the two are joined, and the position of the result is returned.
pub fn Study.rename_zone(edit self, zone: Size, typed_name: Str) -> Size? {
  require zone < @design.zones.size
  claim succeeds == (ZoneName.of(typed_name.trim()) is not none)
  claim @design == Design { ..old @design, zones: @design.zones }
  claim if succeeds {
    before = old @design.zones
    (result is none)
      == every other in 0..before.size { other == zone or before[other].name != typed_name.trim() }
  }

  claim if succeeds and result is some(joined) {
    before = old @design.zones
    every other in 0..before.size {
      if other != zone and before[other].name == typed_name.trim() {
        joined == min(zone, other)
          and are_joined(before, @design.zones, joined, max(zone, other), typed_name.trim())
      }
    }
  }

  claim if succeeds and result is none {
    @design.zones.get(zone) is some(renamed)
      and renamed.name == typed_name.trim()
      and @design.zones == (old @design.zones).with_item_at(zone, Zone {
        ..(old @design.zones)[zone],
        name: renamed.name,
      })
  }

  name = parse_name(typed_name)
  var zones = @design.zones, joined: Size? = none
  zones[zone].name = name
  if @design.find_zone(name) is some(other) and other != zone {
    (earlier, later) = (min(zone, other), max(zone, other))
    parts = zones.remove(later).parts
    zones[earlier].parts.append(parts)
    joined = earlier
  }

  @change(Design { ..@design, zones })  // allow(slow-guard): a design has few zones.
  joined
}

pub fn Study.remove_zone(edit self, zone: Size) {
  require zone < @design.zones.size
  claim @design.zones == (old @design.zones).without(zone)

  var zones = @design.zones
  _ = zones.remove(zone)
  @change(Design { ..@design, zones })  // allow(slow-guard): a design has few zones.
}

pub fn Study.set_rules(edit self, rules: Rules) { @change(Design { ..@design, rules }) }

pub fn Study.set_stand_in(edit self, stand_in: Coordinate?) {
  claim @design == Design { ..old @design, stand_in }

  @change(Design { ..@design, stand_in })
}

// Sets when the open recording's test starts.
pub fn Study.set_start(edit self, start: Elapsed) {
  claim if @batch.value[@current].contents is :readable(file)
      and (start == 0 or start < file.length()) {
    succeeds and every fingerprint: Text {
      (@design.starts.get(fingerprint) else 0)
        == if fingerprint == file.fingerprint {
          start
        } else {
          (old @design).starts.get(fingerprint) else 0
        }
    }
  } else {
    fails
  }

  claim if succeeds { @timing() is not some(:start_in_doubt(_)) }

  // The harm: no edit to a file that has this start can quietly turn it into another.
  claim if succeeds and start > 0 and @recording().contents is :readable(file) {
    every holder in @batch.value {
      every edited: Text {
        if has_fingerprint(holder, file.fingerprint) and not @design.starts.has(edited) {
          @design.start_in_doubt(holder.name, edited) == start
        }
      }
    }
  }

  claim @design
    == Design { ..old @design, starts: @design.starts, starts_by_name: @design.starts_by_name }

  file = @file()
  if not can_start(start, file.length()) {
    fail Refusal { reason: "It has to be before the recording ends, at {file.length()} s." }
  }

  // Identical files share the start, so an edit to any of them would lose it.
  holders = @batch.value.filter(other => {
    other.contents is :readable(same) and same.fingerprint == file.fingerprint
  })

  var design = @design
  design.set_start(holders.map(holder => holder.name), file.fingerprint, start)
  @change(design)
}

pub fn Study.set_duration(edit self, duration: TestDuration?) {
  claim @design == Design { ..old @design, duration }

  @change(Design { ..@design, duration })
}

pub fn Study.set_bin_length(edit self, bin_length: BinLength?) {
  claim @design == Design { ..old @design, bin_length }

  @change(Design { ..@design, bin_length })
}

// Chooses the drawing's landmarks, given in the open recording's coordinates. No zone moves.
pub fn Study.mark(edit self, landmarks: Landmarks) {
  // Placing them at the same two spots lines any recording up just as this one is.
  claim if succeeds { @fit() is some(fit) and @design.fit_to(landmarks) == fit }
  claim if succeeds {
    is_drawn_on(old self, @design) and @design.zones == old @design.zones
  }

  (design, fit) = @ready_to_draw()
  if design.fit_to(landmarks) == fit { return }  // They're the landmarks that it has already.
  if fit.reversed().landmarks(landmarks) is none {
    fail Refusal { reason: "Those landmarks can't be put on the drawing." }
  }

  @change(Design { ..design, landmarks, marked_on: fit })
}

pub fn Study.ready_to_line_up(self) {
  _ = @fingerprint()
  if @design.landmarks is none {
    fail Refusal { reason: "First press m to mark two landmarks, on a recording that's lined up." }
  }
}

// `landmarks` says where the drawing's landmarks are in the open recording.
pub fn Study.line_up(edit self, landmarks: Landmarks) {
  claim if (old @design).fit_to(landmarks) is some(fit) and can_take(old self, fit) {
    succeeds and is_open_given_fit(old self, @design, fit)
  } else {
    fails
  }

  claim @design == Design { ..old @design, recordings: @design.recordings }

  @ready_to_line_up()
  fit = @design.fit_to(landmarks)
    else fail Refusal { reason: "The marked landmarks can't be put on the drawing." }
  @use_fit(fit)
}

// Accepts the drawing where it's shown, for the open recording. Returns false if that was lined up
// already.
pub fn Study.accept(edit self) -> Bool {
  spec shown = (old @fit()) else Fit.as_drawn()
  claim if can_take(old self, shown) {
    succeeds and is_open_given_fit(old self, @design, shown)
  } else {
    fails
  }

  claim @design == Design { ..old @design, recordings: @design.recordings }

  is_new = @fit() is none
  @use_fit(@shown_fit())
  is_new
}

fn Study.use_fit(edit self, fit: Fit) {
  @check_in_range(fit)
  var design = @design
  design.recordings[@fingerprint()] = LinedUp { file: @recording().name, fit }
  @change(design)
}

fn Study.check_in_range(self, fit: Fit) {
  if @design.shapes(fit) is none {
    fail Refusal { reason: "That would put a zone beyond ±1,000,000." }
  }
}

// Identical files are lined up as one, and count once. `skipped` has the name of every file.
pub data Accepted { lined_up: Size = 0, skipped: List<Text> = [] }

// Accepts the drawing where it's shown for all the recordings that aren't lined up yet, as when the
// camera never moved. It skips any whose track is in no zone.
pub fn Study.accept_for_the_rest(edit self) -> Accepted {
  spec shown = (old @fit()) else Fit.as_drawn()
  claim if can_take(old self, shown) {
    succeeds and are_rest_given_fit(old self, @design, shown)
  } else {
    fails
  }

  claim @design == Design { ..old @design, recordings: @design.recordings }

  fit = @shown_fit()
  @check_in_range(fit)
  _ = @file()  // An unreadable recording shows no drawing to accept.

  var design = @design, accepted = Accepted {}
  for i, other in @batch.value {
    invariant every fingerprint: Text {
      had = @design.fit_of(fingerprint)
      is_given = had is none and any j in 0..i {
        has_fingerprint(@batch.value[j], fingerprint)
          and not is_seen_in_no_zone(@batch.value[j], @design, fit)
      }

      design.fit_of(fingerprint) == if is_given { fit } else { had }
    }

    :readable(file) = other.contents else continue
    if design.recordings.has(file.fingerprint) { continue }
    if is_in_no_zone(other, @design, fit) {
      accepted.skipped.push(other.name)
    } else {
      design.recordings[file.fingerprint] = LinedUp { file: other.name, fit }
      accepted.lined_up += 1
    }
  }

  @change(design)
  accepted
}

// Such a track was probably filmed from elsewhere, or is in other units.
fn is_in_no_zone(recording: Recording, design: Design, fit: Fit) -> Bool {
  claim result == is_seen_in_no_zone(recording, design, fit)

  track = track_of(design, recording) else return false
  zones = design.shapes(fit) else return false
  if zones.is_empty() or track.samples.is_empty() { return false }
  not track.samples.any(
    sample => zones.any(own => own.any(shape => shape.contains(sample.position)))
  )
}

fn parse_name(typed: Str) -> ZoneName {
  ZoneName.of(typed.trim())
    else fail Refusal { reason: "A name can't be blank, or have a > or a control character." }
}
