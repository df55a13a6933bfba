// The design: all that the technician decides, and all that the program saves.
import json { Json }
import ./fit { Fit, Landmarks, are_identical, points_of }
import ./geometry { Coordinate, Shape }
import ./recording { Readable }
import ./schedule { BinLength, Schedule, TestDuration, Timing, can_start }
import ./timeline { Rules }
import ./track { Elapsed }

// The order of zones is written as "center > toy", so a name can't have that sign.
pub type ZoneName = Text
  where is_zone_name(it), "can't be blank, or have a > or a control character"

fn is_zone_name(name: Str) -> Bool {
  not name.is_blank() and not name.has('>') and not name.chars.any(c => c.is_unsafe_to_print())
}

// Taking a point to the drawing rounds it, so `shape` is kept just as it was drawn, in the
// coordinates of a recording that was lined up by `drawn_on`.
pub data ZonePart { shape: Shape, drawn_on: Fit = Fit.as_drawn() }

// Returns the part's shape in a recording's coordinates, or none if it lands out of range.
pub fn ZonePart.shape_on(self, fit: Fit) -> Shape? {
  claim if fit == @drawn_on { result == @shape }
  claim if are_identical(fit, @drawn_on) {
    result == @shape
  } else if @drawn_on.reversed().shape(@shape) is some(on_drawing) {
    result == fit.shape(on_drawing)
  } else {
    result is none
  }

  if fit.is_same_as(@drawn_on) { return @shape }
  fit.shape(try @drawn_on.reversed().shape(@shape))
}

// The harm: no part of a zone is left behind when the camera moves. A point of it that was drawn on
// a landmark is on that landmark wherever it's found again.
pub proof fn a_zone_follows_its_landmarks(part: ZonePart, fit: Fit, i: Size) {
  require fit.drawing == part.drawn_on.drawing and i < points_of(part.shape).size
  claim if part.shape_on(fit) is some(placed) {
    (drawn, was) = (points_of(part.shape)[i], part.drawn_on.recording)
    (drawn != was.first or points_of(placed).get(i) == fit.recording.first)
      and (drawn != was.second or points_of(placed).get(i) == fit.recording.second)
  }
}

pub type ZoneParts = List<ZonePart> where it.size >= 1, "needs a part"

// The mouse is in a zone when it's in any of its parts.
pub data Zone { name: ZoneName, parts: ZoneParts }

pub Zone is Json {
  version = 2
  fn upgrade(take old: ZoneV1) -> Zone { Zone(old.name, old.shape, old.drawn_on) }
}

// A zone as it was saved before zones could be joined.
data ZoneV1 { name: ZoneName, shape: Shape, drawn_on: Fit = Fit.as_drawn() }
pub ZoneV1 is Json

pub fn Zone.new(take name: ZoneName, take shape: Shape, drawn_on: Fit = Fit.as_drawn()) -> Zone {
  Zone { name, parts: [ZonePart { shape, drawn_on }] }
}

// Returns each part's shape in a recording's coordinates, or none if one lands out of range.
pub fn Zone.shapes_on(self, fit: Fit) -> List<Shape>? {
  claim (result is none) == any part in @parts { part.shape_on(fit) is none }
  claim if result is some(shapes) {
    shapes.size == @parts.size
      and every i in 0..@parts.size { @parts[i].shape_on(fit) == shapes[i] }
  }

  var shapes = List<Shape>()
  for part in @parts { shapes.push(try part.shape_on(fit)) }
  shapes
}

// `file` is only a note for whoever reads the design.
pub data LinedUp { file: Text, fit: Fit }

// A start that was set while a file had these contents.
pub data PastStart { fingerprint: Text, start: Elapsed }

pub data Design {
  zones: List<Zone> = [],
  rules: Rules = Rules {},
  // What the tracker writes for both x and y when it has lost the mouse, if it isn't a blank.
  stand_in: Coordinate? = none,
  // Like a zone, these are kept as they were placed, on a recording that was lined up by
  // `marked_on`.
  landmarks: Landmarks? = none,
  marked_on: Fit = Fit.as_drawn(),
  // A recording is known by a hash of its contents. Trackers reuse names such as trial1.csv, and
  // one day's camera position must never be applied to another day's file.
  recordings: Map<Text, LinedUp> = Map(),
  // When each test starts, by the same hash, if that's been set. It's kept apart from the lining
  // up, since either can be set without the other.
  starts: Map<Text, Elapsed> = Map(),
  // The starts that were set under each file's name, oldest first. No test is run from these. They
  // only show that a file may have lost its start by being edited.
  starts_by_name: Map<Text, List<PastStart>> = Map(),
  duration: TestDuration? = none,
  bin_length: BinLength? = none,
} where has_distinct_names(zones), "two zones have the same name"

pub Design is Json { is_saved = true }

fn has_distinct_names(zones: [Zone]) -> Bool {
  zones.all(zone => zones.count(other => other.name == zone.name) == 1)
}

pub fn Design.from_saved(bytes: [u8]) -> Design { json.decode_saved<Design>(bytes) }

pub fn Design.to_saved(self) -> Text { "{json.pretty(json.encode(self))}\n" }

pub proof fn saving_changes_nothing(design: Design) {
  claim Design.from_saved(design.to_saved()) == design
}

pub fn Design.fit_of(self, fingerprint: Str) -> Fit? {
  claim if @recordings.get(fingerprint) is some(own) { result == own.fit } else { result is none }

  @recordings.get(fingerprint)?.fit
}

fn Design.starts_for_other_contents(self, name: Str, fingerprint: Str) -> List<PastStart> {
  past = @starts_by_name.get(name) else return []
  past.filter(each => each.fingerprint != fingerprint)
}

// For a file with no start of its own, returns the last that was set under its name for other
// contents. Only the technician can tell whether that still fits.
pub fn Design.start_in_doubt(self, name: Str, fingerprint: Str) -> Elapsed? {
  claim if not @starts.has(fingerprint) and @starts_by_name.get(name) is some(past) {
    result == past.last_where(each => each.fingerprint != fingerprint)?.start
  } else {
    result is none
  }

  if @starts.has(fingerprint) { return none }
  @starts_for_other_contents(name, fingerprint).last()?.start
}

// `names` are the files that have these contents.
pub fn Design.set_start(edit self, names: [Text], fingerprint: Str, start: Elapsed) {
  claim self == Design { ..old self, starts: @starts, starts_by_name: @starts_by_name }
  claim every other: Text {
    (@starts.get(other) else 0)
      == if other == fingerprint { start } else { (old @starts).get(other) else 0 }
  }

  claim every name in names {
    if @starts.has(fingerprint) {
      @starts_by_name.get(name)?.last() == PastStart { fingerprint, start }
    } else {
      start == 0 and not @starts_by_name.has(name)
    }
  }

  // A start of 0 is the same as none, unless having none would put it in doubt.
  if start == 0 and names.all(name => @starts_for_other_contents(name, fingerprint).is_empty()) {
    _ = @starts.swap_remove(fingerprint)
    for name in names { _ = @starts_by_name.swap_remove(name) }
    return
  }

  @starts[fingerprint] = start
  for name in names {
    @starts_by_name[name] =
      @starts_for_other_contents(name, fingerprint) + [PastStart { fingerprint, start }]
  }
}

pub fn Design.timing_of(self, name: Str, file: Readable) -> Timing {
  spec own_start = @starts.get(file.fingerprint) else 0
  claim if @start_in_doubt(name, file.fingerprint) is some(was) {
    result == :start_in_doubt(was)
  } else if own_start > 0 and own_start >= file.length() {
    result is :starts_too_late
  } else {
    result is :scheduled(planned) | :too_many_bins(planned)
      and planned.length == file.length()
      and planned.start == own_start
      and planned.duration == @duration
      and planned.bin_length == @bin_length
      and (result is :too_many_bins(_)) == (planned.bin_count() > 100_000)
  }

  if @start_in_doubt(name, file.fingerprint) is some(was) { return :start_in_doubt(was) }
  start = @starts.get(file.fingerprint) else 0
  if not can_start(start, file.length()) { return :starts_too_late }
  planned = Schedule { length: file.length(), start, duration: @duration, bin_length: @bin_length }
  if planned.has_too_many_bins() { :too_many_bins(planned) } else { :scheduled(planned) }
}

// Returns the landmarks in a recording's coordinates, or none if they have no place there.
pub fn Design.landmarks_on(self, fit: Fit) -> Landmarks? {
  if fit == @marked_on { @landmarks } else { fit.landmarks(try @drawing_landmarks()) }
}

fn Design.drawing_landmarks(self) -> Landmarks? {
  claim if @landmarks is some(marked) {
    result == @marked_on.reversed().landmarks(marked)
  } else {
    result is none
  }

  @marked_on.reversed().landmarks(try @landmarks)
}

// Returns the fit for a recording that has the landmarks at these spots, or none if none are
// marked.
pub fn Design.fit_to(self, spots: Landmarks) -> Fit? {
  claim if @landmarks == spots {
    result == @marked_on
  } else if @drawing_landmarks() is some(drawing) {
    result == Fit { drawing, recording: spots }
  } else {
    result is none
  }

  claim if result is some(fit) {
    if @landmarks == spots {
      @landmarks_on(fit) == spots
    } else {
      @drawing_landmarks() is some(drawn) and fit.landmarks(drawn) == spots
    }
  }

  if @landmarks == spots { return @marked_on }
  Fit { drawing: try @drawing_landmarks(), recording: spots }
}

pub fn Design.find_zone(self, name: Str) -> Size? { @zones.find_where(zone => zone.name == name) }

// Returns each zone's shapes in a recording's coordinates, or none if one lands out of range.
pub fn Design.shapes(self, fit: Fit) -> List<List<Shape>>? {
  claim (result is none) == any zone in @zones { zone.shapes_on(fit) is none }
  claim if result is some(shapes) {
    shapes.size == @zones.size
      and every i in 0..@zones.size { @zones[i].shapes_on(fit) == shapes[i] }
  }

  var shapes = List<List<Shape>>()
  for zone in @zones { shapes.push(try zone.shapes_on(fit)) }
  shapes
}
