// The state of the interface, and what the technician can do to it. keys.stet binds those actions
// to keys. Some notices here name a key, and have to change if that does.
import ./answers
import ./fit { Fit }
import ./geometry { Point, Shape }
import ./results
import ./schedule { Period, whole_test }
import ./score { Outcome }
import ./sketch { Sketch, Tool }
import ./study { Refusal, Study }
import ./tally { CountedVisit, Measure, PeriodPiece, Tally, pieces_for, pieces_in }
import ./timeline { Rules }
import ./track { Elapsed }
import ./viewport { Viewport }

// What a line of text is being typed for.
pub type Question =
  | position
  | new_name(Shape)
  | other_name
  | min_samples
  | max_gap
  | stand_in
  | start
  | duration
  | bin_length

// Whether the selection is a zone's number or a visit in the order.
pub type Highlight = nothing | number | visit

// Main writes the table when it's wanted or agreed to, and asks if an earlier one is in the way.
pub type Export = idle | wanted | asking(EarlierTable) | agreed(EarlierTable)

// A yes is only for these contents. `has_changed` says that the last yes was for others.
pub data EarlierTable { file: Text, contents: List<u8>, has_changed: Bool }

pub data App {
  study: Study,
  viewport: Viewport,
  // In the open recording's coordinates.
  cursor: Point,
  // Otherwise, the arrows move the selection.
  is_on_map: Bool = true,
  // Which period is shown, for every recording.
  bin: Size = whole_test,
  highlight: Highlight = :nothing,
  // Each of these is 0 if there's nothing to select.
  zone: Size = 0,
  visit: Size = 0,
  measure: Measure = :visits,
  // Narrows the highlight to one of the selection's pieces.
  piece: Size? = none,
  // Every recording's outcome, while the table of them is open. The design can't change meanwhile.
  batch_table: Frozen<List<Outcome>>? = none,
  export: Export = :idle,
  sketch: Sketch? = none,
  question: Question? = none,
  typed: Text = "",
  shows_help: Bool = false,
  // Shown until the next key.
  notice: Text = "",
  // Shown for as long as the design isn't saved.
  alarm: Text = "",
}

pub fn App.new(take study: Study) -> App {
  viewport = whole_view(study)
  App { study, viewport, cursor: viewport.center() }
}

// The view that shows all of the track, the zones if they're lined up with it, and any cursor.
fn whole_view(study: Study, cursor: Point? = none) -> Viewport {
  var points = List<Point>()
  if study.track is some(track) { points = track.samples.map(sample => sample.position) }
  if study.fit() is some(fit) and study.design.shapes(fit) is some(shapes) {
    for shape in shapes.flat_map(own => own) { points.append(shape.extremes()) }
  }

  if cursor is some(point) { points.push(point) }
  Viewport.fitting(points)
}

pub fn App.show_all(edit self) { @viewport = whole_view(@study, @cursor) }

// Goes round from the last recording to the first.
pub fn App.step_recording(edit self, steps: Int) {
  @study.open((@study.current + steps).floor_mod(@study.batch.size))
  @reset_view()
  @settle()
}

// Call this when the track changes. A view that was fitted to a stand-in can be far too wide.
fn App.reset_view(edit self) {
  @viewport = whole_view(@study)
  @cursor = @viewport.center()
}

// Call this after changing the study, to keep the selection on something that exists.
fn App.settle(edit self) {
  if @bin > @study.bin_count() { @bin = whole_test }
  (zones, visits) = (@study.design.zones.size, @order().size)
  @piece = none
  @zone = max(min(@zone, zones - 1), 0)
  @visit = max(min(@visit, visits - 1), 0)
  if zones == 0 or (@highlight is :visit and visits == 0) {
    (@highlight, @is_on_map) = (:nothing, true)
  }
}

// Goes round from the last bin to the whole test.
pub fn App.step_bin(edit self, steps: Int) {
  if @study.design.bin_length is none {
    fail Refusal { reason: "There are no bins. Press i on the map to set their length." }
  }

  @bin = (@bin + steps).floor_mod(@study.bin_count() + 1)
  @settle()
}

// The period of the open recording that's shown, which is none if it lacks the bin or a start.
pub fn App.period(self) -> Period? {
  claim if @study.recording().contents is :readable(file)
      and @study.design.timing_of(@study.recording().name, file) is :scheduled(planned)
        | :too_many_bins(planned) {
    result == planned.period(@bin)
  } else {
    result is none
  }

  (try @study.schedule()).period(@bin)
}

// The times between which the map has the track, or none if it has none of it.
pub fn App.shown_times(self) -> (Elapsed, Elapsed)? {
  match try @study.timing() {
    :scheduled(_) | :too_many_bins(_) => @period().map(period => (period.from, period.to))
    // There's no period yet, but the track is needed to line the recording up.
    :start_in_doubt(_) => (0, try @study.track?.length)
    :starts_too_late => none
  }
}

// Returns none if there are no numbers to show.
pub fn App.tally(self, zone: Size) -> Tally? {
  Tally((try @study.score()).zones[zone], try @period())
}

pub fn App.order(self) -> List<CountedVisit> {
  tally.order(@study.score() else return [], @period() else return [])
}

// Takes the arrows from the map to the scores, to the order and back.
pub fn App.next_pane(edit self) {
  @highlight = if @is_on_map { :number } else if @highlight is :number { :visit } else { :nothing }
  @is_on_map = @highlight is :nothing
  @settle()
}

// Goes back to the map, and from there, clears the highlight.
pub fn App.back(edit self) {
  if @is_on_map { (@highlight, @piece) = (:nothing, none) }
  @is_on_map = true
}

pub fn App.move_selection(edit self, right: Int, down: Int) {
  if @highlight is :visit {
    @visit = max(@visit + down, 0)
  } else {
    @zone = max(@zone + down, 0)
    @measure = Measure.all.get(Int(@measure) + right) else @measure
  }

  @settle()
}

// The pieces of the recording that the selected number was made from.
pub fn App.selected_pieces(self) -> List<PeriodPiece> {
  claim if @study.outcome.value is :scored(score, _) and @period() is some(period) {
    match @highlight {
      :nothing => result.is_empty()
      :number => score.zones.get(@zone) is some(zone)
        and result == pieces_for(pieces_in(zone, period), period, @measure)
      :visit => tally.order(score, period).get(@visit) is some(visit) and result == [visit.piece]
    }
  } else {
    result.is_empty()
  }

  match @highlight {
    :nothing => []
    :number => @tally(@zone)?.behind(@measure) else []
    :visit => [@order()[@visit].piece]
  }
}

pub fn App.highlighted(self) -> List<PeriodPiece> {
  claim if @piece is some(one) {
    @selected_pieces().get(one) is some(piece) and result == [piece]
  } else {
    result == @selected_pieces()
  }

  pieces = @selected_pieces()
  if @piece is some(one) { [pieces[one]] } else { pieces }
}

// Goes through the selection's pieces one at a time, with all of them after the last.
pub fn App.step_piece(edit self, steps: Int) {
  pieces = @selected_pieces()
  next = ((@piece else pieces.size) + steps).floor_mod(pieces.size + 1)
  @piece = if next == pieces.size { none } else { next }
  if pieces.get(next) is some(piece)
      and @study.track is some(track)
      and piece.path(track.samples).first() is some(start) {
    @put_cursor(start.position)
  }
}

pub fn App.open_table(edit self) {
  if @study.design.zones.is_empty() { fail Refusal { reason: "Draw a zone first." } }
  @batch_table = Frozen.of(results.outcomes(@study.design, @study.batch.value))
}

// The table is opened too, so the technician sees what was written.
pub fn App.begin_export(edit self) {
  if @batch_table is none { @open_table() }
  @export = :wanted
}

pub fn App.decline_export(edit self) { (@export, @notice) = (:idle, "Nothing was exported.") }

pub fn App.move_in_table(edit self, right: Int, down: Int) {
  @measure = Measure.all.get(Int(@measure) + right) else @measure
  row = (@study.current + down).clamp(0, @study.batch.size - 1)
  if row != @study.current { @step_recording(row - @study.current) }
}

pub fn App.next_zone(edit self) { @zone = (@zone + 1) % @study.design.zones.size }

// Goes back to the map, with the track behind the selected number highlighted.
pub fn App.close_table(edit self) {
  (@batch_table, @highlight, @is_on_map) = (none, :number, false)
  @settle()
}

pub fn App.move_cursor(edit self, right: Int, down: Int) {
  @put_cursor(@viewport.stepped(@cursor, right, down))
}

fn App.put_cursor(edit self, point: Point) {
  @cursor = point
  @viewport.follow(point)
}

pub fn App.zoom(edit self, factor: F64) { @viewport.zoom(@cursor, factor) }

pub fn App.begin_sketch(edit self, tool: Tool) {
  if tool is :line_up { @study.ready_to_line_up() } else { _ = @study.ready_to_draw() }
  (@sketch, @is_on_map) = (Sketch { tool }, true)
}

pub fn App.place_point(edit self) {
  edit sketch = @sketch else return
  if sketch.landmarks_with(@cursor) is some(landmarks) {
    if sketch.tool is :mark { @study.mark(landmarks) } else { @study.line_up(landmarks) }
    @sketch = none
    @settle()
  } else if sketch.finished_by(@cursor) is some(shape) {
    if not shape.has_area() { fail Refusal { reason: "That zone would have no area." } }
    @ask(:new_name(shape))
  } else {
    sketch.add(@cursor)
  }
}

// While a recording is being lined up, the drawing follows the cursor.
pub fn App.shown_fit(self) -> Fit {
  if @sketch is some(sketch)
      and sketch.tool is :line_up
      and sketch.landmarks_with(@cursor) is some(spots)
      and @study.design.fit_to(spots) is some(fit) {
    return fit
  }

  @study.shown_fit()
}

pub fn App.accept(edit self) {
  is_new = @study.accept()
  @settle()
  @note_lined_up(if is_new { 1 } else { 0 }, skipped: [])
}

pub fn App.accept_for_the_rest(edit self) {
  accepted = @study.accept_for_the_rest()
  @settle()
  @note_lined_up(accepted.lined_up, accepted.skipped)
}

fn App.note_lined_up(edit self, count: Size, skipped: [Text]) {
  added = count.with_noun("more recording", "more recordings")
  @notice = match skipped {
    [] => "Lined up {added} with the drawing as it's shown."
    [only] => "Lined up {added}. Skipped 1 that's in no zone: {only}."
    [first, ..] => "Lined up {added}. Skipped {skipped.size} that are in no zone, first {first}."
  }
}

pub fn App.take_back_point(edit self) {
  if edit @sketch is some(sketch) { _ = sketch.points.pop() }
}

pub fn App.remove_zone(edit self) {
  @notice = "Removed {@study.design.zones[@zone].name}. Press u to undo."
  @study.remove_zone(@zone)
  @settle()
}

pub fn App.undo(edit self) {
  before = @study.design.stand_in
  @study.undo()
  if @study.design.stand_in != before { @reset_view() }
  @settle()
}

pub fn App.ask(edit self, take question: Question) { (@question, @typed) = (question, "") }

// If the answer is refused, the question stays open.
pub fn App.answer(edit self) {
  match @question else return {
    :position => @put_cursor(answers.point(@typed))
    :new_name(shape) => {
      if @study.add_zone(@typed, shape) is some(joined) { @note_join(joined) }
      @sketch = none
    }
    :other_name => if @study.rename_zone(@zone, @typed) is some(joined) {
      @note_join(joined)
      @zone = joined  // Its old position may be another zone's now, which x would remove.
    }
    :min_samples =>
      @study.set_rules(Rules { ..@study.design.rules, min_samples: answers.sample_count(@typed) })
    :max_gap => @study.set_rules(Rules { ..@study.design.rules, max_gap: answers.gap(@typed) })
    :stand_in => {
      @study.set_stand_in(answers.stand_in(@typed))
      @reset_view()
    }
    :start => @study.set_start(answers.start(@typed))
    :duration => @study.set_duration(answers.duration(@typed))
    :bin_length => @study.set_bin_length(answers.bin_length(@typed))
  }

  @question = none
  @settle()
}

fn App.note_join(edit self, zone: Size) {
  @notice = "The two zones were joined as {@study.design.zones[zone].name}. Press u to undo."
}
