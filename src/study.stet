// A design and a batch of recordings, one of which is open. Every change to either goes through
// this module, which scores the open recording again.
import ./design { Design }
import ./fit { Fit }
import ./geometry { Shape }
import ./recording { Recording }
import ./score { Outcome }
import ./track { Track }

pub type Study {
  pub readonly batch: Frozen<List<Recording>>,
  pub readonly design: Design,
  pub readonly current: Size,
  pub readonly outcome: Frozen<Outcome>,
}

pub fn Study.new(take design: Design, take batch: List<Recording>) -> Study {
  require not batch.is_empty()

  outcome = Frozen.of(score.outcome(design, batch[0]))
  Study { batch: Frozen.of(batch), design, current: 0, outcome }
}

pub fn Study.open(edit self, position: Size) {
  require position < @batch.size

  @current = position
  @rescore()
}

fn Study.rescore(edit self) { @outcome = Frozen.of(score.outcome(@design, @recording())) }

pub fn Study.recording(self) -> read Recording { @batch.value[@current] }

pub fn Study.track(self) -> Frozen<Track>? {
  if @recording().contents is :readable(file) { file.track } else { none }
}

// Returns none if the open recording isn't lined up.
pub fn Study.fit(self) -> Fit? {
  if @recording().contents is :readable(file) { @design.fit_of(file.fingerprint) } else { none }
}

// Until a recording is lined up, the drawing is shown in its own coordinates.
pub fn Study.shown_fit(self) -> Fit { @fit() else Fit.as_drawn() }

// Returns the zones' shapes as they're shown over the open recording.
pub fn Study.shapes(self) -> List<Shape> { @design.shapes(@shown_fit()) else [] }
