// Saves the design after each change, unless that would wipe out somebody else's.
import ./design { Design }
import ./files { SaveFailure }

pub type Autosave {
  // What the file held when it was last read or written here.
  saved: Design,
  // The latest design, which is saved unless there's a failure.
  latest: Design,
  pub readonly failure: SaveFailure? = none,
}

pub fn Autosave.new(design: Design) -> Autosave { Autosave { saved: design, latest: design } }

// Does nothing if the design is the same as at the last call.
pub fn Autosave.keep(edit self, path: Path, design: Design) {
  if design == @latest { return }
  @latest = design
  @write(path, overwrites: false)
}

// This overwrites another program's change only once the technician has been told of it.
pub fn Autosave.insist(edit self, path: Path) {
  @write(path, overwrites: @failure is some(:changed_elsewhere))
}

fn Autosave.write(edit self, path: Path, overwrites: Bool) {
  files.save_design(path, @latest, if overwrites { none } else { @saved }) catch failure {
    @failure = failure
    return
  }

  (@saved, @failure) = (@latest, none)
}
