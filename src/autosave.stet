// Saves the design after each change, unless that would wipe out somebody else's.
import ./design { Design }
import ./files { SaveFailure }

pub type Autosave {
  // What the file held when it was last read or written here.
  saved: Design,
  // The latest design, which is saved unless there's a failure.
  pub readonly latest: Design,
  pub readonly failure: SaveFailure? = none,
}
  // The latest design is the saved one, or else there's a failure to tell of.
  claim @failure is not none or @saved == @latest
  claim every pub method {
    if @failure is not none { @saved == old @saved }
  }

pub fn Autosave.new(design: Design) -> Autosave {
  claim result.saved == design and result.failure is none

  Autosave { saved: design, latest: design }
}

// Does nothing if the design is the same as at the last call.
pub fn Autosave.keep(edit self, path: Path, design: Design) {
  claim @latest == design
  claim if @failure is none {
    (old @failure is none and old @saved == design)
      or any files.save_design(to, written, _) returned _ { to == path and written == design }
  }

  // By itself, it never overwrites anything but what it last read or wrote.
  claim before files.save_design(_, _, expected) { expected == old @saved }

  if design == @latest { return }
  @write(path, design, overwrites: false)
}

// This overwrites another program's change only once the technician has been told of it.
pub fn Autosave.insist(edit self, path: Path) {
  claim @latest == old @latest
  claim if @failure is none {
    any files.save_design(to, written, _) returned _ { to == path and written == @latest }
  }

  claim before files.save_design(_, _, expected) {
    expected == old @saved or old @failure is some(:changed_elsewhere)
  }

  @write(path, @latest, overwrites: @failure is some(:changed_elsewhere))
}

fn Autosave.write(edit self, path: Path, design: Design, overwrites: Bool) {
  files.save_design(path, design, if overwrites { none } else { @saved }) catch failure {
    (@latest, @failure) = (design, failure)
    return
  }

  self = Autosave(design)
}
