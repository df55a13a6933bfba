// Reads and writes the design, the recordings and the results.
import cores
import io
import ./design { Design }
import ./recording { Reading, Recording, Source }
import ./results

// In words for the technician.
pub data Problem { message: LogLine }

// Returns none if there's no such file yet.
pub fn load_design(path: Path) -> Design? {
  bytes = io.read(path) catch e {
    if e.reason is :missing { return none }
    fail Problem { message: "can't read the design: {e}" }
  }

  Design.from_saved(bytes) catch e {
    fail Problem { message: "{path.display()} isn't a valid design: {e}" }
  }
}

// A file that can't be read doesn't count as holding it.
pub fn holds_design(path: Path, design: Design) -> Bool {
  found = load_design(path) catch _ { return false }
  found == design
}

pub type SaveFailure = changed_elsewhere | failed(Text)

// If `expected` is given, a file that holds anything else is left alone.
pub fn save_design(path: Path, design: Design, expected: Design?) {
  claim never uses files except [io.update]
  claim if succeeds { io.update returned _ and design_over returned _ }
  claim before io.update(written, _, _, _) { written == path }

  io.update(path, wait: 2s, contents => {
    claim if succeeds {
      any design_over(seen, written, known) returned bytes {
        seen == contents and written == design and known == expected and result == bytes
      }
    }

    design_over(contents, design, expected)
  }) catch io.Error(e) {
    fail SaveFailure.failed("{e.unquoted()}")
  }
}

// Returns what to write in place of `contents`, which is none if there's no file.
fn design_over(contents: [u8]?, design: Design, expected: Design?) -> List<u8> {
  claim if succeeds { result == design.to_saved() }
  claim if contents is some(bytes) and expected is some(known) {
    succeeds == (Design.from_saved(bytes) returns found and (found == known or found == design))
  } else {
    succeeds
  }

  if contents is some(bytes) and expected is some(known) {
    found = Design.from_saved(bytes) catch _ { fail SaveFailure.changed_elsewhere }
    if found != known and found != design { fail SaveFailure.changed_elsewhere }
  }

  design.to_saved().into_bytes()
}

// `needs_yes` has the earlier table that's in the way.
pub type NotExported = needs_yes(List<u8>) | failed(Text)

// The earlier tables that an export may replace: the one that this run last wrote, and the one that
// the technician has just said yes to.
pub data Replaceable { own: List<u8>?, agreed: List<u8>? }

// Replaces only an earlier table, so a slip on the command line can't cost a recording or a design.
pub fn save_table(path: Path, new_table: [u8], replaceable: Replaceable) {
  claim never uses files except [io.update]
  claim if succeeds { check_replaceable returned _ }

  io.update(path, wait: 2s, contents => {
    claim if succeeds {
      result == new_table and any check_replaceable(_, seen, written, allowed) returned _ {
        seen == contents and written == new_table and allowed == replaceable
      }
    }

    check_replaceable(path, contents, new_table, replaceable)
    copy new_table
  }) catch io.Error(e) {
    fail NotExported.failed("{e.unquoted()}")
  }
}

fn check_replaceable(path: Path, contents: [u8]?, new_table: [u8], replaceable: Replaceable) {
  claim if contents is some(bytes) and not bytes.is_empty() {
    succeeds
      == (results.is_table(bytes)
        and (bytes == new_table or replaceable.own == bytes or replaceable.agreed == bytes))
  } else {
    succeeds
  }

  bytes = contents else return
  if bytes.is_empty() { return }
  if not results.is_table(bytes) {
    fail NotExported.failed("{path.display()} holds something else, so it was left alone")
  }

  if bytes != new_table and replaceable.own != bytes and replaceable.agreed != bytes {
    fail NotExported.needs_yes(copy bytes)
  }
}

// Reads the folder's .csv and .tsv files, in order of name, apart from tables of results.
pub fn load_batch(folder: Path) -> List<Recording> {
  names = recording_names(folder) catch e {
    fail Problem { message: "can't list the recordings: {e}" }
  }

  loaded =
    cores.map(names, name => read_recording(folder, name).map(reading => Recording(name, reading)))
  batch = loaded.filter_map(recording => recording)
  if batch.is_empty() {
    fail Problem { message: "{folder.display()} has no .csv or .tsv recordings" }
  }

  batch
}

// Fails unless loading the folder again would give this batch. A file's size and time could miss a
// change, so each is read, but parsing it isn't needed.
pub fn check_unchanged(folder: Path, batch: [Recording]) {
  names = recording_names(folder) catch e {
    fail out_of_date("the recordings can't be listed ({e.unquoted()})")
  }

  var found = Map<Text, Source>()
  for name in names {
    if read_recording(folder, name) is some(reading) { found[name] = reading.source() }
  }

  if first_change(batch, found) is some(change) { fail out_of_date(change) }
}

fn out_of_date(change: Str) -> NotExported { :failed("{change}. Open the program again") }

// `found` has the recordings that the folder holds now, by name.
fn first_change(batch: [Recording], found: Map<Text, Source>) -> Text? {
  claim (result is none)
    == ((every recording in batch { found.get(recording.name) == recording.source() })
      and every name, _ in found {
        any recording in batch { recording.name == name }
      })

  known = Set.of(batch.map(recording => recording.name))
  for name, _ in found {
    if not known.has(name) { return "{name} has been added" }
  }

  for recording in batch {
    source = found.get(recording.name) else return "{recording.name} is gone"
    if source != recording.source() { return "{recording.name} has changed" }
  }

  none
}

fn recording_names(folder: Path) -> List<Text> {
  io.list_names(folder).filter(name => is_recording_name(name))
}

fn is_recording_name(name: Str) -> Bool {
  lower = name.lower_ascii()
  not name.starts_with(".") and (lower.ends_with(".csv") or lower.ends_with(".tsv"))
}

// Returns none if the file is a table of results.
fn read_recording(folder: Path, name: Str) -> Reading? {
  path: Path = "{folder}/{name}"
  bytes = io.read(path) catch e { return :not_opened(e.unquoted()) }
  is_table = if bytes.is_empty() { is_our_output(path) } else { results.is_table(bytes) }
  if is_table { none } else { :bytes(bytes) }
}

// After `--table > FILE`, the shell has made the table's file before there's anything in it. If
// there's no telling, the file is listed like any other.
fn is_our_output(path: Path) -> Bool {
  io.is_same_file(path, "/dev/stdout") catch _ { false }
}
