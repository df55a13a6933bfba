// One file of a batch. A file that can't be read stays in the batch with the reason, so that it
// neither stops the others nor goes missing from the results.
import codec
import sha256
import ./geometry { Coordinate }
import ./track { Elapsed, Track }

pub data Recording { name: Text, contents: Contents }

pub type Contents =
  | readable(Readable)
  | not_a_track(fingerprint: Text, reason: Text)
  | not_opened(reason: Text)

// The track is shared, since the interface copies its state at every key. It's private, so that
// nothing can score or draw it without saying what the stand-in is.
pub type Readable { pub readonly fingerprint: Text, as_read: Frozen<Track> }

pub fn Readable.length(self) -> Elapsed { @as_read.length }

pub fn Readable.track(self, stand_in: Coordinate?) -> Frozen<Track> {
  // Just the rows whose x and y are both the stand-in are lost, and they still count toward length.
  claim result.length == @as_read.length
  claim result.samples == @as_read.samples.filter(sample => {
    not (stand_in == sample.position.x and stand_in == sample.position.y)
  })

  if stand_in is some(number) { Frozen.of(@as_read.without(number)) } else { @as_read }
}

// What came of trying to read a file, before it's parsed.
pub type Reading = bytes(List<u8>) | not_opened(reason: Text)

pub fn Recording.new(name: Str, reading: Reading) -> Recording {
  // An export compares these two to tell whether the file has changed.
  claim result.name == name and result.source() == reading.source()

  match reading {
    :bytes(bytes) => Recording.parse(name, bytes)
    :not_opened(reason) => Recording { name, contents: :not_opened(reason) }
  }
}

pub fn Recording.parse(name: Str, bytes: [u8]) -> Recording {
  claim result.name == name and result.source() == :fingerprint(fingerprint_of(bytes))

  fingerprint = fingerprint_of(bytes)

  // The columns that matter are ASCII, so the others may be in any encoding that extends it.
  parsed = track.parse(bytes.utf8_lossy()) catch problem {
    return Recording { name, contents: :not_a_track(fingerprint, problem.reason) }
  }

  Recording { name, contents: :readable(Readable { fingerprint, as_read: Frozen.of(parsed) }) }
}

fn fingerprint_of(bytes: [u8]) -> Text { codec.hex(sha256.sha256(bytes)) }

// What was found in a file, even if that's no track, so that any change to it can be noticed.
pub type Source = fingerprint(Text) | not_opened(reason: Text)

pub fn Reading.source(self) -> Source {
  match self {
    :bytes(bytes) => :fingerprint(fingerprint_of(bytes))
    :not_opened(reason) => :not_opened(reason)
  }
}

pub fn Recording.source(self) -> Source {
  match @contents {
    :readable(file) => :fingerprint(file.fingerprint)
    :not_a_track(fingerprint, _) => :fingerprint(fingerprint)
    :not_opened(reason) => :not_opened(reason)
  }
}
