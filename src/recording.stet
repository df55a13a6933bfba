// One file of a batch. A file that can't be read stays in the batch with the reason, so that it
// neither stops the others nor goes missing from the results.
import codec
import sha256
import ./geometry { Coordinate }
import ./track { Elapsed, Track }

pub data Recording { name: Text, contents: Contents, source: Source }

// What was found in the file, even if that's no track, so that any change to it can be noticed.
pub type Source = fingerprint(Text) | not_opened(reason: Text)

pub fn fingerprint_of(bytes: [u8]) -> Text { codec.hex(sha256.sha256(bytes)) }

pub type Contents = readable(Readable) | unreadable(Text)

// The track is shared, since the interface copies its state at every key. It's private, so that
// nothing can score or draw it without saying what the stand-in is.
pub type Readable { pub readonly fingerprint: Text, as_read: Frozen<Track> }

pub fn Readable.length(self) -> Elapsed { @as_read.length }

pub fn Readable.track(self, stand_in: Coordinate?) -> Frozen<Track> {
  // Just the rows whose x and y are both the stand-in are lost, and they still count toward length.
  claim result.length == @as_read.length
  claim result.samples == @as_read.samples.filter(sample => {
    not (stand_in == sample.position.x and stand_in == sample.position.y)
  })

  if stand_in is some(number) { Frozen.of(@as_read.without(number)) } else { @as_read }
}

pub fn Recording.parse(name: Str, bytes: [u8]) -> Recording {
  fingerprint = fingerprint_of(bytes)
  source = Source.fingerprint(fingerprint)

  // The columns that matter are ASCII, so the others may be in any encoding that extends it.
  parsed = track.parse(bytes.utf8_lossy()) catch problem {
    return Recording { name, contents: :unreadable(problem.reason), source }
  }

  file = Readable { fingerprint, as_read: Frozen.of(parsed) }
  Recording { name, contents: :readable(file), source }
}

pub fn Recording.not_opened(name: Str, reason: Str) -> Recording {
  Recording { name, contents: :unreadable(reason), source: :not_opened(reason) }
}
