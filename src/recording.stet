// One file of a batch. A file that can't be read stays in the batch with the reason, so that it
// neither stops the others nor goes missing from the results.
import codec
import sha256
import ./geometry { Coordinate }
import ./track { Elapsed, Track }

pub data Recording { name: Text, contents: Contents }

pub type Contents = readable(Readable) | unreadable(Text)

// The track is shared, since the interface copies its state at every key. It's private, so that
// nothing can score or draw it without saying what the stand-in is.
pub type Readable { pub readonly fingerprint: Text, as_read: Frozen<Track> }

pub fn Readable.length(self) -> Elapsed { @as_read.length }

pub fn Readable.track(self, stand_in: Coordinate?) -> Frozen<Track> {
  // Just the rows whose x and y are both the stand-in are lost, and they still count toward length.
  claim result.length == @as_read.length
  claim result.samples == @as_read.samples.filter(sample => {
    not (stand_in == sample.position.x and stand_in == sample.position.y)
  })

  if stand_in is some(number) { Frozen.of(@as_read.without(number)) } else { @as_read }
}

pub fn Recording.parse(name: Str, bytes: [u8]) -> Recording {
  // The columns that matter are ASCII, so the others may be in any encoding that extends it.
  parsed = track.parse(bytes.utf8_lossy()) catch problem {
    return Recording { name, contents: :unreadable(problem.reason) }
  }

  fingerprint = codec.hex(sha256.sha256(bytes))
  Recording { name, contents: :readable(Readable { fingerprint, as_read: Frozen.of(parsed) }) }
}
