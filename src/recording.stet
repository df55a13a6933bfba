// One file of a batch. A file that can't be read stays in the batch with the reason, so that it
// neither stops the others nor goes missing from the results.
import codec
import sha256
import ./track { Track }

pub data Recording { name: Text, contents: Contents }

pub type Contents = readable(Readable) | unreadable(Text)

// The track is shared, since the interface copies its state at every key.
pub data Readable { fingerprint: Text, track: Frozen<Track> }

pub fn Recording.parse(name: Str, bytes: [u8]) -> Recording {
  // The columns that matter are ASCII, so the others may be in any encoding that extends it.
  parsed = track.parse(bytes.utf8_lossy()) catch problem {
    return Recording { name, contents: :unreadable(problem.reason) }
  }

  fingerprint = codec.hex(sha256.sha256(bytes))
  Recording { name, contents: :readable(Readable { fingerprint, track: Frozen.of(parsed) }) }
}
