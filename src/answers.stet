// Reads the numbers that the technician types. Each function returns the value, or else fails with
// a Refusal that says what to type. None is a blank answer, where that's allowed.
import ./geometry { Coordinate, Point }
import ./schedule { BinLength, TestDuration }
import ./study { Refusal }
import ./timeline { GapLimit, SampleCount }
import ./track { Elapsed }

pub fn point(text: Str) -> Point {
  [some(x), some(y)] = text.replace(",", " ").words().map(word => coordinate(word))
    else fail Refusal { reason: "Type two numbers, as in 12.5 30" }
  Point { x, y }
}

// It takes no decimal comma, or the pair 999,999 would pass for one number and match no row.
pub fn stand_in(text: Str) -> Coordinate? {
  if text.is_blank() { return none }
  number = coordinate(text)
    else fail Refusal { reason: "Type one number within ±1,000,000, as in -1, or nothing." }
  number
}

pub fn sample_count(text: Str) -> SampleCount {
  if text.trim().to_int() is some(number) and SampleCount.of(number) is some(count) { return count }
  fail Refusal { reason: "Type a whole number, 1 or more." }
}

pub fn gap(text: Str) -> GapLimit { seconds(text, least: 0.001) }

pub fn start(text: Str) -> Elapsed { seconds_or_blank(text, least: 0) else 0 }

pub fn duration(text: Str) -> TestDuration? { seconds_or_blank(text, least: 0.001) }

pub fn bin_length(text: Str) -> BinLength? { seconds_or_blank(text, least: 1) }

fn seconds_or_blank(text: Str, least: Elapsed) -> Elapsed? {
  claim if succeeds and result is some(time) { time >= least }

  if text.is_blank() { none } else { seconds(text, least, other_choice: ", or nothing") }
}

fn seconds(text: Str, least: Elapsed, other_choice: Str = "") -> Elapsed {
  claim if succeeds { result >= least }

  if track.parse_seconds(text) is some(typed)
      and typed >= least
      and Elapsed.of(typed) is some(time) {
    return time
  }

  shortest = least.text().without_trailing_zeros()
  fail Refusal { reason: "Type a number of seconds, {shortest} or more{other_choice}." }
}

fn coordinate(text: Str) -> Coordinate? { geometry.coordinate(try text.trim().to_float()) }
