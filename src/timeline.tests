import ./fixtures { at }

// Scores a picture that has a character for each second: # is a sample inside the zone, . is one
// outside it, and ? is a second in which the mouse was lost. More than 2 s is a long gap.
fn cut_picture(picture: Str, min_samples: SampleCount) -> List<Piece> {
  var samples = List<Sample>(), is_inside = List<Bool>()
  for second, mark in picture.bytes {
    if mark == '?' { continue }
    samples.push(Sample { time: Seconds(second), position: at(0, 0) })
    is_inside.push(mark == '#')
  }

  track = Track { samples, length: Seconds(max(picture.size - 1, 0)) }
  cut(track, is_inside, Rules { min_samples, max_gap: 2 })
}

// Draws the state of the time between each character and the next.
fn redraw(pieces: [Piece]) -> Text {
  marks =
    pieces.map(piece => ["#", ".", "?"][Int(piece.state)].repeat(piece.duration().to_int(:down)))
  marks.join("")
}

fn scored(take picture: Text) -> (Text, Int) {
  pieces = cut_picture(picture, 3)
  (redraw(pieces), pieces.count(piece => piece.state is :inside))
}

test scored {
  ".##.#.##.."   => (".........", 0)
  "..###...."    => ("..###...", 1)
  "###..#.##..." => ("#########..", 1)
  "###...###"    => ("###...##", 2)
  "###.."        => ("###.", 1)
  "#?#?#."       => ("#####", 1)
  "##??##."      => (".???..", 0)
  "###??###"     => ("##???##", 2)
  "?###?"        => ("?##?", 1)
  "???"          => ("??", 0)
  "#"            => ("", 0)
}

test "a lone sample is a visit of no time, if one sample is enough" {
  expect cut_picture("#", 1) == [Piece { state: :inside, first: 0, end: 1, from: 0, to: 0 }]
}

test "no stay is long enough for the largest setting" {
  expect redraw(cut_picture("####", Int.max_value())) == "..."
}

// A plain version, which rewrites the picture as text. It finds the long gaps first, and then in
// each stretch between them, the visits.
fn model(picture: Str, need: Int) -> (Text, Int) {
  var drawn = List.filled(picture.size, u8('?')), visits = 0
  seen = List.filled_by(picture.size, i => i).filter(second => picture[second] != '?')
  var stretches = List<List<Int>>()
  for i, second in seen {
    if i == 0 or second - seen[i - 1] > 2 { stretches.push([]) }
    stretches[stretches.size - 1].push(second)
  }

  for stretch in stretches {
    var marks = stretch.map(second => picture[second]), done = 0
    var states = List.filled(stretch.size, u8('.'))
    while marks[done..].find_bytes("#".repeat(need)) is some(skipped) {
      first = done + skipped
      left = first + (marks[first..].find_bytes(".".repeat(need)) else marks.size - first)
      done = (marks[..left].find_last('#') else panic("it was inside")) + 1
      for i in first..done { states[i] = '#' }
      visits += 1
    }

    for i in 1..stretch.size {
      for second in stretch[i - 1]..stretch[i] { drawn[second] = states[i - 1] }
    }
  }

  (drawn[..picture.size - 1].utf8_lossy(), visits)
}

test "every picture of up to nine seconds is scored as the plain version scores it" {
  set_time_limit(120s)
  need = each(1, 2, 3)
  for size in 1..=9 {
    for number in 0..3.pow(size) {
      picture = number.to_radix(3, size).replace("0", ".").replace("1", "#").replace("2", "?")
      pieces = cut_picture(picture, need)
      expect (redraw(pieces), pieces.count(piece => piece.state is :inside)) == model(picture, need)
    }
  }
}
