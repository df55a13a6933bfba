import ./design { Zone, ZoneName }
import ./fixtures { lined_up, nest_and_toy, turned_walk, walk }

test "every recording has a row, and only a scored one has numbers" {
  batch = [
    Recording.parse("a.csv", walk),
    Recording.parse("b, again.csv", turned_walk),
    Recording.parse("=c.csv", ""),
  ]
  design = lined_up(nest_and_toy(), batch[0])
  text = to_csv(design, batch, outcomes(design, batch))
  expect text.trim_prefix(byte_order_mark).lines() == [
    "recording,status,min_samples,max_gap_s,bin,from_s,to_s,length_s,nest visits,nest inside_s,nest outside_s,nest unknown_s,nest latency_s,toy visits,toy inside_s,toy outside_s,toy unknown_s,toy latency_s,order",
    "a.csv,scored,2,1.000,all,0.000,15.000,15.000,2,4.000,6.000,5.000,0.000,1,2.000,8.000,5.000,5.000,nest > toy > nest",
    `"b, again.csv",not lined up,,,,,,,,,,,,,,,,,`,
    `"'=c.csv","unreadable: the file is empty"` + `,""`.repeat(17),
  ]
  expect is_table(text) and not is_table(walk)
}

test "a test has a row, and so has each of its bins, with its own length and order" {
  batch = [Recording.parse("a.csv", walk)]
  var design = Design { ..lined_up(nest_and_toy(), batch[0]), duration: 20, bin_length: 5 }
  design.starts[design.recordings.keys()[0]] = 1.5
  rows = to_csv(design, batch, outcomes(design, batch)).lines()[1..].map(row => Text(row))
  expect rows
    == [
      "all,1.500,15.000,13.500,2,2.500,6.000,5.000,0.000,1,2.000,6.500,5.000,3.500,nest > toy > nest",
      "1,1.500,6.500,5.000,1,0.500,4.500,0.000,,1,1.500,3.500,0.000,,nest > toy",
      "2,6.500,11.500,5.000,0,0.000,0.500,4.500,,0,0.500,0.000,4.500,,",
      "3,11.500,15.000,3.500,1,2.000,1.000,0.500,,0,0.000,3.000,0.500,,nest",
    ].map(row => `a.csv,"scored, 6.500 s short",2,1.000,` + row)
}

// The signs that a spreadsheet or a CSV file gives a meaning to, and some that it doesn't.
const signs = "=@+-,;|\"' \{}\\%.1aé".char_list()

test "whatever its zones are named, a table is known as one" (names: List<List<u8>>) {
  var design = Design {}
  for picks in names {
    name = ZoneName.of(picks.map(pick => "{signs[pick % signs.size]}").join("")) else continue
    if design.find_zone(name) is not none { continue }
    design = Design { zones: design.zones + [Zone { ..nest_and_toy().zones[0], name }] }
  }

  expect is_table(to_csv(design, [], []))
}
