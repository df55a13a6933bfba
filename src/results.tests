import ./fixtures { lined_up, nest_and_toy, turned_walk, walk }

test "every recording has a row, and only a scored one has numbers" {
  batch = [
    Recording.parse("a.csv", walk),
    Recording.parse("b, again.csv", turned_walk),
    Recording.parse("=c.csv", ""),
  ]
  design = lined_up(nest_and_toy(), batch[0])
  text = to_csv(design, batch, outcomes(design, batch))
  expect text.trim_prefix(byte_order_mark).lines() == [
    "recording,status,min_samples,max_gap_s,length_s,nest visits,nest inside_s,nest outside_s,nest unknown_s,toy visits,toy inside_s,toy outside_s,toy unknown_s,order",
    "a.csv,scored,2,1.000,15.000,2,4.000,6.000,5.000,1,2.000,8.000,5.000,nest > toy > nest",
    `"b, again.csv",not lined up,,,,,,,,,,,,`,
    `"'=c.csv","unreadable: the file is empty"` + `,""`.repeat(12),
  ]
  expect is_table(text) and not is_table(walk)
}
