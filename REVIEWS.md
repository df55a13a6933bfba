# Reviews

## 2027-01-08, at 239fa13 (joined zones)
**No bug found.**

### What was tried
All of it was on the built program, in a terminal or with `--table`.
- Most steps of the ticket's six cases, and joining to long, quoted and non-Latin names.
- 240 runs of random keys, with joins, undo, lining up, extreme settings and resizing, on the demo
  and on recordings with one row, tied times or no mouse. None panicked. Each saved design's numbers
  for the whole test matched a separate exact model: some 9,000 pairs of a zone and a recording.
- Some thirty odd recordings: cut short, doubled, linked, in other encodings and line endings, with
  stray quotes, clock times and odd file names. Each was scored by the rules or listed with a reason.
- A design that's linked, cut short while open, or joined by two people at once. An export onto a
  link to a recording, onto the design, and into the recordings' folder. Nothing was lost unannounced.
- Sixty jittery recordings of two hours, with a stand-in, a stay of 1 and bins of 1 s. A key on the
  map took about 50 ms, and opening the table or exporting it about 2 s. Memory reached 1 GB.

### For the owner to decide
README.md or NOTES.md allows each of these. The first three change a number with no warning.

1. **Should a quick crossing between joined parts count as time in them?** Draw a maze's arms as
   boxes from 0 20 to 20 30 and from 30 20 to 50 30. At 5 samples a second, with y at 25, the mouse
   has ten samples at x = 5, four at 25 and ten at 45. Apart, the arms have 2 visits and 3.800 s
   between them. Joined, they have 1 visit of 4.600 s, since the crossing is taken for jitter. So a
   joined zone can differ from columns added by hand even when its parts are far apart.
2. **Should an edited recording keep its test's start, or warn that it's lost?** In the demo, type
   `f20.8` and `d60`, quit, and add a blank line to mouse1.csv. The program asks for a new lining up,
   but not for the start. After `a`, it scores 0 to 60 s as plain `scored`, and the center has 3
   visits of 18.300 s instead of 2 of 12.000 s. Only the period's times show it.
3. **Are any recordings mirror images?** Take mouse1.csv with 50 - x for x, and line it up at 50 0
   and 0 50. Both landmarks fit, but NE and SW swap numbers, and the toy has 1 visit of 1.600 s
   instead of 4 of 13.300 s. README.md says to flip such a file first, but nothing detects one.
4. **Should a join be undoable after quitting?** It's saved at once, and in the next run `u` says
   that there's nothing to undo. Parting the zone then means removing it and drawing it again.
5. **Are files' names often long?** At 80 columns, 2027-01-08_openfield_cohortA_mouse1.csv and its
   neighbors all read `2027-01-08_openfield_coho…` in the batch's table, and `10.000 s short` is cut
   to `10.00…`. The selected recording's name and status, and the export, are whole.

Two limits that the owner has settled still behave as described: `"1,002"` in a file with no points
is scored as 1.002, and a stand-in is a position until `z` is set. Likewise, a German `1.002` in a
file with no commas is scored as just over 1.
