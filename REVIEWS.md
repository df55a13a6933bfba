# Reviews

## 2027-01-08, at 239fa13 (joined zones)
**No bug found.**

### What was tried
All of it was on the built program, in a terminal or with `--table`.
- Most steps of the ticket's six cases, and joining to long, quoted and non-Latin names.
- 240 runs of random keys, with joins, undo, lining up, extreme settings and resizing, on the demo
  and on recordings with one row, tied times or no mouse. None panicked. Each saved design's numbers
  for the whole test matched a separate exact model: some 9,000 pairs of a zone and a recording.
- Some thirty odd recordings: cut short, doubled, linked, in other encodings and line endings, with
  stray quotes, clock times and odd file names. Each was scored by the rules or listed with a reason.
- A design that's linked, cut short while open, or joined by two people at once. An export onto a
  link to a recording, onto the design, and into the recordings' folder. Nothing was lost unannounced.
- Sixty jittery recordings of two hours, with a stand-in, a stay of 1 and bins of 1 s. A key on the
  map took about 50 ms, and opening the table or exporting it about 2 s. Memory reached 1 GB.

### For the owner to decide
README.md or NOTES.md allows each of these. The first three change a number with no warning.

1. **Should a quick crossing between joined parts count as time in them?** Draw a maze's arms as
   boxes from 0 20 to 20 30 and from 30 20 to 50 30. At 5 samples a second, with y at 25, the mouse
   has ten samples at x = 5, four at 25 and ten at 45. Apart, the arms have 2 visits and 3.800 s
   between them. Joined, they have 1 visit of 4.600 s, since the crossing is taken for jitter. So a
   joined zone can differ from columns added by hand even when its parts are far apart.
2. **Should an edited recording keep its test's start, or warn that it's lost?** In the demo, type
   `f20.8` and `d60`, quit, and add a blank line to mouse1.csv. The program asks for a new lining up,
   but not for the start. After `a`, it scores 0 to 60 s as plain `scored`, and the center has 3
   visits of 18.300 s instead of 2 of 12.000 s. Only the period's times show it.
3. **Are any recordings mirror images?** Take mouse1.csv with 50 - x for x, and line it up at 50 0
   and 0 50. Both landmarks fit, but NE and SW swap numbers, and the toy has 1 visit of 1.600 s
   instead of 4 of 13.300 s. README.md says to flip such a file first, but nothing detects one.
4. **Should a join be undoable after quitting?** It's saved at once, and in the next run `u` says
   that there's nothing to undo. Parting the zone then means removing it and drawing it again.
5. **Are files' names often long?** At 80 columns, 2027-01-08_openfield_cohortA_mouse1.csv and its
   neighbors all read `2027-01-08_openfield_coho…` in the batch's table, and `10.000 s short` is cut
   to `10.00…`. The selected recording's name and status, and the export, are whole.

Two limits that the owner has settled still behave as described: `"1,002"` in a file with no points
is scored as 1.002, and a stand-in is a position until `z` is set. Likewise, a German `1.002` in a
file with no commas is scored as just over 1.

## 2027-01-08, at 302aad6 (where the last review didn't look)
**One small bug, on the map. No wrong number was found.**

### The bug: one zone's name hides another's
- **Input:** In the demo, rename NW, NE, SW and SE to `corner`. Then draw a strip along each wall,
  as boxes from 0 0 to 50 5, 0 45 to 50 50, 0 0 to 5 50 and 45 0 to 50 50, and name each `wall`.
- **Right answer:** All four corners can still be read as `corner`. NOTES.md lets zones overlap, and
  says that each part has the zone's name on its top. The ticket asks for that too.
- **What it did:** At 80 by 24, the top row's labels read `waller`, `wall` and `corwall`. A larger
  terminal doesn't help: at 120 by 40, they're `wallrner`, `wall` and `cornewall`.
- A name can vanish altogether, with no join. In the demo, draw a circle with its center at 35 15
  and its edge at 42 15, and name it `near`. `toy` is then nowhere on the map, even at 200 by 50.

### What was tried
All of it was on the built program, in a terminal or with `--table`.
- Bins, latencies and the order, against a separate model: 3,200 short random recordings, with tied
  times, events on a bin's edge, negative and epoch times, a stand-in, joined zones and a quarter
  turn. All 8,732 rows matched.
- Designs drawn in builds of dee9eb2, d2201cf and e128940 give the same numbers today, and can be
  joined. Those builds refuse today's designs. Another program's JSON, or a misspelled setting, is
  refused too.
- `w` in each kind of dialog while the alarm is up, pasted text, function and keypad keys, floods of
  arrows, Ctrl-Z, Ctrl-C, a hangup, and SIGTERM with an unsaved design. Nothing was lost.
- A dozen wrong command lines, files in the styles of R and NumPy, and odd ways to write a number.
- 3,000 one-minute recordings opened in 0.3 s, and were exported with bins of 1 s in 0.7 s. With
  sixty of two hours, a key took about 20 ms before a 78 MB export and 40 ms after it.

### For the owner to decide
These are besides the five above. No rule forbids them, but each can give a misleading number.

1. **Should `u` say what it took back?** In the demo, type `f20.8` and Enter, then `]` and `u`. The
   screen doesn't change at all, so it invites another `u`. But mouse1.csv's start is back at 0 and
   saved, its center has 3 visits instead of 2, and there's no redo.
2. **Should an export notice that the folder has changed?** Open a folder while the tracker has
   written 29.8 s of a recording, let it finish and add another, and press `A` and `e`. The screen
   says `scored: 4 of 4`, with the 29.8 s as a whole recording and without the new file.
3. **Should a track that's nowhere near the drawing get a warning?** In the demo, `A` also lines up
   mouse3.csv, which is in pixels. It's exported as `scored`, with 0 visits to every zone. `A` asks
   nothing, and an Up arrow whose bytes arrive 80 ms apart, as they might over a bad connection, is
   read as Esc, `[` and `A`. The screen does then say that a recording was lined up.
4. **Does a file ever hold two mice?** Merge mouse1.csv and mouse2.csv by time, with an `id` column.
   Every time then comes twice, and the file is `scored` as one mouse with 1 center visit of
   3.000 s. Apart, they have 3 visits of 18.300 s and 2 of 4.800 s.
