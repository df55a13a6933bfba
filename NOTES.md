# Notes

## Open questions
1. Should a start follow a file through a new name and then an edit? As the ticket words it, only
   the name that the start was set under is asked about, so that file starts at 0 with no warning,
   against rule 16. Noticing would mean saving the design just because a folder was opened.

## Rules that must always hold
1. A visit counts only after the mouse has stayed inside for the chosen number of samples, and
   every such stay is part of a visit.
2. Jitter at a border neither makes a visit nor splits one.
3. A long tracking gap is unknown time, and no zone gets credit for it.
4. For every zone, time inside, outside and unknown adds up exactly to the length of what's scored:
   the test or a bin.
5. The track that's highlighted for a number is the track that the number came from.
6. Lining up puts the drawing's landmarks exactly on the recording's, and a recording that nobody
   has lined up gets no numbers.
7. My recordings are never written over, and my design is never lost without my being told.
8. While the recording that I drew a zone on is lined up as it was then, the zone scores it exactly
   as I drew it: its border is inside, and nothing beyond it is. The same goes for any recording
   that's lined up identically with that, and for each part of a joined zone, wherever the others
   were drawn.
9. Saving a design and opening it again changes no number.
10. An export never destroys anything that this run didn't write, unless I've said yes to replacing
    it.
11. A recording with the chosen stand-in scores exactly as it would with those positions blank.
12. For every zone, the bins add up exactly to the test, in visits and in time inside, outside and
    unknown.
13. Choosing a start, a duration or bins never changes whether a moment is inside, outside or
    unknown. With none of them set, the test is the whole recording.
14. Joining two zones changes no other zone's numbers.
15. A design in which nothing is joined, such as an older one, gives each recording that's still
    scored the numbers that it had before zones could be joined.
16. A start that I set never turns into another without my being told. Undo counts as my own change,
    and README.md has the edits that can't be noticed.
17. An export that's written is the table that `--table` would print from my design and the folder
    at that moment.

## Other rules
### Recordings
- Headings may be in any order or case, and other columns are ignored. `t`, `time_s` and `seconds`
  also mean time. Cells are separated by commas, semicolons, tabs or bars, whichever parts those
  headings.
- If the numbers for time, x and y, taken together, have both a point and a comma, the file is
  unreadable. The reason has the first line by which both have appeared. That goes for a stand-in
  too, such as -1.0 in a file with decimal commas.
- `-`, `NA` and `NaN` in x or y also mean that the mouse was lost. So does a row whose x and y both
  equal the stand-in, in the recording's own coordinates. One with just one of them is a position.
- The stand-in is one number within ±1,000,000, and is rounded as a position is. It's typed with a
  point, since `999,999` could be meant as a pair. It covers the whole batch, and changes no lining
  up. A design has none until it's set.
- Times are rounded to a millisecond, and count from the first row. Positions are rounded to a
  millionth of a unit, and must be within ±1,000,000.
- Two rows may have the same time. A time that goes backward, a cell that isn't a number or a row
  of the wrong width makes the file unreadable. It's still listed, with the reason.
- A cell that spans lines, in any column, makes the file unreadable. The reason has the line on
  which its row begins. A lone CR in quotes counts as a line break.
- Hidden files, subfolders' files and exported tables in the folder aren't recordings. Nor is the
  file that `--table > FILE` is about to fill. Any other empty file is listed as unreadable.

### Scores
- A recording's length runs from its first row to its last, even if the mouse was lost in those.
- A position holds until the next sample. A gap is long if the time between two samples is more
  than the setting, and then all of that time is unknown. Lost rows in a shorter gap neither count
  toward a stay nor interrupt it.
- Leaving takes as many samples as entering. A shorter slip across the border counts as time inside.
- A visit is timed from its first sample, and not from the one that confirms it.
- A long gap splits a visit, even if the mouse is inside on both sides of it. The second visit has
  to be confirmed afresh.
- A visit's time ends at the first sample outside that it doesn't come back from. If a gap or the
  end comes first, it ends at its last sample, so with a stay of 1 a visit can take no time.
- A border is inside its zone. A ring leaves out its hole. Where a polygon crosses itself, a part
  that it encloses twice is outside.
- A sample is inside a joined zone if it's in any of its parts, and stays and visits are found from
  that. So time in an overlap counts once, and a stay may run over several parts. Going from one
  part to another is one visit, unless a stay outside them all or a long gap comes between.
- Zones may overlap, and each is scored by itself. The order lists every visit by when it began, and
  visits that begin at the same row in the order that their zones are listed. Of two rows with the
  same time, the upper one came first.

### The test and its bins
- A test's start counts from the recording's first row. It's 0, or else before the recording's end.
  It belongs to the file's contents, whether or not that's lined up, and survives lining up afresh.
- The duration is over 0, and a bin is at least 1 s. Both cover the whole batch. Without a duration,
  a test runs to its recording's end. Bins run from the test's start, and the last may be shorter.
- The three settings are read as the gap is: with a point or a decimal comma, and rounded to a
  millisecond. A blank answer clears one, and a start of 0 is the same as none, except as below.
- A file with no start of its own is asked for one if a start was set under its name for other
  contents. Until then it has no test and no bins, and the map has its whole track. A start counts
  as set under the name of each identical file in the batch.
- Under such a name, 0 or a blank answer is a start like any other, so the next edit asks again,
  with `was 0.000 s`. Elsewhere it clears the start, and an edit asks nothing.
- A recording that ends too soon is scored as far as it goes, and its status says how short it is.
  It counts as scored. One that a hand-edited design starts too late isn't scored, and says so.
- The limit of 100,000 bins counts those that a recording reaches, and not the rest of a duration.
  `not lined up` and a start to be set again come before `too many bins` as its status.
- Visits and gaps are found on the whole recording. Their time is then divided exactly at the edges,
  even between samples.
- A visit counts once, in the bin where it begins. On an edge, that's the later bin.
- A visit that began before the test and ends after its start counts as beginning at the start.
  Several such visits are in the order in which they really began.
- A visit that begins just as the test ends is left out, unless the recording ends there too. Then
  it's in the last bin. So a recording of no length has one bin, of no length.
- A zone's latency is the time from the test's start to its first visit. With no visit it's blank,
  never 0. Bins have none.

### The design
- Lining up belongs to a file's contents. It survives a new name, and has to be done again after
  any edit to the file.
- The recording that a blank drawing is begun on is lined up already. Any other has to be lined up
  before it can be drawn on. If a drawing with no zones or landmarks is begun again on a recording
  that isn't lined up, the others have to be lined up afresh.
- `A` judges a track by all of its positions, even outside the test, but not by stand-ins. One in a
  zone is enough, though it makes no visit. A recording with no positions is lined up.
- Two recordings are lined up identically if the drawing gets exactly the same shift, turn and scale
  on both, even by different landmarks.
- A zone that's saved with no `drawn_on` is in the drawing's own coordinates, whichever recording it
  was drawn on. To make it exact on a turned or scaled recording, draw it again there. The same
  goes for landmarks that are saved with no `marked_on`.
- Marking new landmarks moves no zone, and recordings that were lined up stay so. Placing them at
  the two spots where they were marked lines a recording up identically with the one they were
  marked on.
- Zones' names are distinct, and can't contain `>`. They're compared exactly, once the spaces around
  a typed one are dropped. A design's file that lists two zones of one name is refused.
- Giving a new or a renamed zone another's name joins the two, as one change. The joined zone takes
  the place of the earlier, and after `n` it's the one that's selected. Giving a zone its own name
  changes nothing.
- `n` and `x` act on all of a zone's parts. Only undo parts them again.
- Undo goes back through every change since the program was started.
- If something else has changed the design's file, it isn't overwritten until the technician presses
  `w`. A design that's still unsaved at the end is printed, and the exit code is 1. So is one that
  was changed and saved in this run, if its file no longer holds it by then.

### The screen and the table
- As in a video, y grows downward.
- Each part whose top is in view has its zone's name there, if that place is free. Of two that want
  one place, the earlier gets it. The other goes to the nearest free place on its part, or else to
  one that touches it. Names in a row have a cell between them, but may be next to a landmark.
- The map's edge never cuts a name, so one that's wider than the map is left out. The cursor and a
  sketch are drawn over the names.
- Setting the stand-in, or undoing that, resets the view and the cursor, as opening a recording
  does.
- Unknown time is highlighted as a straight line from where the mouse was lost to where it was
  found. Otherwise no line is drawn there.
- The scores, the order and the map's track are those of the period that's shown, and a visit's
  times in the order are cut to it. The view and the bar below the map cover the whole recording.
- `>` and `<` go round the whole test and as many bins as any recording's test has, apart from those
  with too many. A recording that lacks the bin has no numbers and no track there. If a change
  leaves no recording with that bin, the whole test is shown.
- Over the batch's table, the period's times and the start are those of the selected recording. A
  row says how short its recording is before its order.
- No highlight goes beyond its period, except to the nearest samples around an edge or a gap. A
  visit that's carried over from an earlier bin is lit for time inside, but not for visits.
- A latency highlights the track from the test's start to the visit, with any unknown time in that.
- In the table, a scored recording has a row for the test, whose bin is `all`, and then one for each
  bin, numbered from 1. From and to count from the recording's first row. Length and order are the
  row's own. A recording that wasn't scored has one row, with the reason and blank cells, and
  `--table` then exits with 1.
- An export asks before it replaces an earlier table, unless the file already holds exactly the new
  one or exactly what this run last exported. It doesn't ask about a missing or empty file. A yes is
  for the file as it was when the question was put, so if it has changed, it's looked at afresh.
- An export looks at the folder first, so it asks nothing if a recording has changed. Unreadable
  files count as recordings there, and a folder that can't be listed stops it too.
- A file that isn't a table is never replaced. A table is known by its first three headings, so one
  with a column added among those is left alone too.
- The table is written for spreadsheets: it begins with a byte-order mark, and a name that could run
  as a formula gets a leading `'`.
