# Notes

## Rules that must always hold
1. A visit counts only after the mouse has stayed inside for the chosen number of samples, and
   every such stay is part of a visit. Jitter at a border neither makes a visit nor splits one.
2. A long tracking gap is unknown time, and no zone gets credit for it.
3. A recording with the chosen stand-in scores exactly as it would with those positions blank.
4. For every zone, time inside, outside and unknown adds up exactly to the length of the test or the
   bin, and the bins add up exactly to the test, in visits and in each of those times.
5. Choosing a start, a duration or bins never changes whether a moment is inside, outside or
   unknown.
6. The track that's highlighted for a number is the track that the number came from.
7. Lining up puts the drawing's landmarks exactly on the recording's, and a recording that nobody
   has lined up gets no numbers.
8. While the recording that I drew a zone on is lined up as it was then, the zone scores it exactly
   as I drew it: its border is inside, and nothing beyond it is. The same goes for any recording
   that's lined up identically with that, and for each part of a joined zone, wherever the others
   were drawn.
9. Joining two zones changes no other zone's numbers.
10. A start that I set never turns into another without my being told. Undo counts as my own change,
    and README.md's limits have the edits that can't be noticed.
11. A saved design opens with the same numbers. So does one that an older version saved, for each
    recording that's still scored.
12. My recordings are never written over, and my design is never lost without my being told. An
    export destroys nothing that this run didn't write, unless I've said yes to replacing it.
13. An export that's written is the table that `--table` would print from my design and the folder
    at that moment.

## Other rules
### Recordings
- Headings may be in any order or case, and other columns are ignored. `t`, `time_s` and `seconds`
  also mean time. Cells are separated by commas, semicolons, tabs or bars, whichever parts those
  headings.
- `-`, `NA` and `NaN` in x or y also mean that the mouse was lost.
- The stand-in is one number, with a position's range and rounding, in each recording's own
  coordinates. It's typed with a point, since `999,999` could be meant as a pair. It covers the
  whole batch, and changes no lining up.
- Times count from the first row, and two rows may have the same time. A time that goes backward, a
  cell that isn't a number or a row of the wrong width makes the file unreadable. It's still listed,
  with the reason.
- For a file with both points and commas, the reason has the first line by which both have appeared.
  A stand-in counts there too, such as -1.0 in a file with decimal commas.
- For a cell that spans lines, in any column, the reason has the line on which its row begins. A
  lone CR in quotes counts as a line break.
- Hidden files, subfolders' files and exported tables in the folder aren't recordings. Nor is the
  file that `--table > FILE` is about to fill. Any other empty file is listed as unreadable.

### Scores
- A recording's length runs from its first row to its last, even if the mouse was lost in those.
- A position holds until the next sample. A gap is long if the time between two samples is more
  than the setting, and then all of that time is unknown. Lost rows in a shorter gap neither count
  toward a stay nor interrupt it.
- A slip across the border that's shorter than a stay counts as time inside.
- A visit is timed from its first sample, and not from the one that confirms it.
- A long gap splits a visit, even if the mouse is inside on both sides of it. The second visit has
  to be confirmed afresh.
- A visit's time ends at the first sample outside that it doesn't come back from. If a gap or the
  end comes first, it ends at its last sample, so with a stay of 1 a visit can take no time.
- A ring leaves out its hole. Where a polygon crosses itself, an area that it encloses twice is
  outside.
- A stay in a joined zone may run over several of its parts.
- Zones may overlap, and each is scored by itself. Visits that begin at the same row are in the
  order that their zones are listed. Of two rows with the same time, the upper one came first.

### The test and its bins
- A test's start is 0, or else before the recording's end. It can be set whether or not the
  recording is lined up, and survives lining up afresh. A recording that a hand-edited design starts
  too late isn't scored, and says so.
- The duration is over 0. Without one, a test runs to its recording's end. Bins run from the test's
  start, and the last may be shorter.
- The gap, the start, the duration and the bins' length are typed with a point or a decimal comma,
  and rounded to a millisecond.
- A file with no start of its own is asked for one if a start was set under its name for other
  contents. Until then it has no test and no bins, and the map has its whole track. A start counts
  as set under the name of each identical file in the batch.
- Under such a name, 0 or a blank answer is a start like any other, so the next edit asks again,
  with `was 0.000 s`. Elsewhere either clears the start, and an edit asks nothing.
- A recording that ends too soon counts as scored.
- The limit on bins counts those that a recording reaches, and not the rest of a duration.
  `not lined up` and a start to be set again come before `too many bins` as its status.
- Visits and gaps are found on the whole recording, and a period's edge divides them even between
  samples. A visit that begins on the edge between two bins counts in the later.
- Visits that began before the test and end after its start are in the order in which they really
  began.
- A visit that begins just as the test ends is left out, unless the recording ends there too. Then
  it's in the last bin. So a recording of no length has one bin, of no length.

### The design
- The recording that a blank drawing is begun on is lined up already. Any other has to be lined up
  before it can be drawn on. If a drawing with no zones or landmarks is begun again on a recording
  that isn't lined up, the others have to be lined up afresh.
- `A` judges a track by all of its positions, even outside the test or too few for a visit, but not
  by the stand-in that's set. A recording with no positions is lined up.
- Two recordings are lined up identically if the drawing gets exactly the same shift, turn and scale
  on both, even by different landmarks.
- A zone that's saved with no `drawn_on` is in the drawing's own coordinates, whichever recording it
  was drawn on. To make it exact on a turned or scaled recording, draw it again there. The same
  goes for landmarks that are saved with no `marked_on`.
- Marking new landmarks moves no zone, and recordings that were lined up stay so. Placing them at
  the two spots where they were marked lines a recording up identically with the one they were
  marked on.
- A zone's name can't contain `>`, and the spaces around a typed one are dropped. A design's file
  that lists two zones of one name is refused.
- After `n` joins two zones, the joined one is selected. Giving a zone its own name changes nothing.
- Undo goes back through every change since the program was started.
- `w` overwrites a design's file that something else has changed. A design that's still unsaved at
  the end is printed, and the exit code is 1. So is one that was changed and saved in this run, if
  its file no longer holds it by then.

### The screen and the table
- As in a video, y grows downward.
- A part has its zone's name at its top, if that place is free. Of two that want one place, the
  earlier gets it. The other goes to the nearest free place on its part, or else to one that touches
  it. Names in a row have a cell between them, but may be next to a landmark.
- A name that's wider than the map is left out. A sketch is drawn over the names.
- Setting the stand-in, or undoing that, resets the view and the cursor, as opening a recording
  does.
- Unknown time is highlighted as a straight line from where the mouse was lost to where it was
  found. Otherwise no line is drawn there.
- The scores, the order and the map's track are those of the period that's shown, and a visit's
  times in the order are cut to it. The view and the bar below the map cover the whole recording.
- `>` and `<` go round the whole test and as many bins as any recording's test has, apart from those
  with too many. A recording that lacks the bin has no numbers and no track there. If a change
  leaves no recording with that bin, the whole test is shown.
- The batch's table on the screen is for that period too. The times and the start above it are those
  of the selected recording. A row says how short its recording is before its order.
- A highlight has all of its samples that are in the period, and beyond an edge or a gap only the
  nearest. A visit that's carried over from an earlier bin is lit for time inside, but not for
  visits.
- A latency highlights the track from the test's start to the visit, with any unknown time in that.
- In the exported table, from and to count from the recording's first row, and length and order are
  the row's own. A recording that wasn't scored has one row, with the reason and blank cells, and
  `--table` then exits with 1.
- A yes to replacing a table is for the file as it was when the question was put, so if it has
  changed, it's looked at afresh. An export doesn't ask about a missing or empty file.
- An export looks at the folder first, so it asks nothing if a recording has changed. Unreadable
  files count as recordings there, and a folder that can't be listed stops it too.
- A table is known by its first three headings, so one with a column added among those is never
  replaced.
- The table is written for spreadsheets: it begins with a byte-order mark, and a name that could run
  as a formula gets a leading `'`.
