# Notes

## Open questions
- **Does any tracker write decimal commas, but a stand-in with a point, such as -1.0?** That file
  has both marks, so it's unreadable whatever the stand-in is, though with blanks it would be
  scored. It gets no wrong number. Rows at the stand-in could be let off, if files were read again
  whenever the setting changed.

## Rules that must always hold
1. A visit counts only after the mouse has stayed inside for the chosen number of samples, and
   every such stay is part of a visit.
2. Jitter at a border neither makes a visit nor splits one.
3. A long tracking gap is unknown time, and no zone gets credit for it.
4. For every zone, time inside, outside and unknown adds up exactly to the recording's length.
5. The track that's highlighted for a number is the track that the number came from.
6. Lining up puts the drawing's landmarks exactly on the recording's, and a recording that nobody
   has lined up gets no numbers.
7. My recordings are never written over, and my design is never lost without my being told.
8. While the recording that I drew a zone on is lined up as it was then, the zone scores it exactly
   as I drew it: its border is inside, and nothing beyond it is. The same goes for any recording
   that's lined up identically with that.
9. Saving a design and opening it again changes no number.
10. An export never destroys anything that this run didn't write, unless I've said yes to replacing
    it.
11. A recording with the chosen stand-in scores exactly as it would with those positions blank.

## Other rules
### Recordings
- Headings may be in any order or case, and other columns are ignored. `t`, `time_s` and `seconds`
  also mean time. Cells are separated by commas, semicolons, tabs or bars, whichever parts those
  headings.
- If the numbers for time, x and y, taken together, have both a point and a comma, the file is
  unreadable. The reason has the first line by which both have appeared.
- `-`, `NA` and `NaN` in x or y also mean that the mouse was lost. So does a row whose x and y both
  equal the stand-in, in the recording's own coordinates. One with just one of them is a position.
- The stand-in is one number within ±1,000,000, and is rounded as a position is. It's typed with a
  point, since `999,999` could be meant as a pair. It covers the whole batch, and changes no lining
  up. A design has none until it's set.
- Times are rounded to a millisecond, and count from the first row. Positions are rounded to a
  millionth of a unit, and must be within ±1,000,000.
- Two rows may have the same time. A time that goes backward, a cell that isn't a number or a row
  of the wrong width makes the file unreadable. It's still listed, with the reason.
- A cell that spans lines, in any column, makes the file unreadable. The reason has the line on
  which its row begins. A lone CR in quotes counts as a line break.
- Hidden files, subfolders' files and exported tables in the folder aren't recordings. Nor is the
  file that `--table > FILE` is about to fill. Any other empty file is listed as unreadable.

### Scores
- A recording's length runs from its first row to its last, even if the mouse was lost in those.
- A position holds until the next sample. A gap is long if the time between two samples is more
  than the setting, and then all of that time is unknown. Lost rows in a shorter gap neither count
  toward a stay nor interrupt it.
- Leaving takes as many samples as entering. A shorter slip across the border counts as time inside.
- A visit is timed from its first sample, and not from the one that confirms it.
- A long gap splits a visit, even if the mouse is inside on both sides of it. The second visit has
  to be confirmed afresh.
- A visit's time ends at the first sample outside that it doesn't come back from. If a gap or the
  end comes first, it ends at its last sample, so with a stay of 1 a visit can take no time.
- A border is inside its zone. A ring leaves out its hole. Where a polygon crosses itself, a part
  that it encloses twice is outside.
- Zones may overlap, and each is scored by itself. The order lists every visit by when it began, and
  visits that begin at the same row in the order that their zones were drawn. Of two rows with the
  same time, the upper one came first.

### The design
- Lining up belongs to a file's contents. It survives a new name, and has to be done again after
  any edit to the file.
- The recording that a blank drawing is begun on is lined up already. Any other has to be lined up
  before it can be drawn on. If a drawing with no zones or landmarks is begun again on a recording
  that isn't lined up, the others have to be lined up afresh.
- Two recordings are lined up identically if the drawing gets exactly the same shift, turn and scale
  on both, even by different landmarks.
- A zone that's saved with no `drawn_on` is in the drawing's own coordinates, whichever recording it
  was drawn on. To make it exact on a turned or scaled recording, draw it again there. The same
  goes for landmarks that are saved with no `marked_on`.
- Marking new landmarks moves no zone, and recordings that were lined up stay so. Placing them at
  the two spots where they were marked lines a recording up identically with the one they were
  marked on.
- Zones' names are distinct, and can't contain `>`.
- Undo goes back through every change since the program was started.
- If something else has changed the design's file, it isn't overwritten until the technician presses
  `w`. A design that's still unsaved at the end is printed, and the exit code is 1. So is one that
  was changed and saved in this run, if its file no longer holds it by then.

### The screen and the table
- As in a video, y grows downward.
- Setting the stand-in, or undoing that, resets the view and the cursor, as opening a recording
  does.
- Unknown time is highlighted as a straight line from where the mouse was lost to where it was
  found. Otherwise no line is drawn there.
- The table has a row for every recording. One that wasn't scored has the reason and blank cells,
  and `--table` then exits with 1.
- An export asks before it replaces an earlier table, unless the file already holds exactly the new
  one or exactly what this run last exported. It doesn't ask about a missing or empty file. A yes is
  for the file as it was when the question was put, so if it has changed, it's looked at afresh.
- A file that isn't a table is never replaced. A table is known by its first three headings, so one
  with a column added among those is left alone too.
- The table is written for spreadsheets: it begins with a byte-order mark, and a name that could run
  as a formula gets a leading `'`.
