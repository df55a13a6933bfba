# Notes

## Open questions
SPEC.md is a brief, so these were decided without the lab. Each one changes the numbers.

- **Does leaving need the same number of samples as entering?** Assumed yes, or jitter would split
  one visit into many. A shorter slip across the border counts as time inside.
- **Does a visit's time start at its first sample, or once it's confirmed?** Assumed the first, so
  that a stricter setting doesn't shave time off every visit.
- **Is it one visit or two if the mouse is inside on both sides of a long gap?** Assumed two, since
  nobody knows where it was. The second has to be confirmed afresh.
- **Can a recording be a mirror image of the drawing?** Assumed not. Two landmarks fix a shift, a
  turn and a scale, and can't show a mirror or a tilted camera.

## Rules that must always hold
1. A visit counts only after the mouse has stayed inside for the chosen number of samples, and
   every such stay is part of a visit.
2. Jitter at a border neither makes a visit nor splits one.
3. A long tracking gap is unknown time, and no zone gets credit for it.
4. For every zone, time inside, outside and unknown adds up exactly to the recording's length.
5. The track that's highlighted for a number is the track that the number came from.
6. Lining up puts the drawing's landmarks exactly on the recording's, and a recording that nobody
   has lined up gets no numbers.
7. My recordings are never written over, and my design is never lost without my being told.
