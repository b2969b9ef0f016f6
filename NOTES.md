# Notes

## Rules that must always hold
1. No point is lost or counted twice: each is in one feature, stands alone or is listed as canceled.
2. A height correction, of either sign, changes only the levels of the points that it covers. It
   never moves a control point, though a later `PEG` takes the corrected level.
3. An outline that crosses itself or was never closed gets no area. It's on the list to recheck,
   unless it's a line with a length.
4. Each point is placed from the setup and pole height in force when it was shot.
5. Outlines that are open at once never take each other's points.
6. On a clean job, any disagreement with the old reader is on the list to recheck.
7. An outline never runs on past a deleted start of its own label without that being on the list to
   recheck.
8. Every shot with a distance of 0 is either deleted or on the list to recheck.
9. A line never has an area. It has a length just if it has two corners or more and doesn't cross,
   touch or run back over itself, and otherwise it's on the list to recheck.
10. Correcting a code gives the same features, lone points and canceled points as typing it at the
    shot would have, and changes no position or level.
11. Shots taken from a peg, or with a peg as the backsight, are placed just as they would be with a
    `CTL` record of the same figures.
12. No `FIX` changes the level of a peg's point after its `PEG` without that being on the list to
    recheck.

## Other rules
- The list to recheck is in this order:
  1. The items that name a line of the job, in the order of those lines. A `FIX` has any item about
     its range first, and then its pegs in the order shot.
  2. A missing `END`.
  3. Shots with a distance of 0, in the order shot.
  4. Unknown codes, in the order shot.
  5. Missing starts, and cancels of a label that wasn't open, in the order shot.
  6. Deleted starts, in the order shot.
  7. Features with no area or length, and lines with a sharp corner, in the order of the features.
  8. The old reader's failure, or else its disagreements on points and then those on outlines.
- Features are shown in the order that they were started, lone points in the order shot, and canceled
  points by number.
- Only shots in a row at exactly one place, or a close exactly on the start, are one corner, and its
  first shot names it. A line that ends exactly on its start touches itself. Touching counts as
  crossing, and a crossing names the earliest edge that meets a later one, and the earliest that it
  meets. In a closed outline, an edge's two neighbors are passed over.
- Areas, lengths and angles are on the plan, from corners rounded to millimeters. An area is rounded
  to 0.001 m2, so a thin outline may get 0.000. A line's edges are added, and the sum is rounded once,
  to 0.001 m.
- A job that isn't UTF-8 is refused with the first line that isn't, even if an earlier line has another
  fault, or the file stops inside a character.
- A `FIX` whose ends aren't both earlier points, in order, still corrects the earlier points in its
  range.
- A shot that goes back to a corrected pole height is listed even if it or the shot before it is
  deleted, or the instrument moved between them. Any `POLE` between the two shots clears it, even one
  before the `FIX`. No later record takes it off the list, and a `FIX` that comes after it never puts
  it there.
- A shot may be a peg under several names, whatever its code, even if its outline is canceled or its
  distance is 0. It's joined and shown as usual. A `PEG` is refused if its point's level is beyond
  40,000 km, or if it's repeated after a `FIX` has changed that level, since the name then has other
  coordinates.
- A peg's point is listed once for each later `DEL` of it, and once for each later `FIX` that changes
  its level. That's so even if the point is already deleted, the peg was never used, a `CTL` had already
  given that name the same figures, or the `FIX` puts back the level that the peg was given.
- An outline with no start code may still have an area or a length. A missing start or a deleted one is
  listed even if the outline ends canceled. Canceling a label that isn't open cancels only that point.
- A corrected point shows the code that was typed at the shot, and not that of an earlier `CODE`. It
  shows it whenever the text differs, even if only in case.
- In the JSON, that code is the point's `"was"`, and a line has `"closed":false,"line":true` and then
  any `"length"`.
- Any `CODE` keeps a job from being clean, even one that changes nothing, but a `PEG` alone doesn't. The
  report gives the first reason that applies: a move, a new pole height, a `FIX`, a `CODE`, canceled
  points, and then something to recheck.
