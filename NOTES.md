# Notes

## Rules that must always hold
1. No point is lost or counted twice: each is in one feature, stands alone or is listed as canceled.
2. A height correction, of either sign, changes only the levels of the points that it covers. It
   never moves a control point, though a later `PEG` takes the corrected level.
3. An outline that crosses itself or was never closed gets no area. It's on the list to recheck,
   unless it's a line with a length.
4. Each point is placed from the setup and pole height in force when it was shot.
5. Outlines that are open at once never take each other's points.
6. On a clean job, any disagreement with the old reader is on the list to recheck.
7. An outline never runs on past a deleted start of its own label without that being on the list to
   recheck.
8. Every shot with a distance of 0 is either deleted or on the list to recheck.
9. A line never has an area. It has a length just if it has two corners or more and doesn't cross,
   touch or run back over itself, and otherwise it's on the list to recheck.
10. Correcting a code gives the same features, lone points and canceled points as typing it at the
    shot would have, and changes no position or level.
11. Shots taken from a peg, or with a peg as the backsight, are placed just as they would be with a
    `CTL` record of the same figures.
12. No `FIX` changes the level of a peg's point after its `PEG` without that being on the list to
    recheck.

## Other rules
- The list to recheck is in this order:
  1. The items that name a line of the job, in the order of those lines. A `FIX` has any item about
     its range first, and then its pegs in the order shot.
  2. A missing `END`.
  3. Shots with a distance of 0, in the order shot.
  4. Unknown codes, in the order shot.
  5. Missing starts, and cancels of a label that wasn't open, in the order shot.
  6. Deleted starts, in the order shot.
  7. Features with no area or length, and lines with a sharp corner, in the order of the features.
  8. The old reader's failure, or else its disagreements on points and then those on outlines.
- Features are shown in the order that they were started, lone points in the order shot, and canceled
  points by number.
- Only shots in a row at exactly one place, or a close exactly on the start, are one corner, and its
  first shot names it. A line that ends exactly on its start touches itself. Touching counts as
  crossing, and a crossing names the earliest edge that meets a later one, and the earliest that it
  meets.
- Areas, lengths and angles are on the plan, from corners rounded to millimeters. An area is rounded
  to 0.001 m2, so a thin outline may get 0.000. A line's edges are added, and the sum is rounded once,
  to 0.001 m.
- A line that can't be parsed or placed refuses the whole job, since later points may depend on it.
  So does a point number that's used twice, or a control point that's given two sets of coordinates.
- No field may hold a comma, so that two records that have run together are refused.
- A job that isn't UTF-8 is refused with the first line that isn't, even if an earlier line has another
  fault, or the file stops inside a character.
- Coordinates, lengths and pole heights are within 40,000 km of zero. A negative instrument height or
  distance refuses the job.
- The pole height carries over when the instrument moves.
- Where height corrections overlap, the later one wins. One whose ends aren't both earlier points, in
  order, still corrects the earlier points in its range, and is to be rechecked.
- A missing `END`, and a `DEL` or a `CODE` of a point that hasn't been shot, are to be rechecked.
- A shot that goes back to a corrected pole height is listed even if it or the shot before it is
  deleted, or the instrument moved between them. No later record takes it off the list, and a `FIX`
  that comes after it never puts it there.
- A shot may be a peg under several names, or if its outline is canceled, or its distance is 0. A `PEG`
  is refused if its point's level is beyond 40,000 km, or if it's repeated after a `FIX` has changed
  that level, since the name then has other coordinates.
- After a `PEG`, each `DEL` of its point and each `FIX` that changes its level is one item to recheck.
  That's so even if the point is already deleted, the peg was never used, a `CTL` had already given
  that name the same figures, or the `FIX` puts back the level that the peg was given.
- Codes may be in either case, and W01 is W1. A point has one code, so a shared corner is shot twice.
- A point with an unknown or empty code stands alone, and is to be rechecked.
- A label can be used again. Starting one that's still open leaves the earlier outline never closed.
- Continuing, closing or ending a label that isn't open starts an outline, which may have an area or a
  length. It's to be rechecked, even if it's later canceled. Canceling a label that isn't open cancels
  only that point, and is to be rechecked.
- A corrected point shows the code that was typed at the shot, and not that of an earlier `CODE`. It
  shows it whenever the text differs, even if only in case.
- Any `CODE` keeps a job from being clean, even one that changes nothing. The report gives the first
  reason that applies: a move, a new pole height, a `FIX`, a `CODE`, canceled points, and then
  something to recheck.
- The old reader's area may differ from ours by what a shift of 1 mm in each coordinate could cause.
  If it fails, crashes or takes more than a minute, the report is still printed, and lists that to
  recheck.
