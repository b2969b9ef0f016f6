# Notes

## Open questions
None.

## Rules that must always hold
1. No point is lost or counted twice: each is in one feature, stands alone or is listed as canceled.
2. A height correction, of either sign, changes only the levels of the points that it covers. It
   never moves a control point, though a later `PEG` takes the corrected level.
3. An outline that crosses itself or was never closed gets no area. It's on the list to recheck,
   unless it's a line with a length.
4. Each point is placed from the setup and pole height in force when it was shot.
5. Outlines that are open at once never take each other's points.
6. On a clean job, any disagreement with the old reader is on the list to recheck.
7. An outline never runs on past a deleted start of its own label without that being on the list to
   recheck.
8. Every shot with a distance of 0 is either deleted or on the list to recheck.
9. A line never has an area. It has a length just if it has two corners or more and doesn't cross,
   touch or run back over itself, and otherwise it's on the list to recheck.
10. Correcting a code gives the same features, lone points and canceled points as typing it at the
    shot would have, and changes no position or level.
11. Shots taken from a peg, or with a peg as the backsight, are placed just as they would be with a
    `CTL` record of the same figures.
12. No `FIX` changes the level of a peg's point after its `PEG` without that being on the list to
    recheck.

## Other rules
- The record format is the one that legacy/fieldbook.py defines.
- A line that can't be parsed or placed refuses the whole job, since later points may depend on it.
  So does a point number that's used twice, or a control point that's given two sets of coordinates.
- No field may hold a comma, so that two records that have run together are refused.
- A job is UTF-8. One that isn't is refused with the first line that isn't, even if an earlier line has
  another fault, or the file stops inside a character.
- Coordinates, lengths and pole heights are within 40,000 km of zero. A negative instrument height or
  distance refuses the job.
- The instrument stands only on a control point, which a `CTL` or a `PEG` makes.
- Repeating a `PEG` after a `FIX` has changed its point's level refuses the job, since the name then
  has other coordinates. So does a `PEG` of a point whose level is beyond 40,000 km.
- A shot may be a peg under several names, or if its outline is canceled, or its distance is 0.
- Every `DEL` of a point after a `PEG` of it is one item to recheck, even if it's a repeat, the peg was
  never used, or a `CTL` had already given that name the same figures.
- A `FIX` lists each peg's point whose level it changes once, in the order shot, after any item about
  its range. That's so even if the point is deleted, the peg was never used, or the `FIX` puts back the
  level that the peg was given.
- The pole height carries over when the instrument moves.
- A shot that goes back to a corrected pole height is listed even if it or the shot before it is
  deleted, or the instrument moved between them. No later record takes it off the list, and a `FIX`
  that comes after it never puts it there.
- Where height corrections overlap, the later one wins. One whose ends aren't both earlier points, in
  order, still corrects the earlier points in its range, and is to be rechecked.
- A missing `END`, and a `DEL` or a `CODE` of a point that hasn't been shot, are to be rechecked. The
  items that name a line of the job come first, in the order of those lines.
- Any `CODE` keeps a job from being clean, even one that changes nothing. That reason ranks just after
  a corrected height.
- A corrected point shows the code that was typed at the shot, and not that of an earlier `CODE`. It
  shows it whenever the text differs, even if only in case.
- Shots with a distance of 0 are listed in the order shot, after a missing `END` and before the
  unknown codes.
- Codes may be in either case, and W01 is W1. A point has one code, so a shared corner is shot twice.
- A point with an unknown or empty code stands alone, and is to be rechecked.
- A label can be used again. Starting one that's still open leaves the earlier outline never closed.
- Continuing, closing or ending a label that isn't open starts an outline, which may have an area or a
  length. It's to be rechecked, even if it's later canceled. Canceling a label that isn't open cancels
  only that point, and is to be rechecked.
- A wall or trench edge is a line only if its last code is `EN`. One that just stops, and a pit that
  ends with `EN`, are listed as never closed.
- A line's length is on the plan, from corners rounded to millimeters. The edges are added, and the
  sum is rounded once, to 0.001 m.
- A line that ends exactly on its start touches itself. A line's corner is named by its first shot,
  and its crossing by the earliest edge that meets a later one, and the earliest that it meets.
- A line with no length, or one that turns back at a corner of less than 10 degrees, is listed among
  the features with no area, in their order. The angle is between corners rounded to millimeters.
- Deleted starts are listed in the order that they were shot, just before the features with no area.
- An area is on the plan, from corners rounded to millimeters, and is rounded to 0.001 m2. An outline
  whose corners are all in line has no area. Any other may be of any width, so a thin one may get
  0.000.
- Touching counts as crossing. Only shots in a row at exactly one place, or a close exactly on the
  start, are one corner, so a miss of a few millimeters may count as a crossing.
- The old reader agrees if it has the same outlines, each coordinate within 1 mm, and each area within
  what such a shift could cause. If it fails, crashes or takes more than a minute, the report is
  still printed, and lists that to recheck.
- The old reader doesn't know `EN`, so it agrees on a line just if it has that outline without the
  last point and with no area. That point's coordinates are still compared.
