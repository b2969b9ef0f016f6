# Notes

## Open questions
SPEC.md is a short brief, so these were decided without the owner.
- **What is the firm's record format?** None was given. legacy/fieldbook.py defines one, of
  total-station shots from known control points.
- **What is a clean job?** Here it is one that the old reader can get right: one setup, one pole
  height, nothing corrected or canceled, and nothing to recheck.
- **May a wall be surveyed as a line?** The brief has no code that ends an outline without closing
  it, so such a wall is reported as never closed.
- **May the instrument stand on a surveyed point?** No, only on a control point. Otherwise a height
  correction to that point would have to move points that it doesn't cover.

## Rules that must always hold
1. No point is lost or counted twice: each is in one feature, stands alone or is listed as canceled.
2. A height correction changes the level of the points that it covers, and nothing else.
3. An outline that crosses itself or was never closed gets no area, and is on the list to recheck.
4. Each point is placed from the setup and pole height in force when it was shot.
5. Outlines that are open at once never take each other's points.
6. On a clean job, any disagreement with the old reader is on the list to recheck.
