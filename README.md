# Excavation survey code reader

Reads a total-station job, applies its instrument moves, pole heights and corrections, and joins its
interleaved points into walls, pits and trench edges. It prints the outlines, and a list to recheck
before backfilling. A clean job is also run through the firm's older Python reader, and any
disagreement goes on that list.

Building needs Python 3.11 and a C compiler. Keep the folder main.foreign beside the program.

    stet build
    tmp/main examples/mill-lane.job           # prints examples/mill-lane.txt
    tmp/main --json < examples/mill-lane.job

It exits with 0 if there's nothing to recheck, 1 if there is, 2 if the job can't be read (naming the
line), and 3 if the output couldn't be written, or 141 if that's because a pipe was closed. If Python
can't start, as when main.foreign is missing, it reads no job at all, and exits with 2.

## A job
legacy/fieldbook.py has the older writer and reader. Lengths are meters to 3 places, and angles are
decimal degrees to 4. Horizontal angles run clockwise, and a zenith angle of 90 is level.

| Record | Meaning |
|-|-|
| `JOB,name` | Comes first |
| `CTL,name,east,north,level` | A control point |
| `PEG,name,number` | That earlier shot is a control point with this name, from here on |
| `STN,control,height,backsight,reading` | The instrument is now `height` above one control point, and reads `reading` toward another |
| `POLE,height` | The pole's height from here on. Here and in `FIX`, it's negative if the pole is upside down |
| `PT,number,horizontal,zenith,distance,code` | A shot, with its slope distance |
| `FIX,first,last,height` | The earlier shots numbered `first` to `last` really had this pole height. Later shots still go by `POLE` |
| `DEL,number` | That shot is canceled, and its code changes no outline |
| `CODE,number,code` | That earlier shot really had this code, which may be empty. The latest for a point wins |
| `END` | Comes last |

The instrument writes a distance of 0 when it gets no reading. Such a shot is placed at the instrument
and joined like any other, but it's listed to recheck, whatever its code, unless a `DEL` deletes it.

**After a `FIX` of the latest shot, give a `POLE`,** even if the pole has been put back. A shot is
listed to recheck if, at its line, the shot just before it has been corrected to a height other than
the one in force, and no `POLE` came between the two shots. Its level still goes by the `POLE` in force.
Only that shot is listed, though those after it may be just as wrong. Nothing is listed if the `FIX`
leaves out the latest shot, or if any `POLE` came between the shots, even one before the `FIX`.

A peg has the east, north and level that the report would show for its point if the job ended at the
`PEG`. The shot may have any code, and is joined and shown as usual. The job is refused if that point
hasn't been shot or is already deleted, or if the name has other coordinates. A later `DEL` cancels the
point and is listed to recheck, but the control point stays. **Put any `FIX` of a peg's shot before its
`PEG`.** A later one corrects that point, and is listed to recheck if that changes its level. But the
control point and the shots taken from it keep their levels, and the list doesn't name those shots.
Canceling a peg's point with `X` isn't listed.

Every rule goes by a corrected code, as if it had been typed at the shot, so later points may join
differently. A deleted point stays deleted. Where the text differs from what was typed, the report
shows `W1 EN (was "W1")`, and the JSON has `"was":"W1"`.

An outline's label is W (wall), P (pit) or T (trench edge) and a number. Any number may be open at once.

| Code | Meaning |
|-|-|
| `P1 ST` | Starts the outline at this point |
| `P1` | Continues it |
| `P1 CL` | This is its last corner, which joins the first. Don't shoot the first again, since a near miss may cross it |
| `W1 EN` | This is its last point, which doesn't join the first |
| `P1 X` | Cancels the open outline, along with this point |
| `FIND`, `LEVEL`, `SAMPLE` | The point stands alone. A note may follow |

A wall or trench edge that ends with `EN` is a line. It gets a length on the plan, and never an area.
If it has fewer than two corners, or crosses, touches or runs back over itself, it has no length, and
is listed to recheck. In the JSON, a line has `"closed":false,"line":true` and then any `"length"`.
A pit can't be a line, so one that ends with `EN` was never closed.

Real shots are never exactly in line, so a wall that's shot out of order may still get a length, which
is too long. To catch that, a line with a length is listed to recheck if the two edges at any corner
make an angle of less than 10 degrees on the plan. It keeps its length, and only the first such corner
is named. A corner that really is that sharp is listed too. A wall that's out of order but has only
wider corners, as a curved one may, isn't listed, and nor is a closed outline's sharp corner.

If a pit is left open and the next one's start is deleted, the two join, and may get one area. A job
can't say whether the code was bad or only the shot, so every deleted start that was shot between the
first and last points of an outline with its label is listed to recheck, even if it was just a slip
or the outline ends canceled. A deleted close, end or cancel isn't listed, since that's how a crew
reopens an outline.

A job is clean if it has one setup, one pole height, no `FIX` or `CODE`, no canceled points and
nothing to recheck. A `PEG` alone doesn't count against it. The old reader can't be trusted with any
other job.

## What's proved
These hold for every job that's accepted. `stet prove --list-claims` prints the exact claims, and
src/proofs/ has the longer reasons. The proofs follow the results as far as the JSON and the exit
code. That the text report shows the same results is only tested.

**Reading**
- No line that isn't blank is skipped, and there's one point for each shot, in order.
- Each point is placed from the latest `STN` before its shot, and from nothing after it. The
  arithmetic that places it is only tested.
- A point's level is the prism's, less the pole height. That's the height in the last `FIX` that
  corrects the point, or else in the latest `POLE` before its shot.
- A `FIX` changes only the levels of the earlier points that it covers. If one of them is made a peg
  afterward, the peg and the shots from it take the corrected level.
- A shot is on the list to recheck if, at its line, the shot just before it has a pole height other
  than the one in force, and no `POLE` came between them.
- A point's code is the one in the last `CODE` that corrects it, or else the one that was typed. A
  `CODE` changes no position or level, and what was typed is kept.
- A point is deleted just if a later `DEL` names it.
- Every shot with a distance of 0 is either deleted or on the list to recheck.

**Pegs**
- A peg is made only from a point that's been shot and isn't deleted, and has the east, north and
  level that the point has at that line.
- Shots from a peg, or with a peg as the backsight, are placed from those figures by the same rule as
  from a `CTL`'s.
- No later record moves or removes a control point. So if a `FIX` corrects a peg's shot after its
  `PEG`, the levels taken from that peg stay as they were.
- No record changes the level of a point that an earlier `PEG` named without that being on the list to
  recheck. So at the end, each peg's point has the figures that it had at its `PEG`, or is listed.
- Each `DEL` of a point that an earlier `PEG` named is on the list to recheck.

**Joining**
- A corrected code counts just as if it had been typed at the shot, here and in the rules below.
- Every point is in one feature, stands alone or is listed as canceled. None is lost, listed twice
  or altered on the way.
- An outline runs until its label is closed, ended, canceled or started again. It's one feature, with
  just its own points in the order that they were shot. If it's canceled, so are all of its points.
- A deleted point is canceled, and any other point with no outline's code stands alone.
- If a point that isn't deleted has an unknown code, or an outline doesn't begin with its start
  code, the list to recheck isn't empty.
- Each deleted start that was shot between the first and last points of an outline with its label is
  on the list to recheck, with that outline's name, even if the outline ends canceled.

**Areas**

These rules, and those for lines, take the points as they're printed, to the millimeter, and allow no
margin. So edges that miss by a hair don't meet, and a wall that runs back almost exactly over itself
still gets a length.
- A feature has an area if, and only if, its last point has the close code, its points aren't all in
  line, and no two of its edges, other than neighbors, have a point in common. Only shots in a row at
  exactly one place, or a close exactly on the start, are merged into one corner.
- An outline with an area doesn't double back: no corner is on any edge but its own two.
- The area is the shoelace formula's over all of its points, to the nearest 0.001 m2.
- Every feature with neither an area nor a length is on the list to recheck, and the reason given is
  true. If that's a crossing, the two edges that it names do meet.

**Lines**
- A line never has an area, and nothing else has a length.
- A line has a length if, and only if, it has two corners or more, and no two of its edges have a
  point in common, other than the corner between neighbors. Shots in a row at exactly one place are
  one corner. The length is worked out from just those corners, but that arithmetic is only tested.
- A crossing names the earliest edge that meets a later one, and the earliest that it meets, by the
  first shot at each corner.
- A line with a length and a corner of less than 10 degrees is on the list to recheck, with the first
  shot at the first such corner. Measuring the angle is only tested.

**The old reader**
- It's called only for a clean job, at most once, with the job's text. A clean job is always compared
  with its answer, or else the old reader is said to have failed.
- It agrees just if it has the same points, each coordinate within 1 mm once it's rounded, and the
  same outlines, with areas that are close enough. What's close enough is only tested. For a line, it
  must have the outline without the last point, and with no area.
- Each point or outline that differs is an item to recheck. So is a failure, or a list of points or
  of outlines that can't be lined up with ours, which is one item.

**Output**
- Unless writing fails, what's printed is the report or the JSON for the text that was read. The
  exit code is then 0 if there's nothing to recheck, and otherwise 1.
- A run that reports bad input or lost output exits with 2 or 3.
- The JSON has each feature, point, level, area, length, former code and item to recheck in its place.

## What's only tested
The proofs take these as given, so a mistake in one would leave them true:
- Reading the command line and the input, parsing one line into a record, and parsing a code.
- The arithmetic that sets up the instrument and places a shot, including the instrument's height and
  the backsight.
- That the shoelace formula gives the area. It's checked against a count of grid points.
- Adding up a line's edges, and rounding the sum. It's checked against 28-digit arithmetic. The
  fractions of a millimeter are added as floats, so a sum within about a billionth of a millimeter of
  a half could round the other way.
- Whether a corner is less than 10 degrees. That's worked out in whole numbers, and is exact for edges
  of up to 290 km.
- How far the old reader's area may be from ours, and the Python that calls that reader.
- That the report outlives a crash or a hang of the old reader, and that one which works isn't said
  to fail.
- The wording of labels and messages, and the line numbers in them.
- The job's name and the old reader's verdict in the JSON, and all of the text report.

No proof says which jobs are refused, or that a valid one is accepted. Nor does one cover the rest
of the list to recheck: its order, a doubtful `FIX`, `DEL` or `CODE`, a missing `END`, which item
each doubtful code gets, that a line with a length is listed only for a sharp corner, and that no
other point is listed as a deleted start, as a deleted or corrected peg, for its pole height or for
a distance of 0. The tests try these on examples and on generated jobs. They compare generated jobs
with ones whose corrected codes were typed at the shot, and with ones where each `PEG` is a `CTL`
that's copied from the report so far. test/site_test.py also surveys made-up sites of up to 100,000
points with the old writer, and checks the results against where the points really are.

The proofs are about runs that finish. Indexes and sums that aren't proved safe are checked as the
program runs, and a failed check ends it with 101.

A job of a million points takes about a second and 300 MB, or 3 seconds and 600 MB if every point is
to be rechecked, has its code corrected or is a peg, or 10 to 15 seconds if it's compared with the old
reader. A `FIX` takes time for each point that it covers. The search for crossings tries every pair of
edges, so a single outline or line of 100,000 points takes about 10 seconds, or a minute if it's very
jagged.
