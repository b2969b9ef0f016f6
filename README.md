# Excavation survey code reader

Archaeologists survey a site one point at a time with a total station, and type a short code at each
shot. This program reads the file that the instrument writes, which is called a job. It places each
point on the site's grid, and joins the points into features, which are the outlines of walls, pits and
trench edges. It prints their areas and lengths, and a list of things to recheck before the trench is
backfilled. It replaces the firm's older Python reader, and checks simple jobs against it.

## Running it
Building needs Stet, Python 3.11 and a C compiler. From the top of the project, run:

    stet build
    tmp/main examples/north-field.job

That job traces a pit and a wall at the same time, and records a find:

    JOB,North Field
    CTL,A,100.000,200.000,50.000
    CTL,B,100.000,250.000,50.000
    STN,A,1.500,B,0.0000
    POLE,1.800
    PT,1,0.0000,90.0000,4.000,P1 ST
    PT,2,90.0000,90.0000,6.000,W1 ST
    PT,3,36.8699,90.0000,5.000,P1
    PT,4,90.0000,90.0000,3.000,P1 CL
    PT,5,90.0000,90.0000,9.000,W1
    PT,6,45.0000,90.0000,2.828,FIND coin
    END

Its report gives the pit an area, and warns that the crew never finished the wall:

    Job: North Field
    Old reader: not compared, since there's something to recheck

    Recheck before backfilling: 1
      W1 from point 2 was never closed

    Features: 2
      P1, pit, area 6.000 m2
        point         east        north     level  code
            1      100.000      204.000    49.700  P1 ST
            3      103.000      204.000    49.700  P1
            4      103.000      200.000    49.700  P1 CL
      W1, wall, no area: it was never closed
        point         east        north     level  code
            2      106.000      200.000    49.700  W1 ST
            5      109.000      200.000    49.700  W1

    Standing alone: 1
        point         east        north     level  code
            6      102.000      202.000    49.700  FIND coin

    Canceled: 0

Add `--json` to get the same results as JSON. With no file, the program reads standard input.
examples/mill-lane.job is a longer job, with a move and corrections.

The exit code is 0 if there's nothing to recheck, 1 if there is, and 2 if the job can't be read. It's
3 if the output couldn't be written, or 141 if that's because a pipe was closed. Keep the folder
main.foreign beside the program, since without it Python can't start, and every run exits with 2.

## Records
A job is UTF-8 text with one record on each line, as legacy/fieldbook.py writes it. Lengths are meters
to 3 places, and angles are decimal degrees to 4. Horizontal angles run clockwise, and a zenith angle
of 90 is level. No field may hold a comma.

| Record | Meaning |
|-|-|
| `JOB,name` | This comes first. |
| `CTL,name,east,north,level` | This is a control point, whose place is known. |
| `STN,control,height,backsight,reading` | The instrument is now `height` above one control point, and reads `reading` toward another. |
| `POLE,height` | The pole has this height from here on, even if the instrument moves. |
| `PT,number,horizontal,zenith,distance,code` | This is a shot, with its slope distance and its code. |
| `FIX,first,last,height` | The earlier shots numbered `first` to `last` really had this pole height. |
| `CODE,number,code` | That earlier shot really had this code, which may be empty. |
| `DEL,number` | That earlier shot is canceled, and its code changes no outline. |
| `PEG,name,number` | That earlier shot is now a control point with this name, called a peg. |
| `END` | This comes last. |

## Codes
An outline's label is W (wall), P (pit) or T (trench edge) and a number. Any number of outlines may be
open at once. Codes may be in either case, and W01 is W1. A point has one code, so shoot a shared
corner twice.

| Code | Meaning |
|-|-|
| `P1 ST` | The outline starts at this point. |
| `P1` | It continues through this point. |
| `P1 CL` | This is its last corner, which joins the first. |
| `W1 EN` | This is its last point, which doesn't join the first. |
| `P1 X` | The open outline is canceled, along with this point. |
| `FIND`, `LEVEL`, `SAMPLE` | The point stands alone. A note may follow. |

## Rules
Here, "listed" means put on the list to recheck. NOTES.md has that list's order, and the finer points.

### Refusals and slips
- A line that can't be read or placed refuses the whole job, and the message names that line. So does
  a point number that's used twice, or a control point that's given two sets of coordinates.
- A point with an unknown or empty code stands alone, and is listed.
- The instrument writes a distance of 0 when it gets no reading. That shot is placed at the instrument
  and joined like any other, and it's listed unless a `DEL` deletes it.
- A missing `END` is listed. So is a `DEL` or a `CODE` of a point that hasn't been shot, and a `FIX`
  whose ends aren't both earlier points, in order.

### Outlines
- A closed outline gets an area, unless it crosses or touches itself, or its corners are all in line.
  **Don't shoot the first corner again to close it,** since a near miss may count as a crossing.
- A wall or trench edge that ends with `EN` is a line, which gets a length and never an area. It has no
  length if it has fewer than two corners, or crosses, touches or runs back over itself.
- An outline that just stops was never closed, and nor was a pit that ends with `EN`. Every feature
  with neither an area nor a length is listed.
- A wall that's shot out of order may still get a length, which is too long. So a line that has a
  length is listed at its first corner of less than 10 degrees, even if the corner is real. A closed
  outline's sharp corner isn't listed, and nor is a line that's out of order but has only wider ones.
- A label can be used again. Starting one that's still open leaves the earlier outline never closed.
  Any other code for a label that isn't open is listed, and starts an outline unless it's a cancel.
- Deleting a start can join two outlines into one. So every deleted start between the first and last
  points of an outline with its label is listed. A deleted close, end or cancel can join them too, but
  it isn't listed, since that's how a crew reopens an outline.

### Corrections
- A pole height is negative if the pole is upside down. A `FIX` changes only the levels of the shots
  that it covers, and where two overlap, the later one wins. Later shots still go by `POLE`.
- **After a `FIX` of the latest shot, give a `POLE`,** even if the pole has been put back. A shot is
  listed if the one just before it has been corrected to a height other than the one in force, and no
  `POLE` came between them. Only that shot is listed, though those after it may be just as wrong.
- A corrected code counts as if it had been typed at the shot, so later points may join differently.
  The latest `CODE` for a point wins, and a deleted point stays deleted. The report shows what was
  typed, as in `W1 EN (was "W1")`.

### Pegs
- A peg has the east, north and level that the report would show for its point if the job ended at the
  `PEG`. The job is refused if that point hasn't been shot, or is already deleted.
- **Put any `FIX` of a peg's shot before its `PEG`.** A later one corrects that point, and is listed if
  that changes its level. But the control point and the shots from it keep their levels, and the list
  doesn't name those shots.
- A later `DEL` of a peg's point is listed, and the control point stays. Canceling that point with `X`
  isn't listed.

### The old reader
A job is clean if it has one setup, one pole height, no `FIX` or `CODE`, no canceled points and nothing
to recheck. Only a clean job is run through the old reader, which can't be trusted with any other. It
agrees if it has the same points, each coordinate within 1 mm, and the same outlines, with each area
within what such a shift could cause. It doesn't know `EN`, so it must give a line no area, and leave
the last point out of its outline. Each disagreement is listed. If the old reader fails, crashes or
takes more than a minute, the report is still printed, and that's listed.

### Sizes
Coordinates, lengths and pole heights must be within 40,000 km of zero, and a distance or an
instrument's height can't be negative. A job of a million points takes about a second and 300 MB. It
takes up to about 3 seconds and 1.5 GB if every point is to be rechecked, and 10 to 15 seconds if it's
compared with the old reader. A `FIX` takes time for each point that it covers. A single outline of
100,000 points takes about 10 seconds, or a minute if it's very jagged.

## What's proved
These hold for every job that's accepted, in a run that finishes. `stet prove --list-claims` prints the
exact claims.

- Every shot gives one point, placed from the latest `STN` before it. Its pole height and its code come
  from the latest `FIX` and `CODE` that correct it, or else from the `POLE` in force and the shot. It's
  deleted just if a later `DEL` names it.
- A peg has the figures that its point had at the `PEG`, and no record moves a control point.
- Every point is in one feature, stands alone or is shown as canceled, and none is lost or counted
  twice. An outline has just its own points, in the order shot.
- A feature has an area, or a length, just when the rules above say so. They take the points as they're
  printed, and allow no margin. An area is the shoelace formula's, to the nearest 0.001 m2.
- Every feature with neither an area nor a length is listed, with a reason that's true. So are the
  distances of 0, the shots that go back to a corrected pole height, the corrected and deleted pegs,
  the deleted starts and the sharp corners that the rules above describe. An unknown code or a missing
  start never leaves the list empty.
- The old reader is asked only about a clean job. Each point or outline on which it differs is listed,
  though lists that can't be lined up with ours are one item. A failure is listed too.
- The JSON has each feature, point, level, area, length and item to recheck in its place. Unless
  writing fails, the exit code is 0 just if there's nothing to recheck.

## What's only tested
A mistake in any of these would leave the proofs true:

- Reading the input, parsing a record or a code, and deciding which jobs are refused are only tested.
- So is the arithmetic that places a shot, adds up a line or measures a corner, and so is the shoelace
  formula itself. A length within about a billionth of a millimeter of a half could round the other
  way, and the test for 10 degrees is exact for edges of up to 290 km.
- So is the rest of the list to recheck. That includes its order and wording, a missing `END`, a record
  that names no earlier shot, and that nothing is listed without cause.
- So are the call into Python, what happens if it crashes or hangs, and how far its areas may differ.
- So are the whole text report, and the job's name and the old reader's verdict in the JSON.

The tests use examples, generated jobs, and made-up sites of up to 100,000 points whose true shapes are
known. Indexes and sums that aren't proved safe are checked as the program runs, and a failed check
ends it with 101. Before you commit a change, run `stet prove --thorough`, and then
`stet test --thorough --scripts`.
