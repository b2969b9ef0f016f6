# Excavation survey code reader

Reads a total-station job, applies its instrument moves, pole heights and corrections, and joins its
interleaved points into walls, pits and trench edges. It prints the outlines, and a list to recheck
before backfilling. A clean job is also run through the firm's older Python reader, and any
disagreement goes on that list.

Building needs Python 3.11 and a C compiler. Keep the folder main.foreign beside the program.

    stet build
    tmp/main examples/mill-lane.job           # prints examples/mill-lane.txt
    tmp/main --json < examples/mill-lane.job

It exits with 0 if there's nothing to recheck, 1 if there is, 2 if the job can't be read (naming the
line), and 3 if the output couldn't be written.

## A job
legacy/fieldbook.py has the older writer and reader. Lengths are meters to 3 places, and angles are
decimal degrees to 4. Horizontal angles run clockwise, and a zenith angle of 90 is level.

| Record | Meaning |
|-|-|
| `JOB,name` | Comes first |
| `CTL,name,east,north,level` | A control point |
| `STN,control,height,backsight,reading` | The instrument is now `height` above one control point, and reads `reading` toward another |
| `POLE,height` | The pole's height from here on |
| `PT,number,horizontal,zenith,distance,code` | A shot, with its slope distance |
| `FIX,first,last,height` | The earlier shots numbered `first` to `last` really had this pole height. Later shots still go by `POLE` |
| `DEL,number` | That shot is canceled, and its code does nothing |
| `END` | Comes last |

An outline's label is W (wall), P (pit) or T (trench edge) and a number. Any number may be open at once.

| Code | Meaning |
|-|-|
| `P1 ST` | Starts the outline at this point |
| `P1` | Continues it |
| `P1 CL` | This is its last corner, which joins the first. Don't shoot the first again, since a near miss may cross it |
| `P1 X` | Cancels the open outline, along with this point |
| `FIND`, `LEVEL`, `SAMPLE` | The point stands alone. A note may follow |

A job is clean if it has one setup, one pole height, no corrections, no canceled points and nothing
to recheck. The old reader can't be trusted with any other.

## What's proved
- Every point that was read is in one feature, stands alone or is listed as canceled. None is lost,
  listed twice or altered on the way.
- A feature holds only points that were coded with its label and weren't deleted.
- A height correction sets the pole height of the earlier points in its range. It changes nothing
  else about any point, nor the setup and pole height that later shots use.
- Each shot is placed from the latest `STN` and `POLE` records before it.
- A feature has an area only if its last point has the close code, and no two of its edges, other
  than neighbors, have any point in common. Every feature without an area is on the list to recheck.

## What's only tested
Parsing records and codes, the trigonometry, which points a start or a cancel takes, merging a corner
that was shot twice, that a sound outline does get an area and what that area is, the comparison with
the old reader, and printing. test/site_test.py surveys made-up sites of up to 100,000 points with
the old writer, and checks the results against where the points really are.

A job of a million points takes about 8 seconds and 400 MB. The search for crossings tries every pair
of edges, so a single outline of 100,000 points takes about 5 seconds.
