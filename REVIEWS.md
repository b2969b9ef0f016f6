# Reviews

## 2027-01-07, at c794b0e
No bug was found. Three gaps that README.md or NOTES.md names could hurt a user, and are listed below.

### What was tried
- 10,000 random jobs against a separate model, written for this review. They mixed pegs, moves, `FIX`,
  `DEL`, `CODE`, numbers out of order, and corners on a small grid so that edges often touch. Every
  point, area, length, refusal and exit code matched, as did the list to recheck and its order.
- Pegs by hand: malformed, repeated, under a name that's taken, deleted before and after, corrected
  before and after, canceled, and with a distance of 0.
- Odd text: CRLF, a byte order mark, control characters, odd numbers, a job given twice or inside
  another, and the example cut short at every byte. Coordinates at the limits.
- Links, a full disk, closed output, a missing main.foreign, and the report piped back in.
- Size: a million points compared with the old reader (11 to 18 s), a chain of 500,000 pegs (1.4 s),
  and one outline of 100,000 points (13 s, or 37 s if it's jagged).

### For the owner to decide, worst first
Each job begins with these lines, and ends with `END`:

    JOB,t
    CTL,A,100,200,50
    CTL,B,100,300,50
    STN,A,1.5,B,0
    POLE,1.5

**1. A `FIX` after a `PEG` leaves wrong levels, with nothing to recheck.** This is the open question in
NOTES.md.

    PT,1,90,90,10,LEVEL peg
    PEG,C,1
    STN,C,1.5,A,0
    PT,2,90,90,5,LEVEL
    FIX,1,1,2.0

Point 2 is level with the peg, but the report gives the peg 49.500 and point 2 50.000, and exits with
0. The same happens if the `FIX` comes just after the `PEG`, before the instrument moves. With the
`FIX` before the `PEG`, both get 49.500. README.md says to put it there, but a crew that notices the
wrong pole later can't do so in the field. Should such a `FIX` be listed, as a `DEL` of the peg is?

**2. A line that runs back over itself gets a length, if rounding parts its edges.**

    PT,1,33,90,1,W1 ST
    PT,2,33,90,7,W1
    PT,3,33,90,4,W1 EN

All three shots are on one bearing, so this 6 m wall runs back 3 m over itself. It gets a length of
8.999 m, and the exit code is 0. On a bearing of 0 it gets no length, and is listed. That follows the
rule that corners are rounded to millimeters and then taken as exact. But real shots are almost never
exactly in line, so a wall that's shot out of order will nearly always pass. Should a very sharp turn
be listed?

**3. Canceling a peg's point with `X` isn't listed, though deleting it is.**

    PT,1,90,90,10,P1 ST
    PEG,C,1
    PT,2,0,90,3,P1 X
    STN,C,1.5,A,0
    PT,3,90,90,5,LEVEL

Point 1 is shown as canceled, point 3 is placed from it, and the exit code is 0. That's right if only
the outline was a mistake. If the crew canceled it because its shots were bad, every point from the
peg is out, with no warning. Should that be listed too?
