# Reviews

## 2027-01-07, at c794b0e
No bug was found. Three gaps that README.md or NOTES.md names could hurt a user, and are listed below.

### What was tried
- 10,000 random jobs against a separate model, written for this review. They mixed pegs, moves, `FIX`,
  `DEL`, `CODE`, numbers out of order, and corners on a small grid so that edges often touch. Every
  point, area, length, refusal and exit code matched, as did the list to recheck and its order.
- Pegs by hand: malformed, repeated, under a name that's taken, deleted before and after, corrected
  before and after, canceled, and with a distance of 0.
- Odd text: CRLF, a byte order mark, control characters, odd numbers, a job given twice or inside
  another, and the example cut short at every byte. Coordinates at the limits.
- Links, a full disk, closed output, a missing main.foreign, and the report piped back in.
- Size: a million points compared with the old reader (11 to 18 s), a chain of 500,000 pegs (1.4 s),
  and one outline of 100,000 points (13 s, or 37 s if it's jagged).

### For the owner to decide, worst first
Each job begins with these lines, and ends with `END`:

    JOB,t
    CTL,A,100,200,50
    CTL,B,100,300,50
    STN,A,1.5,B,0
    POLE,1.5

**1. A `FIX` after a `PEG` leaves wrong levels, with nothing to recheck.** This is the open question in
NOTES.md.

    PT,1,90,90,10,LEVEL peg
    PEG,C,1
    STN,C,1.5,A,0
    PT,2,90,90,5,LEVEL
    FIX,1,1,2.0

Point 2 is level with the peg, but the report gives the peg 49.500 and point 2 50.000, and exits with
0. The same happens if the `FIX` comes just after the `PEG`, before the instrument moves. With the
`FIX` before the `PEG`, both get 49.500. README.md says to put it there, but a crew that notices the
wrong pole later can't do so in the field. Should such a `FIX` be listed, as a `DEL` of the peg is?

**2. A line that runs back over itself gets a length, if rounding parts its edges.**

    PT,1,33,90,1,W1 ST
    PT,2,33,90,7,W1
    PT,3,33,90,4,W1 EN

All three shots are on one bearing, so this 6 m wall runs back 3 m over itself. It gets a length of
8.999 m, and the exit code is 0. On a bearing of 0 it gets no length, and is listed. That follows the
rule that corners are rounded to millimeters and then taken as exact. But real shots are almost never
exactly in line, so a wall that's shot out of order will nearly always pass. Should a very sharp turn
be listed?

**3. Canceling a peg's point with `X` isn't listed, though deleting it is.**

    PT,1,90,90,10,P1 ST
    PEG,C,1
    PT,2,0,90,3,P1 X
    STN,C,1.5,A,0
    PT,3,90,90,5,LEVEL

Point 1 is shown as canceled, point 3 is placed from it, and the exit code is 0. That's right if only
the outline was a mistake. If the crew canceled it because its shots were bad, every point from the
peg is out, with no warning. Should that be listed too?

## 2027-01-07, second review, at 0f26076
One small bug was found, in a message. No point, area or length was wrong by the documented rules. Two
more gaps that README.md names could hurt a user.

### What was tried
- The old reader's real process, killed or frozen before and during its call. The report always came,
  any failure was listed, and no process was left. A frozen reader holds up the exit for 70 s.
- 4,000 made-up jobs from the old writer, on negative and national grids, with half-millimeter ties,
  zeniths over 180 and odd notes. Every point was within 0.5 mm of a separate calculation, the text
  report had the JSON's figures, and the old reader agreed on all 2,979 that were clean.
- Other encodings and line ends, odd file names and arguments, a FIFO, a nonblocking pipe, a limit on
  file size, signals, an empty environment, stray Python modules, a moved program, and 40 runs at once.
- `FIX`, `DEL` and `CODE` by hand, with numbers out of order, and on starts, closes and cancels.
- Size: 3 million clean points (27 s), 200,000 pits open at once (6 s), a million points deleted or
  canceled in reverse order (under 2 s), and 1,000 `FIX`es of a million points each (13 s).

Each job below begins and ends as those in the review above do.

### Bug
**A job with one byte that isn't UTF-8 is refused without naming the line.** Save this as Windows-1252
or Latin-1, so that `è` is the byte E8. The old writer does that if its stream has that encoding.

    PT,1,0,90,1,FIND pièce

It should exit with 2 and name line 6, since README.md says "2 if the job can't be read (naming the
line)". It exits with 2, but says only `survey: the job isn't UTF-8 text`. It says the same for one
such note among 5,000 shots, and for a UTF-8 job that's cut short inside a character, so the crew has
nothing to find the line by. src/main.tests expects today's message.

### For the owner to decide, worst first
**1. After a `FIX`, later shots go back to the pole height that it corrected, with nothing to recheck.**

    PT,1,0,90,1,LEVEL
    FIX,1,1,2.0
    PT,2,0,90,2,LEVEL

A crew notices that the pole is at 2.0, corrects the shots so far, and carries on without a new `POLE`.
On level ground, point 1 gets 49.500 and point 2 gets 50.000, and the exit code is 0. That follows
README.md and the spec, and it's right if the pole was put back. Should a shot be listed if a `FIX`
gave the shot just before it another height, and no `POLE` came between them?

**2. Deleting a cancel or a close can join two pits, and hide that the second has no start code.**

    PT,1,0,90,4,P1 ST
    PT,2,0,90,5,P1
    PT,3,0,90,0,P1 X
    PT,4,60,90,10,P1
    PT,5,63,90,10.5,P1
    PT,6,66,90,10,P1 CL

The pit from point 4 gets 0.269 m2. Its missing start is listed, and so is the distance of 0 at the
cancel. Add `DEL,3` to clear that shot, and both items go: the canceled points come back, there's one
pit of 8.877 m2, and the exit code is 0. Deleting a `P1 CL` there does the same. An earlier ticket chose
not to list these, since that's how a crew reopens an outline. Should one be listed if its `DEL` comes
only after the label has been shot again?
