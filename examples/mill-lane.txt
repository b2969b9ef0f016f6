Job: Mill Lane
Old reader: not compared, since the instrument was moved

Recheck before backfilling: 1
  W1 from point 5 was never closed

Features: 3
  T1, trench edge, area 60.000 m2
    point         east        north     level  code
        1      100.000      202.000    49.700  T1 ST
        2      100.000      208.000    49.700  T1
       13      110.000      208.000    49.700  T1
       14      110.000      202.000    49.700  T1 CL
  P1, pit, area 1.000 m2
    point         east        north     level  code
        3      103.000      204.000    49.700  P1 ST
        4      104.000      204.000    49.700  P1
        6      104.000      205.000    49.200  P1
        7      103.000      205.000    49.200  P1 CL
  W1, wall, no area: it was never closed
    point         east        north     level  code
        5      102.000      205.000    49.700  W1 ST
        9      107.000      206.000    49.700  W1

Standing alone: 1
    point         east        north     level  code
        8      102.000      206.000    49.700  FIND coin

Canceled: 3
    point         east        north     level  code
       10      107.000      203.000    49.700  P2 ST
       11      108.000      203.000    49.700  P2 X
       12      110.000      209.000    49.700  T1 (deleted)
