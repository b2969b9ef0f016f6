// Closed outlines, canceled ones, and what deleting a start or a close does to them.
import server/scenarios
import ../main { expect_report, usual_job }

test "a closed outline that crosses itself, or is all in line, gets no area" with scenarios {
  records = """
    PT,1,45.0000,90.0000,1.414,P1 ST
    PT,2,45.0000,90.0000,4.243,P1
    PT,3,71.5651,90.0000,3.162,P1
    PT,4,18.4349,90.0000,3.162,P1 CL
    PT,5,0.0000,90.0000,5.000,P2 ST
    PT,6,0.0000,90.0000,9.000,P2
    PT,7,0.0000,90.0000,7.000,P2 CL
    PT,8,90.0000,90.0000,3.000,P3 ST
    PT,9,90.0000,90.0000,6.000,P3
    PT,10,90.0000,90.0000,6.000,P3
    PT,11,36.8699,90.0000,5.000,P3
    PT,12,90.0000,90.0000,3.000,P3 CL
    END
    """
  expected = """
    Job: Closed outlines
    Old reader: not compared, since there's something to recheck

    Recheck before backfilling: 2
      P1 from point 1 crosses itself, where edge 1-2 meets edge 3-4
      P2 from point 5 has fewer than three corners, or has them all in line

    Features: 3
      P1, pit, no area: it crosses itself, where edge 1-2 meets edge 3-4
        point         east        north     level  code
            1      101.000      201.000    49.700  P1 ST
            2      103.000      203.000    49.700  P1
            3      103.000      201.000    49.700  P1
            4      101.000      203.000    49.700  P1 CL
      P2, pit, no area: it has fewer than three corners, or has them all in line
        point         east        north     level  code
            5      100.000      205.000    49.700  P2 ST
            6      100.000      209.000    49.700  P2
            7      100.000      207.000    49.700  P2 CL
      P3, pit, area 6.000 m2
        point         east        north     level  code
            8      103.000      200.000    49.700  P3 ST
            9      106.000      200.000    49.700  P3
           10      106.000      200.000    49.700  P3
           11      103.000      204.000    49.700  P3
           12      103.000      200.000    49.700  P3 CL

    Standing alone: 0

    Canceled: 0
    """
  expect_report(usual_job("Closed outlines", records), expected, exit_code: 1)
}

test "two pits that a deleted start joins are to be rechecked" with scenarios {
  records = """
    PT,1,45.0000,90.0000,2.828,P1 ST
    PT,2,33.6901,90.0000,3.606,P1
    PT,3,45.0000,90.0000,4.243,P1
    PT,4,73.3008,90.0000,10.440,P1 ST
    PT,5,74.7449,90.0000,11.402,P1
    PT,6,79.6952,90.0000,11.180,P1
    PT,7,78.6901,90.0000,10.198,P1 CL
    DEL,4
    END
    """
  expected = """
    Job: Two pits
    Old reader: not compared, since points were canceled

    Recheck before backfilling: 1
      P1 from point 1 runs on past the deleted start at point 4, so it may be two outlines

    Features: 1
      P1, pit, area 9.000 m2
        point         east        north     level  code
            1      102.000      202.000    49.700  P1 ST
            2      102.000      203.000    49.700  P1
            3      103.000      203.000    49.700  P1
            5      111.000      203.000    49.700  P1
            6      111.000      202.000    49.700  P1
            7      110.000      202.000    49.700  P1 CL

    Standing alone: 0

    Canceled: 1
        point         east        north     level  code
            4      110.000      203.000    49.700  P1 ST (deleted)
    """
  expect_report(usual_job("Two pits", records), expected, exit_code: 1)
}

test "each deleted start is listed, even if its outline ends canceled" with scenarios {
  records = """
    PT,1,45.0000,90.0000,2.828,P1 ST
    PT,2,33.6901,90.0000,3.606,P1
    PT,3,45.0000,90.0000,4.243,P1
    PT,4,73.3008,90.0000,10.440,p01 st
    PT,5,73.3008,90.0000,10.440,P1 ST
    PT,6,74.7449,90.0000,11.402,P1 X
    DEL,5
    DEL,4
    END
    """
  expected = """
    Job: Joined and canceled
    Old reader: not compared, since points were canceled

    Recheck before backfilling: 2
      P1 from point 1 runs on past the deleted start at point 4, so it may be two outlines
      P1 from point 1 runs on past the deleted start at point 5, so it may be two outlines

    Features: 0

    Standing alone: 0

    Canceled: 6
        point         east        north     level  code
            1      102.000      202.000    49.700  P1 ST
            2      102.000      203.000    49.700  P1
            3      103.000      203.000    49.700  P1
            4      110.000      203.000    49.700  p01 st (deleted)
            5      110.000      203.000    49.700  P1 ST (deleted)
            6      111.000      203.000    49.700  P1 X
    """
  expect_report(usual_job("Joined and canceled", records), expected, exit_code: 1)
}

test "a deleted close, or a deleted start outside its outline, isn't listed" with scenarios {
  records = """
    PT,1,63.4349,90.0000,2.236,P1 ST
    DEL,1
    PT,2,45.0000,90.0000,2.828,P1 ST
    PT,3,33.6901,90.0000,3.606,P1
    PT,4,45.0000,90.0000,7.071,P2 ST
    DEL,4
    PT,5,45.0000,90.0000,4.243,P1
    PT,6,0.0000,90.0000,0.000,P1 CL
    DEL,6
    PT,7,56.3099,90.0000,3.606,P1 CL
    PT,8,45.0000,90.0000,8.485,P1 ST
    DEL,8
    END
    """
  expected = """
    Job: Shot again
    Old reader: not compared, since points were canceled

    Recheck before backfilling: 0

    Features: 1
      P1, pit, area 1.000 m2
        point         east        north     level  code
            2      102.000      202.000    49.700  P1 ST
            3      102.000      203.000    49.700  P1
            5      103.000      203.000    49.700  P1
            7      103.000      202.000    49.700  P1 CL

    Standing alone: 0

    Canceled: 4
        point         east        north     level  code
            1      102.000      201.000    49.700  P1 ST (deleted)
            4      105.000      205.000    49.700  P2 ST (deleted)
            6      100.000      200.000    49.700  P1 CL (deleted)
            8      106.000      206.000    49.700  P1 ST (deleted)
    """
  expect_report(usual_job("Shot again", records), expected, exit_code: 0)
}

test "canceled points are shown by number, and the others in the order shot" with scenarios {
  records = """
    PT,30,0.0000,90.0000,1.000,W1 ST
    PT,20,0.0000,90.0000,2.000,SAMPLE soil
    PT,25,0.0000,90.0000,3.000,W1 ST
    PT,9,0.0000,90.0000,4.000,LEVEL
    PT,12,0.0000,90.0000,5.000,W1 X
    PT,5,0.0000,90.0000,6.000,P2 X
    PT,15,0.0000,90.0000,7.000,FIND
    DEL,15
    END
    """
  expected = """
    Job: Numbers out of order
    Old reader: not compared, since points were canceled

    Recheck before backfilling: 2
      point 5 cancels P2, which wasn't open
      W1 from point 30 was never closed

    Features: 1
      W1, wall, no area: it was never closed
        point         east        north     level  code
           30      100.000      201.000    49.700  W1 ST

    Standing alone: 2
        point         east        north     level  code
           20      100.000      202.000    49.700  SAMPLE soil
            9      100.000      204.000    49.700  LEVEL

    Canceled: 4
        point         east        north     level  code
            5      100.000      206.000    49.700  P2 X
           12      100.000      205.000    49.700  W1 X
           15      100.000      207.000    49.700  FIND (deleted)
           25      100.000      203.000    49.700  W1 ST
    """
  expect_report(usual_job("Numbers out of order", records), expected, exit_code: 1)
}
