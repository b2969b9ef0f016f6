// Lines: their lengths, the flaws that leave them with none, and their sharp corners.
import server/scenarios
import ../main { expect_json, expect_report, usual_job }

test "a job with lines can be clean, and the old reader agrees" with scenarios {
  records = """
    PT,1,45.0000,90.0000,2.828,W1 ST
    PT,2,45.0000,90.0000,4.243,P1 ST
    PT,3,14.0362,90.0000,8.246,W1
    PT,4,36.8699,90.0000,5.000,P1
    PT,5,51.3402,90.0000,12.806,w01 en
    PT,6,45.0000,90.0000,5.657,P1 CL
    PT,7,68.1986,90.0000,5.385,W1 ST
    PT,8,63.4349,90.0000,6.708,W1
    PT,9,74.0546,90.0000,7.280,W1
    PT,10,69.4440,90.0000,8.544,W1
    PT,11,69.4440,90.0000,8.544,W1 EN
    PT,12,0.0000,90.0000,3.000,T1 ST
    PT,13,0.0000,90.0000,9.000,T1 EN
    END
    """
  expected = """
    Job: Lines
    Old reader: agrees

    Recheck before backfilling: 0

    Features: 4
      W1, wall, line, length 14.000 m
        point         east        north     level  code
            1      102.000      202.000    49.700  W1 ST
            3      102.000      208.000    49.700  W1
            5      110.000      208.000    49.700  w01 en
      P1, pit, area 0.500 m2
        point         east        north     level  code
            2      103.000      203.000    49.700  P1 ST
            4      103.000      204.000    49.700  P1
            6      104.000      204.000    49.700  P1 CL
      W1, wall, line, length 4.243 m
        point         east        north     level  code
            7      105.000      202.000    49.700  W1 ST
            8      106.000      203.000    49.700  W1
            9      107.000      202.000    49.700  W1
           10      108.000      203.000    49.700  W1
           11      108.000      203.000    49.700  W1 EN
      T1, trench edge, line, length 6.000 m
        point         east        north     level  code
           12      100.000      203.000    49.700  T1 ST
           13      100.000      209.000    49.700  T1 EN

    Standing alone: 0

    Canceled: 0
    """
  expect_report(usual_job("Lines", records), expected, exit_code: 0)
}

test "a deleted end reopens a line, which has a length" with scenarios {
  records = """
    PT,1,0.0000,90.0000,2.000,W1 ST
    PT,2,0.0000,90.0000,4.000,W1 EN
    DEL,2
    PT,3,0.0000,90.0000,5.000,W1 ST
    DEL,3
    PT,4,0.0000,90.0000,6.000,W1
    FIX,4,4,2.800
    PT,5,23.9625,90.0000,9.849,W1 EN
    PT,6,45.0000,90.0000,2.828,W1
    END
    """
  expected = """
    Job: Reopened
    Old reader: not compared, since a height was corrected

    Recheck before backfilling: 4
      line 13: point 5 goes back to the pole height that was just corrected
      W1 from point 6 has no start code, so earlier points may be missing
      W1 from point 1 runs on past the deleted start at point 3, so it may be two outlines
      W1 from point 6 was never closed

    Features: 2
      W1, wall, line, length 9.000 m
        point         east        north     level  code
            1      100.000      202.000    49.700  W1 ST
            4      100.000      206.000    48.700  W1
            5      104.000      209.000    49.700  W1 EN
      W1, wall, no area: it was never closed
        point         east        north     level  code
            6      102.000      202.000    49.700  W1

    Standing alone: 0

    Canceled: 2
        point         east        north     level  code
            2      100.000      204.000    49.700  W1 EN (deleted)
            3      100.000      205.000    49.700  W1 ST (deleted)
    """
  expect_report(usual_job("Reopened", records), expected, exit_code: 1)
}

test "a line with no length is to be rechecked, and so is a pit that ends as a line"
    with scenarios {
  records = """
    PT,1,45.0000,90.0000,2.828,W1 ST
    PT,2,45.0000,90.0000,5.657,W1
    PT,3,63.4349,90.0000,4.472,W1
    PT,4,26.5651,90.0000,4.472,W1 EN
    PT,5,0.0000,90.0000,2.000,W2 ST
    PT,6,0.0000,90.0000,8.000,W2
    PT,7,0.0000,90.0000,8.000,W2
    PT,8,0.0000,90.0000,5.000,W2 EN
    PT,9,68.1986,90.0000,5.385,P1 ST
    PT,10,59.0362,90.0000,5.831,P1
    PT,11,63.4349,90.0000,6.708,P1 EN
    PT,12,90.0000,90.0000,3.000,T1 ST
    PT,13,36.8699,90.0000,5.000,T1
    PT,14,90.0000,90.0000,6.000,T1
    PT,15,90.0000,90.0000,3.000,T1 EN
    PT,16,90.0000,90.0000,7.000,W3 EN
    END
    """
  expected = """
    Job: No lengths
    Old reader: not compared, since there's something to recheck

    Recheck before backfilling: 6
      W3 from point 16 has no start code, so earlier points may be missing
      W1 from point 1 crosses itself, where edge 1-2 meets edge 3-4
      W2 from point 5 crosses itself, where edge 5-6 meets edge 6-8
      P1 from point 9 was never closed
      T1 from point 12 crosses itself, where edge 12-13 meets edge 14-15
      W3 from point 16 has fewer than two corners

    Features: 5
      W1, wall, line, no length: it crosses itself, where edge 1-2 meets edge 3-4
        point         east        north     level  code
            1      102.000      202.000    49.700  W1 ST
            2      104.000      204.000    49.700  W1
            3      104.000      202.000    49.700  W1
            4      102.000      204.000    49.700  W1 EN
      W2, wall, line, no length: it crosses itself, where edge 5-6 meets edge 6-8
        point         east        north     level  code
            5      100.000      202.000    49.700  W2 ST
            6      100.000      208.000    49.700  W2
            7      100.000      208.000    49.700  W2
            8      100.000      205.000    49.700  W2 EN
      P1, pit, no area: it was never closed
        point         east        north     level  code
            9      105.000      202.000    49.700  P1 ST
           10      105.000      203.000    49.700  P1
           11      106.000      203.000    49.700  P1 EN
      T1, trench edge, line, no length: it crosses itself, where edge 12-13 meets edge 14-15
        point         east        north     level  code
           12      103.000      200.000    49.700  T1 ST
           13      103.000      204.000    49.700  T1
           14      106.000      200.000    49.700  T1
           15      103.000      200.000    49.700  T1 EN
      W3, wall, line, no length: it has fewer than two corners
        point         east        north     level  code
           16      107.000      200.000    49.700  W3 EN

    Standing alone: 0

    Canceled: 0
    """
  expect_report(usual_job("No lengths", records), expected, exit_code: 1)
}

test "a wall that's shot out of order keeps its length, and is to be rechecked" with scenarios {
  records = """
    PT,1,33.0000,90.0000,1.000,W1 ST
    PT,2,33.0000,90.0000,7.000,W1
    PT,3,33.0000,90.0000,4.000,W1 EN
    END
    """
  expected = """
    Job: Out of order
    Old reader: not compared, since there's something to recheck

    Recheck before backfilling: 1
      W1 from point 1 turns back at point 2, so it may have been shot out of order

    Features: 1
      W1, wall, line, length 8.999 m
        point         east        north     level  code
            1      100.545      200.839    49.700  W1 ST
            2      103.812      205.871    49.700  W1
            3      102.179      203.355    49.700  W1 EN

    Standing alone: 0

    Canceled: 0
    """
  expect_report(usual_job("Out of order", records), expected, exit_code: 1)
}

test "a line's first sharp corner is listed, in the order of the features" with scenarios {
  records = """
    PT,1,0.0000,90.0000,2.000,P1 ST
    PT,2,45.0000,90.0000,1.414,W1 ST
    PT,3,5.1944,90.0000,11.045,W1
    PT,4,5.1944,90.0000,11.045,W1
    PT,5,70.1035,90.0000,2.938,W1
    PT,6,15.2551,90.0000,11.402,W1 EN
    PT,7,84.2894,90.0000,10.050,T1 ST
    PT,8,42.2737,90.0000,14.866,T1
    PT,9,85.1412,90.0000,11.806,T1 EN
    PT,10,87.1376,90.0000,20.025,W2 ST
    PT,11,61.1892,90.0000,22.825,W2
    PT,12,87.2073,90.0000,20.524,W2 CL
    PT,13,0.0000,90.0000,20.000,W3 ST
    PT,14,0.0000,90.0000,26.000,W3
    PT,15,0.0000,90.0000,23.000,W3 EN
    END
    """
  expected = """
    Job: Turns
    Old reader: not compared, since there's something to recheck

    Recheck before backfilling: 3
      P1 from point 1 was never closed
      W1 from point 2 turns back at point 3, so it may have been shot out of order
      W3 from point 13 crosses itself, where edge 13-14 meets edge 14-15

    Features: 5
      P1, pit, no area: it was never closed
        point         east        north     level  code
            1      100.000      202.000    49.700  P1 ST
      W1, wall, line, length 30.157 m
        point         east        north     level  code
            2      101.000      201.000    49.700  W1 ST
            3      101.000      211.000    49.700  W1
            4      101.000      211.000    49.700  W1
            5      102.763      201.000    49.700  W1
            6      103.000      211.000    49.700  W1 EN
      T1, trench edge, line, length 20.154 m
        point         east        north     level  code
            7      110.000      201.000    49.700  T1 ST
            8      110.000      211.000    49.700  T1
            9      111.764      201.000    49.700  T1 EN
      W2, wall, area 2.500 m2
        point         east        north     level  code
           10      120.000      201.000    49.700  W2 ST
           11      120.000      211.000    49.700  W2
           12      120.500      201.000    49.700  W2 CL
      W3, wall, line, no length: it crosses itself, where edge 13-14 meets edge 14-15
        point         east        north     level  code
           13      100.000      220.000    49.700  W3 ST
           14      100.000      226.000    49.700  W3
           15      100.000      223.000    49.700  W3 EN

    Standing alone: 0

    Canceled: 0
    """
  expect_report(usual_job("Turns", records), expected, exit_code: 1)
}

test "a corner of just over 10 degrees isn't listed, and nor is a closed outline's" with scenarios {
  records = """
    PT,1,84.2894,90.0000,10.050,T1 ST
    PT,2,42.2737,90.0000,14.866,T1
    PT,3,85.1412,90.0000,11.806,T1 EN
    PT,4,87.1376,90.0000,20.025,W2 ST
    PT,5,61.1892,90.0000,22.825,W2
    PT,6,87.2073,90.0000,20.524,W2 CL
    END
    """
  expected = `{"job":"Just wide enough","old_reader":"agrees",`
    + `"recheck":[],`
    + `"features":[{"label":"T1","kind":"trench","closed":false,"line":true,"length":20.154,`
    + `"points":[{"number":1,"east":110.000,"north":201.000,"level":49.700,"code":"T1 ST"},`
    + `{"number":2,"east":110.000,"north":211.000,"level":49.700,"code":"T1"},`
    + `{"number":3,"east":111.764,"north":201.000,"level":49.700,"code":"T1 EN"}]},`
    + `{"label":"W2","kind":"wall","closed":true,"area":2.500,"points":[{"number":4,`
    + `"east":120.000,"north":201.000,"level":49.700,"code":"W2 ST"},`
    + `{"number":5,"east":120.000,"north":211.000,"level":49.700,"code":"W2"},`
    + `{"number":6,"east":120.500,"north":201.000,"level":49.700,"code":"W2 CL"}]}],`
    + `"alone":[],`
    + `"canceled":[]}`
  expect_json(usual_job("Just wide enough", records), expected, exit_code: 0)
}
