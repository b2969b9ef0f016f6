// The order of the list to recheck, and the items that belong to no other file here.
import server/scenarios
import ../main { expect_report, usual_job }

test "each kind of item has its place on the list to recheck" with scenarios {
  records = """
    PT,1,45.0000,90.0000,5.657,Q1
    PT,2,45.0000,90.0000,2.828,W1 ST
    PT,3,26.5651,90.0000,4.472,W1 ST
    PT,4,18.4349,90.0000,6.325,W1
    PT,5,0.0000,90.0000,0.000,FIND coin
    PT,6,90.0000,90.0000,5.000,T1
    PT,7,0.0000,90.0000,0.001,LEVEL
    DEL,3
    DEL,9
    """
  expected = """
    Job: In order
    Old reader: not compared, since points were canceled

    Recheck before backfilling: 8
      line 14: point 9 wasn't deleted, since it hadn't been shot
      there's no END record, so the file may have been cut short
      point 5 has a distance of 0, so it may have had no reading
      point 1 has the unknown code "Q1", so it stands alone
      T1 from point 6 has no start code, so earlier points may be missing
      W1 from point 2 runs on past the deleted start at point 3, so it may be two outlines
      W1 from point 2 was never closed
      T1 from point 6 was never closed

    Features: 2
      W1, wall, no area: it was never closed
        point         east        north     level  code
            2      102.000      202.000    49.700  W1 ST
            4      102.000      206.000    49.700  W1
      T1, trench edge, no area: it was never closed
        point         east        north     level  code
            6      105.000      200.000    49.700  T1

    Standing alone: 3
        point         east        north     level  code
            1      104.000      204.000    49.700  Q1
            5      100.000      200.000    49.700  FIND coin
            7      100.000      200.001    49.700  LEVEL

    Canceled: 1
        point         east        north     level  code
            3      102.000      204.000    49.700  W1 ST (deleted)
    """
  expect_report(usual_job("In order", records), expected, exit_code: 1)
}

test "a corner with a distance of 0 is to be rechecked" with scenarios {
  records = """
    PT,1,33.6901,90.0000,3.606,P1 ST
    PT,2,45.0000,90.0000,4.243,P1
    PT,3,56.3099,90.0000,3.606,P1
    PT,4,0.0000,90.0000,0.000,P1 CL
    END
    """
  expected = """
    Job: No reading
    Old reader: not compared, since there's something to recheck

    Recheck before backfilling: 1
      point 4 has a distance of 0, so it may have had no reading

    Features: 1
      P1, pit, area 3.000 m2
        point         east        north     level  code
            1      102.000      203.000    49.700  P1 ST
            2      103.000      203.000    49.700  P1
            3      103.000      202.000    49.700  P1
            4      100.000      200.000    49.700  P1 CL

    Standing alone: 0

    Canceled: 0
    """
  expect_report(usual_job("No reading", records), expected, exit_code: 1)
}
