// Pole heights, their corrections by FIX, and shots that go back to a corrected height.
import server/scenarios
import ../main { expect_report, usual_job }

test "a job that's shot with an upturned pole can be clean" with scenarios {
  input = usual_job("Arch", "PT,1,33.6901,90.0000,3.606,LEVEL arch\nEND")
  expected = """
    Job: Arch
    Old reader: agrees

    Recheck before backfilling: 0

    Features: 0

    Standing alone: 1
        point         east        north     level  code
            1      102.000      203.000    53.300  LEVEL arch

    Canceled: 0
    """
  expect_report(input.replace("POLE,1.800", "POLE,-1.800"), expected, exit_code: 0)
}

test "a correction to an upturned pole changes only the level that it covers" with scenarios {
  records = """
    PT,1,33.6901,90.0000,3.606,LEVEL floor
    PT,2,26.5651,90.0000,4.472,LEVEL arch
    FIX,2,2,-1.300
    PT,3,21.8014,90.0000,5.385,LEVEL floor
    END
    """
  expected = """
    Job: Arch corrected
    Old reader: not compared, since a height was corrected

    Recheck before backfilling: 1
      line 9: point 3 goes back to the pole height that was just corrected

    Features: 0

    Standing alone: 3
        point         east        north     level  code
            1      102.000      203.000    49.700  LEVEL floor
            2      102.000      204.000    52.800  LEVEL arch
            3      102.000      205.000    49.700  LEVEL floor

    Canceled: 0
    """
  expect_report(usual_job("Arch corrected", records), expected, exit_code: 1)
}

test "the later of two corrections wins, and a backward one corrects nothing" with scenarios {
  records = """
    PT,1,0.0000,90.0000,1.000,LEVEL
    PT,2,0.0000,90.0000,2.000,LEVEL
    STN,B,1.600,A,180.0000
    PT,3,180.0000,90.0000,3.000,LEVEL
    PT,4,180.0000,90.0000,4.000,LEVEL
    FIX,1,3,2.000
    FIX,2,2,1.000
    FIX,4,3,5.000
    END
    """
  expected = """
    Job: Overlapping corrections
    Old reader: not compared, since the instrument was moved

    Recheck before backfilling: 1
      line 13: the height correction for points 4 to 3 doesn't name a range of points that were already shot

    Features: 0

    Standing alone: 4
        point         east        north     level  code
            1      100.000      201.000    49.500  LEVEL
            2      100.000      202.000    50.500  LEVEL
            3      100.000      247.000    49.600  LEVEL
            4      100.000      246.000    49.800  LEVEL

    Canceled: 0
    """
  expect_report(usual_job("Overlapping corrections", records), expected, exit_code: 1)
}

test "a shot that goes back to a pole height that was just corrected is to be rechecked"
    with scenarios {
  records = """
    PT,1,0.0000,90.0000,1.000,LEVEL
    PT,2,0.0000,90.0000,2.000,LEVEL
    FIX,1,2,2.300
    PT,3,0.0000,90.0000,3.000,LEVEL
    PT,4,0.0000,90.0000,4.000,LEVEL
    FIX,4,4,2.300
    DEL,4
    STN,B,1.500,A,0.0000
    PT,5,0.0000,90.0000,5.000,LEVEL
    FIX,5,5,2.300
    END
    """
  expected = """
    Job: Pole left up
    Old reader: not compared, since the instrument was moved

    Recheck before backfilling: 2
      line 9: point 3 goes back to the pole height that was just corrected
      line 14: point 5 goes back to the pole height that was just corrected

    Features: 0

    Standing alone: 4
        point         east        north     level  code
            1      100.000      201.000    49.200  LEVEL
            2      100.000      202.000    49.200  LEVEL
            3      100.000      203.000    49.700  LEVEL
            5      100.000      245.000    49.200  LEVEL

    Canceled: 1
        point         east        north     level  code
            4      100.000      204.000    49.200  LEVEL (deleted)
    """
  expect_report(usual_job("Pole left up", records), expected, exit_code: 1)
}

test "no shot goes back after a POLE, or if the one before it wasn't left corrected"
    with scenarios {
  records = """
    PT,1,0.0000,90.0000,1.000,LEVEL
    FIX,1,1,-1.300
    POLE,1.800
    PT,2,0.0000,90.0000,2.000,LEVEL
    POLE,2.000
    FIX,2,2,2.300
    PT,3,0.0000,90.0000,3.000,LEVEL
    PT,4,0.0000,90.0000,4.000,LEVEL
    FIX,3,3,2.300
    PT,5,0.0000,90.0000,5.000,LEVEL
    FIX,5,5,2.300
    FIX,5,5,2.000
    PT,6,0.0000,90.0000,6.000,LEVEL
    END
    """
  expected = """
    Job: Pole given again
    Old reader: not compared, since the pole height was changed

    Recheck before backfilling: 0

    Features: 0

    Standing alone: 6
        point         east        north     level  code
            1      100.000      201.000    52.800  LEVEL
            2      100.000      202.000    49.200  LEVEL
            3      100.000      203.000    49.200  LEVEL
            4      100.000      204.000    49.500  LEVEL
            5      100.000      205.000    49.500  LEVEL
            6      100.000      206.000    49.500  LEVEL

    Canceled: 0
    """
  expect_report(usual_job("Pole given again", records), expected, exit_code: 0)
}
