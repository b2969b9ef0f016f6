// Codes that are corrected by CODE.
import server/scenarios
import ../main { expect_report, usual_job }

test "the latest CODE wins, and the report shows what was typed" with scenarios {
  records = """
    PT,1,45.0000,90.0000,2.828,W1 ST
    PT,2,14.0362,90.0000,8.246,W1
    PT,3,51.3402,90.0000,12.806,W1
    PT,4,45.0000,90.0000,4.243,P1 ST
    PT,5,36.8699,90.0000,5.000,P 1
    PT,6,45.0000,90.0000,5.657,P1
    PT,7,53.1301,90.0000,5.000,P1 CL
    PT,8,90.0000,90.0000,5.000,
    CODE,3,W1 CL
    CODE,5,P1
    CODE,3,W1 EN
    CODE,8,FIND coin
    CODE,6,P2
    CODE,6,P1
    END
    """
  expected = """
    Job: Afterwards
    Old reader: not compared, since a code was corrected

    Recheck before backfilling: 0

    Features: 2
      W1, wall, line, length 14.000 m
        point         east        north     level  code
            1      102.000      202.000    49.700  W1 ST
            2      102.000      208.000    49.700  W1
            3      110.000      208.000    49.700  W1 EN (was "W1")
      P1, pit, area 1.000 m2
        point         east        north     level  code
            4      103.000      203.000    49.700  P1 ST
            5      103.000      204.000    49.700  P1 (was "P 1")
            6      104.000      204.000    49.700  P1
            7      104.000      203.000    49.700  P1 CL

    Standing alone: 1
        point         east        north     level  code
            8      105.000      200.000    49.700  FIND coin (was "")

    Canceled: 0
    """
  expect_report(usual_job("Afterwards", records), expected, exit_code: 0)
}

test "corrected codes join the later points anew, and a deleted point stays deleted"
    with scenarios {
  records = """
    PT,1,0.0000,90.0000,2.000,W1 ST
    PT,2,0.0000,90.0000,4.000,W1 ST
    DEL,2
    CODE,3,W1 X
    PT,3,0.0000,90.0000,6.000,W1
    PT,4,0.0000,90.0000,8.000,W1
    PT,5,14.0362,90.0000,12.369,W1 EN
    PT,6,90.0000,90.0000,5.000,LEVEL
    DEL,12
    CODE,2,W1
    CODE,3,W1 EN
    CODE,6,
    CODE,12,W1
    END
    """
  expected = """
    Job: Joined anew
    Old reader: not compared, since a code was corrected

    Recheck before backfilling: 5
      line 9: point 3 wasn't recoded, since it hadn't been shot
      line 14: point 12 wasn't deleted, since it hadn't been shot
      line 18: point 12 wasn't recoded, since it hadn't been shot
      point 6 has the unknown code "", so it stands alone
      W1 from point 4 has no start code, so earlier points may be missing

    Features: 2
      W1, wall, line, length 4.000 m
        point         east        north     level  code
            1      100.000      202.000    49.700  W1 ST
            3      100.000      206.000    49.700  W1 EN (was "W1")
      W1, wall, line, length 5.000 m
        point         east        north     level  code
            4      100.000      208.000    49.700  W1
            5      103.000      212.000    49.700  W1 EN

    Standing alone: 1
        point         east        north     level  code
            6      105.000      200.000    49.700   (was "LEVEL")

    Canceled: 1
        point         east        north     level  code
            2      100.000      204.000    49.700  W1 (was "W1 ST") (deleted)
    """
  expect_report(usual_job("Joined anew", records), expected, exit_code: 1)
}
