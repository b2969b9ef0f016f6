// Shots that PEG makes control points. refusals.tests has the PEG records that are refused.
import server/scenarios
import ../main { expect_json, expect_report, usual_job }

test "an outline carries on from a peg" with scenarios {
  records = """
    PT,1,53.1301,90.0000,5.000,P1 ST
    PT,2,69.4440,90.0000,8.544,P1
    PT,3,90.0000,90.0000,20.000,LEVEL peg
    PEG,C,3
    STN,C,1.600,A,270.0000
    PT,4,296.5651,90.0000,13.416,P1
    PT,5,290.5560,90.0000,17.088,P1 CL
    END
    """
  expected = """
    Job: Move to a peg
    Old reader: not compared, since the instrument was moved

    Recheck before backfilling: 0

    Features: 1
      P1, pit, area 12.000 m2
        point         east        north     level  code
            1      104.000      203.000    49.700  P1 ST
            2      108.000      203.000    49.700  P1
            4      108.000      206.000    49.500  P1
            5      104.000      206.000    49.500  P1 CL

    Standing alone: 1
        point         east        north     level  code
            3      120.000      200.000    49.700  LEVEL peg

    Canceled: 0
    """
  expect_report(usual_job("Move to a peg", records), expected, exit_code: 0)
}

test "a peg may be shot from another peg" with scenarios {
  records = """
    PT,1,90.0000,120.0000,10.000,LEVEL peg C
    PEG,C,1
    POLE,2.000
    STN,C,1.400,A,0.0000
    PT,2,90.0000,90.0000,12.000,LEVEL peg D
    PEG,D,2
    STN,D,1.550,C,10.0000
    PT,3,280.0000,90.0000,3.000,W1 ST
    PT,4,280.0000,90.0000,8.000,W1 EN
    END
    """
  expected = """
    Job: Peg from a peg
    Old reader: not compared, since the instrument was moved

    Recheck before backfilling: 0

    Features: 1
      W1, wall, line, length 5.000 m
        point         east        north     level  code
            3      111.660      212.000    43.650  W1 ST
            4      116.660      212.000    43.650  W1 EN

    Standing alone: 2
        point         east        north     level  code
            1      108.660      200.000    44.700  LEVEL peg C
            2      108.660      212.000    44.100  LEVEL peg D

    Canceled: 0
    """
  expect_report(usual_job("Peg from a peg", records), expected, exit_code: 0)
}

test "a peg may be the backsight, and --json shows nothing new for it" with scenarios {
  records = """
    PT,1,90.0000,90.0000,10.000,LEVEL peg
    PEG,C,1
    STN,B,1.500,C,0.0000
    PT,2,0.0000,90.0000,50.990,FIND nail
    END
    """
  expected =
    `{"job":"Peg as backsight","old_reader":"not compared, since the instrument was moved",`
      + `"recheck":[],"features":[],`
      + `"alone":[{"number":1,"east":110.000,"north":200.000,"level":49.700,"code":"LEVEL peg"},`
      + `{"number":2,"east":110.000,"north":200.000,"level":49.700,"code":"FIND nail"}],`
      + `"canceled":[]}`
  expect_json(usual_job("Peg as backsight", records), expected, exit_code: 0)
}

test "a job with a peg that's never used can be clean" with scenarios {
  records = """
    PT,1,53.1301,90.0000,5.000,P1 ST
    PT,2,69.4440,90.0000,8.544,P1
    PEG,C,2
    PT,3,53.1301,90.0000,10.000,P1 CL
    PEG,C,2
    CTL,C,108.000,203.000,49.700
    END
    """
  expected = """
    Job: Unused peg
    Old reader: agrees

    Recheck before backfilling: 0

    Features: 1
      P1, pit, area 6.000 m2
        point         east        north     level  code
            1      104.000      203.000    49.700  P1 ST
            2      108.000      203.000    49.700  P1
            3      108.000      206.000    49.700  P1 CL

    Standing alone: 0

    Canceled: 0
    """
  expect_report(usual_job("Unused peg", records), expected, exit_code: 0)
}

test "a peg that's deleted stays a control point, and is to be rechecked" with scenarios {
  records = """
    PT,1,90.0000,90.0000,20.000,LEVEL peg
    PEG,C,1
    DEL,7
    DEL,1
    STN,C,1.600,A,270.0000
    PT,2,0.0000,90.0000,5.000,FIND coin
    CODE,9,W1
    END
    """
  expected = """
    Job: Peg deleted later
    Old reader: not compared, since the instrument was moved

    Recheck before backfilling: 3
      line 8: point 7 wasn't deleted, since it hadn't been shot
      line 9: point 1 was deleted after it was made a control point
      line 12: point 9 wasn't recoded, since it hadn't been shot

    Features: 0

    Standing alone: 1
        point         east        north     level  code
            2      120.000      205.000    49.500  FIND coin

    Canceled: 1
        point         east        north     level  code
            1      120.000      200.000    49.700  LEVEL peg (deleted)
    """
  expect_report(usual_job("Peg deleted later", records), expected, exit_code: 1)
}

test "a peg's shot that's corrected after its PEG is to be rechecked" with scenarios {
  records = """
    PT,1,90.0000,90.0000,10.000,LEVEL
    PEG,K,1
    STN,K,1.500,A,0.0000
    PT,2,90.0000,90.0000,5.000,LEVEL
    PEG,L,2
    STN,L,1.500,K,0.0000
    PT,3,90.0000,90.0000,5.000,FIND
    FIX,1,1,2.300
    END
    """
  expected = """
    Job: Late correction
    Old reader: not compared, since the instrument was moved

    Recheck before backfilling: 1
      line 13: point 1 had its level corrected after it was made a control point

    Features: 0

    Standing alone: 3
        point         east        north     level  code
            1      110.000      200.000    49.200  LEVEL
            2      110.000      205.000    49.400  LEVEL
            3      105.000      205.000    49.100  FIND

    Canceled: 0
    """
  expect_report(usual_job("Late correction", records), expected, exit_code: 1)
}

test "a FIX lists each peg whose level it changes, once, in the order shot" with scenarios {
  records = """
    PT,7,90.0000,90.0000,10.000,LEVEL
    PT,2,0.0000,90.0000,10.000,LEVEL
    PT,3,180.0000,90.0000,10.000,LEVEL
    PT,4,270.0000,90.0000,10.000,LEVEL
    FIX,3,3,2.000
    PEG,K,2
    PEG,L,7
    PEG,M,7
    PEG,N,3
    DEL,2
    FIX,2,9,2.000
    FIX,2,7,2.000
    END
    """
  expected = `{"job":"Several pegs","old_reader":"not compared, since a height was corrected",`
    + `"recheck":["line 15: point 2 was deleted after it was made a control point",`
    + `"line 16: the height correction for points 2 to 9 doesn't name a range of `
    + `points that were already shot",`
    + `"line 16: point 7 had its level corrected after it was made a control point",`
    + `"line 16: point 2 had its level corrected after it was made a control point"],`
    + `"features":[],`
    + `"alone":[{"number":7,"east":110.000,"north":200.000,"level":49.500,"code":"LEVEL"},`
    + `{"number":3,"east":100.000,"north":190.000,"level":49.500,"code":"LEVEL"},`
    + `{"number":4,"east":90.000,"north":200.000,"level":49.500,"code":"LEVEL"}],`
    + `"canceled":[{"number":2,"east":100.000,"north":210.000,"level":49.500,"code":"LEVEL"}]}`
  expect_json(usual_job("Several pegs", records), expected, exit_code: 1)
}
