// What --json prints.
import server/scenarios { run_command }
import ../main { expect_json, one_point, usual_job, with_tool }

test "--json prints the same findings, and leaves out an area that there isn't" with scenarios {
  input = one_point.replace("LEVEL", "W1 ST")
  expected = `{"job":"Test","old_reader":"not compared, since there's something to recheck",`
    + `"recheck":["W1 from point 1 was never closed"],`
    + `"features":[{"label":"W1","kind":"wall","closed":false,"points":[`
    + `{"number":1,"east":104.000,"north":200.000,"level":49.700,"code":"W1 ST"}]}],`
    + `"alone":[],"canceled":[]}`
  expect_json(input, expected, exit_code: 1)
}

test "--json marks a line, and gives any length before its points" with scenarios {
  input =
    one_point.replace("LEVEL", "W1 ST\nPT,2,90,90,6.5,W1 EN\nPT,3,0,90,1,T1 EN\nPT,4,0,90,1,P1 EN")
  with_tool(() => {
    output = run_command("--json", input: input).stdout
    expect output.contains(`"kind":"wall","closed":false,"line":true,"length":2.500,"points":[`)
    expect output.contains(`"kind":"trench","closed":false,"line":true,"points":[`)
    expect output.contains(`"kind":"pit","closed":false,"points":[`)
  })
}

test "--json gives lines, and what was typed at a corrected shot" with scenarios {
  records = """
    PT,1,0.0000,90.0000,2.000,W1 ST
    PT,2,26.5651,90.0000,6.708,W1
    PT,3,90.0000,90.0000,2.000,T1 ST
    PT,4,90.0000,90.0000,2.000,T1 EN
    PT,5,45.0000,90.0000,4.243,P1 ST
    PT,6,36.8699,90.0000,5.000,P1
    PT,7,45.0000,90.0000,5.657,P1 CL
    CODE,2,W1 EN
    FIX,2,2,2.000
    END
    """
  expected = `{"job":"For the plan","old_reader":"not compared, since a height was corrected",`
    + `"recheck":["T1 from point 3 has fewer than two corners"],`
    + `"features":[{"label":"W1","kind":"wall","closed":false,"line":true,"length":5.000,`
    + `"points":[{"number":1,"east":100.000,"north":202.000,"level":49.700,"code":"W1 ST"},`
    + `{"number":2,"east":103.000,"north":206.000,"level":49.500,"code":"W1 EN","was":"W1"}]},`
    + `{"label":"T1","kind":"trench","closed":false,"line":true,"points":[{"number":3,`
    + `"east":102.000,"north":200.000,"level":49.700,"code":"T1 ST"},`
    + `{"number":4,"east":102.000,"north":200.000,"level":49.700,"code":"T1 EN"}]},`
    + `{"label":"P1","kind":"pit","closed":true,"area":0.500,"points":[{"number":5,`
    + `"east":103.000,"north":203.000,"level":49.700,"code":"P1 ST"},`
    + `{"number":6,"east":103.000,"north":204.000,"level":49.700,"code":"P1"},`
    + `{"number":7,"east":104.000,"north":204.000,"level":49.700,"code":"P1 CL"}]}],`
    + `"alone":[],"canceled":[]}`
  expect_json(usual_job("For the plan", records), expected, exit_code: 1)
}

test "a job that was saved on Windows is read, and its notes are escaped" with scenarios {
  records = """
    PT,1,45.0000,90.0000,1.414,T1 ST
    PT,2,45.0000,90.0000,4.243,T1

    PT,3,71.5651,90.0000,3.162,T1
    PT,4,18.4349,90.0000,3.162,T1 CL
    PT,5,0.0000,90.0000,4.000,FIND "pièce" 1\\2

    DEL,6
    END
    """
  input = "\u{feff}" + usual_job("Saved on Windows", records).replace("\n", "\r\n")
  expected = `{"job":"Saved on Windows",`
    + `"old_reader":"not compared, since there's something to recheck",`
    + `"recheck":["line 13: point 6 wasn't deleted, since it hadn't been shot",`
    + `"T1 from point 1 crosses itself, where edge 1-2 meets edge 3-4"],`
    + `"features":[{"label":"T1","kind":"trench","closed":true,"points":[`
    + `{"number":1,"east":101.000,"north":201.000,"level":49.700,"code":"T1 ST"},`
    + `{"number":2,"east":103.000,"north":203.000,"level":49.700,"code":"T1"},`
    + `{"number":3,"east":103.000,"north":201.000,"level":49.700,"code":"T1"},`
    + `{"number":4,"east":101.000,"north":203.000,"level":49.700,"code":"T1 CL"}]}],`
    + `"alone":[{"number":5,"east":100.000,"north":204.000,"level":49.700,`
    + `"code":"FIND \"pièce\" 1\\2"}],`
    + `"canceled":[]}`
  expect_json(input, expected, exit_code: 1)
}
