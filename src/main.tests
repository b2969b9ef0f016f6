// These tests run the real main on a simulated machine.
import sim
import server/scenarios { CommandResult, run_command, start_command, write_file }
import ./broken_reader { BrokenReader, Fault }
import ./old_reader { OldReader, OldReading }
import ./sample_jobs { Steps, clean_job_text }

const one_point = "JOB,Test\nCTL,A,100,200,50\nCTL,B,100,300,51\nSTN,A,1.5,B,0\nPOLE,1.8\n"
  + "PT,1,90,90,4,LEVEL\nEND\n"

const mill_lane: [u8] = embed "../examples/mill-lane.job"
const mill_lane_report: [u8] = embed "../examples/mill-lane.txt"

fn with_tool(scene: fn()) {
  scenarios.run(main, autostart: false, files: [("job", one_point)], scene)
}

// The instrument stands on A and reads 0 toward the north, so a level shot gets a level of 49.700.
// `records` begins at line 6, and is given without its last line break.
fn usual_job(name: Str, records: Str) -> Text {
  opening = """
    JOB,{name}
    CTL,A,100.000,200.000,50.000
    CTL,B,100.000,250.000,50.000
    STN,A,1.500,B,0.0000
    POLE,1.800
    """
  "{opening}\n{records}\n"
}

fn expect_result(arguments: Str, input: Str, expected: CommandResult) {
  with_tool(() => { expect run_command(arguments, input: input) == expected })
}

// In these three, what's expected is given without its last line break.
fn expect_report(input: Str, expected: Str, exit_code: u8) {
  expect_result("", input, CommandResult { exit_code, stdout: "{expected}\n" })
}

fn expect_json(input: Str, expected: Str, exit_code: u8) {
  expect_result("--json", input, CommandResult { exit_code, stdout: "{expected}\n" })
}

fn expect_refusal(input: Str, message: Str) { expect_result("", input, refusal(message)) }

fn refusal(message: Str) -> CommandResult {
  CommandResult { exit_code: 2, stderr: "survey: {message}\n" }
}

test "a job is read from a file or standard input" with scenarios {
  with_tool(() => {
    result = run_command("job")
    expect result.exit_code == 0 and result.stdout.contains("1      104.000      200.000    49.700")
    expect run_command("", input: one_point) == result
  })
}

test "a job that can't be read exits with 2, and prints no report" with scenarios {
  with_tool(() => {
    expect run_command("x") == refusal(`"x": no such file or folder`)
    expect run_command("", input: "JOB,a\nDEL,x\n")
      == refusal(`line 2: expected a point number, but found "x"`)
  })
}

test "a job that isn't UTF-8 is refused with the first line that isn't" with scenarios {
  (before, after) = one_point.cut_text("LEVEL")
  (input, line) = each(
    (concat([before, "FIND pi", [0xe8], "ce", after else ""]), 6),
    (concat(["JOB,", [0xe9]]), 1),
    (concat([[0xff, 0xfe], "J\x00O\x00B\x00\n\x00"]), 1),  // UTF-16
    (concat(["\u{feff}JOB,pièce\r\n\r\n\n \r \n", [0xe8], "\n", [0xe8]]), 5),
    (concat(["JOB,a\nDEL,x\nEND\n", [0x80]]), 4),  // after another fault
    (concat([before, "FIND pi", [0xc3]]), 6),      // cut short inside a character
    (concat(["JOB,", [0xc3], "\n", [0xa8]]), 1),
  )
  with_tool(() => {
    write_file("latin", input)
    expect run_command("latin") == refusal("line {line}: the job isn't UTF-8 text")
  })
}

test "a reader that goes away ends the tool with 141" with scenarios {
  with_tool(() => {
    process = start_command("job")
    process.close_output()
    expect process.wait_for_exit(1m) == 141
  })
}

test "a job with moves, corrections and mistakes gets its report, and exits with 1" with scenarios {
  with_tool(() => {
    write_file("mill-lane.job", mill_lane)
    expect run_command("mill-lane.job")
      == CommandResult { exit_code: 1, stdout: mill_lane_report.utf8_lossy() }
  })
}

test "a code can't send control characters to the terminal" with scenarios {
  with_tool(() => {
    output = run_command("", input: one_point.replace("LEVEL", "\x1b[2J")).stdout
    expect output.contains("\u{fffd}[2J") and not output.contains("\x1b")
  })
}

test "a disagreement with the old reader is listed to recheck, and exits with 1" with scenarios {
  with_tool(() => {
    expect run_command("job").stdout.contains("Old reader: agrees\n")
    OldReader.read_job.answer_next(:ok(OldReading { points: [], outlines: [] }))
    result = run_command("job")
    expect result.exit_code == 1
    expect result.stdout.contains("backfilling: 1\n  the old reader doesn't find the same points\n")
  })
}

test "however the old reader fails, the whole survey comes in a minute, and says so" (
  steps: Steps,
  fault: Fault,
) {
  sim.allow_panics(1)
  text = clean_job_text(steps)
  with OldReader = BrokenReader { fault } {
    start = Clock.monotonic()
    found = examine(text)
    expect Clock.monotonic() - start < 61s
    expect found.comparison is :failed(_) and found.survey.to_recheck is [:old_reader(_)]
    expect Survey { ..found.survey, to_recheck: [] } == Survey(Job.parse(text))
  }
}

test "--json prints the same findings, and leaves out an area that there isn't" with scenarios {
  input = one_point.replace("LEVEL", "W1 ST")
  expected = `{"job":"Test","old_reader":"not compared, since there's something to recheck",`
    + `"recheck":["W1 from point 1 was never closed"],`
    + `"features":[{"label":"W1","kind":"wall","closed":false,"points":[`
    + `{"number":1,"east":104.000,"north":200.000,"level":49.700,"code":"W1 ST"}]}],`
    + `"alone":[],"canceled":[]}`
  expect_json(input, expected, exit_code: 1)
}

// Changes one byte of a valid job, or cuts the job short there.
test "a damaged job is refused, or has all its shots listed" (position: u16, new_byte: u8?) {
  var input = copy mill_lane
  index = Int(position) % input.size
  if new_byte is some(byte) { input[index] = byte } else { input.truncate(index) }
  text = input.utf8_lossy()
  parsed = Job.parse(text) catch _ { return }
  surveyed = Survey(parsed)
  outlined = surveyed.features.sum(feature => feature.outline.points.size)
  expect outlined + surveyed.alone.size + surveyed.canceled.size == text.count("PT,")
  expect report.text(surveyed, :agrees).starts_with("Job: ")
}

// Puts any bytes into a valid job, and may cut it short after them.
test "whatever a job is refused for, the refusal names a line" (
  position: u16,
  junk: [u8],
  is_cut_short: Bool,
) with scenarios {
  index = Int(position) % mill_lane.size
  input = concat([mill_lane[..index], junk, if is_cut_short { "" } else { mill_lane[index..] }])
  with_tool(() => {
    write_file("damaged", input)
    result = run_command("damaged")
    if input.lines().find_where(line => line.utf8() is none) is some(at) {
      expect result == refusal("line {at + 1}: the job isn't UTF-8 text")
    } else {
      expect result.exit_code < 2
        or (result.exit_code == 2 and result.stderr.starts_with("survey: line "))
    }
  })
}

test "two pits that a deleted start joins are to be rechecked" with scenarios {
  records = """
    PT,1,45.0000,90.0000,2.828,P1 ST
    PT,2,33.6901,90.0000,3.606,P1
    PT,3,45.0000,90.0000,4.243,P1
    PT,4,73.3008,90.0000,10.440,P1 ST
    PT,5,74.7449,90.0000,11.402,P1
    PT,6,79.6952,90.0000,11.180,P1
    PT,7,78.6901,90.0000,10.198,P1 CL
    DEL,4
    END
    """
  expected = """
    Job: Two pits
    Old reader: not compared, since points were canceled

    Recheck before backfilling: 1
      P1 from point 1 runs on past the deleted start at point 4, so it may be two outlines

    Features: 1
      P1, pit, area 9.000 m2
        point         east        north     level  code
            1      102.000      202.000    49.700  P1 ST
            2      102.000      203.000    49.700  P1
            3      103.000      203.000    49.700  P1
            5      111.000      203.000    49.700  P1
            6      111.000      202.000    49.700  P1
            7      110.000      202.000    49.700  P1 CL

    Standing alone: 0

    Canceled: 1
        point         east        north     level  code
            4      110.000      203.000    49.700  P1 ST (deleted)
    """
  expect_report(usual_job("Two pits", records), expected, exit_code: 1)
}

test "each deleted start is listed, even if its outline ends canceled" with scenarios {
  records = """
    PT,1,45.0000,90.0000,2.828,P1 ST
    PT,2,33.6901,90.0000,3.606,P1
    PT,3,45.0000,90.0000,4.243,P1
    PT,4,73.3008,90.0000,10.440,p01 st
    PT,5,73.3008,90.0000,10.440,P1 ST
    PT,6,74.7449,90.0000,11.402,P1 X
    DEL,5
    DEL,4
    END
    """
  expected = """
    Job: Joined and canceled
    Old reader: not compared, since points were canceled

    Recheck before backfilling: 2
      P1 from point 1 runs on past the deleted start at point 4, so it may be two outlines
      P1 from point 1 runs on past the deleted start at point 5, so it may be two outlines

    Features: 0

    Standing alone: 0

    Canceled: 6
        point         east        north     level  code
            1      102.000      202.000    49.700  P1 ST
            2      102.000      203.000    49.700  P1
            3      103.000      203.000    49.700  P1
            4      110.000      203.000    49.700  p01 st (deleted)
            5      110.000      203.000    49.700  P1 ST (deleted)
            6      111.000      203.000    49.700  P1 X
    """
  expect_report(usual_job("Joined and canceled", records), expected, exit_code: 1)
}

test "a deleted close, or a deleted start outside its outline, isn't listed" with scenarios {
  records = """
    PT,1,63.4349,90.0000,2.236,P1 ST
    DEL,1
    PT,2,45.0000,90.0000,2.828,P1 ST
    PT,3,33.6901,90.0000,3.606,P1
    PT,4,45.0000,90.0000,7.071,P2 ST
    DEL,4
    PT,5,45.0000,90.0000,4.243,P1
    PT,6,0.0000,90.0000,0.000,P1 CL
    DEL,6
    PT,7,56.3099,90.0000,3.606,P1 CL
    PT,8,45.0000,90.0000,8.485,P1 ST
    DEL,8
    END
    """
  expected = """
    Job: Shot again
    Old reader: not compared, since points were canceled

    Recheck before backfilling: 0

    Features: 1
      P1, pit, area 1.000 m2
        point         east        north     level  code
            2      102.000      202.000    49.700  P1 ST
            3      102.000      203.000    49.700  P1
            5      103.000      203.000    49.700  P1
            7      103.000      202.000    49.700  P1 CL

    Standing alone: 0

    Canceled: 4
        point         east        north     level  code
            1      102.000      201.000    49.700  P1 ST (deleted)
            4      105.000      205.000    49.700  P2 ST (deleted)
            6      100.000      200.000    49.700  P1 CL (deleted)
            8      106.000      206.000    49.700  P1 ST (deleted)
    """
  expect_report(usual_job("Shot again", records), expected, exit_code: 0)
}

test "a corner with a distance of 0 is to be rechecked" with scenarios {
  records = """
    PT,1,33.6901,90.0000,3.606,P1 ST
    PT,2,45.0000,90.0000,4.243,P1
    PT,3,56.3099,90.0000,3.606,P1
    PT,4,0.0000,90.0000,0.000,P1 CL
    END
    """
  expected = """
    Job: No reading
    Old reader: not compared, since there's something to recheck

    Recheck before backfilling: 1
      point 4 has a distance of 0, so it may have had no reading

    Features: 1
      P1, pit, area 3.000 m2
        point         east        north     level  code
            1      102.000      203.000    49.700  P1 ST
            2      103.000      203.000    49.700  P1
            3      103.000      202.000    49.700  P1
            4      100.000      200.000    49.700  P1 CL

    Standing alone: 0

    Canceled: 0
    """
  expect_report(usual_job("No reading", records), expected, exit_code: 1)
}

test "each kind of item has its place on the list to recheck" with scenarios {
  records = """
    PT,1,45.0000,90.0000,5.657,Q1
    PT,2,45.0000,90.0000,2.828,W1 ST
    PT,3,26.5651,90.0000,4.472,W1 ST
    PT,4,18.4349,90.0000,6.325,W1
    PT,5,0.0000,90.0000,0.000,FIND coin
    PT,6,90.0000,90.0000,5.000,T1
    PT,7,0.0000,90.0000,0.001,LEVEL
    DEL,3
    DEL,9
    """
  expected = """
    Job: In order
    Old reader: not compared, since points were canceled

    Recheck before backfilling: 8
      line 14: point 9 wasn't deleted, since it hadn't been shot
      there's no END record, so the file may have been cut short
      point 5 has a distance of 0, so it may have had no reading
      point 1 has the unknown code "Q1", so it stands alone
      T1 from point 6 has no start code, so earlier points may be missing
      W1 from point 2 runs on past the deleted start at point 3, so it may be two outlines
      W1 from point 2 was never closed
      T1 from point 6 was never closed

    Features: 2
      W1, wall, no area: it was never closed
        point         east        north     level  code
            2      102.000      202.000    49.700  W1 ST
            4      102.000      206.000    49.700  W1
      T1, trench edge, no area: it was never closed
        point         east        north     level  code
            6      105.000      200.000    49.700  T1

    Standing alone: 3
        point         east        north     level  code
            1      104.000      204.000    49.700  Q1
            5      100.000      200.000    49.700  FIND coin
            7      100.000      200.001    49.700  LEVEL

    Canceled: 1
        point         east        north     level  code
            3      102.000      204.000    49.700  W1 ST (deleted)
    """
  expect_report(usual_job("In order", records), expected, exit_code: 1)
}

test "a job that's shot with an upturned pole can be clean" with scenarios {
  input = usual_job("Arch", "PT,1,33.6901,90.0000,3.606,LEVEL arch\nEND")
  expected = """
    Job: Arch
    Old reader: agrees

    Recheck before backfilling: 0

    Features: 0

    Standing alone: 1
        point         east        north     level  code
            1      102.000      203.000    53.300  LEVEL arch

    Canceled: 0
    """
  expect_report(input.replace("POLE,1.800", "POLE,-1.800"), expected, exit_code: 0)
}

test "a correction to an upturned pole changes only the level that it covers" with scenarios {
  records = """
    PT,1,33.6901,90.0000,3.606,LEVEL floor
    PT,2,26.5651,90.0000,4.472,LEVEL arch
    FIX,2,2,-1.300
    PT,3,21.8014,90.0000,5.385,LEVEL floor
    END
    """
  expected = """
    Job: Arch corrected
    Old reader: not compared, since a height was corrected

    Recheck before backfilling: 1
      line 9: point 3 goes back to the pole height that was just corrected

    Features: 0

    Standing alone: 3
        point         east        north     level  code
            1      102.000      203.000    49.700  LEVEL floor
            2      102.000      204.000    52.800  LEVEL arch
            3      102.000      205.000    49.700  LEVEL floor

    Canceled: 0
    """
  expect_report(usual_job("Arch corrected", records), expected, exit_code: 1)
}

test "a negative instrument height refuses the job" with scenarios {
  input = usual_job("Sunken instrument", "PT,1,33.6901,90.0000,3.606,LEVEL\nEND")
  expect_refusal(
    input.replace("STN,A,1.500", "STN,A,-1.500"),
    `line 4: expected a length from 0 to 40000000 m, to at most 3 places, but found "-1.500"`,
  )
}

test "a line with no length is to be rechecked, and so is a pit that ends as a line"
    with scenarios {
  records = """
    PT,1,45.0000,90.0000,2.828,W1 ST
    PT,2,45.0000,90.0000,5.657,W1
    PT,3,63.4349,90.0000,4.472,W1
    PT,4,26.5651,90.0000,4.472,W1 EN
    PT,5,0.0000,90.0000,2.000,W2 ST
    PT,6,0.0000,90.0000,8.000,W2
    PT,7,0.0000,90.0000,8.000,W2
    PT,8,0.0000,90.0000,5.000,W2 EN
    PT,9,68.1986,90.0000,5.385,P1 ST
    PT,10,59.0362,90.0000,5.831,P1
    PT,11,63.4349,90.0000,6.708,P1 EN
    PT,12,90.0000,90.0000,3.000,T1 ST
    PT,13,36.8699,90.0000,5.000,T1
    PT,14,90.0000,90.0000,6.000,T1
    PT,15,90.0000,90.0000,3.000,T1 EN
    PT,16,90.0000,90.0000,7.000,W3 EN
    END
    """
  expected = """
    Job: No lengths
    Old reader: not compared, since there's something to recheck

    Recheck before backfilling: 6
      W3 from point 16 has no start code, so earlier points may be missing
      W1 from point 1 crosses itself, where edge 1-2 meets edge 3-4
      W2 from point 5 crosses itself, where edge 5-6 meets edge 6-8
      P1 from point 9 was never closed
      T1 from point 12 crosses itself, where edge 12-13 meets edge 14-15
      W3 from point 16 has fewer than two corners

    Features: 5
      W1, wall, line, no length: it crosses itself, where edge 1-2 meets edge 3-4
        point         east        north     level  code
            1      102.000      202.000    49.700  W1 ST
            2      104.000      204.000    49.700  W1
            3      104.000      202.000    49.700  W1
            4      102.000      204.000    49.700  W1 EN
      W2, wall, line, no length: it crosses itself, where edge 5-6 meets edge 6-8
        point         east        north     level  code
            5      100.000      202.000    49.700  W2 ST
            6      100.000      208.000    49.700  W2
            7      100.000      208.000    49.700  W2
            8      100.000      205.000    49.700  W2 EN
      P1, pit, no area: it was never closed
        point         east        north     level  code
            9      105.000      202.000    49.700  P1 ST
           10      105.000      203.000    49.700  P1
           11      106.000      203.000    49.700  P1 EN
      T1, trench edge, line, no length: it crosses itself, where edge 12-13 meets edge 14-15
        point         east        north     level  code
           12      103.000      200.000    49.700  T1 ST
           13      103.000      204.000    49.700  T1
           14      106.000      200.000    49.700  T1
           15      103.000      200.000    49.700  T1 EN
      W3, wall, line, no length: it has fewer than two corners
        point         east        north     level  code
           16      107.000      200.000    49.700  W3 EN

    Standing alone: 0

    Canceled: 0
    """
  expect_report(usual_job("No lengths", records), expected, exit_code: 1)
}

test "a deleted end reopens a line, which has a length" with scenarios {
  records = """
    PT,1,0.0000,90.0000,2.000,W1 ST
    PT,2,0.0000,90.0000,4.000,W1 EN
    DEL,2
    PT,3,0.0000,90.0000,5.000,W1 ST
    DEL,3
    PT,4,0.0000,90.0000,6.000,W1
    FIX,4,4,2.800
    PT,5,23.9625,90.0000,9.849,W1 EN
    PT,6,45.0000,90.0000,2.828,W1
    END
    """
  expected = """
    Job: Reopened
    Old reader: not compared, since a height was corrected

    Recheck before backfilling: 4
      line 13: point 5 goes back to the pole height that was just corrected
      W1 from point 6 has no start code, so earlier points may be missing
      W1 from point 1 runs on past the deleted start at point 3, so it may be two outlines
      W1 from point 6 was never closed

    Features: 2
      W1, wall, line, length 9.000 m
        point         east        north     level  code
            1      100.000      202.000    49.700  W1 ST
            4      100.000      206.000    48.700  W1
            5      104.000      209.000    49.700  W1 EN
      W1, wall, no area: it was never closed
        point         east        north     level  code
            6      102.000      202.000    49.700  W1

    Standing alone: 0

    Canceled: 2
        point         east        north     level  code
            2      100.000      204.000    49.700  W1 EN (deleted)
            3      100.000      205.000    49.700  W1 ST (deleted)
    """
  expect_report(usual_job("Reopened", records), expected, exit_code: 1)
}

test "--json marks a line, and gives any length before its points" with scenarios {
  input =
    one_point.replace("LEVEL", "W1 ST\nPT,2,90,90,6.5,W1 EN\nPT,3,0,90,1,T1 EN\nPT,4,0,90,1,P1 EN")
  with_tool(() => {
    output = run_command("--json", input: input).stdout
    expect output.contains(`"kind":"wall","closed":false,"line":true,"length":2.500,"points":[`)
    expect output.contains(`"kind":"trench","closed":false,"line":true,"points":[`)
    expect output.contains(`"kind":"pit","closed":false,"points":[`)
  })
}

test "a job with lines can be clean, and the old reader agrees" with scenarios {
  records = """
    PT,1,45.0000,90.0000,2.828,W1 ST
    PT,2,45.0000,90.0000,4.243,P1 ST
    PT,3,14.0362,90.0000,8.246,W1
    PT,4,36.8699,90.0000,5.000,P1
    PT,5,51.3402,90.0000,12.806,w01 en
    PT,6,45.0000,90.0000,5.657,P1 CL
    PT,7,68.1986,90.0000,5.385,W1 ST
    PT,8,63.4349,90.0000,6.708,W1
    PT,9,74.0546,90.0000,7.280,W1
    PT,10,69.4440,90.0000,8.544,W1
    PT,11,69.4440,90.0000,8.544,W1 EN
    PT,12,0.0000,90.0000,3.000,T1 ST
    PT,13,0.0000,90.0000,9.000,T1 EN
    END
    """
  expected = """
    Job: Lines
    Old reader: agrees

    Recheck before backfilling: 0

    Features: 4
      W1, wall, line, length 14.000 m
        point         east        north     level  code
            1      102.000      202.000    49.700  W1 ST
            3      102.000      208.000    49.700  W1
            5      110.000      208.000    49.700  w01 en
      P1, pit, area 0.500 m2
        point         east        north     level  code
            2      103.000      203.000    49.700  P1 ST
            4      103.000      204.000    49.700  P1
            6      104.000      204.000    49.700  P1 CL
      W1, wall, line, length 4.243 m
        point         east        north     level  code
            7      105.000      202.000    49.700  W1 ST
            8      106.000      203.000    49.700  W1
            9      107.000      202.000    49.700  W1
           10      108.000      203.000    49.700  W1
           11      108.000      203.000    49.700  W1 EN
      T1, trench edge, line, length 6.000 m
        point         east        north     level  code
           12      100.000      203.000    49.700  T1 ST
           13      100.000      209.000    49.700  T1 EN

    Standing alone: 0

    Canceled: 0
    """
  expect_report(usual_job("Lines", records), expected, exit_code: 0)
}

test "a CODE with a comma in its code refuses the job" with scenarios {
  records = """
    PT,1,0.0000,90.0000,2.000,W1 ST
    PT,2,0.0000,90.0000,4.000,W1
    CODE,2,W1,EN
    END
    """
  expect_refusal(
    usual_job("A comma", records),
    "line 8: expected CODE,number,code, but found \"CODE,2,W1,EN\"",
  )
}

test "the latest CODE wins, and the report shows what was typed" with scenarios {
  records = """
    PT,1,45.0000,90.0000,2.828,W1 ST
    PT,2,14.0362,90.0000,8.246,W1
    PT,3,51.3402,90.0000,12.806,W1
    PT,4,45.0000,90.0000,4.243,P1 ST
    PT,5,36.8699,90.0000,5.000,P 1
    PT,6,45.0000,90.0000,5.657,P1
    PT,7,53.1301,90.0000,5.000,P1 CL
    PT,8,90.0000,90.0000,5.000,
    CODE,3,W1 CL
    CODE,5,P1
    CODE,3,W1 EN
    CODE,8,FIND coin
    CODE,6,P2
    CODE,6,P1
    END
    """
  expected = """
    Job: Afterwards
    Old reader: not compared, since a code was corrected

    Recheck before backfilling: 0

    Features: 2
      W1, wall, line, length 14.000 m
        point         east        north     level  code
            1      102.000      202.000    49.700  W1 ST
            2      102.000      208.000    49.700  W1
            3      110.000      208.000    49.700  W1 EN (was "W1")
      P1, pit, area 1.000 m2
        point         east        north     level  code
            4      103.000      203.000    49.700  P1 ST
            5      103.000      204.000    49.700  P1 (was "P 1")
            6      104.000      204.000    49.700  P1
            7      104.000      203.000    49.700  P1 CL

    Standing alone: 1
        point         east        north     level  code
            8      105.000      200.000    49.700  FIND coin (was "")

    Canceled: 0
    """
  expect_report(usual_job("Afterwards", records), expected, exit_code: 0)
}

test "corrected codes join the later points anew, and a deleted point stays deleted"
    with scenarios {
  records = """
    PT,1,0.0000,90.0000,2.000,W1 ST
    PT,2,0.0000,90.0000,4.000,W1 ST
    DEL,2
    CODE,3,W1 X
    PT,3,0.0000,90.0000,6.000,W1
    PT,4,0.0000,90.0000,8.000,W1
    PT,5,14.0362,90.0000,12.369,W1 EN
    PT,6,90.0000,90.0000,5.000,LEVEL
    DEL,12
    CODE,2,W1
    CODE,3,W1 EN
    CODE,6,
    CODE,12,W1
    END
    """
  expected = """
    Job: Joined anew
    Old reader: not compared, since a code was corrected

    Recheck before backfilling: 5
      line 9: point 3 wasn't recoded, since it hadn't been shot
      line 14: point 12 wasn't deleted, since it hadn't been shot
      line 18: point 12 wasn't recoded, since it hadn't been shot
      point 6 has the unknown code "", so it stands alone
      W1 from point 4 has no start code, so earlier points may be missing

    Features: 2
      W1, wall, line, length 4.000 m
        point         east        north     level  code
            1      100.000      202.000    49.700  W1 ST
            3      100.000      206.000    49.700  W1 EN (was "W1")
      W1, wall, line, length 5.000 m
        point         east        north     level  code
            4      100.000      208.000    49.700  W1
            5      103.000      212.000    49.700  W1 EN

    Standing alone: 1
        point         east        north     level  code
            6      105.000      200.000    49.700   (was "LEVEL")

    Canceled: 1
        point         east        north     level  code
            2      100.000      204.000    49.700  W1 (was "W1 ST") (deleted)
    """
  expect_report(usual_job("Joined anew", records), expected, exit_code: 1)
}

test "--json gives lines, and what was typed at a corrected shot" with scenarios {
  records = """
    PT,1,0.0000,90.0000,2.000,W1 ST
    PT,2,26.5651,90.0000,6.708,W1
    PT,3,90.0000,90.0000,2.000,T1 ST
    PT,4,90.0000,90.0000,2.000,T1 EN
    PT,5,45.0000,90.0000,4.243,P1 ST
    PT,6,36.8699,90.0000,5.000,P1
    PT,7,45.0000,90.0000,5.657,P1 CL
    CODE,2,W1 EN
    FIX,2,2,2.000
    END
    """
  expected = `{"job":"For the plan","old_reader":"not compared, since a height was corrected",`
    + `"recheck":["T1 from point 3 has fewer than two corners"],`
    + `"features":[{"label":"W1","kind":"wall","closed":false,"line":true,"length":5.000,`
    + `"points":[{"number":1,"east":100.000,"north":202.000,"level":49.700,"code":"W1 ST"},`
    + `{"number":2,"east":103.000,"north":206.000,"level":49.500,"code":"W1 EN","was":"W1"}]},`
    + `{"label":"T1","kind":"trench","closed":false,"line":true,"points":[{"number":3,`
    + `"east":102.000,"north":200.000,"level":49.700,"code":"T1 ST"},`
    + `{"number":4,"east":102.000,"north":200.000,"level":49.700,"code":"T1 EN"}]},`
    + `{"label":"P1","kind":"pit","closed":true,"area":0.500,"points":[{"number":5,`
    + `"east":103.000,"north":203.000,"level":49.700,"code":"P1 ST"},`
    + `{"number":6,"east":103.000,"north":204.000,"level":49.700,"code":"P1"},`
    + `{"number":7,"east":104.000,"north":204.000,"level":49.700,"code":"P1 CL"}]}],`
    + `"alone":[],"canceled":[]}`
  expect_json(usual_job("For the plan", records), expected, exit_code: 1)
}

test "an outline carries on from a peg" with scenarios {
  records = """
    PT,1,53.1301,90.0000,5.000,P1 ST
    PT,2,69.4440,90.0000,8.544,P1
    PT,3,90.0000,90.0000,20.000,LEVEL peg
    PEG,C,3
    STN,C,1.600,A,270.0000
    PT,4,296.5651,90.0000,13.416,P1
    PT,5,290.5560,90.0000,17.088,P1 CL
    END
    """
  expected = """
    Job: Move to a peg
    Old reader: not compared, since the instrument was moved

    Recheck before backfilling: 0

    Features: 1
      P1, pit, area 12.000 m2
        point         east        north     level  code
            1      104.000      203.000    49.700  P1 ST
            2      108.000      203.000    49.700  P1
            4      108.000      206.000    49.500  P1
            5      104.000      206.000    49.500  P1 CL

    Standing alone: 1
        point         east        north     level  code
            3      120.000      200.000    49.700  LEVEL peg

    Canceled: 0
    """
  expect_report(usual_job("Move to a peg", records), expected, exit_code: 0)
}

test "a peg may be shot from another peg" with scenarios {
  records = """
    PT,1,90.0000,120.0000,10.000,LEVEL peg C
    PEG,C,1
    POLE,2.000
    STN,C,1.400,A,0.0000
    PT,2,90.0000,90.0000,12.000,LEVEL peg D
    PEG,D,2
    STN,D,1.550,C,10.0000
    PT,3,280.0000,90.0000,3.000,W1 ST
    PT,4,280.0000,90.0000,8.000,W1 EN
    END
    """
  expected = """
    Job: Peg from a peg
    Old reader: not compared, since the instrument was moved

    Recheck before backfilling: 0

    Features: 1
      W1, wall, line, length 5.000 m
        point         east        north     level  code
            3      111.660      212.000    43.650  W1 ST
            4      116.660      212.000    43.650  W1 EN

    Standing alone: 2
        point         east        north     level  code
            1      108.660      200.000    44.700  LEVEL peg C
            2      108.660      212.000    44.100  LEVEL peg D

    Canceled: 0
    """
  expect_report(usual_job("Peg from a peg", records), expected, exit_code: 0)
}

test "a job with a peg that's never used can be clean" with scenarios {
  records = """
    PT,1,53.1301,90.0000,5.000,P1 ST
    PT,2,69.4440,90.0000,8.544,P1
    PEG,C,2
    PT,3,53.1301,90.0000,10.000,P1 CL
    PEG,C,2
    CTL,C,108.000,203.000,49.700
    END
    """
  expected = """
    Job: Unused peg
    Old reader: agrees

    Recheck before backfilling: 0

    Features: 1
      P1, pit, area 6.000 m2
        point         east        north     level  code
            1      104.000      203.000    49.700  P1 ST
            2      108.000      203.000    49.700  P1
            3      108.000      206.000    49.700  P1 CL

    Standing alone: 0

    Canceled: 0
    """
  expect_report(usual_job("Unused peg", records), expected, exit_code: 0)
}

test "a peg may be the backsight, and --json shows nothing new for it" with scenarios {
  records = """
    PT,1,90.0000,90.0000,10.000,LEVEL peg
    PEG,C,1
    STN,B,1.500,C,0.0000
    PT,2,0.0000,90.0000,50.990,FIND nail
    END
    """
  expected =
    `{"job":"Peg as backsight","old_reader":"not compared, since the instrument was moved",`
      + `"recheck":[],"features":[],`
      + `"alone":[{"number":1,"east":110.000,"north":200.000,"level":49.700,"code":"LEVEL peg"},`
      + `{"number":2,"east":110.000,"north":200.000,"level":49.700,"code":"FIND nail"}],`
      + `"canceled":[]}`
  expect_json(usual_job("Peg as backsight", records), expected, exit_code: 0)
}

test "a PEG is refused if its point isn't there, or its name is taken" with scenarios {
  shot = "PT,1,90.0000,90.0000,20.000,LEVEL peg"
  (records, message) = each(
    ("PEG,C,2\nPT,2,90.0000,90.0000,30.000,LEVEL", "line 7: point 2 hasn't been shot yet"),
    ("DEL,1\nPEG,C,1", "line 8: point 1 has already been deleted"),
    ("PEG,B,1", "line 7: control point B already has other coordinates"),
  )
  expect_refusal(usual_job("Bad peg", "{shot}\n{records}\nEND"), message)
}

test "a peg that's deleted stays a control point, and is to be rechecked" with scenarios {
  records = """
    PT,1,90.0000,90.0000,20.000,LEVEL peg
    PEG,C,1
    DEL,7
    DEL,1
    STN,C,1.600,A,270.0000
    PT,2,0.0000,90.0000,5.000,FIND coin
    CODE,9,W1
    END
    """
  expected = """
    Job: Peg deleted later
    Old reader: not compared, since the instrument was moved

    Recheck before backfilling: 3
      line 8: point 7 wasn't deleted, since it hadn't been shot
      line 9: point 1 was deleted after it was made a control point
      line 12: point 9 wasn't recoded, since it hadn't been shot

    Features: 0

    Standing alone: 1
        point         east        north     level  code
            2      120.000      205.000    49.500  FIND coin

    Canceled: 1
        point         east        north     level  code
            1      120.000      200.000    49.700  LEVEL peg (deleted)
    """
  expect_report(usual_job("Peg deleted later", records), expected, exit_code: 1)
}

test "a peg's shot that's corrected after its PEG is to be rechecked" with scenarios {
  records = """
    PT,1,90.0000,90.0000,10.000,LEVEL
    PEG,K,1
    STN,K,1.500,A,0.0000
    PT,2,90.0000,90.0000,5.000,LEVEL
    PEG,L,2
    STN,L,1.500,K,0.0000
    PT,3,90.0000,90.0000,5.000,FIND
    FIX,1,1,2.300
    END
    """
  expected = """
    Job: Late correction
    Old reader: not compared, since the instrument was moved

    Recheck before backfilling: 1
      line 13: point 1 had its level corrected after it was made a control point

    Features: 0

    Standing alone: 3
        point         east        north     level  code
            1      110.000      200.000    49.200  LEVEL
            2      110.000      205.000    49.400  LEVEL
            3      105.000      205.000    49.100  FIND

    Canceled: 0
    """
  expect_report(usual_job("Late correction", records), expected, exit_code: 1)
}

test "a FIX lists each peg whose level it changes, once, in the order shot" with scenarios {
  records = """
    PT,7,90.0000,90.0000,10.000,LEVEL
    PT,2,0.0000,90.0000,10.000,LEVEL
    PT,3,180.0000,90.0000,10.000,LEVEL
    PT,4,270.0000,90.0000,10.000,LEVEL
    FIX,3,3,2.000
    PEG,K,2
    PEG,L,7
    PEG,M,7
    PEG,N,3
    DEL,2
    FIX,2,9,2.000
    FIX,2,7,2.000
    END
    """
  expected = `{"job":"Several pegs","old_reader":"not compared, since a height was corrected",`
    + `"recheck":["line 15: point 2 was deleted after it was made a control point",`
    + `"line 16: the height correction for points 2 to 9 doesn't name a range of `
    + `points that were already shot",`
    + `"line 16: point 7 had its level corrected after it was made a control point",`
    + `"line 16: point 2 had its level corrected after it was made a control point"],`
    + `"features":[],`
    + `"alone":[{"number":7,"east":110.000,"north":200.000,"level":49.500,"code":"LEVEL"},`
    + `{"number":3,"east":100.000,"north":190.000,"level":49.500,"code":"LEVEL"},`
    + `{"number":4,"east":90.000,"north":200.000,"level":49.500,"code":"LEVEL"}],`
    + `"canceled":[{"number":2,"east":100.000,"north":210.000,"level":49.500,"code":"LEVEL"}]}`
  expect_json(usual_job("Several pegs", records), expected, exit_code: 1)
}

test "a shot that goes back to a pole height that was just corrected is to be rechecked"
    with scenarios {
  records = """
    PT,1,0.0000,90.0000,1.000,LEVEL
    PT,2,0.0000,90.0000,2.000,LEVEL
    FIX,1,2,2.300
    PT,3,0.0000,90.0000,3.000,LEVEL
    PT,4,0.0000,90.0000,4.000,LEVEL
    FIX,4,4,2.300
    DEL,4
    STN,B,1.500,A,0.0000
    PT,5,0.0000,90.0000,5.000,LEVEL
    FIX,5,5,2.300
    END
    """
  expected = """
    Job: Pole left up
    Old reader: not compared, since the instrument was moved

    Recheck before backfilling: 2
      line 9: point 3 goes back to the pole height that was just corrected
      line 14: point 5 goes back to the pole height that was just corrected

    Features: 0

    Standing alone: 4
        point         east        north     level  code
            1      100.000      201.000    49.200  LEVEL
            2      100.000      202.000    49.200  LEVEL
            3      100.000      203.000    49.700  LEVEL
            5      100.000      245.000    49.200  LEVEL

    Canceled: 1
        point         east        north     level  code
            4      100.000      204.000    49.200  LEVEL (deleted)
    """
  expect_report(usual_job("Pole left up", records), expected, exit_code: 1)
}

test "no shot goes back after a POLE, or if the one before it wasn't left corrected"
    with scenarios {
  records = """
    PT,1,0.0000,90.0000,1.000,LEVEL
    FIX,1,1,-1.300
    POLE,1.800
    PT,2,0.0000,90.0000,2.000,LEVEL
    POLE,2.000
    FIX,2,2,2.300
    PT,3,0.0000,90.0000,3.000,LEVEL
    PT,4,0.0000,90.0000,4.000,LEVEL
    FIX,3,3,2.300
    PT,5,0.0000,90.0000,5.000,LEVEL
    FIX,5,5,2.300
    FIX,5,5,2.000
    PT,6,0.0000,90.0000,6.000,LEVEL
    END
    """
  expected = """
    Job: Pole given again
    Old reader: not compared, since the pole height was changed

    Recheck before backfilling: 0

    Features: 0

    Standing alone: 6
        point         east        north     level  code
            1      100.000      201.000    52.800  LEVEL
            2      100.000      202.000    49.200  LEVEL
            3      100.000      203.000    49.200  LEVEL
            4      100.000      204.000    49.500  LEVEL
            5      100.000      205.000    49.500  LEVEL
            6      100.000      206.000    49.500  LEVEL

    Canceled: 0
    """
  expect_report(usual_job("Pole given again", records), expected, exit_code: 0)
}

test "a wall that's shot out of order keeps its length, and is to be rechecked" with scenarios {
  records = """
    PT,1,33.0000,90.0000,1.000,W1 ST
    PT,2,33.0000,90.0000,7.000,W1
    PT,3,33.0000,90.0000,4.000,W1 EN
    END
    """
  expected = """
    Job: Out of order
    Old reader: not compared, since there's something to recheck

    Recheck before backfilling: 1
      W1 from point 1 turns back at point 2, so it may have been shot out of order

    Features: 1
      W1, wall, line, length 8.999 m
        point         east        north     level  code
            1      100.545      200.839    49.700  W1 ST
            2      103.812      205.871    49.700  W1
            3      102.179      203.355    49.700  W1 EN

    Standing alone: 0

    Canceled: 0
    """
  expect_report(usual_job("Out of order", records), expected, exit_code: 1)
}

test "a line's first sharp corner is listed, in the order of the features" with scenarios {
  records = """
    PT,1,0.0000,90.0000,2.000,P1 ST
    PT,2,45.0000,90.0000,1.414,W1 ST
    PT,3,5.1944,90.0000,11.045,W1
    PT,4,5.1944,90.0000,11.045,W1
    PT,5,70.1035,90.0000,2.938,W1
    PT,6,15.2551,90.0000,11.402,W1 EN
    PT,7,84.2894,90.0000,10.050,T1 ST
    PT,8,42.2737,90.0000,14.866,T1
    PT,9,85.1412,90.0000,11.806,T1 EN
    PT,10,87.1376,90.0000,20.025,W2 ST
    PT,11,61.1892,90.0000,22.825,W2
    PT,12,87.2073,90.0000,20.524,W2 CL
    PT,13,0.0000,90.0000,20.000,W3 ST
    PT,14,0.0000,90.0000,26.000,W3
    PT,15,0.0000,90.0000,23.000,W3 EN
    END
    """
  expected = """
    Job: Turns
    Old reader: not compared, since there's something to recheck

    Recheck before backfilling: 3
      P1 from point 1 was never closed
      W1 from point 2 turns back at point 3, so it may have been shot out of order
      W3 from point 13 crosses itself, where edge 13-14 meets edge 14-15

    Features: 5
      P1, pit, no area: it was never closed
        point         east        north     level  code
            1      100.000      202.000    49.700  P1 ST
      W1, wall, line, length 30.157 m
        point         east        north     level  code
            2      101.000      201.000    49.700  W1 ST
            3      101.000      211.000    49.700  W1
            4      101.000      211.000    49.700  W1
            5      102.763      201.000    49.700  W1
            6      103.000      211.000    49.700  W1 EN
      T1, trench edge, line, length 20.154 m
        point         east        north     level  code
            7      110.000      201.000    49.700  T1 ST
            8      110.000      211.000    49.700  T1
            9      111.764      201.000    49.700  T1 EN
      W2, wall, area 2.500 m2
        point         east        north     level  code
           10      120.000      201.000    49.700  W2 ST
           11      120.000      211.000    49.700  W2
           12      120.500      201.000    49.700  W2 CL
      W3, wall, line, no length: it crosses itself, where edge 13-14 meets edge 14-15
        point         east        north     level  code
           13      100.000      220.000    49.700  W3 ST
           14      100.000      226.000    49.700  W3
           15      100.000      223.000    49.700  W3 EN

    Standing alone: 0

    Canceled: 0
    """
  expect_report(usual_job("Turns", records), expected, exit_code: 1)
}

test "a corner of just over 10 degrees isn't listed, and nor is a closed outline's" with scenarios {
  records = """
    PT,1,84.2894,90.0000,10.050,T1 ST
    PT,2,42.2737,90.0000,14.866,T1
    PT,3,85.1412,90.0000,11.806,T1 EN
    PT,4,87.1376,90.0000,20.025,W2 ST
    PT,5,61.1892,90.0000,22.825,W2
    PT,6,87.2073,90.0000,20.524,W2 CL
    END
    """
  expected = `{"job":"Just wide enough","old_reader":"agrees",`
    + `"recheck":[],`
    + `"features":[{"label":"T1","kind":"trench","closed":false,"line":true,"length":20.154,`
    + `"points":[{"number":1,"east":110.000,"north":201.000,"level":49.700,"code":"T1 ST"},`
    + `{"number":2,"east":110.000,"north":211.000,"level":49.700,"code":"T1"},`
    + `{"number":3,"east":111.764,"north":201.000,"level":49.700,"code":"T1 EN"}]},`
    + `{"label":"W2","kind":"wall","closed":true,"area":2.500,"points":[{"number":4,`
    + `"east":120.000,"north":201.000,"level":49.700,"code":"W2 ST"},`
    + `{"number":5,"east":120.000,"north":211.000,"level":49.700,"code":"W2"},`
    + `{"number":6,"east":120.500,"north":201.000,"level":49.700,"code":"W2 CL"}]}],`
    + `"alone":[],`
    + `"canceled":[]}`
  expect_json(usual_job("Just wide enough", records), expected, exit_code: 0)
}

test "an unknown control point is refused with both of the records that could make it"
    with scenarios {
  records = """
    PT,1,90.0000,90.0000,10.000,LEVEL peg
    STN,K,1.500,A,0.0000
    END
    """
  expect_refusal(
    usual_job("Peg forgotten", records),
    "line 7: control point K has no CTL or PEG record yet",
  )
}
