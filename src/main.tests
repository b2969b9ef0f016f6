// Runs the real main on a simulated machine. The tests here are of the command itself, and of its
// call of the old reader. Those in end_to_end/ use these helpers on whole jobs, a topic to a file.
import sim
import server/scenarios { CommandResult, run_command, start_command, write_file }
import ./broken_reader { BrokenReader, Fault }
import ./old_reader { OldReader, OldReading }
import ./sample_jobs { Steps, clean_job_text }

pub const one_point = "JOB,Test\nCTL,A,100,200,50\nCTL,B,100,300,51\nSTN,A,1.5,B,0\nPOLE,1.8\n"
  + "PT,1,90,90,4,LEVEL\nEND\n"

pub const mill_lane: [u8] = embed "../examples/mill-lane.job"
const mill_lane_report: [u8] = embed "../examples/mill-lane.txt"
const north_field: [u8] = embed "../examples/north-field.job"
const readme: [u8] = embed "../README.md"

pub fn with_tool(scene: fn()) {
  scenarios.run(main, autostart: false, files: [("job", one_point)], scene)
}

// The instrument stands on A and reads 0 toward the north, so a level shot gets a level of 49.700.
// `records` begins at line 6, and is given without its last line break.
pub fn usual_job(name: Str, records: Str) -> Text {
  opening = """
    JOB,{name}
    CTL,A,100.000,200.000,50.000
    CTL,B,100.000,250.000,50.000
    STN,A,1.500,B,0.0000
    POLE,1.800
    """
  "{opening}\n{records}\n"
}

fn expect_result(arguments: Str, input: Str, expected: CommandResult) {
  with_tool(() => { expect run_command(arguments, input: input) == expected })
}

// In these three, what's expected is given without its last line break.
pub fn expect_report(input: Str, expected: Str, exit_code: u8) {
  expect_result("", input, CommandResult { exit_code, stdout: "{expected}\n" })
}

pub fn expect_json(input: Str, expected: Str, exit_code: u8) {
  expect_result("--json", input, CommandResult { exit_code, stdout: "{expected}\n" })
}

pub fn expect_refusal(input: Str, message: Str) { expect_result("", input, refusal(message)) }

pub fn refusal(message: Str) -> CommandResult {
  CommandResult { exit_code: 2, stderr: "survey: {message}\n" }
}

test "a job is read from a file or standard input" with scenarios {
  with_tool(() => {
    result = run_command("job")
    expect result.exit_code == 0 and result.stdout.contains("1      104.000      200.000    49.700")
    expect run_command("", input: one_point) == result
  })
}

test "a job with moves, corrections and mistakes gets its report, and exits with 1" with scenarios {
  with_tool(() => {
    write_file("mill-lane.job", mill_lane)
    expect run_command("mill-lane.job")
      == CommandResult { exit_code: 1, stdout: mill_lane_report.utf8_lossy() }
  })
}

// Lays text out as a block of README.md, with a blank line on each side.
fn as_block(text: Str) -> Text {
  lines = text.lines().map(line => if line.is_empty() { "\n" } else { "    {line}\n" })
  "\n\n{lines.join("")}\n"
}

test "README.md shows a job and its whole report" with scenarios {
  with_tool(() => {
    result = run_command("", input: north_field)
    expect result.exit_code == 1
    expect readme.contains(as_block(north_field.utf8_lossy()))
    expect readme.contains(as_block(result.stdout))
  })
}

test "a reader that goes away ends the tool with 141" with scenarios {
  with_tool(() => {
    process = start_command("job")
    process.close_output()
    expect process.wait_for_exit(1m) == 141
  })
}

test "a code can't send control characters to the terminal" with scenarios {
  with_tool(() => {
    output = run_command("", input: one_point.replace("LEVEL", "\x1b[2J")).stdout
    expect output.contains("\u{fffd}[2J") and not output.contains("\x1b")
  })
}

test "the old reader agrees on a national grid, and on the instrument's other face" with scenarios {
  input = """
    JOB,National grid
    CTL,A,451000.000,5806000.000,-2.000
    CTL,B,451040.000,5806000.000,-2.500
    STN,A,1.500,B,10.0000
    POLE,1.800
    PT,1,10.0000,90.0000,3.000,W1 ST
    STN,A,1.500,B,10.0000
    POLE,1.800
    PT,2,190.0000,270.0000,7.000,W1
    PT,3,100.0000,150.0000,4.000,W1 CL
    END
    """
  expected = """
    Job: National grid
    Old reader: agrees

    Recheck before backfilling: 0

    Features: 1
      W1, wall, area 4.000 m2
        point         east        north     level  code
            1   451003.000  5806000.000    -2.300  W1 ST
            2   451007.000  5806000.000    -2.300  W1
            3   451000.000  5805998.000    -5.764  W1 CL

    Standing alone: 0

    Canceled: 0
    """
  with_tool(() => {
    write_file("grid.job", "{input}\n")
    expect run_command("grid.job") == CommandResult { exit_code: 0, stdout: "{expected}\n" }
  })
}

test "a disagreement with the old reader is listed to recheck, and exits with 1" with scenarios {
  with_tool(() => {
    expect run_command("job").stdout.contains("Old reader: agrees\n")
    OldReader.read_job.answer_next(:ok(OldReading { points: [], outlines: [] }))
    result = run_command("job")
    expect result.exit_code == 1
    expect result.stdout.contains("backfilling: 1\n  the old reader doesn't find the same points\n")
  })
}

test "however the old reader fails, the whole survey comes in a minute, and says so" (
  steps: Steps,
  fault: Fault,
) {
  sim.allow_panics(1)
  text = clean_job_text(steps)
  with OldReader = BrokenReader { fault } {
    start = Clock.monotonic()
    found = examine(text)
    expect Clock.monotonic() - start < 61s
    expect found.comparison is :failed(_) and found.survey.to_recheck is [:old_reader(_)]
    expect Survey { ..found.survey, to_recheck: [] } == Survey(Job.parse(text))
  }
}
