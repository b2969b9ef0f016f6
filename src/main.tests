// These tests run the real main on a simulated machine.
import sim
import server/scenarios { CommandResult, run_command, start_command, write_file }
import ./broken_reader { BrokenReader, Fault }
import ./old_reader { OldReader, OldReading }
import ./sample_jobs { Steps, clean_job_text }

const one_point = "JOB,Test\nCTL,A,100,200,50\nCTL,B,100,300,51\nSTN,A,1.5,B,0\nPOLE,1.8\n"
  + "PT,1,90,90,4,LEVEL\nEND\n"

const mill_lane: [u8] = embed "../examples/mill-lane.job"
const mill_lane_report: [u8] = embed "../examples/mill-lane.txt"

fn with_tool(scene: fn()) {
  scenarios.run(main, autostart: false, files: [("job", one_point)], scene)
}

test "a job is read from a file or standard input" with scenarios {
  with_tool(() => {
    result = run_command("job")
    expect result.exit_code == 0 and result.stdout.contains("1      104.000      200.000    49.700")
    expect run_command("", input: one_point) == result
  })
}

test "a job that can't be read exits with 2, and prints no report" with scenarios {
  with_tool(() => {
    expect run_command("x")
      == CommandResult { exit_code: 2, stderr: "survey: \"x\": no such file or folder\n" }
    expect run_command("", input: "JOB,a\nDEL,x\n") == CommandResult {
      exit_code: 2,
      stderr: "survey: line 2: expected a point number, but found \"x\"\n",
    }

    write_file("latin", concat(["JOB,", [0xe9]]))
    expect run_command("latin")
      == CommandResult { exit_code: 2, stderr: "survey: the job isn't UTF-8 text\n" }
  })
}

test "a reader that goes away ends the tool with 141" with scenarios {
  with_tool(() => {
    process = start_command("job")
    process.close_output()
    expect process.wait_for_exit(1m) == 141
  })
}

test "a job with moves, corrections and mistakes gets its report, and exits with 1" with scenarios {
  with_tool(() => {
    write_file("mill-lane.job", mill_lane)
    expect run_command("mill-lane.job")
      == CommandResult { exit_code: 1, stdout: mill_lane_report.utf8_lossy() }
  })
}

test "a code can't send control characters to the terminal" with scenarios {
  with_tool(() => {
    output = run_command("", input: one_point.replace("LEVEL", "\x1b[2J")).stdout
    expect output.contains("\u{fffd}[2J") and not output.contains("\x1b")
  })
}

test "a disagreement with the old reader is listed to recheck, and exits with 1" with scenarios {
  with_tool(() => {
    expect run_command("job").stdout.contains("Old reader: agrees\n")
    OldReader.read_job.answer_next(:ok(OldReading { points: [], outlines: [] }))
    result = run_command("job")
    expect result.exit_code == 1
    expect result.stdout.contains("backfilling: 1\n  the old reader doesn't find the same points\n")
  })
}

test "however the old reader fails, the whole survey comes in a minute, and says so" (
  steps: Steps,
  fault: Fault,
) {
  sim.allow_panics(1)
  text = clean_job_text(steps)
  with OldReader = BrokenReader { fault } {
    start = Clock.monotonic()
    found = examine(text)
    expect Clock.monotonic() - start < 61s
    expect found.comparison is :failed(_) and found.survey.to_recheck is [:old_reader(_)]
    expect Survey { ..found.survey, to_recheck: [] } == Survey(Job.parse(text))
  }
}

test "--json prints the same findings, and leaves out an area that there isn't" with scenarios {
  input = one_point.replace("LEVEL", "W1 ST")
  expected = `{"job":"Test","old_reader":"not compared, since there's something to recheck",`
    + `"recheck":["W1 from point 1 was never closed"],`
    + `"features":[{"label":"W1","kind":"wall","closed":false,"points":[`
    + `{"number":1,"east":104.000,"north":200.000,"level":49.700,"code":"W1 ST"}]}],`
    + `"alone":[],"canceled":[]}`
  with_tool(() => {
    expect run_command("--json", input: input)
      == CommandResult { exit_code: 1, stdout: "{expected}\n" }
  })
}

// Changes one byte of a valid job, or cuts the job short there.
test "a damaged job is refused, or has all its shots listed" (position: u16, new_byte: u8?) {
  var input = copy mill_lane
  index = Int(position) % input.size
  if new_byte is some(byte) { input[index] = byte } else { input.truncate(index) }
  text = input.utf8_lossy()
  parsed = Job.parse(text) catch _ { return }
  surveyed = Survey(parsed)
  outlined = surveyed.features.sum(feature => feature.outline.points.size)
  expect outlined + surveyed.alone.size + surveyed.canceled.size == text.count("PT,")
  expect report.text(surveyed, :agrees).starts_with("Job: ")
}
