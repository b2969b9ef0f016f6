// These tests run the real main on a simulated machine.
import server/scenarios { CommandResult, run_command, start_command, write_file }

const one_point = "JOB,Test\nCTL,A,100,200,50\nCTL,B,100,300,51\nSTN,A,1.5,B,0\nPOLE,1.8\n"
  + "PT,1,90,90,4,LEVEL\nEND\n"

fn with_tool(scene: fn()) {
  scenarios.run(main, autostart: false, files: [("job", one_point)], scene)
}

test "a job is read from a file or standard input" with scenarios {
  with_tool(() => {
    expect run_command("job") == CommandResult { stdout: "1 104.000 200.000 49.700\n" }
    expect run_command("", input: one_point) == run_command("job")
  })
}

test "a job that can't be read exits with 2, and prints no report" with scenarios {
  with_tool(() => {
    expect run_command("x")
      == CommandResult { exit_code: 2, stderr: "survey: \"x\": no such file or folder\n" }
    expect run_command("", input: "JOB,a\nDEL,x\n") == CommandResult {
      exit_code: 2,
      stderr: "survey: line 2: expected a point number, but found \"x\"\n",
    }

    write_file("latin", concat(["JOB,", [0xe9]]))
    expect run_command("latin")
      == CommandResult { exit_code: 2, stderr: "survey: the job isn't UTF-8 text\n" }
  })
}

test "a reader that goes away ends the tool with 141" with scenarios {
  with_tool(() => {
    process = start_command("job")
    process.close_output()
    expect process.wait_for_exit(1m) == 141
  })
}
