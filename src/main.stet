// survey [--json] [FILE]
//
// Reads a survey job, and prints its features and a list to recheck before backfilling.
import cli
import io
import system
import ./comparison { Comparison }
import ./export
import ./job { Job }
import ./old_reader { OldReader }
import ./report
import ./survey { Survey }

// Any other call of the old reader would take the report with it in a crash.
claim never uses OldReader except [old_reader.ask]

// Reads a survey job from FILE or standard input, and prints its features and a list to recheck
// before backfilling. Exits with 1 if there's anything on that list.
data Options {
  file: cli.File?,
  json: Bool,  // print JSON in place of the report
}

Options is cli.Cli { file as "FILE" }

type Failure = bad_input(Text) | lost_output(Text)

fn bad_line(number: Int, reason: Str) -> Failure { :bad_input("line {number}: {reason}") }

fn read_text(file: cli.File?) -> Text {
  bytes = io.reader_or_stdin(file?.path()).read_all() catch e { fail Failure.bad_input("{e}") }
  if bytes.find_invalid_utf8() is some(offset) {
    fail bad_line(1 + bytes[..offset].count(byte => byte == '\n'), "the job isn't UTF-8 text")
  }

  bytes.into_text() else panic("every byte is valid")
}

data Findings { survey: Survey, comparison: Comparison }

fn examine(text: Str) -> Findings {
  // The survey is that of this text, and all that the comparison found joins its list to recheck.
  claim if succeeds {
    parsed = Job.parse(text)
    own = Survey(parsed)
    comparison.is_outcome(result.comparison, text, parsed, own)
      and result.survey.to_recheck == own.to_recheck + result.comparison.to_recheck()
      and own == Survey { ..result.survey, to_recheck: own.to_recheck }
  }

  parsed = Job.parse(text) catch e { fail bad_line(e.number, e.reason) }
  var surveyed = Survey(parsed)
  compared = comparison.compare(text, parsed, surveyed)

  // Only a job with nothing to recheck is compared, so this leaves the list in order.
  surveyed.to_recheck.append(compared.to_recheck())
  Findings { survey: surveyed, comparison: compared }
}

fn run(options: Options) -> u8 {
  // What's printed is the findings on the text that was read, and the exit code is 0 just if they
  // leave nothing to recheck.
  claim before examine(text) { last read_text(_) returned input and input == text }
  claim if succeeds {
    any examine(_) returned found {
      result == (if found.survey.to_recheck.is_empty() { 0 } else { 1 })
        and io.printed()
          == if options.json {
            export.to_json(found.survey, found.comparison).bytes
          } else {
            report.text(found.survey, found.comparison).bytes
          }
    }
  }

  findings = examine(read_text(options.file))
  output = if options.json {
    export.to_json(findings.survey, findings.comparison)
  } else {
    report.text(findings.survey, findings.comparison)
  }

  io.with_stdout(printer => printer(output)) catch e {
    fail Failure.lost_output("the output is incomplete: {e}")
  }

  if findings.survey.to_recheck.is_empty() { 0 } else { 1 }
}

fn report_error(exit_code: u8, message: Str) -> u8 {
  io.report(exit_code, "survey: {system.unquoted_line(message)}")
}

fn main() -> u8 {
  // A valid command line is always run, and a run that fails never looks like one that didn't.
  claim after cli.read returned _ { run called }
  claim every run(_) returned exit_code { result == exit_code }
  claim if run failed Failure(_) { result == 2 or result == 3 }

  options = cli.read<Options>("survey") catch e { return cli.report(e) }
  run(options) catch failure {
    match failure {
      :bad_input(message) => report_error(2, message)
      :lost_output(message) => report_error(3, message)
    }
  }
}
