import glue
import sim
import ./broken_reader { BrokenReader }
import ./sample_jobs { Steps, clean_job_text, job_text }

const opening = "JOB,Test\nCTL,A,100,200,50\nCTL,B,100,300,51\nSTN,A,1.5,B,0\nPOLE,1.8\n"

const clean_job =
  opening + "PT,1,0,90,4,P1 ST\nPT,2,90,90,3,p01\nPT,3,45,80,2,FIND\nPT,4,270,90,3,P1 CL\nEND\n"

const job_with_a_line =
  opening + "PT,1,0,90,4,W1 ST\nPT,2,90,90,3,w01\nPT,3,45,80,2,FIND\nPT,4,270,90,3,W1 EN\nEND\n"

fn compared(text: Str) -> Comparison {
  parsed = Job.parse(text)
  compare(text, parsed, Survey(parsed))
}

fn with_record(record: Str) -> Comparison { compared(clean_job.replace("END", "{record}\nEND")) }

test "the real old reader agrees on a clean job" {
  expect compared(clean_job) == :agrees
  expect compared("\u{feff}" + clean_job.replace("\n", " \r\n")) == :agrees
  expect compared("JOB,Empty\nEND") == :agrees
  expect with_record("POLE,1.8\nSTN,A,1.5,B,0") == :agrees
}

test "the real old reader never disagrees on a generated job" (steps: Steps) {
  expect compared(job_text(steps)) is :agrees | :skipped(_)
  expect compared(clean_job_text(steps)) == :agrees
}

test "the old reader isn't asked about any other job" {
  expect with_record("STN,B,1.5,A,0") == :skipped(:moved)
  expect with_record("POLE,2") == :skipped(:new_pole)
  expect with_record("FIX,1,2,2") == :skipped(:corrected_height)
  expect with_record(each("CODE,3,FIND", "CODE,9,FIND", "DEL,3\nCODE,3,LEVEL"))
    == :skipped(:corrected_code)
  expect with_record("CODE,3,LEVEL\nFIX,1,2,2") == :skipped(:corrected_height)
  expect with_record("DEL,3") == :skipped(:canceled)
  expect with_record("PT,5,0,90,1,W1 ST") == :skipped(:doubtful)
  expect OldReader.read_job never called
}

// Returns what's to be rechecked if the old reader's real answer is changed in some way.
fn messages_after(change: fn(edit OldReading), text: Str = clean_job) -> List<Text> {
  :ok(real) = OldReader.read_job(text) else panic("the job is clean")
  var reading = copy real
  change(edit reading)
  OldReader.read_job.answer_next(:ok(reading))
  compared(text).to_recheck().map(item => item.message())
}

test "a point may differ by one millimeter, but not by two" {
  expect messages_after(reading => reading.points[0].east += 0.001) == []
  expect messages_after(reading => reading.points[0].east += 0.002)
    == ["the old reader puts point 1 at 100.002 204.000 49.700"]
  expect messages_after(reading => reading.points[2].north -= 0.002).size == 1
  expect messages_after(reading => reading.points[3].level = F64.infinity()).size == 1
}

test "a missing point or outline is a difference" {
  expect messages_after(reading => reading.points.truncate(3))
    == ["the old reader doesn't find the same points"]
  expect messages_after(reading => reading.outlines.clear())
    == ["the old reader finds 0 outlines, and not 1"]
}

test "an outline's label, points and area are compared" {
  expect messages_after(reading => reading.outlines[0].numbers.swap(0, 1))
    == ["the old reader has P1 with points [2, 1, 4] in place of P1 from point 1"]
  expect messages_after(reading => reading.outlines[0].label = "W1").size == 1
  expect messages_after(reading => reading.outlines[0].area = 12.021) == []
  expect messages_after(reading => reading.outlines[0].area = 12.022)
    == ["the old reader gives P1 from point 1 12.022 m2"]
  expect messages_after(reading => reading.outlines[0].area = none)
    == ["the old reader gives P1 from point 1 no area"]
}

test "the old reader agrees on a line just if it has no last point and no area" {
  expect compared(job_with_a_line) == :agrees
  expect messages_after(reading => reading.outlines[0].numbers.push(4), job_with_a_line)
    == ["the old reader has W1 with points [1, 2, 4] in place of W1 from point 1"]
  expect messages_after(reading => reading.outlines[0].numbers.truncate(1), job_with_a_line).size
    == 1
  expect messages_after(reading => reading.outlines[0].label = "T1", job_with_a_line).size == 1
  expect messages_after(reading => reading.outlines[0].area = 0.0, job_with_a_line)
    == ["the old reader gives W1 from point 1 0.000 m2"]
}

test "a line's last point is still compared, and no other outline may lack one" {
  expect messages_after(reading => reading.points[3].east += 0.002, job_with_a_line)
    == ["the old reader puts point 4 at 97.002 200.000 49.700"]
  expect messages_after(reading => reading.outlines[0].numbers.truncate(2))
    == ["the old reader has P1 with points [1, 2] in place of P1 from point 1"]
}

// The triangle's area is 12 m2, and the way around it along the grid's axes is 20 m.
test "an area may differ either way by a millimeter along its edges, and no more" {
  near = each(11.979, 12.0, 12.021)
  expect messages_after(reading => reading.outlines[0].area = near) == []
  far = each(11.978, 12.022, -12.0, 0.0, F64.infinity(), F64.nan())
  expect messages_after(reading => reading.outlines[0].area = far).size == 1
}

test "disagreements on points and on outlines are all listed" {
  messages = messages_after(reading => {
    reading.points[0].level = F64.nan()
    reading.points[3].north += 1.0
    reading.outlines[0].area = 9.0
  })

  expect messages.size == 3
}

test "an exception in the old reader comes back as a failure" {
  expect OldReader.read_job("PT,1,0,90,4,FIND") is :failed(_)
}

test "an old reader that fails is to be rechecked" {
  OldReader.read_job.answer_next(each(:failed(glue.LibraryError { message: "oops" }), :malformed))
  expect compared(clean_job).to_recheck().size == 1
}

test "an old reader that crashes is to be rechecked"
    with OldReader = BrokenReader { fault: :crash } {
  sim.allow_panics(1)
  expect compared(clean_job) == :failed("it crashed")
}

test "an old reader that hangs is to be rechecked"
    with OldReader = BrokenReader { fault: :hang(3600) } {
  expect compared(clean_job) == :failed("it gave no answer in time")
}
