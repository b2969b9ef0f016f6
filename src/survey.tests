import ./sample_jobs { Step, Steps, job_text }

// The line numbers of the corrections and deletions that name a point which hasn't been shot, or a
// backward range.
fn doubtful_lines(steps: [Step]) -> List<Int> {
  var found = List<Int>(), shot_count = 0, line = 5
  for step in steps {
    new_shots = if step is :triangle(_) { 3 } else if step is :shot(_, _) { 1 } else { 0 }
    shot_count += new_shots
    line += max(new_shots, 1)
    is_doubtful = match step {
      :correction(first, last, _) => not (1 <= first <= last <= shot_count)
      :deletion(number) => not (1 <= number <= shot_count)
      else => false
    }

    if is_doubtful { found.push(line) }
  }

  found
}

// The claims on Job.parse say nothing of a job that's refused.
test "a valid job is accepted, and just its doubtful records are to be rechecked" (
  steps: Steps,
  has_end: Bool,
) {
  listed = Survey(Job.parse(job_text(steps, has_end))).to_recheck
  lines = listed.filter_map(item => match item {
    :doubtful_correction(line, _) | :nothing_to_delete(line, _) => some(line)
    else => none
  })

  expect lines == doubtful_lines(steps)
  expect listed.count(item => item is :no_end_record) == if has_end { 0 } else { 1 }
}

// `due` is what's to be rechecked if the outline takes another point.
data OpenOutline { name: Text, due: List<Text> = [] }

test "just the doubtful codes and the flawed outlines are to be rechecked" (steps: Steps) {
  parsed = Job.parse(job_text(steps))
  var open = Map<Text, OpenOutline>(), expected = List<Text>()
  for point in parsed.points {
    label = if point.code.starts_with("p") { "P1" } else { point.code[..2] }
    is_start = point.code.ends_with("ST")
    if edit open.get(label) is some(outline) {
      if point.is_deleted and is_start {
        outline.due.push(
          "{outline.name} runs on past the deleted start at point {point.number}, so it may be two "
            + "outlines"
        )
      } else if not point.is_deleted and not is_start and point.code != "W1 C" {
        expected.append(replace(edit outline.due, []))
      }
    }

    if point.is_deleted { continue }
    if point.code == "W1 C" {
      expected.push("point {point.number} has the unknown code \"W1 C\", so it stands alone")
    } else if point.code.ends_with("X") {
      if not open.has(label) {
        expected.push("point {point.number} cancels P1, which wasn't open")
      }

      _ = open.swap_remove(label)
    } else if not point.code.starts_with("FIND") {
      name = "{label} from point {point.number}"
      if not open.has(label) and not is_start {
        expected.push("{name} has no start code, so earlier points may be missing")
      }

      if is_start or not open.has(label) { open[label] = OpenOutline { name } }
      if point.code.upper_ascii().ends_with("CL") { _ = open.swap_remove(label) }
    }
  }

  survey = Survey(parsed)
  for feature in survey.features {
    if feature.extent is :flawed(flaw) { expected.push("{feature.outline.name()} {flaw.text()}") }
  }

  expected += parsed.to_recheck.map(item => item.message())
  expect survey.to_recheck.map(item => item.message()).sorted() == expected.sorted()
}
