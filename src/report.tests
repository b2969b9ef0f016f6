import ./job { Job }
import ./sample_jobs { Steps, job_text }

// `uncorrected` has the points of the same job without its CODE records.
fn expected_rows(points: [Point], uncorrected: [Point]) -> List<Text> {
  var rows = List<Text>()
  if not points.is_empty() { rows.push("point east north level code") }
  for point in points {
    place = "{point.prism.position.east} {point.prism.position.north}"
    typed = uncorrected[point.number - 1].code
    was = if typed == point.code { "" } else { " (was \"{typed}\")" }
    note = if point.is_deleted { "{was} (deleted)" } else { was }
    rows.push("{point.number} {place} {point.prism.level - point.pole} {point.code}{note}")
  }

  rows
}

fn expected_extent(feature: Feature) -> Text {
  is_line = feature.outline.points.last()?.code is some("W1 EN" | "T2 EN")
  lack = if is_line { "line, no length" } else { "no area" }
  match feature.extent {
    :length(length, _) => "line, length {length} m"
    :flawed(:too_few_corners) => "line, no length: it has fewer than two corners"
    :area(area) => "area {area} m2"
    :flawed(:never_closed) => "no area: it was never closed"
    :flawed(:encloses_nothing) =>
      "no area: it has fewer than three corners, or has them all in line"
    :flawed(:crosses_itself(a, b)) => {
      "{lack}: it crosses itself, where edge {a.from}-{a.to} meets edge {b.from}-{b.to}"
    }
  }
}

// The columns' widths are left to examples/mill-lane.txt.
test "the report shows all of a survey, each part under its heading" (steps: Steps) {
  survey = Survey(Job.parse(job_text(steps)))
  uncorrected = Job.parse(job_text(steps.filter(step => step is not :code_correction(_, _)))).points
  var expected: List<Text> = ["Job: Sample", "Old reader: failed"]
  expected.push("Recheck before backfilling: {survey.to_recheck.size}")
  for item in survey.to_recheck { expected.push(item.message()) }
  expected.push("Features: {survey.features.size}")
  for feature in survey.features {
    label = feature.outline.label
    expected.push("{label.text()}, {label.kind.title}, {expected_extent(feature)}")
    expected.extend(expected_rows(feature.outline.points, uncorrected))
  }

  expected += ["Standing alone: {survey.alone.size}"] + expected_rows(survey.alone, uncorrected)
  expected += ["Canceled: {survey.canceled.size}"] + expected_rows(survey.canceled, uncorrected)

  lines = text(survey, :failed("oops")).lines().filter(line => not line.is_blank())
  expect lines.map(line => line.words().list().join(" ")) == expected
}
