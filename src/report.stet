// Lays out a survey for people to read.
import printf
import ./comparison { Comparison }
import ./features { Feature }
import ./points { Point, TypedCodes }
import ./survey { Survey }

pub fn text(survey: Survey, comparison: Comparison) -> Text {
  var lines: List<Text> = ["Job: {survey.name}", "Old reader: {comparison.text()}"]
  lines.extend(heading("Recheck before backfilling", survey.to_recheck.size))
  for item in survey.to_recheck { lines.push("  {item.message()}") }

  lines.extend(heading("Features", survey.features.size))
  for feature in survey.features {
    lines.push("  {summary(feature)}")
    lines.extend(point_table(feature.outline.points, survey.typed_codes))
  }

  lines.extend(heading("Standing alone", survey.alone.size))
  lines.extend(point_table(survey.alone, survey.typed_codes))
  lines.extend(heading("Canceled", survey.canceled.size))
  lines.extend(point_table(survey.canceled, survey.typed_codes))

  // Names and codes come from the file, and mustn't be able to drive the terminal.
  lines.map(line => printf.replace_control_chars(line) + "\n").join("")
}

fn heading(title: Str, count: Size) -> List<Text> { ["", "{title}: {count}"] }

fn summary(feature: Feature) -> Text {
  label = feature.outline.label
  extent = match feature.extent {
    :area(area) => "area {area} m2"
    :length(length, _) => "line, length {length} m"
    :flawed(flaw) if feature.outline.is_line() => "line, no length: it {flaw.text()}"
    :flawed(flaw) => "no area: it {flaw.text()}"
  }

  "{label.text()}, {label.kind.title}, {extent}"
}

fn point_table(points: [Point], typed_codes: TypedCodes) -> List<Text> {
  if points.is_empty() { return [] }
  var rows: List<Text> = [row("point", "east", "north", "level", "code")]
  for point in points {
    place = point.prism.position
    var code = point.code
    if point.former_code(typed_codes) is some(former) { code.add(" (was \"{former}\")") }
    if point.is_deleted { code.add(" (deleted)") }
    rows.push(row("{point.number}", "{place.east}", "{place.north}", "{point.level()}", code))
  }

  rows
}

fn row(number: Str, east: Str, north: Str, level: Str, code: Str) -> Text {
  place = "{east.pad_start(12)} {north.pad_start(12)} {level.pad_start(9)}"
  "  {number.pad_start(7)} {place}  {code}".trim_end()
}
