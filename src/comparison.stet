// Checks a clean job against the firm's older reader, which can't be trusted with any other.
import ./features { Feature }
import ./job { Job }
import ./old_reader { OldOutline, OldPoint, OldReader, OldReading }
import ./outlines { Outline }
import ./points { Point }
import ./recheck
import ./records { Record }
import ./survey { Survey }
import ./units { Meters }

// What keeps a job from being clean.
pub table Complication | text: Str {
  moved                | "the instrument was moved"
  new_pole             | "the pole height was changed"
  corrected_height     | "a height was corrected"
  corrected_code       | "a code was corrected"
  canceled             | "points were canceled"
  doubtful             | "there's something to recheck"
}

pub type Comparison = skipped(Complication) | agrees | differs(List<Text>) | failed(reason: Text)

spec fn is_clean(job: Job, survey: Survey) -> Bool {
  survey.canceled.is_empty()
    and survey.to_recheck.is_empty()
    and every record in job.records { record is not :height_correction(_) }
    and every record in job.records { record is not :code_correction(_, _) }
    and every record in job.records {
      every other in job.records { not is_change(record, other) }
    }
}

spec fn is_change(from: Record, to: Record) -> Bool {
  (from, to) is (:setup(_), :setup(_)) | (:pole(_), :pole(_)) and from != to
}

// Each point and each outline that differs counts once, unless the lists can't be lined up at all.
spec fn disagreements(job: Job, survey: Survey, reading: OldReading) -> Int {
  misplaced_count(job.points, reading.points) + mismatched_count(survey.features, reading.outlines)
}

spec fn misplaced_count(ours: [Point], theirs: [OldPoint]) -> Int {
  if ours.size != theirs.size or any i, point in ours { point.number != theirs[i].number } {
    return 1
  }

  range_list(0, ours.size).count(i => is_misplaced(ours, theirs, i))
}

spec fn is_misplaced(ours: [Point], theirs: [OldPoint], at: Int) -> Bool {
  ours.get(at) is some(point)
    and theirs.get(at) is some(other)
    and not (is_near(point.prism.position.east, other.east)
      and is_near(point.prism.position.north, other.north)
      and is_near(point.level(), other.level))
}

spec fn is_near(ours: Meters, theirs: F64) -> Bool {
  Meters.from_float(theirs, :half_even) is some(rounded) and (rounded.units - ours.units).abs() <= 1
}

spec fn mismatched_count(ours: [Feature], theirs: [OldOutline]) -> Int {
  if ours.size != theirs.size { return 1 }
  range_list(0, ours.size).count(i => is_mismatched(ours, theirs, i))
}

spec fn is_mismatched(ours: [Feature], theirs: [OldOutline], at: Int) -> Bool {
  ours.get(at) is some(feature)
    and theirs.get(at) is some(other)
    and not (other.label == feature.outline.label.text() and has_same_shape(feature, other))
}

// How far apart two areas may be is left to `is_same_area`, which is only tested.
spec fn has_same_shape(ours: Feature, theirs: OldOutline) -> Bool {
  numbers = ours.outline.points.map(point => Int(point.number))
  if features.was_ended_as_line(ours.outline) {
    theirs.numbers == numbers[..numbers.size - 1] and theirs.area is none
  } else {
    theirs.numbers == numbers and is_same_area(ours, theirs)
  }
}

// The old reader was asked once if the job is clean, and otherwise never, and this is the outcome.
pub spec fn is_outcome(comparison: Comparison, text: Str, job: Job, survey: Survey) -> Bool {
  old_reader.ask.calls.size == (if is_clean(job, survey) { 1 } else { 0 })
    and (comparison is :skipped(_)) == not is_clean(job, survey)
    and every old_reader.ask(given) returned answer {
      given == text and is_judgment(comparison, answer, job, survey)
    }
}

spec fn is_judgment(
  comparison: Comparison,
  answer: OldReader.read_job,
  job: Job,
  survey: Survey,
) -> Bool {
  :ok(reading) = answer else return comparison is :failed(_)
  count = disagreements(job, survey, reading)
  if count == 0 {
    comparison is :agrees
  } else {
    comparison is :differs(found) and found.size == count
  }
}

pub fn compare(text: Str, job: Job, survey: Survey) -> Comparison {
  claim is_outcome(result, text, job, survey)

  if complication(job, survey) is some(reason) { return :skipped(reason) }
  match old_reader.ask(text) {
    :ok(reading) => {
      found = point_differences(job.points, reading) + outline_differences(survey.features, reading)
      if found.is_empty() { :agrees } else { :differs(found) }
    }
    :failed(error) => :failed(error.message)
    :timed_out => :failed("it gave no answer in time")
    :canceled | :malformed => :failed("it gave no answer")
  }
}

fn complication(job: Job, survey: Survey) -> Complication? {
  claim (result is none) == is_clean(job, survey)

  if job.history.setups.size > 1 { return :moved }
  if job.history.pole_heights.size > 1 { return :new_pole }
  if job.history.has_height_corrections { return :corrected_height }
  if job.history.has_code_corrections { return :corrected_code }
  if not survey.canceled.is_empty() { return :canceled }
  if not survey.to_recheck.is_empty() { return :doubtful }
  none
}

fn point_differences(points: [Point], reading: OldReading) -> List<Text> {
  claim result.size == misplaced_count(points, reading.points)

  if points.map(point => Int(point.number)) != reading.points.map(point => point.number) {
    return ["doesn't find the same points"]
  }

  var found = List<Text>()
  for index, theirs in reading.points {
    invariant found.size == range_list(0, index).count(i => is_misplaced(points, reading.points, i))

    if not is_same_place(points[index], theirs) {
      place = [theirs.east, theirs.north, theirs.level][..].map(value => value.to_fixed(3))
      found.push("puts point {theirs.number} at {place.join(" ")}")
    }
  }

  found
}

fn is_same_place(ours: Point, theirs: OldPoint) -> Bool {
  is_within_a_millimeter(ours.prism.position.east, theirs.east)
    and is_within_a_millimeter(ours.prism.position.north, theirs.north)
    and is_within_a_millimeter(ours.level(), theirs.level)
}

// The two readers may round half a millimeter in opposite ways.
fn is_within_a_millimeter(ours: Meters, theirs: F64) -> Bool {
  Meters.from_float(theirs, :half_even) is some(rounded) and ours - 0.001 <= rounded <= ours + 0.001
}

fn outline_differences(ours: [Feature], reading: OldReading) -> List<Text> {
  claim result.size == mismatched_count(ours, reading.outlines)

  if ours.size != reading.outlines.size {
    return ["finds {reading.outlines.size} outlines, and not {ours.size}"]
  }

  var found = List<Text>()
  for index, theirs in reading.outlines {
    invariant found.size
      == range_list(0, index).count(i => is_mismatched(ours, reading.outlines, i))

    outline = ours[index].outline
    if theirs.label != outline.label.text() or theirs.numbers != expected_numbers(outline) {
      found.push("has {theirs.label} with points {theirs.numbers} in place of {outline.name()}")
    } else if not is_same_area(ours[index], theirs) {
      area = if theirs.area is some(value) { "{value.to_fixed(3)} m2" } else { "no area" }
      found.push("gives {outline.name()} {area}")
    }
  }

  found
}

// The old reader doesn't know the end code, so it leaves a line's last point out of its outline.
fn expected_numbers(outline: Outline) -> List<Int> {
  var numbers = outline.points.map(point => Int(point.number))
  if outline.is_line() { _ = numbers.pop() }
  numbers
}

// Corners that differ by a millimeter can add or remove a strip that wide along each edge, and
// then each area is rounded.
fn is_same_area(ours: Feature, theirs: OldOutline) -> Bool {
  :area(area) = ours.extent else return theirs.area is none
  old_area = theirs.area else return false
  allowance = 1.5 + grid_perimeter(ours.outline.points)
  (old_area * 1000.0 - F64(area.units)).abs() <= allowance
}

// The way around the outline in meters, going only along the grid's axes.
fn grid_perimeter(points: [Point]) -> F64 {
  var total = 0.0
  for index, point in points {
    from = point.prism.position
    to = points[(index + 1) % points.size].prism.position
    total += units.float((to.east - from.east).abs() + (to.north - from.north).abs())
  }

  total
}

pub fn Comparison.to_recheck(self) -> List<recheck.Item> {
  // Every disagreement is to be rechecked, and so is a failure.
  claim result.size
    == if self is :differs(found) { found.size } else if self is :failed(_) { 1 } else { 0 }
  claim if self is :differs(found) {
    every difference in found { result.has(:old_reader(difference)) }
  }

  match self {
    :skipped(_) | :agrees => []
    :differs(differences) => differences.map(difference => recheck.Item.old_reader(difference))
    :failed(reason) => [:old_reader("failed: {reason}")]
  }
}

pub fn Comparison.text(self) -> Text {
  match self {
    :skipped(reason) => "not compared, since {reason.text}"
    :agrees => "agrees"
    :differs(_) => "disagrees"
    :failed(_) => "failed"
  }
}
