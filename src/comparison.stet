// Checks a clean job against the firm's older reader, which can't be trusted with any other.
import ./features { Feature }
import ./job { Job, Point }
import ./old_reader { OldOutline, OldPoint, OldReader, OldReading }
import ./recheck
import ./survey { Survey }
import ./units { Meters }

// What keeps a job from being clean.
pub table Complication | text: Str {
  moved                | "the instrument was moved"
  new_pole             | "the pole height was changed"
  corrected            | "a height was corrected"
  canceled             | "points were canceled"
  doubtful             | "there's something to recheck"
}

pub type Comparison = skipped(Complication) | agrees | differs(List<Text>) | failed(reason: Text)

pub fn compare(text: Str, job: Job, survey: Survey) -> Comparison {
  if complication(job, survey) is some(reason) { return :skipped(reason) }
  match OldReader.read_job(text) {
    :ok(reading) => {
      found = point_differences(job.points, reading) + outline_differences(survey.features, reading)
      if found.is_empty() { :agrees } else { :differs(found) }
    }
    :failed(error) => :failed(error.message)
    :timed_out | :canceled | :malformed => :failed("it gave no answer")
  }
}

fn complication(job: Job, survey: Survey) -> Complication? {
  if job.setups.size > 1 { return :moved }
  if job.pole_heights.size > 1 { return :new_pole }
  if job.has_height_corrections { return :corrected }
  if not survey.canceled.is_empty() { return :canceled }
  if not survey.to_recheck.is_empty() { return :doubtful }
  none
}

fn point_differences(points: [Point], reading: OldReading) -> List<Text> {
  if points.map(point => Int(point.number)) != reading.points.map(point => point.number) {
    return ["doesn't find the same points"]
  }

  var found = List<Text>()
  for index, theirs in reading.points {
    if not is_same_place(points[index], theirs) {
      place = [theirs.east, theirs.north, theirs.level][..].map(value => value.to_fixed(3))
      found.push("puts point {theirs.number} at {place.join(" ")}")
    }
  }

  found
}

fn is_same_place(ours: Point, theirs: OldPoint) -> Bool {
  is_within_a_millimeter(ours.prism.position.east, theirs.east)
    and is_within_a_millimeter(ours.prism.position.north, theirs.north)
    and is_within_a_millimeter(ours.level(), theirs.level)
}

// The two readers may round half a millimeter in opposite ways.
fn is_within_a_millimeter(ours: Meters, theirs: F64) -> Bool {
  Meters.from_float(theirs, :half_even) is some(rounded) and ours - 0.001 <= rounded <= ours + 0.001
}

fn outline_differences(ours: [Feature], reading: OldReading) -> List<Text> {
  if ours.size != reading.outlines.size {
    return ["finds {reading.outlines.size} outlines, and not {ours.size}"]
  }

  var found = List<Text>()
  for index, theirs in reading.outlines {
    outline = ours[index].outline
    numbers = outline.points.map(point => Int(point.number))
    if theirs.label != outline.label.text() or theirs.numbers != numbers {
      found.push("has {theirs.label} with points {theirs.numbers} in place of {outline.name()}")
    } else if not is_same_area(ours[index], theirs) {
      area = if theirs.area is some(value) { "{value.to_fixed(3)} m2" } else { "no area" }
      found.push("gives {outline.name()} {area}")
    }
  }

  found
}

// Corners that differ by a millimeter can add or remove a strip that wide along each edge, and
// then each area is rounded.
fn is_same_area(ours: Feature, theirs: OldOutline) -> Bool {
  :area(area) = ours.extent else return theirs.area is none
  old_area = theirs.area else return false
  allowance = 1.5 + grid_perimeter(ours.outline.points)
  (old_area * 1000.0 - F64(area.units)).abs() <= allowance
}

// The way around the outline in meters, going only along the grid's axes.
fn grid_perimeter(points: [Point]) -> F64 {
  var total = 0.0
  for index, point in points {
    from = point.prism.position
    to = points[(index + 1) % points.size].prism.position
    total += units.float((to.east - from.east).abs() + (to.north - from.north).abs())
  }

  total
}

pub fn Comparison.to_recheck(self) -> List<recheck.Item> {
  match self {
    :skipped(_) | :agrees => []
    :differs(differences) => differences.map(difference => recheck.Item.old_reader(difference))
    :failed(reason) => [:old_reader("failed: {reason}")]
  }
}

pub fn Comparison.text(self) -> Text {
  match self {
    :skipped(reason) => "not compared, since {reason.text}"
    :agrees => "agrees"
    :differs(_) => "disagrees"
    :failed(_) => "failed"
  }
}
