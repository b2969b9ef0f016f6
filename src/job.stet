// Reads a job's records in order, and places each point from the setup and pole height in force.
import ./instrument { Instrument, Prism }
import ./recheck
import ./records { BadRecord, Control, HeightCorrection, Record, Setup, Shot }
import ./units { Length, Meters }

// The pole's height is kept apart from the prism's place, so that it can be corrected later.
pub data Point { number: Size, code: Text, prism: Prism, pole: Length, is_deleted: Bool = false }

// The level of the ground at the foot of the pole.
pub fn Point.level(self) -> Meters { @prism.level - @pole }

pub type Job {
  pub readonly name: Text? = none,
  pub readonly points: List<Point> = [],  // in the order that they were shot
  pub readonly to_recheck: List<recheck.Item> = [],
  pub readonly setups: Set<Setup> = Set(),
  pub readonly pole_heights: Set<Length> = Set(),
  pub readonly has_height_corrections: Bool = false,
  has_ended: Bool = false,
  numbers: Set<Size> = Set(),
  controls: Map<Text, Control> = Map(),
  instrument: Instrument? = none,
  pole: Length? = none,
}

pub data BadLine { number: Int, reason: Text }

pub fn Job.parse(text: Str) -> Job {
  var job = Job {}
  for index, line in text.trim_prefix("\u{feff}").lines() {
    if line.is_blank() { continue }
    job.add(records.parse(line), index + 1) catch e {
      fail BadLine { number: index + 1, reason: e.reason }
    }
  }

  if job.name is none { fail BadLine { number: 1, reason: "there are no records" } }
  if not job.has_ended { job.to_recheck.push(:no_end_record) }
  job
}

fn Job.add(edit self, record: Record, line: Int) {
  // A shot adds one point, which is placed from the latest setup and pole height.
  claim if succeeds and record is :shot(shot) {
    @points.size == old @points.size + 1 and is_placed(@points[@points.size - 1], shot, old self)
  }

  // No other record adds or removes a point.
  claim if record is not :shot(_) { @points.size == old @points.size }

  // A height correction changes the pole height of the earlier points that it covers, and a
  // deletion marks its point. Nothing else ever changes a point.
  claim if succeeds {
    every i in 0..old @points.size { is_updated((old @points)[i], @points[i], record) }
  }

  // Only POLE and STN change how later shots are placed, so a correction can't reach them.
  claim if succeeds {
    @pole == if record is :pole(height) { some(height) } else { old @pole }
  }

  claim if succeeds and record is :setup(setup) {
    identical(@instrument, some((old self).set_up(setup)))
  }

  claim if record is not :setup(_) { identical(@instrument, old @instrument) }

  if @has_ended { fail BadRecord { reason: "there's a record after END" } }
  if (@name is none) != (record is :job(_)) {
    fail BadRecord { reason: "a file must begin with JOB, and hold only one job" }
  }

  match record {
    :job(name) => @name = name
    :control(name, control) => @add_control(name, control)
    :setup(setup) => {
      @instrument = @set_up(setup)
      @setups.add(setup)
    }
    :pole(height) => {
      @pole = height
      @pole_heights.add(height)
    }
    :shot(shot) => @add_shot(shot)
    :correction(correction) => @correct_height(correction, line)
    :deletion(number) => @delete(number, line)
    :end => @has_ended = true
  }
}

spec fn is_placed(point: Point, shot: Shot, job: Job) -> Bool {
  point.number == shot.number
    and point.code == shot.code
    and not point.is_deleted
    and job.pole == point.pole
    and job.instrument is some(setup)
    and setup.locate(shot) == point.prism
}

spec fn is_updated(before: Point, after: Point, record: Record) -> Bool {
  match record {
    :correction(correction) if correction.first <= before.number <= correction.last => {
      after == Point { ..before, pole: correction.pole }
    }
    :deletion(number) if number == before.number => after == Point { ..before, is_deleted: true }
    else => after == before
  }
}

fn Job.add_control(edit self, name: Str, control: Control) {
  if @controls.get_or_insert(name, control) != control {
    fail BadRecord { reason: "control point {name} already has other coordinates" }
  }
}

fn Job.control(self, name: Str) -> Control {
  @controls.get(name) else fail BadRecord { reason: "control point {name} has no CTL record yet" }
}

fn Job.set_up(self, setup: Setup) -> Instrument {
  Instrument.set_up(setup, @control(setup.control), @control(setup.backsight).position)
    else fail BadRecord { reason: "the backsight is at the instrument's own position" }
}

fn Job.add_shot(edit self, shot: Shot) {
  setup = @instrument else fail bad_shot(shot, "comes before any STN record")
  pole = @pole else fail bad_shot(shot, "comes before any POLE record")
  prism = setup.locate(shot) else fail bad_shot(shot, "lands more than 40000000 m from zero")

  // A correction couldn't tell two points with one number apart.
  if @numbers.has(shot.number) { fail bad_shot(shot, "was already shot") }
  @numbers.add(shot.number)
  @points.push(Point { number: shot.number, code: shot.code, prism, pole })
}

fn bad_shot(shot: Shot, problem: Str) -> BadRecord {
  BadRecord { reason: "point {shot.number} {problem}" }
}

fn Job.correct_height(edit self, correction: HeightCorrection, line: Int) {
  HeightCorrection { first, last, pole } = correction
  if first > last or not @numbers.has(first) or not @numbers.has(last) {
    @to_recheck.push(:doubtful_correction(line, correction))
  }

  @has_height_corrections = true
  for edit point in @points {
    if first <= point.number <= last { point.pole = pole }
  }
}

fn Job.delete(edit self, number: Size, line: Int) {
  if not @numbers.has(number) { @to_recheck.push(:nothing_to_delete(line, number)) }
  for edit point in @points {
    if point.number == number { point.is_deleted = true }
  }
}
