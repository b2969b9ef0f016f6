// Reads a job's records in order, and places each point from the setup and pole height in force.
import ./instrument { Instrument, Prism }
import ./records { BadRecord, Control, Record, Setup, Shot }
import ./units { Length, Meters }

// The pole's height is kept apart from the prism's place, so that it can be corrected later.
pub data Point { number: Size, code: Text, prism: Prism, pole: Length }

// The level of the ground at the foot of the pole.
pub fn Point.level(self) -> Meters { @prism.level - @pole }

pub type Job {
  pub readonly name: Text? = none,
  pub readonly points: List<Point> = [],  // in the order that they were shot
  pub readonly has_ended: Bool = false,
  index_by_number: Map<Size, Size> = Map(),
  controls: Map<Text, Control> = Map(),
  instrument: Instrument? = none,
  pole: Length? = none,
}

pub data BadLine { number: Int, reason: Text }

pub fn Job.parse(text: Str) -> Job {
  var job = Job {}
  for index, line in text.trim_prefix("\u{feff}").lines() {
    if line.is_blank() { continue }
    job.add(records.parse(line)) catch e { fail BadLine { number: index + 1, reason: e.reason } }
  }

  if job.name is none { fail BadLine { number: 1, reason: "there are no records" } }
  job
}

fn Job.add(edit self, record: Record) {
  // A shot adds one point, which is placed from the latest setup and pole height.
  claim if succeeds and record is :shot(shot) {
    @points.size == old @points.size + 1 and is_placed(@points[@points.size - 1], shot, old self)
  }

  // No other record adds or removes a point.
  claim if record is not :shot(_) { @points.size == old @points.size }

  // No later record disturbs a point.
  claim every i in 0..old @points.size { @points[i] == (old @points)[i] }

  if @has_ended { fail BadRecord { reason: "there's a record after END" } }
  if (@name is none) != (record is :job(_)) {
    fail BadRecord { reason: "a file must begin with JOB, and hold only one job" }
  }

  match record {
    :job(name) => @name = name
    :control(name, control) => @add_control(name, control)
    :setup(setup) => @instrument = @set_up(setup)
    :pole(height) => @pole = height
    :shot(shot) => @add_shot(shot)
    :correction(_) | :deletion(_) => fail BadRecord { reason: "corrections aren't read yet" }
    :end => @has_ended = true
  }
}

spec fn is_placed(point: Point, shot: Shot, job: Job) -> Bool {
  point.number == shot.number
    and point.code == shot.code
    and job.pole == point.pole
    and job.instrument is some(setup)
    and setup.locate(shot) == point.prism
}

fn Job.add_control(edit self, name: Str, control: Control) {
  if @controls.get_or_insert(name, control) != control {
    fail BadRecord { reason: "control point {name} already has other coordinates" }
  }
}

fn Job.control(self, name: Str) -> Control {
  @controls.get(name) else fail BadRecord { reason: "control point {name} has no CTL record yet" }
}

fn Job.set_up(self, setup: Setup) -> Instrument {
  Instrument.set_up(setup, @control(setup.control), @control(setup.backsight).position)
    else fail BadRecord { reason: "the backsight is at the instrument's own position" }
}

fn Job.add_shot(edit self, shot: Shot) {
  setup = @instrument else fail bad_shot(shot, "comes before any STN record")
  pole = @pole else fail bad_shot(shot, "comes before any POLE record")
  prism = setup.locate(shot) else fail bad_shot(shot, "lands more than 40000000 m from zero")

  // A correction couldn't tell two points with one number apart.
  if @index_by_number.has(shot.number) { fail bad_shot(shot, "was already shot") }
  @index_by_number[shot.number] = @points.size
  @points.push(Point { number: shot.number, code: shot.code, prism, pole })
}

fn bad_shot(shot: Shot, problem: Str) -> BadRecord {
  BadRecord { reason: "point {shot.number} {problem}" }
}
