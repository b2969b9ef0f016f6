// Reads a job's records in order, and places each point from the setup and pole height in force.
part specs/job, proofs/job

import sorted { SortedMap }
import ./instrument { Instrument, Prism }
import ./points { Point, TypedCodes }
import ./recheck
import ./records { BadRecord, Control, HeightCorrection, Record, Setup, Shot }
import ./units { Coordinate, PoleHeight }

pub type Job {
  pub readonly name: Text? = none,
  pub readonly points: List<Point> = [],  // in the order that they were shot
  pub readonly typed_codes: TypedCodes = Map(),
  pub readonly to_recheck: List<recheck.Item> = [],
  pub readonly setups: Set<Setup> = Set(),
  pub readonly pole_heights: Set<PoleHeight> = Set(),
  pub readonly has_height_corrections: Bool = false,
  pub readonly has_code_corrections: Bool = false,
  pub readonly records: ProofOnly<List<Record>> = proof_only([]),  // all that have been read
  has_ended: Bool = false,
  indexes: SortedMap<Int, Size> = SortedMap.new(),  // where each number is in `points`
  controls: Map<Text, Control> = Map(),
  pegs: Set<Size> = Set(),  // the numbers of the points that were made control points
  instrument: Instrument? = none,
  pole: PoleHeight? = none,
  has_shot_since_pole: Bool = false,
}
  // What decides whether a job is clean is true of its records.
  claim every setup: Setup { @setups.has(setup) == @records.has(:setup(setup)) }
  claim every height: PoleHeight { @pole_heights.has(height) == @records.has(:pole(height)) }
  claim @has_height_corrections == @records.any(record => record is :height_correction(_))
  claim @has_code_corrections == @records.any(record => record is :code_correction(_, _))
  // `pegs` has just the numbers that a PEG has named.
  claim every number: Size { @pegs.has(number) == was_pegged(@records, number) }
  claim every number in @pegs { @indexes.has(number) }
  // `indexes` has every point, and nothing else.
  claim @indexes.is_valid()
  claim every at, point in @points { @indexes.get(point.number) is some(index) and index == at }
  claim every entry in @indexes.entries() {
    entry.value < @points.size and @points[entry.value].number == entry.key
  }
  // What was typed at each shot is kept, however often its code is corrected.
  claim every number, _ in @typed_codes { @indexes.has(number) }
  claim every record in @records {
    if record is :shot(shot) {
      @indexes.get(shot.number) is some(at)
        and at < @points.size
        and (@typed_codes.get(shot.number) else @points[at].code) == shot.code
    }
  }

pub data BadLine { number: Int, reason: Text }

pub fn Job.parse(text: Str) -> Job {
  // No line is skipped, and every point has the place, level and code that the whole job gives it.
  claim if succeeds {
    are_records_of(text.trim_prefix("\u{feff}").lines(), result.records)
  }

  claim if succeeds { are_points_of(result.records, result.points) }
  claim if succeeds { result.name is not none }
  claim if succeeds { lists_zero_distances(result.to_recheck, result.records) }
  claim if succeeds { lists_deleted_pegs(result.to_recheck, result.records) }
  claim if succeeds { lists_corrected_pegs(result.to_recheck, result.records) }
  claim if succeeds { lists_doubtful_poles(result.to_recheck, result.records) }

  // A PEG that came next would get just the figures that its point has now.
  claim if succeeds {
    every point in result.points {
      if figures(result.records, point.number) is some(control) {
        control.position == point.prism.position and control.level == point.level()
      }
    }
  }

  var job = Job {}
  lines = text.trim_prefix("\u{feff}").lines()
  for index, line in lines {
    // All that's claimed of the whole job, but for its distances of 0, holds of the lines so far.
    invariant are_records_of(lines[..index], job.records)
    invariant are_points_of(job.records, job.points)
    invariant lists_deleted_pegs(job.to_recheck, job.records)
    invariant lists_corrected_pegs(job.to_recheck, job.records)
    invariant lists_doubtful_poles(job.to_recheck, job.records)

    // What's kept for reading the next line is what those lines say.
    invariant has_latest_settings(job)
    invariant has_latest_figures(job)
    invariant has_latest_shot(job)

    if line.is_blank() { continue }
    spec before = job
    job.add(records.parse(line), index + 1) catch e {
      fail BadLine { number: index + 1, reason: e.reason }
    }

    spec record = job.records[job.records.size - 1]
    proof settings_stay_latest(before, job, record)
    proof figures_stay_latest(before, job, record)
    proof one_more_record(before, job, record)
    proof deleted_peg_is_listed(before, job, record, index + 1)
    proof corrected_peg_is_listed(before, job, record, index + 1)
    proof doubtful_pole_is_listed(before, job, record, index + 1)
  }

  if job.name is none { fail BadLine { number: 1, reason: "there are no records" } }
  if not job.has_ended { job.to_recheck.push(:no_end_record) }

  // Only now is it known which shots are deleted.
  job.to_recheck.append(zero_distances(job.points))
  proof zero_distances_are_listed(job.to_recheck, job.records, job.points)
  job
}

fn zero_distances(points: [Point]) -> List<recheck.Item> {
  claim every point in points {
    if point.has_zero_distance and not point.is_deleted { result.has(:zero_distance(point.number)) }
  }

  points
    .filter(point => point.has_zero_distance and not point.is_deleted)
    .map(point => recheck.Item.zero_distance(point.number))
}

fn Job.add(edit self, record: Record, line: Int) {
  // A shot adds one point, which is placed from the latest setup and pole height.
  claim if succeeds and record is :shot(shot) {
    @points.size == old @points.size + 1 and is_placed(@points[@points.size - 1], shot, old self)
  }

  // No other record adds or removes a point.
  claim if record is not :shot(_) { @points.size == old @points.size }

  // A height correction changes the pole height of the earlier points that it covers, a
  // code correction changes its point's code, and a deletion marks its point. Nothing else changes
  // a point.
  claim if succeeds {
    every i in 0..old @points.size { is_updated((old @points)[i], @points[i], record) }
  }

  // Only POLE and STN change how later shots are placed, so a correction can't reach them.
  claim if succeeds {
    @pole == if record is :pole(height) { some(height) } else { old @pole }
  }

  claim if succeeds and record is :setup(setup) {
    identical(@instrument, some((old self).set_up(setup)))
  }

  claim if record is not :setup(_) { identical(@instrument, old @instrument) }

  claim if succeeds {
    @has_shot_since_pole
      == (record is :shot(_) or (old @has_shot_since_pole and record is not :pole(_)))
  }

  claim if succeeds and record is :shot(shot) and (old self).is_pole_in_doubt() {
    @to_recheck.has(:doubtful_pole(line, shot.number))
  }

  claim if succeeds { @records == old @records + [record] }
  claim if succeeds {
    every name: Text { is_control_updated(old self, self, name, record) }
  }

  // No record moves or removes a control point.
  claim every name, control in old @controls { @controls.get(name) == control }

  // Each DEL of a peg's point adds its own item to recheck, and no record takes one away.
  claim if succeeds and record is :deletion(number) and was_pegged(old @records, number) {
    @to_recheck == old @to_recheck + [recheck.Item.deleted_peg(line, number)]
  }

  claim every item in old @to_recheck { @to_recheck.has(item) }

  // No record changes the level of a peg's point without that being listed, with its line.
  claim if succeeds {
    every i, point in old @points {
      if was_pegged(old @records, point.number) and @points[i].level() != point.level() {
        @to_recheck.has(:corrected_peg(line, point.number))
      }
    }
  }

  if @has_ended { fail BadRecord { reason: "there's a record after END" } }
  if (@name is none) != (record is :job(_)) {
    fail BadRecord { reason: "a file must begin with JOB, and hold only one job" }
  }

  match record {
    :job(name) => @name = name
    :control(name, control) => @add_control(name, control)
    :peg(name, number) => {
      @add_control(name, @peg_control(number))
      @pegs.add(number)
    }
    :setup(setup) => {
      @instrument = @set_up(setup)
      @setups.add(setup)
    }
    :pole(height) => {
      @pole = height
      @has_shot_since_pole = false
      @pole_heights.add(height)
    }
    :shot(shot) => @add_shot(shot, line)
    :height_correction(correction) => {
      @correct_height(correction, line)
      @has_height_corrections = true
    }
    :deletion(number) => @delete(number, line)
    :code_correction(number, code) => {
      @correct_code(number, code, line)
      @has_code_corrections = true
    }
    :end => @has_ended = true
  }

  @records = proof_only(@records + [record])
}

spec fn is_placed(point: Point, shot: Shot, job: Job) -> Bool {
  point.number == shot.number
    and point.code == shot.code
    and point.has_zero_distance == (shot.distance == 0)
    and not point.is_deleted
    and job.pole == point.pole
    and job.instrument is some(setup)
    and setup.locate(shot) == point.prism
}

spec fn is_updated(before: Point, after: Point, record: Record) -> Bool {
  match record {
    :height_correction(correction) if correction.first <= before.number <= correction.last => {
      after == Point { ..before, pole: correction.pole }
    }
    :deletion(number) if number == before.number => after == Point { ..before, is_deleted: true }
    :code_correction(number, code) if number == before.number => after == Point { ..before, code }
    else => after == before
  }
}

// A CTL gives its name its own figures, and a PEG those of a point that's shot and isn't deleted.
spec fn is_control_updated(before: Job, after: Job, name: Text, record: Record) -> Bool {
  match record {
    :control(named, control) if named == name => after.controls.get(name) == control
    :peg(named, number) if named == name => {
      after.controls.get(name) is some(control) and any point in before.points {
        point.number == number
          and not point.is_deleted
          and control.position == point.prism.position
          and control.level == point.level()
      }
    }
    else => after.controls.get(name) == before.controls.get(name)
  }
}

fn Job.add_control(edit self, name: Str, control: Control) {
  if @controls.get_or_insert(name, control) != control {
    fail BadRecord { reason: "control point {name} already has other coordinates" }
  }
}

// The figures are copied, so a later correction of the shot moves nothing that's placed from the
// peg.
fn Job.peg_control(self, number: Size) -> Control {
  index = @indexes.get(number) else fail bad_point(number, "hasn't been shot yet")
  point = @points[index]
  if point.is_deleted { fail bad_point(number, "has already been deleted") }
  level = Coordinate.of(point.level())
    else fail bad_point(number, "has a level more than 40000000 m from zero")
  Control { position: point.prism.position, level }
}

fn Job.control(self, name: Str) -> Control {
  @controls.get(name)
    else fail BadRecord { reason: "control point {name} has no CTL or PEG record yet" }
}

fn Job.set_up(self, setup: Setup) -> Instrument {
  Instrument.set_up(setup, @control(setup.control), @control(setup.backsight).position)
    else fail BadRecord { reason: "the backsight is at the instrument's own position" }
}

fn Job.add_shot(edit self, shot: Shot, line: Int) {
  setup = @instrument else fail bad_point(shot.number, "comes before any STN record")
  pole = @pole else fail bad_point(shot.number, "comes before any POLE record")
  prism =
    setup.locate(shot) else fail bad_point(shot.number, "lands more than 40000000 m from zero")

  // A correction couldn't tell two points with one number apart.
  if @indexes.has(shot.number) { fail bad_point(shot.number, "was already shot") }
  if @is_pole_in_doubt() { @to_recheck.push(:doubtful_pole(line, shot.number)) }
  @has_shot_since_pole = true
  _ = @indexes.put(shot.number, @points.size)
  has_zero_distance = shot.distance == 0
  @points.push(Point { number: shot.number, code: shot.code, prism, pole, has_zero_distance })
}

// With no POLE since the latest shot, only a FIX can have given that shot another height.
fn Job.is_pole_in_doubt(self) -> Bool { @has_shot_since_pole and @points.last()?.pole != @pole }

fn bad_point(number: Size, problem: Str) -> BadRecord {
  BadRecord { reason: "point {number} {problem}" }
}

fn Job.correct_height(edit self, correction: HeightCorrection, line: Int) {
  claim @points.size == old @points.size
  claim every at, point in @points {
    is_updated((old @points)[at], point, :height_correction(correction))
  }

  claim every at, point in old @points {
    if @pegs.has(point.number) and @points[at].pole != point.pole {
      @to_recheck.has(:corrected_peg(line, point.number))
    }
  }

  HeightCorrection { first, last, pole } = correction
  if first > last or not @indexes.has(first) or not @indexes.has(last) {
    @to_recheck.push(:doubtful_height_correction(line, correction))
  }

  var changed_pegs = List<Size>()
  for index in @indexes_between(first, last) {
    invariant every at, point in old @points {
      if @pegs.has(point.number) and @points[at].pole != point.pole { changed_pegs.has(at) }
    }

    edit point = @points[index]
    if point.pole != pole and @pegs.has(point.number) { changed_pegs.push(index) }
    point.pole = pole
  }

  // Points are found in the order of their numbers, but listed in the order shot.
  changed_pegs.sort()
  @to_recheck.append(changed_pegs.map(at => recheck.Item.corrected_peg(line, @points[at].number)))
}

// Where the points that are numbered from `first` to `last` are in `points`.
fn Job.indexes_between(self, first: Size, last: Size) -> List<Size> {
  claim every at in result { at < @points.size and first <= @points[at].number <= last }
  claim every at, point in @points {
    if first <= point.number <= last { result.has(at) }
  }

  @indexes.iter().at_least(first).at_most(last).map((_, index) => index)
}

fn Job.delete(edit self, number: Size, line: Int) {
  index = @indexes.get(number) else return @to_recheck.push(:nothing_to_delete(line, number))
  @points[index].is_deleted = true
  if @pegs.has(number) { @to_recheck.push(:deleted_peg(line, number)) }
}

fn Job.correct_code(edit self, number: Size, code: Str, line: Int) {
  index = @indexes.get(number) else return @to_recheck.push(:no_code_to_correct(line, number))
  _ = @typed_codes.get_or_insert(number, @points[index].code)
  @points[index].code = code
}
