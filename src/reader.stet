// Applies a job's records one at a time, and places each point from the setup and pole height in
// force.
part of job

// The job so far, and what it takes to read the next line.
type Reader {
  job: Job = Job {},
  has_ended: Bool = false,
  indexes: SortedMap<Int, Size> = SortedMap.new(),  // where each number is in the job's points
  controls: Map<Text, Control> = Map(),
  pegs: Set<Size> = Set(),  // the numbers of the points that were made control points
  instrument: Instrument? = none,
  pole: PoleHeight? = none,
  has_shot_since_pole: Bool = false,
}
  // `pegs` has just the numbers that a PEG has named.
  claim every number: Size { @pegs.has(number) == was_pegged(@job.records, number) }
  claim every number in @pegs { @indexes.has(number) }
  // `indexes` has every point, and nothing else.
  claim @indexes.is_valid()
  claim every at, point in @job.points { @indexes.get(point.number) is some(index) and index == at }
  claim every entry in @indexes.entries() {
    entry.value < @job.points.size and @job.points[entry.value].number == entry.key
  }
  // What was typed at each shot is kept, however often its code is corrected.
  claim every number, _ in @job.typed_codes { @indexes.has(number) }
  claim every record in @job.records {
    if record is :shot(shot) {
      @indexes.get(shot.number) is some(at)
        and at < @job.points.size
        and (@job.typed_codes.get(shot.number) else @job.points[at].code) == shot.code
    }
  }

fn Reader.add(edit self, record: Record, line: Int) {
  claim if succeeds { @job.records == old @job.records + [record] }
  claim if succeeds { are_points_updated(old self, self, record) }
  claim if succeeds { are_settings_updated(old self, self, record) }
  claim if succeeds { are_doubts_listed(old self, self, record, line) }
  claim keeps_earlier_work(old self, self, record)

  if @has_ended { fail BadRecord { reason: "there's a record after END" } }
  if (@job.name is none) != (record is :job(_)) {
    fail BadRecord { reason: "a file must begin with JOB, and hold only one job" }
  }

  match record {
    :job(name) => @job.name = name
    :control(name, control) => @add_control(name, control)
    :peg(name, number) => {
      @add_control(name, @peg_control(number))
      @pegs.add(number)
    }
    :setup(setup) => @instrument = @set_up(setup)
    :pole(height) => {
      @pole = height
      @has_shot_since_pole = false
    }
    :shot(shot) => @add_shot(shot, line)
    :height_correction(correction) => @correct_height(correction, line)
    :deletion(number) => @delete(number, line)
    :code_correction(number, code) => @correct_code(number, code, line)
    :end => @has_ended = true
  }

  @job.add_to_history(record)
}

fn Reader.add_control(edit self, name: Str, control: Control) {
  if @controls.get_or_insert(name, control) != control {
    fail BadRecord { reason: "control point {name} already has other coordinates" }
  }
}

// The figures are copied, so a later correction of the shot moves nothing that's placed from the
// peg.
fn Reader.peg_control(self, number: Size) -> Control {
  index = @indexes.get(number) else fail bad_point(number, "hasn't been shot yet")
  point = @job.points[index]
  if point.is_deleted { fail bad_point(number, "has already been deleted") }
  level = Coordinate.of(point.level())
    else fail bad_point(number, "has a level more than 40000000 m from zero")
  Control { position: point.prism.position, level }
}

fn Reader.control(self, name: Str) -> Control {
  @controls.get(name)
    else fail BadRecord { reason: "control point {name} has no CTL or PEG record yet" }
}

fn Reader.set_up(self, setup: Setup) -> Instrument {
  Instrument.set_up(setup, @control(setup.control), @control(setup.backsight).position)
    else fail BadRecord { reason: "the backsight is at the instrument's own position" }
}

fn Reader.add_shot(edit self, shot: Shot, line: Int) {
  setup = @instrument else fail bad_point(shot.number, "comes before any STN record")
  pole = @pole else fail bad_point(shot.number, "comes before any POLE record")
  prism =
    setup.locate(shot) else fail bad_point(shot.number, "lands more than 40000000 m from zero")

  // A correction couldn't tell two points with one number apart.
  if @indexes.has(shot.number) { fail bad_point(shot.number, "was already shot") }
  if @is_pole_in_doubt() { @job.to_recheck.push(:doubtful_pole(line, shot.number)) }
  @has_shot_since_pole = true
  _ = @indexes.put(shot.number, @job.points.size)
  has_zero_distance = shot.distance == 0
  @job.points.push(Point { number: shot.number, code: shot.code, prism, pole, has_zero_distance })
}

// With no POLE since the latest shot, only a FIX can have given that shot another height.
fn Reader.is_pole_in_doubt(self) -> Bool {
  @has_shot_since_pole and @job.points.last()?.pole != @pole
}

fn bad_point(number: Size, problem: Str) -> BadRecord {
  BadRecord { reason: "point {number} {problem}" }
}

fn Reader.correct_height(edit self, correction: HeightCorrection, line: Int) {
  claim @job.points.size == old @job.points.size
  claim every at, point in @job.points {
    is_updated((old @job.points)[at], point, :height_correction(correction))
  }

  claim every at, point in old @job.points {
    if @pegs.has(point.number) and @job.points[at].pole != point.pole {
      @job.to_recheck.has(:corrected_peg(line, point.number))
    }
  }

  HeightCorrection { first, last, pole } = correction
  if first > last or not @indexes.has(first) or not @indexes.has(last) {
    @job.to_recheck.push(:doubtful_height_correction(line, correction))
  }

  var changed_pegs = List<Size>()
  for index in @indexes_between(first, last) {
    invariant every at, point in old @job.points {
      if @pegs.has(point.number) and @job.points[at].pole != point.pole { changed_pegs.has(at) }
    }

    edit point = @job.points[index]
    if point.pole != pole and @pegs.has(point.number) { changed_pegs.push(index) }
    point.pole = pole
  }

  // Points are found in the order of their numbers, but listed in the order shot.
  changed_pegs.sort()
  @job.to_recheck.append(
    changed_pegs.map(at => recheck.Item.corrected_peg(line, @job.points[at].number))
  )
}

// Where the points that are numbered from `first` to `last` are in the job's points.
fn Reader.indexes_between(self, first: Size, last: Size) -> List<Size> {
  claim every at in result {
    at < @job.points.size and first <= @job.points[at].number <= last
  }

  claim every at, point in @job.points {
    if first <= point.number <= last { result.has(at) }
  }

  @indexes.iter().at_least(first).at_most(last).map((_, index) => index)
}

fn Reader.delete(edit self, number: Size, line: Int) {
  index = @indexes.get(number) else return @job.to_recheck.push(:nothing_to_delete(line, number))
  @job.points[index].is_deleted = true
  if @pegs.has(number) { @job.to_recheck.push(:deleted_peg(line, number)) }
}

fn Reader.correct_code(edit self, number: Size, code: Str, line: Int) {
  index = @indexes.get(number) else return @job.to_recheck.push(:no_code_to_correct(line, number))
  _ = @job.typed_codes.get_or_insert(number, @job.points[index].code)
  @job.points[index].code = code
}
