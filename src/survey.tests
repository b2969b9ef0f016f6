import ./records { HeightCorrection }
import ./report
import ./sample_jobs { Pole, SampleJob, Small, Step, Steps, Typed, job_text, outline_code }
import ./units { Angle, Meters, Position }

table shots_in(step: Step) -> Int {
  :triangle(_) or :line(_)      => 3
  :shot(_, _) or :no_reading(_) => 1
  else                          => 0
}

// A model of what a job's records leave to recheck. `poles` has each shot's, from point 1.
type RecordModel {
  poles: List<Pole> = [],
  pole: Pole = :usual,
  has_new_pole: Bool = true,
  pegs: Set<Int> = Set(),
  deleted: Set<Int> = Set(),
  items: List<recheck.Item> = [],
}

fn RecordModel.was_shot(self, number: Int) -> Bool { 1 <= number <= @poles.size }

fn RecordModel.add(edit self, step: Step, line: Int) {
  match step {
    :shot(_, _) | :no_reading(_) | :triangle(_) | :line(_) => {
      if not @has_new_pole and @poles.last() != @pole {
        @items.push(:doubtful_pole(line, @poles.size + 1))
      }

      @poles.grow_by(shots_in(step), @pole)
      @has_new_pole = false
    }
    :pole(pole) => {
      @pole = pole
      @has_new_pole = true
    }
    :height_correction(first, last, pole) => @correct_height(first, last, pole, line)
    :peg(number) => if @was_shot(number) and not @deleted.has(number) { @pegs.add(number) }
    :deletion(number) if not @was_shot(number) => @items.push(:nothing_to_delete(line, number))
    :deletion(number) => {
      @deleted.add(number)
      if @pegs.has(number) { @items.push(:deleted_peg(line, number)) }
    }
    :code_correction(number, _) => {
      if not @was_shot(number) { @items.push(:no_code_to_correct(line, number)) }
    }
    :move(_) | :move_by_peg(_, _) | :blank => {}
  }
}

fn RecordModel.correct_height(edit self, first: Small, last: Small, pole: Pole, line: Int) {
  if not (1 <= first <= last <= @poles.size) {
    @items.push(:doubtful_height_correction(line, HeightCorrection {
      first,
      last,
      pole: pole.height,
    }))
  }

  for number in first..=last {
    if not @was_shot(number) { continue }
    if @pegs.has(number) and @poles[number - 1] != pole {
      @items.push(:corrected_peg(line, number))
    }

    @poles[number - 1] = pole
  }
}

fn doubtful_records(steps: [Step]) -> List<recheck.Item> {
  var model = RecordModel {}, sample = SampleJob {}
  for step in steps {
    model.add(step, sample.next_line())
    sample.add(step)
  }

  model.items
}

// The claims on Job.parse say nothing of a job that's refused.
test "a valid job is accepted, and just its doubtful records are to be rechecked" (
  steps: Steps,
  has_end: Bool,
) {
  listed = Survey(Job.parse(job_text(steps, has_end))).to_recheck
  expect listed.filter(item => item.message().starts_with("line ")) == doubtful_records(steps)
  expect listed.count(item => item is :no_end_record) == if has_end { 0 } else { 1 }
}

test "just the shots with no reading that aren't deleted are listed, in order" (
  steps: Steps,
  has_end: Bool,
) {
  var expected = List<recheck.Item>(), shot_count = 0
  for at, step in steps {
    shot_count += shots_in(step)
    is_deleted = steps[at + 1..].any(later => later is :deletion(number) and number == shot_count)
    if step is :no_reading(_) and not is_deleted { expected.push(:zero_distance(shot_count)) }
  }

  listed = Survey(Job.parse(job_text(steps, has_end))).to_recheck
  expect listed.filter(item => item is :zero_distance(_)) == expected
  expect listed.map(item => place_on_list(item)).is_sorted()
}

// This is kept apart from the sections in recheck.stet, so that it checks them.
table place_on_list(item: recheck.Item) -> Int {
  :doubtful_height_correction(_, _) or :no_code_to_correct(_, _) => 1
  :nothing_to_delete(_, _) or :deleted_peg(_, _) => 1
  :corrected_peg(_, _) or :doubtful_pole(_, _)   => 1
  :no_end_record                                 => 2
  :zero_distance(_)                              => 3
  :unknown_code(_, _)                            => 4
  :nothing_to_cancel(_, _) or :no_start(_)       => 5
  :deleted_start(_, _)                           => 6
  :flawed_outline(_, _) or :sharp_corner(_, _)   => 7
  :old_reader(_)                                 => 8
}

// `due` is what's to be rechecked if the outline takes another point.
data OpenOutline { name: Text, due: List<Text> = [] }

// A model of what a job's codes leave to recheck, which takes the points in the order shot.
type CodeModel { open: Map<Text, OpenOutline> = Map(), messages: List<Text> = [] }

fn CodeModel.add_deleted(edit self, point: Point) {
  code = outline_code(point.code) else return
  if code.suffix == "ST" and edit @open.get(code.label) is some(outline) {
    outline.due.push(
      "{outline.name} runs on past the deleted start at point {point.number}, so it may be two "
        + "outlines"
    )
  }
}

fn CodeModel.add_kept(edit self, point: Point) {
  if point.code == Typed.slip.text {
    @messages.push("point {point.number} has the unknown code \"W1 C\", so it stands alone")
  }

  code = outline_code(point.code) else return
  name = "{code.label} from point {point.number}"
  if code.suffix == "ST" {
    @open[code.label] = OpenOutline { name }
  } else if edit @open.get(code.label) is some(outline) {
    @messages.append(replace(edit outline.due, []))
  } else if code.suffix == "X" {
    @messages.push("point {point.number} cancels {code.label}, which wasn't open")
  } else {
    @messages.push("{name} has no start code, so earlier points may be missing")
    @open[code.label] = OpenOutline { name }
  }

  if code.suffix is "CL" | "EN" | "X" { _ = @open.swap_remove(code.label) }
}

fn doubtful_codes(points: [Point]) -> List<Text> {
  var model = CodeModel {}
  for point in points {
    if point.is_deleted { model.add_deleted(point) } else { model.add_kept(point) }
  }

  model.messages
}

fn doubtful_outlines(measured: [Feature]) -> List<Text> {
  measured.filter_map(feature => match feature.extent {
    :flawed(flaw) => some("{feature.outline.name()} {flaw.text()}")
    :length(_, some(number)) =>
      some(recheck.Item.sharp_corner(feature.outline.name(), number).message())
    :length(_, none) | :area(_) => none
  })
}

test "just the doubtful codes and the doubtful outlines are to be rechecked" (steps: Steps) {
  parsed = Job.parse(job_text(steps))
  survey = Survey(parsed)
  expected = parsed.to_recheck.map(item => item.message())
    + doubtful_codes(parsed.points)
    + doubtful_outlines(survey.features)
  expect survey.to_recheck.map(item => item.message()).sorted() == expected.sorted()
}

// Moves each CODE's code to its shot, if that came earlier, and leaves a blank line in its place.
fn as_if_typed(text: Str) -> Text {
  var lines = text.lines().map(line => "{line}")
  for at, line in text.lines() {
    ["CODE", number, code] = line.split(',').list() else continue
    lines[at] = ""
    for edit shot in lines[..at] {
      if shot.starts_with("PT,{number},") { shot = "{shot.cut_last(',').0},{code}" }
    }
  }

  lines.join("\n")
}

test "correcting a code gives the same survey as typing it at the shot" (steps: Steps) {
  text = job_text(steps)
  corrected = Survey(Job.parse(text))
  typed = Survey(Job.parse(as_if_typed(text)))
  expect corrected.features == typed.features
  expect corrected.alone == typed.alone and corrected.canceled == typed.canceled
  expect corrected.to_recheck.filter(item => item is not :no_code_to_correct(_, _))
    == typed.to_recheck
}

test "correcting a code changes nothing else about a point" (steps: Steps) {
  corrected = Job.parse(job_text(steps)).points
  uncorrected = Job.parse(job_text(steps.filter(step => step is not :code_correction(_, _)))).points
  expect corrected.map(point => Point { ..point, code: "" })
    == uncorrected.map(point => Point { ..point, code: "" })
}

// Does what a crew did without PEG: runs the job so far, and copies the report's figures to a CTL.
fn with_typed_controls(text: Str) -> Text {
  var typed = ""
  for line in text.lines() {
    if line.split(',').list() is ["PEG", name, number] {
      so_far = report.text(Survey(Job.parse(typed)), :agrees)
      rows = so_far.lines().map(row => row.words().list())
      row = rows.first_where(words => words.first() == number) else panic("every point has a row")
      typed.add("CTL,{name},{row[1..4].join(",")}\n")
    } else {
      typed.add("{line}\n")
    }
  }

  typed
}

test "a PEG gives the same survey as a CTL that's copied from the report so far" (
  earlier: Steps,
  later: Steps,
  is_backsight: Bool,
) {
  // Few generated jobs would shoot from a peg by chance.
  text = job_text([Step.line(0)] + earlier + [Step.peg(3), :move_by_peg(7, is_backsight)] + later)
  pegged = Survey(Job.parse(text))
  to_recheck =
    pegged.to_recheck.filter(item => item is not (:deleted_peg(_, _) | :corrected_peg(_, _)))
  expect Survey { ..pegged, to_recheck } == Survey(Job.parse(with_typed_controls(text)))
}

// Shoots a wall on each bearing and at each distance in turn, with its points numbered from 1.
fn wall_survey(shots: [(Angle, Meters)]) -> Survey {
  var text = job_text([], has_end: false)
  for at, (bearing, distance) in shots {
    code = if at == 0 { "W1 ST" } else if at == shots.size - 1 { "W1 EN" } else { "W1" }
    text.add("PT,{at + 1},{bearing},90,{distance},{code}\n")
  }

  Survey(Job.parse(text + "END\n"))
}

// A distance along a wall, in tenths of a meter.
type Tenths = Int where 1 <= it <= 300

test "a straight wall is listed just if it's shot out of order, and otherwise has its real length" (
  bearing: Angle,
  first: Tenths,
  others: [Tenths],
) {
  places = [first] + others
  span = (places.max() else first) - (places.min() else first)
  if span == 0 { return }

  survey = wall_survey(places.map(place => (bearing, Meters.units(100 * place))))
  is_in_order = places.is_sorted() or places.reversed().is_sorted()
  expect survey.to_recheck.size == if is_in_order { 0 } else { 1 }
  if is_in_order {
    expect survey.features[0].extent is :length(length, _)
      and (length.units - 100 * span).abs() <= 2
  }
}

fn degrees_toward(from: Position, to: Position) -> F64 {
  units.float(to.east - from.east).atan2(units.float(to.north - from.north)).to_degrees()
}

// The shots are in a narrow fan, so that many corners are near 10 degrees, on either side.
test "a line with a length is listed at just its first corner of less than 10 degrees" (
  bearing: Angle,
  places: [(Small, Small)],
) {
  survey = wall_survey(places.map(((across, along)) => {
    (Angle.units((bearing.units + 10_000 * across) % 3_600_000), Meters.units(1000 * (1 + along)))
  }))

  var expected = List<recheck.Item>()
  if survey.features is [wall] and wall.extent is :length(_, _) {
    var corners = copy wall.outline.points
    corners.dedup_by(point => point.prism.position)
    for at in 1..corners.size - 1 {
      here = corners[at].prism.position
      back = degrees_toward(here, corners[at - 1].prism.position)
      apart = (back - degrees_toward(here, corners[at + 1].prism.position)).abs()
      if apart < 10.0 or apart > 350.0 {
        expected.push(:sharp_corner("W1 from point 1", corners[at].number))
        break
      }
    }
  }

  expect survey.to_recheck.filter(item => item is :sharp_corner(_, _)) == expected
}
