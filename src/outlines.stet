// Sorts a job's interleaved points into outlines, points that stand alone and canceled points.
part proofs/outlines, proofs/deleted_starts

import ./codes { Action, Label }
import ./points { Point }
import ./recheck

pub data Outline { label: Label, points: List<Point> } where not points.is_empty()

pub fn Outline.name(self) -> Text { name_of(@label, @points[0]) }

// A label can be used again, so it takes the first point too to say which outline is meant.
fn name_of(label: Label, first: Point) -> Text { "{label.text()} from point {first.number}" }

pub fn Outline.is_closed(self) -> Bool { @ends_with(:close) }

// A pit can't be a line, so one that ends with the end code was just never closed.
pub fn Outline.is_line(self) -> Bool { @label.kind != :pit and @ends_with(:end) }

fn Outline.ends_with(self, action: Action) -> Bool {
  @points.last() is some(last) and codes.parse(last.code) == :outline(@label, action)
}

pub data Assembly {
  outlines: List<Outline> = [],  // in the order that they were started
  alone: List<Point> = [],
  canceled: List<Point> = [],
  to_recheck: List<recheck.Item> = [],
}

pub spec fn times_listed(assembly: Assembly, point: Point) -> Int {
  times_outlined(assembly.outlines, point)
    + times_in(assembly.alone, point)
    + times_in(assembly.canceled, point)
}

spec fn times_outlined(outlines: [Outline], point: Point) -> Int {
  outlines.sum(outline => times_in(outline.points, point))
}

pub spec fn times_in(points: [Point], point: Point) -> Int { points.count(each => each == point) }

// Every point of the outline was coded with its label, and none was deleted.
pub spec fn has_only_own_points(outline: Outline) -> Bool {
  every point in outline.points {
    not point.is_deleted
      and codes.parse(point.code) is :outline(label, _)
      and label == outline.label
  }
}

// The label that a point was coded with. A deleted point's code changes no outline.
spec fn label_of(point: Point) -> Label? {
  if not point.is_deleted and codes.parse(point.code) is :outline(label, _) { label } else { none }
}

spec fn does(point: Point, label: Label, action: Action) -> Bool {
  not point.is_deleted and codes.parse(point.code) == :outline(label, action)
}

spec fn ends(point: Point, label: Label) -> Bool {
  does(point, label, :close) or does(point, label, :end) or does(point, label, :cancel)
}

// Two points belong to one use of a label: both have it, and on the way from the first to the later
// one it's neither ended nor started again.
spec fn are_joined(points: [Point], first: Int, later: Int) -> Bool {
  opaque

  0 <= first <= later < points.size
    and label_of(points[first]) is some(label)
    and label_of(points[later]) == label
    and every i in first..later {
      not ends(points[i], label) and not does(points[i + 1], label, :start)
    }
}

spec fn begins_a_run(points: [Point], at: Int) -> Bool {
  opaque

  are_joined(points, at, at) and every earlier in 0..at { not are_joined(points, earlier, at) }
}

spec fn if_joined(points: [Point], first: Int, later: Int) -> List<Point> {
  if 0 <= later < points.size and are_joined(points, first, later) { [points[later]] } else { [] }
}

// A run is all the points of one use of a label, in the order that they were shot.
spec fn runs(points: [Point]) -> [List<Point>] {
  opaque

  range_list(0, points.size)
    .filter(first => begins_a_run(points, first))
    .map(first => range_list(0, points.size).flat_map(later => if_joined(points, first, later)))
}

spec fn was_canceled(run: [Point]) -> Bool {
  run.last() is some(last) and codes.parse(last.code) is :outline(_, :cancel)
}

pub spec fn outlined_points(points: [Point]) -> [List<Point>] {
  opaque

  runs(points).filter(run => not was_canceled(run))
}

pub spec fn lone_points(points: [Point]) -> [Point] {
  points.filter(point => not point.is_deleted and label_of(point) is none)
}

pub spec fn canceled_points(points: [Point]) -> [Point] {
  opaque

  points.filter(point => point.is_deleted)
    + runs(points).filter(run => was_canceled(run)).flat_map(run => run)
}

// Every code that counts is known, and every use of a label begins with its start code and runs
// past no deleted one.
pub spec fn are_well_coded(points: [Point]) -> Bool {
  opaque

  have_known_codes(points)
    and every run in runs(points) { was_started(run) }
    and none_runs_past(points)
}

spec fn none_runs_past(points: [Point]) -> Bool {
  every at in 0..points.size {
    every first in 0..at { not runs_past(points, first, at) }
  }
}

spec fn have_known_codes(points: [Point]) -> Bool {
  every point in points { point.is_deleted or codes.parse(point.code) is not :unknown }
}

spec fn was_started(run: [Point]) -> Bool {
  run.first() is some(first) and codes.parse(first.code) is :outline(_, :start)
}

// The use of a label that begins at `first` has points on both sides of the one at `at`, which
// would have started that label again if it hadn't been deleted.
spec fn runs_past(points: [Point], first: Int, at: Int) -> Bool {
  opaque

  0 <= first < at < points.size
    and begins_a_run(points, first)
    and label_of(points[first]) is some(label)
    and is_deleted_start(points[at], label)
    and any later in at + 1..points.size { are_joined(points, first, later) }
}

spec fn is_deleted_start(point: Point, label: Label) -> Bool {
  point.is_deleted and codes.parse(point.code) == :outline(label, :start)
}

// Every deleted start that an outline runs past is listed, with that outline's name.
pub spec fn lists_deleted_starts(items: [recheck.Item], points: [Point]) -> Bool {
  every at in 0..points.size {
    every first in 0..at {
      if runs_past(points, first, at) and label_of(points[first]) is some(label) {
        items.has(:deleted_start(name_of(label, points[first]), points[at].number))
      }
    }
  }
}

pub fn assemble(points: [Point]) -> Assembly {
  // No point is lost, listed twice, altered or made up.
  claim every point: Point { times_listed(result, point) == times_in(points, point) }
  claim every outline in result.outlines { has_only_own_points(outline) }

  // Each point is just where its code puts it.
  claim result.outlines.map(outline => outline.points) == outlined_points(points)
  claim result.alone == lone_points(points)
  claim is_permutation(result.canceled, canceled_points(points))

  // No slip in the codes goes unnoticed.
  claim result.to_recheck.is_empty() == are_well_coded(points)
  claim lists_deleted_starts(result.to_recheck, points)

  var assembler = Assembler {}
  for at, point in points {
    // The outlines are the runs so far, and `open` has just those that can still grow.
    invariant has_runs_so_far(assembler.assembly.outlines, assembler.open, points, at)
    invariant assembler.assembly.alone == lone_points(points[..at])
    invariant assembler.assembly.canceled == points[..at].filter(each => each.is_deleted)
    invariant assembler.assembly.to_recheck.is_empty() == have_known_codes(points[..at])

    // Each deleted start whose label was open has been noted.
    invariant has_starts_so_far(assembler.deleted_starts, points, at)

    spec before = assembler
    assembler.add(point)
    proof runs_grow(before, assembler, points, at)
    proof starts_grow(before, assembler, points, at)
  }

  proof runs_are_complete(assembler.assembly.outlines, assembler.open, points)
  passed = assembler.passed_starts()
  proof passed_starts_are_complete(assembler, points, passed)
  var assembly = take assembler.assembly
  assembly.to_recheck.append(assembler.missing_starts)
  assembly.to_recheck.append(passed)
  assembly.cancel_outlines()

  // The deleted points come first so far, and then each canceled outline's. They're shown as one
  // table, by number, even if they weren't shot in that order.
  assembly.canceled.sort_by(point => point.number)
  assembly
}

// A deleted start that was shot while its label was open, in the outline at `index`.
data DeletedStart { number: Size, index: Size, points_before: Size }

// `open` has the index of each outline that can still take points.
type Assembler {
  assembly: Assembly = Assembly {},
  open: Map<Label, Size> = Map(),
  missing_starts: List<recheck.Item> = [],
  deleted_starts: List<DeletedStart> = [],  // in the order that they were shot
}
  claim every label, index in @open {
    index < @assembly.outlines.size and @assembly.outlines[index].label == label
  }
  claim every outline in @assembly.outlines { has_only_own_points(outline) }
  claim @missing_starts.is_empty()
    == every outline in @assembly.outlines { was_started(outline.points) }

fn Assembler.add(edit self, point: Point) {
  claim every other: Point {
    times_listed(@assembly, other) == times_listed(old @assembly, other) + times_in([point], other)
  }

  claim takes_step(old self, self, point)
  claim notes_start(old self, self, point)

  // A deleted point's code changes no outline, so a start or an end can be deleted and shot again.
  if point.is_deleted {
    if codes.parse(point.code) is :outline(label, :start) and @open.get(label) is some(index) {
      points_before = @assembly.outlines[index].points.size
      @deleted_starts.push(DeletedStart { number: point.number, index, points_before })
    }

    return @assembly.canceled.push(point)
  }

  match codes.parse(point.code) {
    :spot => @assembly.alone.push(point)
    :unknown => {
      @assembly.alone.push(point)
      @assembly.to_recheck.push(:unknown_code(point.number, point.code))
    }
    :outline(label, action) => {
      if action != :start and @open.get(label) is some(index) {
        @assembly.outlines[index].points.push(point)
      } else {
        if missing_start(label, action, point) is some(item) { @missing_starts.push(item) }
        @open[label] = @assembly.outlines.size
        @assembly.outlines.push(Outline { label, points: [point] })
      }

      if action is :close | :end | :cancel { _ = @open.swap_remove(label) }
    }
  }
}

// What's to be rechecked if an outline begins with this point.
fn missing_start(label: Label, action: Action, first: Point) -> recheck.Item? {
  match action {
    :start => none
    :cancel => :nothing_to_cancel(label, first.number)
    :extend | :close | :end => :no_start(name_of(label, first))
  }
}

// An item for each deleted start whose outline has taken another point since.
fn Assembler.passed_starts(self) -> List<recheck.Item> {
  claim are_items_for(result, @deleted_starts, @assembly.outlines)

  var items = List<recheck.Item>()
  for start in @deleted_starts {
    outline = @assembly.outlines[start.index]
    if outline.points.size > start.points_before {
      items.push(:deleted_start(outline.name(), start.number))
    }
  }

  items
}

// Moves the points of each outline that ends with a cancel to the end of `canceled`.
fn Assembly.cancel_outlines(edit self) {
  proved require every outline in @outlines { has_only_own_points(outline) }
  claim every point: Point { times_listed(self, point) == times_listed(old self, point) }
  claim every outline in @outlines { (old @outlines).has(outline) }
  spec all_runs = (old @outlines).map(outline => outline.points)
  claim @outlines.map(outline => outline.points) == all_runs.filter(run => not was_canceled(run))
  claim @canceled == old @canceled + all_runs.filter(run => was_canceled(run)).flat_map(run => run)
  claim @alone == old @alone and @to_recheck == old @to_recheck

  for at, outline in replace(edit @outlines, []) {
    invariant @outlines.map(each => each.points)
      == all_runs[..at].filter(run => not was_canceled(run))
    invariant @canceled
      == old @canceled + all_runs[..at].filter(run => was_canceled(run)).flat_map(run => run)

    if outline.ends_with(:cancel) {
      @canceled.append(outline.points)
    } else {
      @outlines.push(outline)
    }
  }
}
