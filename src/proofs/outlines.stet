// Why one pass with a map of open labels finds the runs that outlines.stet defines.
part of outlines

// Where the runs begin, among the first `count` points.
spec fn firsts(points: [Point], count: Int) -> [Int] {
  claim every first in result { 0 <= first < count }

  range_list(0, count).filter(first => begins_a_run(points, first))
}

spec fn run_so_far(points: [Point], first: Int, count: Int) -> List<Point> {
  range_list(0, count).flat_map(later => if_joined(points, first, later))
}

// After `count` points, the label of the one at `first` hasn't been ended or started again.
spec fn is_open(points: [Point], first: Int, count: Int) -> Bool {
  opaque

  0 <= first < count <= points.size
    and label_of(points[first]) is some(label)
    and every i in first..count { not ends(points[i], label) }
    and every i in first + 1..count { not does(points[i], label, :start) }
}

// The outline at `index` holds its run so far, and is in `open` just if that run is open.
spec fn has_run(
  outline: Outline,
  index: Int,
  open: Map<Label, Size>,
  points: [Point],
  first: Int,
  count: Int,
) -> Bool {
  opaque

  0 <= first < count <= points.size
    and label_of(points[first]) == outline.label
    and outline.points == run_so_far(points, first, count)
    and (open.get(outline.label) is some(found) and found == index) == is_open(points, first, count)
}

spec fn has_runs_so_far(
  outlines: [Outline],
  open: Map<Label, Size>,
  points: [Point],
  count: Int,
) -> Bool {
  0 <= count <= points.size
    and outlines.size == firsts(points, count).size
    and every index, outline in outlines {
      has_run(outline, index, open, points, firsts(points, count)[index], count)
    }
    and every at in 0..count {
      if is_open(points, at, count) and label_of(points[at]) is some(label) { open.has(label) }
    }
}

// What `Assembler.add` does to the outlines and to `open`.
spec fn takes_step(before: Assembler, after: Assembler, point: Point) -> Bool {
  was = before.assembly.outlines
  now = after.assembly.outlines
  label = label_of(point) else return now == was and identical(after.open, before.open)
  index = if does(point, label, :start) { was.size } else { before.open.get(label) else was.size }
  index <= was.size
    and now.size == max(was.size, index + 1)
    and now[index].label == label
    and now[index].points == if index < was.size { was[index].points + [point] } else { [point] }
    and every other in 0..was.size { other == index or now[other] == was[other] }
    and (if ends(point, label) {
      not after.open.has(label)
    } else {
      after.open.get(label) is some(found) and found == index
    })
    and every other: Label {
      other == label or after.open.get(other) == before.open.get(other)
    }
}

proof fn one_more_point(points: [Point], first: Int, at: Int) {
  require 0 <= first <= at < points.size
  claim are_joined(points, first, at)
    == (label_of(points[first]) is some(label)
      and label_of(points[at]) == label
      and (first == at or (is_open(points, first, at) and not does(points[at], label, :start))))
  claim is_open(points, first, at + 1)
    == (label_of(points[first]) is some(label)
      and not ends(points[at], label)
      and (first == at or (is_open(points, first, at) and not does(points[at], label, :start))))
}

proof fn run_is_empty_at_first(points: [Point], first: Int, count: Int) {
  require count <= first
  claim run_so_far(points, first, count) == []

  if count > 0 { run_is_empty_at_first(points, first, count - 1) }
}

proof fn when_a_run_begins(before: Assembler, points: [Point], at: Int) {
  require 0 <= at < points.size
  require has_runs_so_far(before.assembly.outlines, before.open, points, at)
  claim begins_a_run(points, at)
    == (label_of(points[at]) is some(label)
      and (does(points[at], label, :start) or not before.open.has(label)))

  if label_of(points[at]) is some(label) {
    if not does(points[at], label, :start) and before.open.get(label) is some(index) {
      spec first = firsts(points, at)[index]
      one_more_point(points, first, at)
    }
  }
}

proof fn earlier_run_grows(
  before: Assembler,
  after: Assembler,
  points: [Point],
  at: Int,
  index: Int,
  first: Int,
) {
  require 0 <= at < points.size, 0 <= index < before.assembly.outlines.size
  require has_run(before.assembly.outlines[index], index, before.open, points, first, at)
  require takes_step(before, after, points[at])
  claim has_run(after.assembly.outlines[index], index, after.open, points, first, at + 1)

  one_more_point(points, first, at)
  prove run_so_far(points, first, at + 1)
    == run_so_far(points, first, at) + if_joined(points, first, at)
}

proof fn runs_grow(before: Assembler, after: Assembler, points: [Point], at: Int) {
  require 0 <= at < points.size
  require has_runs_so_far(before.assembly.outlines, before.open, points, at)
  require takes_step(before, after, points[at])
  claim has_runs_so_far(after.assembly.outlines, after.open, points, at + 1)

  spec count = before.assembly.outlines.size
  spec now = after.assembly.outlines
  when_a_run_begins(before, points, at)
  prove firsts(points, at + 1)
    == firsts(points, at) + if begins_a_run(points, at) { [at] } else { [] }
  prove now.size == firsts(points, at + 1).size
  prove every index in 0..count {
    has_run(now[index], index, after.open, points, firsts(points, at)[index], at + 1)
  } by {
    earlier_run_grows(before, after, points, at, index, firsts(points, at)[index])
  }

  if begins_a_run(points, at) {
    one_more_point(points, at, at)
    run_is_empty_at_first(points, at, at)
    prove run_so_far(points, at, at + 1) == [points[at]]
  }
}

proof fn runs_are_complete(outlines: [Outline], open: Map<Label, Size>, points: [Point]) {
  require has_runs_so_far(outlines, open, points, points.size)
  claim outlines.map(outline => outline.points) == runs(points)
}
