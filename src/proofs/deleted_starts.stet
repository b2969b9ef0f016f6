// Why an outline runs past a deleted start just if it was open at that shot, and has grown since.
part of outlines

// The point at `at` is a deleted start of the run at `index`, which was open when it was shot.
spec fn interrupts(points: [Point], at: Int, index: Int) -> Bool {
  opaque

  first = firsts(points, at).get(index) else return false
  at < points.size
    and is_open(points, first, at)
    and label_of(points[first]) is some(label)
    and is_deleted_start(points[at], label)
}

spec fn is_start_at(start: DeletedStart, points: [Point], at: Int) -> Bool {
  opaque

  first = firsts(points, at).get(start.index) else return false
  at < points.size
    and interrupts(points, at, start.index)
    and start.number == points[at].number
    and start.points_before == run_so_far(points, first, at).size
}

// `starts` has all the interruptions among the first `count` points, and nothing else.
spec fn has_starts_so_far(starts: [DeletedStart], points: [Point], count: Int) -> Bool {
  opaque

  every start in starts {
    any at in 0..count { is_start_at(start, points, at) }
  }
    and every at in 0..count {
      every index: Int {
        if interrupts(points, at, index) {
          any start in starts { start.index == index and is_start_at(start, points, at) }
        }
      }
    }
}

// What `Assembler.add` does to `deleted_starts`.
spec fn notes_start(before: Assembler, after: Assembler, point: Point) -> Bool {
  if point.is_deleted
      and codes.parse(point.code) is :outline(label, :start)
      and before.open.get(label) is some(index) {
    points_before = before.assembly.outlines[index].points.size
    after.deleted_starts
      == before.deleted_starts + [DeletedStart { number: point.number, index, points_before }]
  } else {
    after.deleted_starts == before.deleted_starts
  }
}

spec fn is_passed(start: DeletedStart, outlines: [Outline]) -> Bool {
  start.index < outlines.size and outlines[start.index].points.size > start.points_before
}

// What `Assembler.passed_starts` returns.
spec fn are_items_for(items: [recheck.Item], starts: [DeletedStart], outlines: [Outline]) -> Bool {
  items.is_empty() == (every start in starts { not is_passed(start, outlines) })
    and every start in starts {
      if is_passed(start, outlines) {
        outline = outlines[start.index]
        items.has(:deleted_start(name_of(outline.label, outline.points[0]), start.number))
      }
    }
}

proof fn starts_grow(before: Assembler, after: Assembler, points: [Point], at: Int) {
  require 0 <= at < points.size
  require has_runs_so_far(before.assembly.outlines, before.open, points, at)
  require has_starts_so_far(before.deleted_starts, points, at)
  require notes_start(before, after, points[at])
  claim has_starts_so_far(after.deleted_starts, points, at + 1)
}

proof fn runs_keep_their_indexes(points: [Point], at: Int, count: Int) {
  require 0 <= at <= count
  claim firsts(points, at).size <= firsts(points, count).size
  claim every index, first in firsts(points, at) { firsts(points, count)[index] == first }

  if at < count { runs_keep_their_indexes(points, at, count - 1) }
}

proof fn when_a_run_has_grown(points: [Point], first: Int, at: Int, count: Int) {
  require 0 <= at <= count <= points.size

  spec was = run_so_far(points, first, at)
  spec now = run_so_far(points, first, count)
  claim now.size >= was.size
  claim (now.size > was.size) == any later in at..count { are_joined(points, first, later) }

  if at < count { when_a_run_has_grown(points, first, at, count - 1) }
}

proof fn run_begins_at_first(points: [Point], first: Int, count: Int) {
  require 0 <= first < count <= points.size, begins_a_run(points, first)
  claim run_so_far(points, first, count).size > 0
  claim run_so_far(points, first, count)[0] == points[first]

  if first + 1 < count {
    run_begins_at_first(points, first, count - 1)
  } else {
    run_is_empty_at_first(points, first, first)
  }
}

proof fn when_a_start_is_passed(done: Assembler, points: [Point], start: DeletedStart, at: Int) {
  spec outlines = done.assembly.outlines

  require has_runs_so_far(outlines, done.open, points, points.size)
  require is_start_at(start, points, at)

  claim start.index < firsts(points, at).size and start.index < outlines.size
  claim is_passed(start, outlines) == runs_past(points, firsts(points, at)[start.index], at)
  claim outlines[start.index].points[0] == points[firsts(points, at)[start.index]]

  spec first = firsts(points, at)[start.index]
  runs_keep_their_indexes(points, at, points.size)
  when_a_run_has_grown(points, first, at, points.size)
  run_begins_at_first(points, first, points.size)
}

proof fn passed_start_is_listed(
  done: Assembler,
  points: [Point],
  items: [recheck.Item],
  first: Int,
  at: Int,
) {
  require has_runs_so_far(done.assembly.outlines, done.open, points, points.size)
  require has_starts_so_far(done.deleted_starts, points, points.size)
  require are_items_for(items, done.deleted_starts, done.assembly.outlines)
  require 0 <= first < at < points.size, runs_past(points, first, at)
  claim label_of(points[first]) is some(label)
    and items.has(:deleted_start(name_of(label, points[first]), points[at].number))

  // The run's index is the number of runs that began before it.
  spec index = firsts(points, first).size
  prove firsts(points, first + 1) == firsts(points, first) + [first]
  runs_keep_their_indexes(points, first + 1, at)
  prove is_open(points, first, at)
  prove interrupts(points, at, index)

  // So the start was noted, and the run has grown since.
  spec starts = done.deleted_starts
  spec start =
    starts[starts.find_where(each => each.index == index and is_start_at(each, points, at)) else 0]
  when_a_start_is_passed(done, points, start, at)
}

proof fn passed_starts_are_complete(done: Assembler, points: [Point], items: [recheck.Item]) {
  require has_runs_so_far(done.assembly.outlines, done.open, points, points.size)
  require has_starts_so_far(done.deleted_starts, points, points.size)
  require are_items_for(items, done.deleted_starts, done.assembly.outlines)
  claim lists_deleted_starts(items, points)
  claim items.is_empty() == none_runs_past(points)

  prove every at in 0..points.size {
    every first in 0..at {
      if runs_past(points, first, at) {
        label_of(points[first]) is some(label)
          and items.has(:deleted_start(name_of(label, points[first]), points[at].number))
      }
    }
  } by {
    passed_start_is_listed(done, points, items, first, at)
  }

  prove every start in done.deleted_starts {
    every at in 0..points.size {
      if is_start_at(start, points, at) and is_passed(start, done.assembly.outlines) {
        not none_runs_past(points)
      }
    }
  } by {
    when_a_start_is_passed(done, points, start, at)
  }
}
