// Sorts a job's interleaved points into outlines, points that stand alone and canceled points.
import ./codes { Action, Label }
import ./job { Point }
import ./recheck

pub data Outline { label: Label, points: List<Point> } where not points.is_empty()

// A label can be used again, so it takes the first point too to say which outline is meant.
pub fn Outline.name(self) -> Text { "{@label.text()} from point {@points[0].number}" }

pub fn Outline.is_closed(self) -> Bool { @ends_with(:close) }

fn Outline.ends_with(self, action: Action) -> Bool {
  @points.last() is some(last) and codes.parse(last.code) == :outline(@label, action)
}

fn Outline.has_start(self) -> Bool {
  @points.first() is some(first) and codes.parse(first.code) == :outline(@label, :start)
}

pub data Assembly {
  outlines: List<Outline> = [],  // in the order that they were started
  alone: List<Point> = [],
  canceled: List<Point> = [],
  to_recheck: List<recheck.Item> = [],
}

pub spec fn times_listed(assembly: Assembly, point: Point) -> Int {
  times_outlined(assembly.outlines, point)
    + times_in(assembly.alone, point)
    + times_in(assembly.canceled, point)
}

spec fn times_outlined(outlines: [Outline], point: Point) -> Int {
  outlines.sum(outline => times_in(outline.points, point))
}

pub spec fn times_in(points: [Point], point: Point) -> Int { points.count(each => each == point) }

// Every point of the outline was coded with its label, and none was deleted.
pub spec fn has_only_own_points(outline: Outline) -> Bool {
  every point in outline.points {
    not point.is_deleted
      and codes.parse(point.code) is :outline(label, _)
      and label == outline.label
  }
}

pub fn assemble(points: [Point]) -> Assembly {
  // No point is lost, listed twice, altered or made up.
  claim every point: Point { times_listed(result, point) == times_in(points, point) }
  claim every outline in result.outlines { has_only_own_points(outline) }

  var assembler = Assembler {}
  for point in points { assembler.add(point) }
  without_canceled_outlines(assembler.assembly)
}

// `open` has the index of each outline that can still take points.
type Assembler { assembly: Assembly = Assembly {}, open: Map<Label, Size> = Map() }
  claim every label, index in @open {
    index < @assembly.outlines.size and @assembly.outlines[index].label == label
  }
  claim every outline in @assembly.outlines { has_only_own_points(outline) }

fn Assembler.add(edit self, point: Point) {
  claim every other: Point {
    times_listed(@assembly, other) == times_listed(old @assembly, other) + times_in([point], other)
  }

  // A deleted point's code does nothing, so a start or a close can be deleted and shot again.
  if point.is_deleted { return @assembly.canceled.push(point) }
  match codes.parse(point.code) {
    :spot => @assembly.alone.push(point)
    :unknown => {
      @assembly.alone.push(point)
      @assembly.to_recheck.push(:unknown_code(point.number, point.code))
    }
    :outline(label, action) => {
      if action != :start and @open.get(label) is some(index) {
        @assembly.outlines[index].points.push(point)
      } else {
        @open[label] = @assembly.outlines.size
        @assembly.outlines.push(Outline { label, points: [point] })
      }

      if action is :close | :cancel { _ = @open.swap_remove(label) }
    }
  }
}

// Moves the points of canceled outlines to `canceled`, and notes codes that had no open outline.
fn without_canceled_outlines(assembly: Assembly) -> Assembly {
  claim every point: Point { times_listed(result, point) == times_listed(assembly, point) }
  claim every outline in result.outlines { assembly.outlines.has(outline) }

  var kept = Assembly { ..assembly, outlines: [] }
  for outline in assembly.outlines {
    if outline.ends_with(:cancel) {
      if outline.points.size == 1 {
        kept.to_recheck.push(:nothing_to_cancel(outline.label, outline.points[0].number))
      }

      kept.canceled.extend(outline.points)
    } else {
      if not outline.has_start() { kept.to_recheck.push(:no_start(outline.name())) }
      kept.outlines.push(outline)
    }
  }

  kept.canceled.sort_by(point => point.number)
  kept
}
