// Exact geometry on the site's plan. A ring is a list of corners, whose edge i runs from corner i
// to the next, and from the last back to the first. A line is the same, without that last edge.
part proofs/geometry

import ./units { Meters, Position, SquareMeters }

// Two fractions, s/n and t/n, of any precision.
spec data Fractions { s: Int, t: Int, n: Int }

// On one axis, s/n of the way from a to b is also t/n of the way from c to d.
spec fn coincide_on_axis(a: Int, b: Int, c: Int, d: Int, at: Fractions) -> Bool {
  at.n > 0
    and 0 <= at.s <= at.n
    and 0 <= at.t <= at.n
    and (at.n - at.s) * a + at.s * b == (at.n - at.t) * c + at.t * d
}

spec fn coincide(a: Position, b: Position, c: Position, d: Position, at: Fractions) -> Bool {
  coincide_on_axis(a.east.units, b.east.units, c.east.units, d.east.units, at)
    and coincide_on_axis(a.north.units, b.north.units, c.north.units, d.north.units, at)
}

// Some point is on both the edge from a to b and the edge from c to d.
spec fn share_a_point(a: Position, b: Position, c: Position, d: Position) -> Bool {
  any at: Fractions { coincide(a, b, c, d, at) }
}

// The index after `at` on the way around a ring of this size.
pub spec fn after(at: Int, size: Int) -> Int {
  if at + 1 == size { 0 } else { at + 1 }
}

// A ring's edges i and j aren't neighbors, and yet they share a point.
pub spec fn ring_crosses_at(ring: [Position], i: Int, j: Int) -> Bool {
  opaque

  0 <= i
    and i + 1 < j < ring.size
    and after(j, ring.size) != i
    and share_a_point(ring[i], ring[i + 1], ring[j], ring[after(j, ring.size)])
}

pub spec fn ring_never_crosses(ring: [Position]) -> Bool {
  opaque

  every i in 0..ring.size {
    every j in 0..ring.size { not ring_crosses_at(ring, i, j) }
  }
}

// A corner is on an edge other than its own two, as it is where a ring doubles back along itself.
pub spec fn has_corner_on_another_edge(ring: [Position]) -> Bool {
  opaque

  any edge in 0..ring.size {
    any corner in 0..ring.size { is_on_another_edge(ring, edge, corner) }
  }
}

spec fn is_on_another_edge(ring: [Position], edge: Int, corner: Int) -> Bool {
  opaque

  0 <= edge < ring.size
    and 0 <= corner < ring.size
    and corner != edge
    and corner != after(edge, ring.size)
    and share_a_point(ring[edge], ring[after(edge, ring.size)], ring[corner], ring[corner])
}

// The edges from a to b and from b to c share a point other than b.
spec fn share_more_than_a_corner(a: Position, b: Position, c: Position) -> Bool {
  a != b and any at: Fractions { coincide(a, b, b, c, at) and at.s < at.n }
}

// A line's edge i and its later edge j share a point, other than the corner between neighbors.
pub spec fn line_crosses_at(line: [Position], i: Int, j: Int) -> Bool {
  opaque

  0 <= i < j < line.size - 1
    and if j == i + 1 {
      share_more_than_a_corner(line[i], line[j], line[j + 1])
    } else {
      share_a_point(line[i], line[i + 1], line[j], line[j + 1])
    }
}

// None of the line's first `count` edges meets a later one.
pub spec fn line_is_clear_before(line: [Position], count: Int) -> Bool {
  every i in 0..count {
    every j in 0..line.size { not line_crosses_at(line, i, j) }
  }
}

pub spec fn line_never_crosses(line: [Position]) -> Bool {
  opaque

  line_is_clear_before(line, line.size)
}

// Edge i is the earliest that meets a later one, and j is the earliest that it meets.
pub spec fn line_first_crosses_at(line: [Position], i: Int, j: Int) -> Bool {
  line_crosses_at(line, i, j)
    and line_is_clear_before(line, i)
    and every earlier in 0..j { not line_crosses_at(line, i, earlier) }
}

// Twice the area that's swept out from the grid's origin on the way from a to b.
pub spec fn swept(a: Position, b: Position) -> Int {
  opaque

  a.east.units * b.north.units - b.east.units * a.north.units
}

// The shoelace formula, in square millimeters. It's negative if the ring runs clockwise.
pub spec fn shoelace(ring: [Position]) -> Int {
  range_list(0, ring.size).sum(i => swept_by_edge(ring, i))
}

pub spec fn swept_by_edge(ring: [Position], i: Int) -> Int {
  if 0 <= i < ring.size { swept(ring[i], ring[after(i, ring.size)]) } else { 0 }
}

// It's the ring's area to the nearest 0.001 m2, which is 1000 square millimeters. A half rounds up.
pub spec fn is_area_of(ring: [Position], area: SquareMeters) -> Bool {
  2000 * area.units - 1000 <= shoelace(ring).abs() < 2000 * area.units + 1000
}

// No three of the places make a triangle.
pub spec fn lie_in_line(places: [Position]) -> Bool {
  opaque

  every a in places {
    every b in places {
      every c in places { is_flat(a, b, c) }
    }
  }
}

pub spec fn is_flat(a: Position, b: Position, c: Position) -> Bool {
  opaque

  swept(a, b) + swept(b, c) + swept(c, a) == 0
}

// Twice the area of the triangle in square millimeters, which is negative if it runs clockwise.
fn turn(a: Position, b: Position, c: Position) -> i128 {
  i128(b.east.units - a.east.units) * (c.north.units - a.north.units)
    - i128(b.north.units - a.north.units) * (c.east.units - a.east.units)
}

// Whether c and d are both strictly on one side of the line through a and b.
fn are_on_one_side(a: Position, b: Position, c: Position, d: Position) -> Bool {
  first = turn(a, b, c)
  second = turn(a, b, d)
  (first > 0 and second > 0) or (first < 0 and second < 0)
}

fn spans_overlap(a: Int, b: Int, c: Int, d: Int) -> Bool {
  min(a, b) <= max(c, d) and min(c, d) <= max(a, b)
}

// Whether the edge from a to b crosses or touches the one from c to d.
fn edges_meet(a: Position, b: Position, c: Position, d: Position) -> Bool {
  claim result == share_a_point(a, b, c, d) by {
    edges_that_share_a_point_pass(a, b, c, d)
    edges_that_pass_share_a_point(a, b, c, d)
  }

  spans_overlap(a.east.units, b.east.units, c.east.units, d.east.units)
    and spans_overlap(a.north.units, b.north.units, c.north.units, d.north.units)
    and not are_on_one_side(a, b, c, d)
    and not are_on_one_side(c, d, a, b)
}

// Returns the first two edges of a ring that cross or touch, and aren't neighbors. An edge that
// doubles back over its neighbor is found too, unless the ring has only three corners, since it
// then ends on an edge or passes through a corner.
pub fn find_ring_crossing(ring: [Position]) -> (Size, Size)? {
  claim if result is some((i, j)) { ring_crosses_at(ring, i, j) } else { ring_never_crosses(ring) }

  for i in 0..ring.size {
    invariant every done in 0..i {
      every j in 0..ring.size { not ring_crosses_at(ring, done, j) }
    }

    for j in i + 2..ring.size {
      next = if j + 1 == ring.size { 0 } else { j + 1 }
      if next != i and edges_meet(ring[i], ring[i + 1], ring[j], ring[next]) { return (i, j) }
    }
  }

  none
}

// Whether the edge from b to c runs back over the one from a to b. The shorter then ends on the
// longer.
fn runs_back(a: Position, b: Position, c: Position) -> Bool {
  claim result == share_more_than_a_corner(a, b, c) by { shorter_ends_on_the_longer(a, b, c) }

  a != b and b != c and (edges_meet(a, b, c, c) or edges_meet(b, c, a, a))
}

// Returns the first two edges of a line that cross, touch or run back over each other.
pub fn find_line_crossing(line: [Position]) -> (Size, Size)? {
  claim if result is some((i, j)) {
    line_first_crosses_at(line, i, j)
  } else {
    line_never_crosses(line)
  }

  for i in 0..line.size - 2 {
    invariant line_is_clear_before(line, i)

    if runs_back(line[i], line[i + 1], line[i + 2]) { return (i, i + 1) }
    for j in i + 2..line.size - 1 {
      if edges_meet(line[i], line[i + 1], line[j], line[j + 1]) { return (i, j) }
    }
  }

  none
}

// This fraction is a convergent of tan 10 degrees, and is over it by 2.3e-33. No corner's tangent
// can fall between them unless one of its edges is longer than 290 km.
const sharp_rise = 908_610_641_177_582
const sharp_run = 5_152_987_010_421_611

// Whether the edges from a to b and from b to c make an angle of less than 10 degrees.
pub fn is_sharp(a: Position, b: Position, c: Position) -> Bool {
  dot_product = i128(a.east.units - b.east.units) * (c.east.units - b.east.units)
    + i128(a.north.units - b.north.units) * (c.north.units - b.north.units)
  turn(a, b, c).abs() * sharp_run < dot_product * sharp_rise
}

// Returns the area inside a ring that doesn't cross itself, or none if its corners are all in line.
pub fn area(ring: [Position]) -> SquareMeters? {
  claim (result is none) == lie_in_line(ring)
  claim if result is some(area) { is_area_of(ring, area) }

  if is_all_in_line(ring) { return none }
  var twice_area: i128 = 0
  for i in 2..ring.size {
    // The triangles so far fill the ring of the first i corners.
    invariant ring.size < 2
      or twice_area
        == range_list(0, i - 1).sum(edge => swept_by_edge(ring, edge)) + swept(ring[i - 1], ring[0])

    proof turn_is_swept(ring[0], ring[i - 1], ring[i])
    twice_area += turn(ring[0], ring[i - 1], ring[i])
  }

  // A unit is 1000 square millimeters, and half of one rounds up.
  SquareMeters.units(Int((twice_area.abs() + 1000) / 2000))
}

fn is_all_in_line(ring: [Position]) -> Bool {
  claim result == lie_in_line(ring)

  other = ring.first_where(corner => corner != ring[0]) else return true

  proof one_line_decides(ring, ring[0], other)
  ring.all(corner => turn(ring[0], other, corner) == 0)
}

// Adds up a line's edges, and rounds once, to a millimeter. A float can't hold a long edge closely
// enough to round it right, so each is split into whole millimeters and what they overshoot it by.
pub fn length(line: [Position]) -> Meters {
  var millimeters = 0, overshoot = 0.0
  for i in 1..line.size {
    east = i128(line[i].east.units - line[i - 1].east.units)
    north = i128(line[i].north.units - line[i - 1].north.units)
    square = east * east + north * north
    root = F64(square).sqrt()
    whole = (root + 1.0).floor().to_int() else panic("an edge is within the grid")
    millimeters += whole
    overshoot += F64(i128(whole) * whole - square) / (F64(whole) + root)
  }

  Meters.units(millimeters - (overshoot.round().to_int() else panic("it's about 1 mm an edge")))
}
