// Why the tests in geometry.stet decide what they claim to.
part of geometry

// The test that `edges_meet` makes.
spec fn passes(a: Position, b: Position, c: Position, d: Position) -> Bool {
  spans_overlap(a.east.units, b.east.units, c.east.units, d.east.units)
    and spans_overlap(a.north.units, b.north.units, c.north.units, d.north.units)
    and not are_on_one_side(a, b, c, d)
    and not are_on_one_side(c, d, a, b)
}

proof fn edges_that_share_a_point_pass(a: Position, b: Position, c: Position, d: Position) {
  claim if share_a_point(a, b, c, d) { passes(a, b, c, d) }

  prove every at: Fractions {
    if coincide(a, b, c, d, at) { passes(a, b, c, d) }
  } by {
    // A common point is within both edges' spans, on each axis.
    common_value_is_in_both_spans(a.east.units, b.east.units, c.east.units, d.east.units, at)
    common_value_is_in_both_spans(a.north.units, b.north.units, c.north.units, d.north.units, at)

    // It's also on both edges' lines.
    common_point_is_on_the_line(a, b, c, d, at)
    common_point_is_on_the_line(c, d, a, b, Fractions { s: at.t, t: at.s, n: at.n })
  }
}

proof fn common_value_is_in_both_spans(a: Int, b: Int, c: Int, d: Int, at: Fractions) {
  require coincide_on_axis(a, b, c, d, at)
  claim min(a, b) <= max(c, d) and min(c, d) <= max(a, b)
}

// The turns at c and d blend to zero at the common point, so they can't have the same sign.
proof fn common_point_is_on_the_line(
  a: Position,
  b: Position,
  c: Position,
  d: Position,
  at: Fractions,
) {
  require coincide(a, b, c, d, at)
  claim not are_on_one_side(a, b, c, d)

  prove (at.n - at.t) * turn(a, b, c) + at.t * turn(a, b, d) == 0

  blend_is_between(turn(a, b, c), turn(a, b, d), at.t, at.n)
}

proof fn blend_is_between(a: Int, b: Int, s: Int, n: Int) {
  require 0 <= s <= n
  claim n * min(a, b) <= (n - s) * a + s * b <= n * max(a, b)
}

proof fn edges_that_pass_share_a_point(a: Position, b: Position, c: Position, d: Position) {
  claim if passes(a, b, c, d) { share_a_point(a, b, c, d) }

  if passes(a, b, c, d) {
    // Each side is zero just when the edges are parallel.
    prove turn(a, b, c) - turn(a, b, d) == turn(c, d, b) - turn(c, d, a)

    if turn(a, b, c) != turn(a, b, d) {
      slanted_edges_meet(a, b, c, d)
    } else {
      // The edges are in line and their spans overlap, so one of them ends on the other.
      an_end_is_within(a, b, c, d)

      // That end is the common point, and `is_along` says how far along the other edge it is.
      if is_within(a, b, c) {
        prove coincide(a, b, c, d, Fractions { ..along(a, b, c), t: 0 }) by { is_along(a, b, c) }
      } else if is_within(a, b, d) {
        spec at = along(a, b, d)
        prove coincide(a, b, c, d, Fractions { ..at, t: at.n }) by { is_along(a, b, d) }
      } else {
        spec at = along(c, d, a)
        prove coincide(a, b, c, d, Fractions { s: 0, t: at.s, n: at.n })
      }
    }
  }
}

// Each edge's line divides the other edge in the ratio of the turns at its ends.
proof fn slanted_edges_meet(a: Position, b: Position, c: Position, d: Position) {
  require passes(a, b, c, d), turn(a, b, c) != turn(a, b, d)
  require turn(a, b, c) - turn(a, b, d) == turn(c, d, b) - turn(c, d, a)
  claim share_a_point(a, b, c, d)

  spec n = turn(a, b, c) - turn(a, b, d)
  if n > 0 {
    prove coincide(a, b, c, d, Fractions { s: -turn(c, d, a), t: turn(a, b, c), n })
  } else {
    prove coincide(a, b, c, d, Fractions { s: turn(c, d, a), t: -turn(a, b, c), n: -n })
  }
}

// p is in the box that has a and b at opposite corners.
spec fn is_within(a: Position, b: Position, p: Position) -> Bool {
  spans_overlap(a.east.units, b.east.units, p.east.units, p.east.units)
    and spans_overlap(a.north.units, b.north.units, p.north.units, p.north.units)
}

proof fn an_end_is_within(a: Position, b: Position, c: Position, d: Position) {
  require passes(a, b, c, d)
  require turn(a, b, c) == 0, turn(a, b, d) == 0, turn(c, d, a) == 0, turn(c, d, b) == 0
  claim is_within(a, b, c) or is_within(a, b, d) or is_within(c, d, a)

  // On an axis that the line runs along, c or d is between a and b, or else a is between c and d.
  one_axis_decides(a, b, c)
  one_axis_decides(a, b, d)
  one_axis_decides(c, d, a)
}

// A point that's in line with an edge, and within its span on an axis that it runs along, is within
// its span on the other axis too.
proof fn one_axis_decides(a: Position, b: Position, p: Position) {
  require turn(a, b, p) == 0
  claim if a.east != b.east
      and spans_overlap(a.east.units, b.east.units, p.east.units, p.east.units) {
    is_within(a, b, p)
  }

  claim if a.north != b.north
      and spans_overlap(a.north.units, b.north.units, p.north.units, p.north.units) {
    is_within(a, b, p)
  }
}

// p is s/n of the way from a to b, if it's on that edge.
spec fn along(a: Position, b: Position, p: Position) -> Fractions {
  if a.east != b.east {
    Fractions {
      s: (p.east.units - a.east.units).abs(),
      t: 0,
      n: (b.east.units - a.east.units).abs(),
    }
  } else if a.north != b.north {
    Fractions {
      s: (p.north.units - a.north.units).abs(),
      t: 0,
      n: (b.north.units - a.north.units).abs(),
    }
  } else {
    Fractions { s: 0, t: 0, n: 1 }
  }
}

proof fn is_along(a: Position, b: Position, p: Position) {
  require turn(a, b, p) == 0, is_within(a, b, p)
  claim coincide(a, b, p, p, along(a, b, p))
}

proof fn turn_is_swept(a: Position, b: Position, c: Position) {
  claim turn(a, b, c) == swept(a, b) + swept(b, c) + swept(c, a)
  claim swept(a, b) == -swept(b, a)
  claim is_flat(a, b, c) == (turn(a, b, c) == 0)
}

// If the places are in line at all, it's the line through any two of them.
proof fn one_line_decides(places: [Position], p: Position, q: Position) {
  require places.has(p), places.has(q), p != q
  claim lie_in_line(places) == every place in places { turn(p, q, place) == 0 }

  if every place in places { turn(p, q, place) == 0 } {
    prove every a in places {
      every b in places {
        every c in places { is_flat(a, b, c) }
      }
    } by {
      three_on_a_line(p, q, a, b, c)
    }
  }
}

proof fn three_on_a_line(p: Position, q: Position, a: Position, b: Position, c: Position) {
  require p != q, turn(p, q, a) == 0, turn(p, q, b) == 0, turn(p, q, c) == 0
  claim is_flat(a, b, c)

  // p and q differ on some axis, so one of these leaves the turn zero.
  prove (q.east.units - p.east.units) * turn(a, b, c) == 0
  prove (q.north.units - p.north.units) * turn(a, b, c) == 0

  turn_is_swept(a, b, c)
}

pub proof fn sound_ring_never_doubles_back(ring: [Position]) {
  claim if ring_never_crosses(ring) and not lie_in_line(ring) {
    not has_corner_on_another_edge(ring)
  }

  if ring_never_crosses(ring) and not lie_in_line(ring) {
    prove every edge in 0..ring.size {
      every corner in 0..ring.size { not is_on_another_edge(ring, edge, corner) }
    } by {
      if is_on_another_edge(ring, edge, corner) {
        if ring.size == 3 {
          triangle_is_flat(ring, edge, corner)
        } else {
          one_of_its_edges_crosses(ring, edge, corner)
        }
      }
    }
  }
}

proof fn triangle_is_flat(ring: [Position], edge: Int, corner: Int) {
  require ring.size == 3, is_on_another_edge(ring, edge, corner)
  claim lie_in_line(ring)

  spec a = ring[edge]
  spec b = ring[after(edge, 3)]
  spec p = ring[corner]

  // The corner is on the edge, so it's in line with it.
  edges_that_share_a_point_pass(a, b, p, p)

  // These three are the whole ring.
  prove turn(a, b, p) == 0
}

// With four corners or more, one of the corner's own two edges isn't a neighbor of the other edge.
proof fn one_of_its_edges_crosses(ring: [Position], edge: Int, corner: Int) {
  require ring.size != 3, is_on_another_edge(ring, edge, corner)
  claim not ring_never_crosses(ring)

  spec previous = if corner == 0 { ring.size - 1 } else { corner - 1 }
  spec own = if after(corner, ring.size) == edge { previous } else { corner }
  end_is_on_its_edge(
    ring[edge],
    ring[after(edge, ring.size)],
    ring[corner],
    ring[own],
    ring[after(own, ring.size)],
  )

  // So the corner is where those two edges cross.
  prove ring_crosses_at(ring, min(edge, own), max(edge, own))
}

proof fn end_is_on_its_edge(a: Position, b: Position, p: Position, c: Position, d: Position) {
  require share_a_point(a, b, p, p), p == c or p == d
  claim share_a_point(a, b, c, d) and share_a_point(c, d, a, b)

  prove every at: Fractions {
    if coincide(a, b, p, p, at) { share_a_point(a, b, c, d) and share_a_point(c, d, a, b) }
  } by {
    spec end = if p == c { 0 } else { at.n }
    prove coincide(a, b, c, d, Fractions { ..at, t: end })
    prove coincide(c, d, a, b, Fractions { s: end, t: at.s, n: at.n })
  }
}

proof fn shorter_ends_on_the_longer(a: Position, b: Position, c: Position) {
  spec one_ends_on_the_other = share_a_point(a, b, c, c) or share_a_point(b, c, a, a)
  claim share_more_than_a_corner(a, b, c) == (a != b and b != c and one_ends_on_the_other)

  if a != b {
    // If c is on the first edge, or a is on the second, then that's a second common point.
    prove every at: Fractions {
      if b != c and coincide(a, b, c, c, at) { share_more_than_a_corner(a, b, c) }
    } by {
      prove coincide(a, b, b, c, Fractions { ..at, t: at.n })
    }

    prove every at: Fractions {
      if coincide(b, c, a, a, at) { share_more_than_a_corner(a, b, c) }
    } by {
      prove coincide(a, b, b, c, Fractions { s: 0, t: at.s, n: at.n })
    }

    // The common point is (n - s)/n of the way from b to a, and t/n of the way from b to c, so
    // those give the ratio of the edges' lengths.
    prove every at: Fractions {
      if coincide(a, b, b, c, at) and at.s < at.n { b != c and one_ends_on_the_other }
    } by {
      spec back = at.n - at.s
      if back <= at.t {
        prove coincide(a, b, c, c, Fractions { s: at.t - back, t: 0, n: at.t })
      } else {
        prove coincide(b, c, a, a, Fractions { s: at.t, t: 0, n: back })
      }
    }
  }
}
