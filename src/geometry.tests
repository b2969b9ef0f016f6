import ./units { Meters }

fn at(east_mm: Int, north_mm: Int) -> Position {
  Position { east: Meters.units(east_mm), north: Meters.units(north_mm) }
}

fn in_meters(corners: [(Int, Int)]) -> List<Position> {
  corners.map(((east, north)) => at(east * 1000, north * 1000))
}

test "a concave ring has the same area in either direction" {
  ring = in_meters([(0, 0), (4, 0), (4, 1), (1, 1), (1, 3), (0, 3)])
  expect find_ring_crossing(ring) is none
  expect area(ring) == 6 and area(ring.reversed()) == 6
}

test "an area is rounded to the nearest thousandth" {
  expect area([at(0, 0), at(1, 0), at(0, 2999)]) == 0.001
  expect area([at(0, 0), at(1, 0), at(0, 3000)]) == 0.002
}

test "corners in line have no area" { expect area(in_meters([(0, 0), (2, 2), (1, 1)])) is none }

test "a sliver that isn't quite in line has an area, even if that rounds to nothing" {
  expect area([at(0, 0), at(1, 0), at(0, 1)]) == 0
}

test "the largest ring has an exact area" {
  far = 40_000_000
  ring = in_meters([(-far, -far), (far, -far), (far, far), (-far, far)])
  expect find_ring_crossing(ring) is none and area(ring) == 6_400_000_000_000_000
}

test "a ring that crosses, touches or doubles back over itself is found" {
  expect find_ring_crossing(in_meters([(0, 0), (2, 2), (2, 0), (0, 2)])) == (0, 2)
  expect find_ring_crossing(in_meters([(0, 0), (2, 0), (0, 2), (2, 2)])) == (1, 3)
  expect find_ring_crossing(in_meters([(0, 0), (4, 0), (4, 2), (2, 0), (0, 2)])) == (0, 2)
  expect find_ring_crossing(in_meters([(0, 0), (4, 0), (2, 0), (2, 2)])) == (0, 2)
}

test "a miss by a millimeter on a national grid isn't a crossing" {
  (east, north) = (32_500_000_000, 5_800_000_000)
  corners = [(0, 0), (4000, 0), (4000, 2000), (2000, 1), (0, 2000)]
  expect find_ring_crossing(corners.map(((x, y)) => at(east + x, north + y))) is none
}

// Walks along an edge in steps of 1/840. Edges on a grid of 3 by 3 can only meet at such a step,
// since the fraction's denominator is at most 8.
fn steps_along(from: Int, to: Int) -> Set<(Int, Int)> {
  Set.of(List.filled_by(841, step => {
    ((840 - step) * (from / 3) + step * (to / 3), (840 - step) * (from % 3) + step * (to % 3))
  }))
}

test "any two edges on a small grid meet just when walking along them finds a common point" {
  places = List.filled_by(9, place => at(place / 3, place % 3))
  walks = List.filled_by(81, edge => steps_along(edge / 9, edge % 9))
  for i, first in walks {
    for j, second in walks {
      expect edges_meet(places[i / 9], places[i % 9], places[j / 9], places[j % 9])
        == first.has_any(second)
    }
  }
}

test "a line may turn any way, or go straight on, and its ends aren't joined" {
  expect find_line_crossing(in_meters([(0, 0), (1, 1), (2, 2), (2, 0)])) is none
  expect find_line_crossing(in_meters([(0, 0), (1, 1), (2, -1), (3, 0)])) is none
  expect find_line_crossing([at(0, 0), at(9000, 0), at(0, 1)]) is none
  expect find_line_crossing(in_meters([(0, 0), (1, 1)])[..each(0..=2)]) is none
}

test "a line that crosses, touches or runs back over itself is found" {
  expect find_line_crossing(in_meters([(0, 0), (2, 2), (2, 0), (0, 2)])) == (0, 2)
  expect find_line_crossing(in_meters([(0, 0), (2, 0), (2, 2), (0, 0)])) == (0, 2)
  expect find_line_crossing(in_meters([(0, 0), (2, 0), (each(-1, 0, 1), 0)])) == (0, 1)
}

test "a line's earliest edge that meets a later one comes before one that runs back" {
  expect find_line_crossing(in_meters([(0, 0), (4, 0), (4, 4), (4, 2), (2, -2), (1, 2)])) == (0, 3)
}

test "every line of five corners on a small grid first crosses where walking along it says" {
  walks = List.filled_by(81, edge => steps_along(edge / 9, edge % 9))
  common = List.filled_by(81 * 81, pair => walks[pair / 81].intersection(walks[pair % 81]).size)
  for choice in 0..9.pow(5) {
    cells = List.filled_by(5, place => choice / 9.pow(place) % 9)
    edges = List.filled_by(4, i => cells[i] * 9 + cells[i + 1])
    pairs: List<(Size, Size)> = [(0, 1), (0, 2), (0, 3), (1, 2), (1, 3), (2, 3)]

    // Neighbors always share their corner.
    crossings =
      pairs.filter(((i, j)) => common[edges[i] * 81 + edges[j]] > if j == i + 1 { 1 } else { 0 })
    expect find_line_crossing(cells.map(cell => at(cell / 3, cell % 3))) == crossings.first()
  }
}

// Each pair is on either side of 10 degrees, and the last is closer to it than a float could tell.
test "a corner is sharp just if it's less than 10 degrees, whichever way it turns" {
  (run, rise, is_less) = each(
    (10_000, 1763, true),
    (10_000, 1764, false),
    (35_582_876_845, 6_274_221_239, true),
    (35_671_672_371, 6_289_878_286, false),
  )
  side = each(1, -1)
  expect is_sharp(at(1000, 0), at(0, 0), at(run, side * rise)) == is_less
  expect is_sharp(at(side * rise, -run), at(0, 0), at(0, -1000)) == is_less
  expect not is_sharp(at(-1000, 0), at(0, 0), at(run, side * rise))
}

test "the corners of the whole grid can be measured" {
  far = 40_000_000_000
  expect is_sharp(at(far, far), at(-far, -far), at(far, far - 1))
  expect not is_sharp(at(far, -far), at(-far, -far), at(-far, far))
}

test "a line's length has every edge, and none back to its start" {
  expect length(in_meters([(2, 2), (2, 8), (10, 8)])) == 14
  expect length(in_meters([(0, 0), (-3, -4)])) == 5
}

// Each edge is 1.414 mm.
test "a length is rounded once, after its edges are added" {
  zigzag = List.filled_by(10_001, corner => at(corner, corner % 2))
  expect length(zigzag[..2]) == 0.001 and length(zigzag[..3]) == 0.003
  expect length(zigzag) == 14.142
}

// These fall on either side of a half millimeter, by less than a ten-billionth of one.
test "a very long line is rounded the right way" {
  (start, end) = (at(0, 0), at(10_000_000_000, 100_000))
  expect length([start, end]) == 10_000_000
  expect length([start, end, at(20_000_000_000, 100_001)]) == 20_000_000.001
}

type Offset = Int where -40_000_000_000 <= it <= 40_000_000_000

test "an edge's length is the nearest millimeter" (east: Offset, north: Offset) {
  twice = 2 * i128(length([at(-east, -north), at(east, north)]).units)
  square = 16 * (i128(east) * east + i128(north) * north)
  expect max(twice - 1, 0) * (twice - 1) <= square < (twice + 1) * (twice + 1)
}
