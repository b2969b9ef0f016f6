// Decides which outlines get an area, and which get a length. A wall or a trench edge that ends
// with the end code is measured as a line, and any other outline as a ring.
part proofs/features

import ./codes
import ./geometry { after, is_area_of, lie_in_line, ring_crosses_at, ring_never_crosses }
import ./outlines { Outline }
import ./points { Point }
import ./units { Meters, Position, SquareMeters }

// An edge of an outline, by the numbers of the points at its ends.
pub data Edge { from: Size, to: Size }

// Why a line gets no length, or any other outline no area.
pub type Flaw = never_closed | crosses_itself(Edge, Edge) | encloses_nothing | too_few_corners

// A line keeps its length even if it turns sharply back, and `sharp_corner` is the number of the
// first point where it does.
pub type Extent = area(SquareMeters) | length(Meters, sharp_corner: Size?) | flawed(Flaw)

pub type Feature { pub readonly outline: Outline, pub readonly extent: Extent }
  // An outline that was never closed, or that crosses or touches itself, has no area.
  claim if @extent is :area(_) { was_closed(@outline) }
  claim if @extent is :area(_) { ring_never_crosses(ring_of(places_of(@outline.points))) }
  // A line never has an area, and nothing else has a length.
  claim if was_ended_as_line(@outline) {
    @extent is not :area(_)
  } else {
    @extent is not :length(_, _)
  }

// An outline has an area just if it's a sound ring, and a length just if it's a sound line. The
// area is that of all its shots, and a flaw that's reported is really there.
pub spec fn is_measured_right(feature: Feature) -> Bool {
  opaque

  (feature.extent is :area(_)) == is_sound_ring(feature.outline)
    and (feature.extent is :length(_, _)) == is_sound_line(feature.outline)
    and if was_ended_as_line(feature.outline) {
      is_true_of_line(feature.extent, corners_of(feature.outline.points))
    } else {
      is_true_of_ring(feature.extent, feature.outline)
    }
}

spec fn is_sound_ring(outline: Outline) -> Bool {
  was_closed(outline)
    and ring_never_crosses(ring_of(places_of(outline.points)))
    and not lie_in_line(places_of(outline.points))
}

spec fn is_true_of_ring(extent: Extent, outline: Outline) -> Bool {
  places = places_of(outline.points)
  match extent {
    :area(area) => is_area_of(places, area)
    :length(_, _) | :flawed(:too_few_corners) => false
    :flawed(:never_closed) => not was_closed(outline)
    :flawed(:encloses_nothing) => lie_in_line(places)
    :flawed(:crosses_itself(first, second)) => any i in 0..ring_of(places).size {
      any j in 0..ring_of(places).size {
        ring_crosses_at(ring_of(places), i, j)
          and names_ring_edge(first, outline.points, i)
          and names_ring_edge(second, outline.points, j)
      }
    }
  }
}

spec fn was_closed(outline: Outline) -> Bool {
  codes.parse(outline.points[outline.points.size - 1].code) == :outline(outline.label, :close)
}

spec fn places_of(points: [Point]) -> [Position] { points.map(point => point.prism.position) }

// Every point is a corner, unless the one before it is at exactly the same place.
spec fn corners_of(points: [Point]) -> [Point] { points.deduped_by(point => point.prism.position) }

// Every place is a corner of a ring, unless the next one on the way around is exactly the same.
spec fn ring_of(places: [Position]) -> [Position] {
  opaque

  range_list(0, places.size).flat_map(at => ring_corner_at(places, at))
}

spec fn ring_corner_at(places: [Position], at: Int) -> List<Position> {
  if 0 <= at < places.size and places[at] != places[after(at, places.size)] {
    [places[at]]
  } else {
    []
  }
}

// The edge's numbers are those of points at the two ends of the ring's edge `at`.
spec fn names_ring_edge(edge: Edge, points: [Point], at: Int) -> Bool {
  ring = ring_of(places_of(points))
  0 <= at < ring.size
    and has_point(points, edge.from, ring[at])
    and has_point(points, edge.to, ring[after(at, ring.size)])
}

spec fn has_point(points: [Point], number: Int, place: Position) -> Bool {
  any point in points { point.number == number and point.prism.position == place }
}

pub spec fn was_ended_as_line(outline: Outline) -> Bool {
  outline.label.kind is :wall | :trench
    and codes.parse(outline.points[outline.points.size - 1].code) == :outline(outline.label, :end)
}

spec fn is_sound_line(outline: Outline) -> Bool {
  was_ended_as_line(outline)
    and corners_of(outline.points).size >= 2
    and geometry.line_never_crosses(places_of(corners_of(outline.points)))
}

// Adding up the edges is left to `geometry.length`, which is only tested.
spec fn is_true_of_line(extent: Extent, line: [Point]) -> Bool {
  match extent {
    :length(length, sharp_corner) => {
      length == geometry.length(places_of(line)) and names_first_sharp_corner(sharp_corner, line)
    }
    :area(_) | :flawed(:never_closed | :encloses_nothing) => false
    :flawed(:too_few_corners) => line.size < 2
    :flawed(:crosses_itself(first, second)) => any i in 0..line.size - 1 {
      any j in 0..line.size - 1 {
        geometry.line_first_crosses_at(places_of(line), i, j)
          and first == Edge { from: line[i].number, to: line[i + 1].number }
          and second == Edge { from: line[j].number, to: line[j + 1].number }
      }
    }
  }
}

spec fn names_first_sharp_corner(named: Size?, line: [Point]) -> Bool {
  number = named else return is_blunt_before(line, line.size)
  any at in 0..line.size {
    line[at].number == number and is_sharp_at(line, at) and is_blunt_before(line, at)
  }
}

// Measuring the angle is left to `geometry.is_sharp`, which is only tested.
spec fn is_sharp_at(line: [Point], at: Int) -> Bool {
  places = places_of(line)
  0 < at < line.size - 1 and geometry.is_sharp(places[at - 1], places[at], places[at + 1])
}

spec fn is_blunt_before(line: [Point], count: Int) -> Bool {
  every at in 0..count { not is_sharp_at(line, at) }
}

pub fn Feature.new(outline: Outline) -> Feature {
  claim result.outline == outline
  claim is_measured_right(result)

  // `ring_never_crosses` lets neighboring edges off, but they can't run back over each other
  // either.
  claim if result.extent is :area(_) {
    not geometry.has_corner_on_another_edge(ring_of(places_of(outline.points)))
  }

  proof sound_outline_never_doubles_back(outline)
  extent = if outline.is_line() { measure_line(outline.points) } else { measure_ring(outline) }
  feature_of(outline, extent)
}

// Without this helper, a plain `stet prove` gives up on Feature's own claims.
fn feature_of(outline: Outline, extent: Extent) -> Feature {
  proved require if extent is :area(_) { is_sound_ring(outline) }
  proved require if was_ended_as_line(outline) {
    extent is not :area(_)
  } else {
    extent is not :length(_, _)
  }

  Feature { outline, extent }
}

fn measure_ring(outline: Outline) -> Extent {
  claim (result is :area(_)) == is_sound_ring(outline)
  claim is_true_of_ring(result, outline)

  if not outline.is_closed() { return :flawed(:never_closed) }
  corners = ring_corners(outline.points)
  ring = positions(corners)
  proof ring_has_the_same_area(places_of(outline.points))
  proof ring_is_in_line_if_the_places_are(places_of(outline.points))
  if geometry.find_ring_crossing(ring) is some((first, second)) {
    return :flawed(:crosses_itself(edge(corners, first), edge(corners, second)))
  }

  if geometry.area(ring) is some(area) { :area(area) } else { :flawed(:encloses_nothing) }
}

fn measure_line(points: [Point]) -> Extent {
  spec line = corners_of(points)
  claim (result is :length(_, _))
    == (line.size >= 2 and geometry.line_never_crosses(places_of(line)))
  claim is_true_of_line(result, line)

  corners = without_repeats(points)
  if corners.size < 2 { return :flawed(:too_few_corners) }
  places = positions(corners)
  if geometry.find_line_crossing(places) is some((first, second)) {
    return :flawed(:crosses_itself(edge(corners, first), edge(corners, second)))
  }

  :length(geometry.length(places), first_sharp_corner(corners))
}

// Real shots are never exactly in line, so a sharp corner is all that shows of a wall that was shot
// out of order.
fn first_sharp_corner(corners: [Point]) -> Size? {
  claim names_first_sharp_corner(result, corners)

  for at in 1..corners.size - 1 {
    invariant is_blunt_before(corners, at)

    (from, to) = (corners[at - 1].prism.position, corners[at + 1].prism.position)
    if geometry.is_sharp(from, corners[at].prism.position, to) { return corners[at].number }
  }

  none
}

// Shooting a corner twice in a row, or closing on the first corner, isn't a crossing.
fn ring_corners(points: [Point]) -> List<Point> {
  claim places_of(result) == ring_of(places_of(points))
  claim every corner in result { points.has(corner) }

  proof merging_leaves_the_ring(points)
  var kept = without_repeats(points)
  if kept.size > 0 and kept[kept.size - 1].prism.position == kept[0].prism.position {
    _ = kept.pop()
  }

  kept
}

// Shots in a row at exactly one place are one corner, and the first of them names it.
fn without_repeats(points: [Point]) -> List<Point> {
  var kept = copy points
  kept.dedup_by(point => point.prism.position)
  kept
}

fn positions(points: [Point]) -> List<Position> { points.map(point => point.prism.position) }

// Only a ring has an edge from its last corner, which leads back to its first.
fn edge(corners: [Point], index: Size) -> Edge {
  Edge { from: corners[index].number, to: corners[(index + 1) % corners.size].number }
}

pub fn Flaw.text(self) -> Text {
  match self {
    :never_closed => "was never closed"
    :crosses_itself(first, second) => {
      "crosses itself, where edge {first.from}-{first.to} meets edge {second.from}-{second.to}"
    }
    :encloses_nothing => "has fewer than three corners, or has them all in line"
    :too_few_corners => "has fewer than two corners"
  }
}
