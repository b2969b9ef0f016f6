// Decides which outlines get an area.
import ./geometry
import ./job { Point }
import ./outlines { Outline }
import ./units { Position, SquareMeters }

// An edge of an outline, by the numbers of the points at its ends.
pub data Edge { from: Size, to: Size }

// Why an outline gets no area.
pub type Flaw = never_closed | crosses_itself(Edge, Edge) | encloses_nothing

pub type Extent = area(SquareMeters) | flawed(Flaw)

pub type Feature { pub readonly outline: Outline, pub readonly extent: Extent }
  // An outline that was never closed, or that crosses or touches itself, has no area.
  claim if @extent is :area(_) { @outline.is_closed() }
  claim if @extent is :area(_) { geometry.never_crosses(positions(corners(@outline.points))) }

pub fn Feature.new(outline: Outline) -> Feature {
  claim result.outline == outline

  Feature { outline, extent: measure(outline) }
}

fn measure(outline: Outline) -> Extent {
  if not outline.is_closed() { return :flawed(:never_closed) }
  points = corners(outline.points)
  ring = positions(points)
  if geometry.find_crossing(ring) is some((first, second)) {
    return :flawed(:crosses_itself(edge(points, first), edge(points, second)))
  }

  if geometry.area(ring) is some(area) { :area(area) } else { :flawed(:encloses_nothing) }
}

// Shooting a corner twice in a row, or closing on the first corner, isn't a crossing.
fn corners(points: [Point]) -> List<Point> {
  var kept = copy points
  kept.dedup_by(point => point.prism.position)
  if kept.size > 1 and kept[kept.size - 1].prism.position == kept[0].prism.position {
    _ = kept.pop()
  }

  kept
}

fn positions(points: [Point]) -> List<Position> { points.map(point => point.prism.position) }

fn edge(ring: [Point], index: Size) -> Edge {
  Edge { from: ring[index].number, to: ring[(index + 1) % ring.size].number }
}

pub fn Flaw.text(self) -> Text {
  match self {
    :never_closed => "was never closed"
    :crosses_itself(first, second) => {
      "crosses itself, where edge {first.from}-{first.to} meets edge {second.from}-{second.to}"
    }
    :encloses_nothing => "has fewer than three corners, or has them all in line"
  }
}
