// Why merging the shots at one corner changes nothing about an outline's shape.
part of features

// The corners among the first `count` places.
spec fn corners_before(places: [Position], count: Int) -> [Position] {
  range_list(0, count).flat_map(at => ring_corner_at(places, at))
}

// Those corners, and then the place that the last of them leads to.
spec fn path_to(places: [Position], at: Int) -> [Position] {
  require 0 <= at < places.size

  corners_before(places, at) + [places[at]]
}

proof fn ring_is_the_whole_path(places: [Position]) {
  require places.size > 0
  claim ring_of(places)
    == if places[places.size - 1] == places[0] {
      corners_before(places, places.size - 1)
    } else {
      path_to(places, places.size - 1)
    }
}

proof fn path_grows(places: [Position], at: Int) {
  require 0 < at < places.size
  claim path_to(places, at)
    == if places[at] == places[at - 1] {
      path_to(places, at - 1)
    } else {
      path_to(places, at - 1) + [places[at]]
    }
}

proof fn path_has_every_place(places: [Position], at: Int) {
  require 0 <= at < places.size
  claim path_to(places, at)[0] == places[0]
  claim every i in 0..=at { path_to(places, at).has(places[i]) }
  claim every corner in path_to(places, at) { places.has(corner) }

  if at > 0 {
    path_has_every_place(places, at - 1)
    path_grows(places, at)
  }
}

proof fn merging_leaves_the_path(points: [Point], at: Int) {
  require 0 <= at < points.size
  claim places_of(corners_of(points[..at + 1])) == path_to(places_of(points), at)
  claim every corner in corners_of(points[..at + 1]) { points.has(corner) }

  if at > 0 { merging_leaves_the_path(points, at - 1) }
}

proof fn merging_leaves_the_ring(points: [Point]) {
  spec kept = places_of(corners_of(points))
  claim ring_of(places_of(points))
    == if kept.size > 0 and kept[kept.size - 1] == kept[0] { kept[..kept.size - 1] } else { kept }
  claim every corner in corners_of(points) { points.has(corner) }

  if points.size > 0 {
    merging_leaves_the_path(points, points.size - 1)
    ring_is_the_whole_path(places_of(points))
  }
}

proof fn ring_is_in_line_if_the_places_are(places: [Position]) {
  require places.size > 0
  claim lie_in_line(ring_of(places)) == lie_in_line(places)

  path_has_every_place(places, places.size - 1)
  ring_is_the_whole_path(places)
  if ring_of(places).size > 0 {
    prove every place in places { ring_of(places).has(place) }
    prove every corner in ring_of(places) { places.has(corner) }
  }
}

// What's swept out along a path that isn't joined up.
spec fn swept_along(path: [Position]) -> Int {
  if path.size < 2 { return 0 }
  swept_along(path[..path.size - 1]) + geometry.swept(path[path.size - 2], path[path.size - 1])
}

proof fn edges_add_up(ring: [Position], count: Int) {
  require 0 <= count < ring.size
  claim range_list(0, count).sum(i => geometry.swept_by_edge(ring, i))
    == swept_along(ring[..count + 1])

  if count > 0 { edges_add_up(ring, count - 1) }
}

proof fn shoelace_joins_up_the_path(ring: [Position]) {
  require ring.size > 0
  claim geometry.shoelace(ring) == swept_along(ring) + geometry.swept(ring[ring.size - 1], ring[0])

  edges_add_up(ring, ring.size - 1)
}

proof fn path_sweeps_the_same(places: [Position], at: Int) {
  require 0 <= at < places.size
  claim swept_along(path_to(places, at)) == swept_along(places[..at + 1])

  if at > 0 { path_sweeps_the_same(places, at - 1) }
}

proof fn ring_has_the_same_area(places: [Position]) {
  require places.size > 0
  claim geometry.shoelace(ring_of(places)) == geometry.shoelace(places)

  ring_is_the_whole_path(places)
  path_has_every_place(places, places.size - 1)
  path_sweeps_the_same(places, places.size - 1)
  shoelace_joins_up_the_path(places)
}

proof fn sound_outline_never_doubles_back(outline: Outline) {
  spec places = places_of(outline.points)
  claim if is_sound_ring(outline) { not geometry.has_corner_on_another_edge(ring_of(places)) }

  ring_is_in_line_if_the_places_are(places)
  geometry.sound_ring_never_doubles_back(ring_of(places))
}
