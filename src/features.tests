import ./instrument { Prism }

// The points are numbered from 1, and the last one has `last_code`.
fn extent_of(places: [(Int, Int)], last_code: Str = "P1 CL") -> Extent {
  :outline(label, _) = codes.parse(last_code) else panic("the code has a label")
  points = List.filled_by(places.size, index => {
    (east, north) = places[index]
    position = Position { east: Meters.units(east * 1000), north: Meters.units(north * 1000) }
    code = if index == places.size - 1 { last_code } else { label.text() }
    Point { number: index + 1, code, prism: Prism { position, level: 0 }, pole: 0 }
  })

  Feature(Outline { label, points }).extent
}

test "a closed outline gets its area" { expect extent_of([(0, 0), (3, 0), (0, 4)]) == :area(6) }

test "an outline with no close code gets no area, even if it's back at its start" {
  expect extent_of([(0, 0), (3, 0), (0, 4), (0, 0)], "P1") == :flawed(:never_closed)
}

test "a corner may be shot twice in a row, and the close may be on the first corner" {
  expect extent_of([(0, 0), (0, 0), (3, 0), (3, 0), (0, 4), (0, 0), (0, 0)]) == :area(6)
}

test "a crossing names its edges by their points' numbers" {
  expect extent_of([(0, 0), (0, 0), (2, 0), (0, 2), (3, 3)])
    == :flawed(:crosses_itself(Edge { from: 3, to: 4 }, Edge { from: 5, to: 1 }))
}

test "a figure of eight that meets at a corner gets no area" {
  expect extent_of([(0, 0), (1, 1), (2, 2), (2, 0), (1, 1), (0, 3)])
    is :flawed(:crosses_itself(_, _))
}

test "a ring with fewer than three corners, or with them all in line, encloses nothing" {
  expect extent_of([(0, 0)]) == :flawed(:encloses_nothing)
  expect extent_of([(0, 0), (1, 1)]) == :flawed(:encloses_nothing)
  expect extent_of([(0, 0), (2, 2), (1, 1)]) == :flawed(:encloses_nothing)
}

test "a wall or a trench edge that ends with the end code gets its length, but a pit doesn't" {
  places = [(0, 0), (3, 0), (0, 4)]
  expect extent_of(places, each("W1 EN", "t02 en")) == :length(8, none)
  expect extent_of(places, each("P1 EN", "W1")) == :flawed(:never_closed)
  expect extent_of(places, "W1 CL") == :area(6)
}

test "shots in a row at one place are one corner of a line, named by the first" {
  expect extent_of([(0, 0), (0, 0), (3, 4), (3, 4)], "W1 EN") == :length(5, none)
  expect extent_of(List.filled(each(1..=3), (2, 2)), "W1 EN") == :flawed(:too_few_corners)
  expect extent_of([(0, 0), (0, 0), (3, 0), (3, 0), (1, 0), (1, 0)], "W1 EN")
    == :flawed(:crosses_itself(Edge { from: 1, to: 3 }, Edge { from: 3, to: 5 }))
}

test "a line that turns sharply back keeps its length, and names the first such corner" {
  expect extent_of([(0, 0), (24, 0), (24, 0), (0, 1), (24, 1)], "W1 EN") == :length(72.021, 2)
}

test "a line that ends exactly on its start gets no length" {
  expect extent_of([(0, 0), (3, 0), (0, 4), (0, 0)], "W1 EN")
    == :flawed(:crosses_itself(Edge { from: 1, to: 2 }, Edge { from: 3, to: 4 }))
}

// Twice the area by Pick's theorem, which counts the grid's points inside a ring and on its edges.
fn twice_area_by_counting(places: [(Int, Int)], side: Int) -> Int {
  var total = -2
  for cell in 0..side * side {
    (x, y) = (cell / side, cell % side)
    var is_on_edge = false, is_inside = false
    for index, (ax, ay) in places {
      (bx, by) = places[(index + 1) % places.size]
      side_of = (ax - x) * (by - y) - (ay - y) * (bx - x)
      if side_of == 0 and (ax - x) * (bx - x) + (ay - y) * (by - y) <= 0 { is_on_edge = true }
      if (ay > y) != (by > y) and (side_of > 0) == (by > ay) { is_inside = not is_inside }
    }

    total += if is_on_edge { 1 } else if is_inside { 2 } else { 0 }
  }

  total
}

// The claims take the shoelace formula as the meaning of area, so this checks it another way.
test "every outline of five shots on a small grid has the area that counting gives, or none" {
  var with_area = 0
  for choice in 0..9 * 9 * 9 * 9 {
    cells = [1, choice % 9, choice / 9 % 9, choice / 81 % 9, choice / 729]
    places = cells[..].map(cell => (cell / 3, cell % 3))
    if extent_of(places) is :area(area) {
      expect area > 0 and area.units == 500 * twice_area_by_counting(places, 3)
      with_area += 1
    }
  }

  expect with_area > 1000
}
