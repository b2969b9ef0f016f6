// Turns the instrument's angles and distances into places on the site's grid.
import ./records { Control, Setup, Shot }
import ./units { Coordinate, Degrees, Meters, Position, float }

// `orientation` is the grid bearing, in radians, at which the horizontal circle reads zero.
pub type Instrument { control: Control, height: Meters, orientation: F64 }

// Where the prism at the top of the pole was.
pub data Prism { position: Position, level: Coordinate }

// Returns none if the backsight is at the instrument's own position, and so gives no direction.
pub fn Instrument.set_up(setup: Setup, control: Control, backsight: Position) -> Instrument? {
  if backsight == control.position { return none }
  east = float(backsight.east - control.position.east)
  north = float(backsight.north - control.position.north)
  Instrument {
    control,
    height: setup.height,
    orientation: east.atan2(north) - radians(setup.reading),
  }
}

// Returns none if the shot lands outside the range of coordinates.
pub fn Instrument.locate(self, shot: Shot) -> Prism? {
  bearing = @orientation + radians(shot.horizontal)
  zenith = radians(shot.zenith)
  flat_distance = float(shot.distance) * zenith.sin()
  position = Position {
    east: try moved(@control.position.east, flat_distance * bearing.sin()),
    north: try moved(@control.position.north, flat_distance * bearing.cos()),
  }

  Prism {
    position,
    level: try moved(@control.level + @height, float(shot.distance) * zenith.cos()),
  }
}

fn moved(from: Meters, offset: F64) -> Coordinate? {
  Coordinate.of(from + try Meters.from_float(offset, :half_even))
}

fn radians(degrees: Degrees) -> F64 { (F64(degrees.units) / 10_000.0).to_radians() }
