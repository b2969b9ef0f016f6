// The measurements in a job. Lengths are exact millimeters, so that rounding can't decide whether
// two edges touch.

pub type Meters = Decimal(3)
pub type SquareMeters = Decimal(3)
pub type Degrees = Decimal(4)

// No grid or distance is longer than the way around the Earth.
pub type Coordinate = Meters where -40_000_000 <= it <= 40_000_000
pub type Length = Meters where 0 <= it <= 40_000_000
pub type Angle = Degrees where 0 <= it <= 360

// It's negative if the pole is held upside down, as under an arch.
pub type PoleHeight = Meters where -40_000_000 <= it <= 40_000_000

// A place on the site's plan.
pub data Position { east: Coordinate, north: Coordinate }

pub fn float(meters: Meters) -> F64 { F64(meters.units) / 1000.0 }
