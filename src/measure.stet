// Lengths and angles as the maker reads them. They're exact decimals, so printed parts add up to
// printed totals. Geometry is done in floats, and rounded once, here.
import vectors

pub type Mm = Decimal(1)
pub type Degrees = Decimal(1)
pub type Share = Decimal(1)  // in percent

// In millimetres: x is to the sitter's right, y is forward and z is up.
pub type Point = vectors.Vec3<F64>

pub fn round_mm(length: F64) -> Mm {
  Mm.from_float(length, :half_even) else panic("a design's ranges keep every length finite")
}

pub fn round_degrees(radians: F64) -> Degrees {
  Degrees.from_float(radians.to_degrees(), :half_even) else panic("an angle is finite")
}

pub fn radians(angle: Degrees) -> F64 { F64(angle).to_radians() }
