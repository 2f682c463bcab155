// Where the seat is. "Seat space" has its origin at the middle of the top front edge, and tilts
// with the seat. "Room space" has its origin on the floor below that.
import vectors { vec3 }
import ./design { Seat }
import ./measure { Point, radians }

// Turns a direction from seat space into room space.
pub fn turn(seat: Seat, direction: Point) -> Point {
  (sin, cos) = (radians(seat.slope).sin(), radians(seat.slope).cos())
  vec3(direction.x, direction.y * cos - direction.z * sin, direction.y * sin + direction.z * cos)
}

// Moves a point from seat space into room space.
pub fn place(seat: Seat, point: Point) -> Point {
  turn(seat, point) + vec3(0.0, 0.0, F64(seat.height))
}
