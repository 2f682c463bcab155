// Where the seat is. "Seat space" has its origin at the middle of the top front edge, and tilts
// with the seat. "Room space" has its origin on the floor below that.
import vectors { vec3 }
import ./design { Seat }
import ./measure { Point, radians }

// Turns a direction from seat space into room space.
pub fn turn(seat: Seat, direction: Point) -> Point {
  (sin, cos) = (radians(seat.slope).sin(), radians(seat.slope).cos())
  vec3(direction.x, direction.y * cos - direction.z * sin, direction.y * sin + direction.z * cos)
}

// Moves a point from seat space into room space.
pub fn place(seat: Seat, point: Point) -> Point {
  turn(seat, point) + vec3(0.0, 0.0, F64(seat.height))
}

pub type Face = top | underside

// In room space, in order round the face from the front left.
pub fn corners(seat: Seat, face: Face) -> List<Point> {
  (front, back, y) = (F64(seat.front_width) / 2.0, F64(seat.back_width) / 2.0, -F64(seat.depth))
  z = if face is :top { 0.0 } else { -F64(seat.thickness) }
  [vec3(-front, 0.0, z), vec3(front, 0.0, z), vec3(back, y, z), vec3(-back, y, z)].map(
    corner => place(seat, corner)
  )
}

// How far a point in room space is below the plane of the underside.
pub fn headroom(seat: Seat, point: Point) -> F64 {
  (place(seat, vec3(0.0, 0.0, -F64(seat.thickness))) - point).dot(turn(seat, vec3(0.0, 0.0, 1.0)))
}
