import ./design { Lean, LegPair, Slope }
import ./samples { is_near, square_stool }

test "a square leg is as long as the seat is high, plus each trim once" {
  cut = Leg.new(square_stool, :back_left).cut else panic("it stands")
  expect cut == Cut { clear: 400, joints: (40 + 5, 10) }
  expect cut.length() == 440 + 5 + 10
  expect Footprint.new(square_stool)
    == Footprint { front_width: 400, back_width: 400, depth: 300, diagonal: 500 }
}

test "a leg at 45° reaches both faces with its long side" {
  var chair = square_stool
  chair.front.splay = 45

  // 400 √2, then 40 √2 + 12 + 5, and 20 + 10.
  expect Leg.new(chair, :front_left).cut == Cut { clear: 565.7, joints: (73.6, 30) }
  expect Footprint.new(chair).front_width == 1200
}

test "sloping the seat shortens the back legs most, and leaves the drilling alone" {
  var chair = square_stool
  chair.seat.slope = 10

  // (440 - from_front × sin 10°) / cos 10° - 40
  expect Leg.new(chair, :front_right).cut?.clear == 398
  expect Leg.new(chair, :back_right).cut?.clear == 345.1
  expect Leg.new(chair, :back_right).drilling.tilt == 0
}

test "a hole that's on the floor has no leg to cut" {
  var chair = square_stool
  chair.seat.height = 40
  expect Leg.new(chair, :front_left).cut is none
}

// Builds a leg as the maker would, from the printed figures alone, and returns its foot in seat
// space.
fn built_foot(chair: Design, corner: Corner) -> Point {
  (leg, entered) = (Leg.new(chair, corner), chair.pair(corner.pair))
  (sight, tilt) = (radians(leg.drilling.sight else 0), radians(leg.drilling.tilt))
  across = if corner.side is :left { -entered.from_centre } else { entered.from_centre }
  hole = vec3(F64(across), -F64(entered.from_front), -F64(chair.seat.thickness))
  clear = F64(leg.cut?.clear else panic("it stands"))
  hole + vec3(tilt.sin() * sight.sin(), tilt.sin() * sight.cos(), -tilt.cos()) * clear
}

type UsualLean = Lean where -30 <= it <= 30
type UsualSlope = Slope where -12 <= it <= 12

test "a chair built from the figures stands at its height and slope, on its footprint" (
  leans: [UsualLean; 4],
  slope: UsualSlope,
) {
  var chair = design.side_chair
  chair.seat.slope = slope
  chair.front = LegPair { ..chair.front, splay: leans[0], rake: leans[1] }
  chair.back = LegPair { ..chair.back, splay: leans[2], rake: leans[3] }
  feet = Corner.all.map(corner => built_foot(chair, corner))

  // Seen from the seat, the floor is this plane. Angles are printed to 0.1°, which leaves each foot
  // within 0.7 mm.
  up = vec3(0.0, radians(slope).sin(), radians(slope).cos())
  for foot in feet { expect is_near(foot.dot(up), -450.0, 0.7) }

  footprint = Footprint.new(chair)
  expect is_near((feet[0] - feet[1]).length(), F64(footprint.front_width), 1.4)
  expect is_near((feet[2] - feet[3]).length(), F64(footprint.back_width), 1.4)
  expect is_near((feet[0] - feet[3]).length(), F64(footprint.diagonal), 1.4)
}

test "any design's feet are on the floor" (chair: Design, corner: Corner) {
  expect is_near(Leg.new(chair, corner).foot.z, 0.0, 1e-6)
}
