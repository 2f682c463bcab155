// The level rails between legs: where they meet each leg, and how long to cut them.
import vectors { Vec2 }
import ./cut { Cut }
import ./design { Design, Length, Rails }
import ./legs { Corner, Leg }
import ./measure { Degrees, Mm, Point, round_degrees, round_mm }

// A diagonal is named for the front leg that it starts at.
pub table Place  | from: Corner | to: Corner   | title: Str {
  front          | :front_left  | :front_right | "Front rail"
  back           | :back_left   | :back_right  | "Back rail"
  left           | :front_left  | :back_left   | "Left rail"
  right          | :front_right | :back_right  | "Right rail"
  left_diagonal  | :front_left  | :back_right  | "Diagonal L"
  right_diagonal | :front_right | :back_left   | "Diagonal R"
}

// Returns none if the design has no rail there.
pub fn Place.height(self, chair: Design) -> Length? {
  match self {
    :front => chair.rails.front
    :back => chair.rails.back
    :left | :right => chair.rails.sides
    :left_diagonal => chair.rails.left_diagonal
    :right_diagonal => chair.rails.right_diagonal
  }
}

// Where one end of a rail goes into a leg. The points are on the rail's centre line.
pub data Mortise {
  corner: Corner,
  entry: Point,    // at the leg's surface
  tip: Point,      // at the end of the tenon
  mark: Mm,        // down the leg, from the seat's underside to the entry
  angle: Degrees,  // between the rail and the part of the leg above it
}

pub data Rail {
  place: Place,
  height: Length,
  along: Point,  // a unit vector, from the first end to the second
  ends: [Mortise; 2],
  cut: Cut,
}

// Returns none if the legs leave no room for a rail at this height.
pub fn Rail.between_legs(chair: Design, place: Place, height: Length) -> Rail? {
  claim if result is some(rail) {
    rail.place == place
      and rail.height == height
      and rail.cut.length() == rail.cut.clear + chair.rails.tenon * 2
  }

  (from, to) = (Leg.new(chair, place.from), Leg.new(chair, place.to))
  along = try (to.centre_at(height) - from.centre_at(height)).normalize()
  ends = [mortise(chair, place.from, height, along), mortise(chair, place.to, height, -along)]
  clear = round_mm((ends[1].entry - ends[0].entry).dot(along))
  cut = try Cut.between(clear, (chair.rails.tenon, chair.rails.tenon))
  Rail { place, height, along, ends, cut }
}

// The tenons aren't also hidden in the clear length.
pub proof fn clear_ignores_tenons(chair: Design, place: Place, height: Length, tenon: Length) {
  spec other = Design { ..chair, rails: Rails { ..chair.rails, tenon } }
  claim if Rail.between_legs(chair, place, height) returns a {
    if Rail.between_legs(other, place, height) returns b { a?.cut.clear == b?.cut.clear }
  }
}

// `outward` is the way that the rail leaves the leg.
fn mortise(chair: Design, corner: Corner, height: Length, outward: Point) -> Mortise {
  leg = Leg.new(chair, corner)

  // No leg is level, so the sine is never 0.
  (sin, cos) = (outward.cross(leg.down).length(), -outward.dot(leg.down))
  entry = leg.centre_at(height) + outward * (F64(chair.stock.leg) / 2.0 / sin)
  Mortise {
    corner,
    entry,
    tip: entry - outward * F64(chair.rails.tenon),
    mark: round_mm((entry - leg.shoulder).dot(leg.down)),
    angle: round_degrees(sin.atan2(cos)),
  }
}

// The rails that the design asks for, apart from any that have no room.
pub fn fitted(chair: Design) -> List<Rail> {
  claim every place: Place {
    if place.height(chair) is some(height)
        and Rail.between_legs(chair, place, height) is some(rail) {
      any listed in result { identical(listed, rail) }
    }
  }

  claim every i in 0..result.size {
    every j in i + 1..result.size { Int(result[i].place) < Int(result[j].place) }
  }

  Place.all.filter_map(place => Rail.between_legs(chair, place, try place.height(chair)))
}

// Each rail counts as a square bar around its round one, from tip to tip. So no collision is
// missed, and a near miss is only caught if it's within the bars' corners.
pub fn collide(a: Rail, b: Rail, diameter: Length) -> Bool {
  claim if a.height - b.height >= diameter or b.height - a.height >= diameter { not result }

  (a.height - b.height).abs() < diameter and overlap_from_above(a, b, F64(diameter) / 2.0)
}

// Two rectangles are apart only if there's a gap along one of their sides' directions.
fn overlap_from_above(a: Rail, b: Rail, radius: F64) -> Bool {
  (along_a, along_b) = (a.along.xy(), b.along.xy())
  [along_a, along_a.perpendicular(), along_b, along_b.perpendicular()].all(axis => {
    ((low_a, high_a), (low_b, high_b)) = (a.extent(axis, radius), b.extent(axis, radius))
    low_a <= high_b and low_b <= high_a
  })
}

fn Rail.extent(self, axis: Vec2<F64>, radius: F64) -> (F64, F64) {
  (first, second) = (@ends[0].tip.xy().dot(axis), @ends[1].tip.xy().dot(axis))
  width = radius * @along.xy().cross(axis).abs()
  (min(first, second) - width, max(first, second) + width)
}
