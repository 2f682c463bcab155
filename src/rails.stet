// The level rails between legs: where they meet each leg, and how long to cut them.
import vectors { Vec2 }
import ./cut { Cut }
import ./design { Design, Length, Rails }
import ./legs { Corner, Leg }
import ./measure { Degrees, Mm, Point, round_degrees, round_mm }

// A diagonal is named for the front leg that it starts at.
pub table Place  | from: Corner | to: Corner   | title: Str {
  front          | :front_left  | :front_right | "Front rail"
  back           | :back_left   | :back_right  | "Back rail"
  left           | :front_left  | :back_left   | "Left rail"
  right          | :front_right | :back_right  | "Right rail"
  left_diagonal  | :front_left  | :back_right  | "Diagonal L"
  right_diagonal | :front_right | :back_left   | "Diagonal R"
}

// Returns none if the design has no rail there.
pub fn Place.height(self, chair: Design) -> Length? {
  match self {
    :front => chair.rails.front
    :back => chair.rails.back
    :left | :right => chair.rails.sides
    :left_diagonal => chair.rails.left_diagonal
    :right_diagonal => chair.rails.right_diagonal
  }
}

// The round piece that one end of a rail goes into. The points are on its centre line.
pub data Host {
  corner: Corner,
  diameter: Length,
  origin: Point,    // where its marks are measured from
  along: Point,     // a unit vector, the way that they're measured
  crossing: Point,  // where the rail's centre line meets it
}

// Where one end of a rail goes into its host. The points are on the rail's centre line.
pub data Mortise {
  host: Host,
  entry: Point,    // at the host's surface
  tip: Point,      // at the end of the tenon
  mark: Mm,        // along the host, from its origin to the entry
  angle: Degrees,  // between the rail and the part of the host that's toward its origin
}

pub data Rail {
  place: Place,
  height: Length,
  diameter: Length,
  tenon: Length,
  along: Point,  // a unit vector, from the first end to the second
  ends: [Mortise; 2],
  cut: Cut,
}

// Returns none if the legs leave no room for a rail at this height.
pub fn Rail.between_legs(chair: Design, place: Place, height: Length) -> Rail? {
  claim if result is some(rail) {
    rail.place == place
      and rail.height == height
      and rail.cut.length() == rail.cut.clear + chair.rails.tenon * 2
  }

  hosts = (leg_host(chair, place.from, height), leg_host(chair, place.to, height))
  Rail.joining(hosts, place, height, chair.rails.diameter, chair.rails.tenon)
}

// A leg's marks go down from the seat's underside.
fn leg_host(chair: Design, corner: Corner, height: Length) -> Host {
  leg = Leg.new(chair, corner)
  Host {
    corner,
    diameter: chair.stock.leg,
    origin: leg.shoulder,
    along: leg.down,
    crossing: leg.centre_at(height),
  }
}

// Returns none if the hosts leave no room between them.
fn Rail.joining(
  hosts: (Host, Host),
  place: Place,
  height: Length,
  diameter: Length,
  tenon: Length,
) -> Rail? {
  (from, to) = hosts
  along = try (to.crossing - from.crossing).normalize()
  ends = [mortise(from, along, tenon), mortise(to, -along, tenon)]
  clear = round_mm((ends[1].entry - ends[0].entry).dot(along))
  cut = try Cut.between(clear, (tenon, tenon))
  Rail { place, height, diameter, tenon, along, ends, cut }
}

// The tenons aren't also hidden in the clear length.
pub proof fn clear_ignores_tenons(chair: Design, place: Place, height: Length, tenon: Length) {
  spec other = Design { ..chair, rails: Rails { ..chair.rails, tenon } }
  claim if Rail.between_legs(chair, place, height) returns a {
    if Rail.between_legs(other, place, height) returns b { a?.cut.clear == b?.cut.clear }
  }
}

// `outward` is the way that the rail leaves the host.
fn mortise(host: Host, outward: Point, tenon: Length) -> Mortise {
  // No leg is level, so the sine is never 0.
  (sin, cos) = (outward.cross(host.along).length(), -outward.dot(host.along))
  entry = host.crossing + outward * (F64(host.diameter) / 2.0 / sin)
  Mortise {
    host,
    entry,
    tip: entry - outward * F64(tenon),
    mark: round_mm((entry - host.origin).dot(host.along)),
    angle: round_degrees(sin.atan2(cos)),
  }
}

// The rails that the design asks for, apart from any that have no room.
pub fn fitted(chair: Design) -> List<Rail> {
  claim every place: Place {
    if place.height(chair) is some(height)
        and Rail.between_legs(chair, place, height) is some(rail) {
      any listed in result { identical(listed, rail) }
    }
  }

  claim every i in 0..result.size {
    every j in i + 1..result.size { Int(result[i].place) < Int(result[j].place) }
  }

  Place.all.filter_map(place => Rail.between_legs(chair, place, try place.height(chair)))
}

// Each rail counts as a square bar around its round one, from tip to tip. So no collision is
// missed, and a near miss is only caught if it's within the bars' corners.
pub fn collide(a: Rail, b: Rail) -> Bool {
  claim if max(a.height - b.height, b.height - a.height) * 2 >= a.diameter + b.diameter {
    not result
  }

  (a.height - b.height).abs() * 2 < a.diameter + b.diameter and overlap_from_above(a, b)
}

// Two rectangles are apart only if there's a gap along one of their sides' directions.
fn overlap_from_above(a: Rail, b: Rail) -> Bool {
  (along_a, along_b) = (a.along.xy(), b.along.xy())
  [along_a, along_a.perpendicular(), along_b, along_b.perpendicular()].all(axis => {
    ((low_a, high_a), (low_b, high_b)) = (a.extent(axis), b.extent(axis))
    low_a <= high_b and low_b <= high_a
  })
}

fn Rail.extent(self, axis: Vec2<F64>) -> (F64, F64) {
  (first, second) = (@ends[0].tip.xy().dot(axis), @ends[1].tip.xy().dot(axis))
  width = F64(@diameter) / 2.0 * @along.xy().cross(axis).abs()
  (min(first, second) - width, max(first, second) + width)
}
