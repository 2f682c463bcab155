// The level rails: where they meet each leg or side rail, and how long to cut them.
part tenon_proofs

import ./cut { Cut }
import ./design { Design, Length, Percent, Rails }
import ./legs { Corner, Leg }
import ./measure { Degrees, Mm, Point, round_degrees, round_mm }

// A diagonal is named for the front leg that it starts at. The middle rail joins the side rails.
pub table Place  | legs: (Corner, Corner)?     | title: Str {
  front          | (:front_left, :front_right) | "Front rail"
  back           | (:back_left, :back_right)   | "Back rail"
  left           | (:front_left, :back_left)   | "Left rail"
  right          | (:front_right, :back_right) | "Right rail"
  left_diagonal  | (:front_left, :back_right)  | "Diagonal L"
  right_diagonal | (:front_right, :back_left)  | "Diagonal R"
  middle         | none                        | "Middle rail"
}

pub fn Place.is_asked_for(self, chair: Design) -> Bool {
  if self is :middle { chair.rails.middle_at is not none } else { @height(chair) is not none }
}

fn Place.height(self, chair: Design) -> Length? {
  match self {
    :front => chair.rails.front
    :back => chair.rails.back
    :left | :right | :middle => chair.rails.sides
    :left_diagonal => chair.rails.left_diagonal
    :right_diagonal => chair.rails.right_diagonal
  }
}

pub type Piece = leg(Corner) | rail(Place)

pub fn Piece.title(self) -> Str {
  match self {
    :leg(corner) => corner.title
    :rail(place) => place.title
  }
}

// The round piece that one end of a rail goes into. The points are on its centre line.
pub data Host {
  piece: Piece,
  diameter: Length,
  origin: Point,    // where its marks are measured from
  along: Point,     // a unit vector, the way that they're measured
  crossing: Point,  // where the rail's centre line meets it
}

// Where one end of a rail goes into its host. The points are on the rail's centre line.
pub data Mortise {
  host: Host,
  entry: Point,     // at the host's surface
  tip: Point,       // at the end of the tenon
  from_origin: Mm,  // along the host to the entry: a leg's Down, or a side rail's Mark
  angle: Degrees,   // between the rail and the part of the host that's toward its origin
}

pub data Rail {
  place: Place,
  height: Length,
  diameter: Length,
  tenon: Length,
  along: Point,  // a unit vector, from the first end to the second
  ends: [Mortise; 2],
  cut: Cut,
}

// Returns none if the design has no rail there, or it has no room or nothing to join.
pub fn Rail.new(chair: Design, place: Place) -> Rail? {
  claim if not place.is_asked_for(chair) { result is none }
  claim if result is some(rail) {
    rail.place == place
      and rail.height == place.height(chair)
      and rail.cut.length() == rail.cut.clear + entered_tenon(chair, place) * 2
  }

  // This function is too large for the prover to look inside, so it says what it calls.
  claim if place is :middle {
    between_side_rails(chair) returns _ and identical(result, between_side_rails(chair))
  } else {
    between_legs(chair, place) returns _ and identical(result, between_legs(chair, place))
  }

  if place is :middle { between_side_rails(chair) } else { between_legs(chair, place) }
}

spec fn entered_tenon(chair: Design, place: Place) -> Length {
  if place is :middle { chair.rails.middle_tenon } else { chair.rails.tenon }
}

fn between_legs(chair: Design, place: Place) -> Rail? {
  ((from, to), height) = (try place.legs, try place.height(chair))
  hosts = (leg_host(chair, from, height), leg_host(chair, to, height))
  Rail.joining(hosts, place, height, chair.rails.diameter, chair.rails.tenon)
}

fn between_side_rails(chair: Design) -> Rail? {
  at = try chair.rails.middle_at
  (left, right) = (try between_legs(chair, :left), try between_legs(chair, :right))
  hosts = (side_rail_host(left, at), side_rail_host(right, at))
  Rail.joining(hosts, :middle, left.height, chair.rails.middle_diameter, chair.rails.middle_tenon)
}

// A side rail's marks go back from the front end of its blank, which is the tip of a tenon.
fn side_rail_host(side: Rail, at: Percent) -> Host {
  [front, back] = side.ends
  Host {
    piece: :rail(side.place),
    diameter: side.diameter,
    origin: front.tip,
    along: side.along,
    crossing: front.entry + (back.entry - front.entry) * (F64(at) / 100.0),
  }
}

// A leg's marks go down from the seat's underside.
fn leg_host(chair: Design, corner: Corner, height: Length) -> Host {
  leg = Leg.new(chair, corner)
  Host {
    piece: :leg(corner),
    diameter: chair.stock.leg,
    origin: leg.shoulder,
    along: leg.down,
    crossing: leg.centre_at(height),
  }
}

// Returns none if the hosts leave no room between them.
fn Rail.joining(
  hosts: (Host, Host),
  place: Place,
  height: Length,
  diameter: Length,
  tenon: Length,
) -> Rail? {
  (from, to) = hosts
  along = try (to.crossing - from.crossing).normalize()

  // This comes first, as a side rail that runs straight across has no entry to measure.
  if from.reach(along) + to.reach(along) >= (to.crossing - from.crossing).length() { return none }
  ends = [mortise(from, along, tenon), mortise(to, -along, tenon)]
  clear = round_mm((ends[1].entry - ends[0].entry).dot(along))
  cut = try Cut.between(clear, (tenon, tenon))
  Rail { place, height, diameter, tenon, along, ends, cut }
}

// How far a level line in this direction goes from the crossing before it leaves the host. That's
// infinite if it runs along the host.
fn Host.reach(self, direction: Point) -> F64 {
  F64(@diameter) / 2.0 / direction.cross(@along).length()
}

// `outward` is the way that the rail leaves the host.
fn mortise(host: Host, outward: Point, tenon: Length) -> Mortise {
  (sin, cos) = (outward.cross(host.along).length(), -outward.dot(host.along))
  entry = host.crossing + outward * host.reach(outward)
  Mortise {
    host,
    entry,
    tip: entry - outward * F64(tenon),
    from_origin: round_mm((entry - host.origin).dot(host.along)),
    angle: round_degrees(sin.atan2(cos)),
  }
}

// The rails that the design asks for, apart from any that have no room or nothing to join.
pub fn fitted(chair: Design) -> List<Rail> {
  claim every place: Place {
    if Rail.new(chair, place) is some(rail) {
      any listed in result { identical(listed, rail) }
    }
  }

  claim every i in 0..result.size {
    every j in i + 1..result.size { Int(result[i].place) < Int(result[j].place) }
  }

  Place.all.filter_map(place => Rail.new(chair, place))
}

pub fn Rail.goes_into(self, piece: Piece) -> Bool { @ends.any(end => end.host.piece == piece) }
