// The level rails: where they meet their hosts, and how long to cut them. All but one run from leg
// to leg, and middle_rail.stet says how that one differs.
part tenon_proofs

import ./cut { Cut }
import ./design { Design, Length, Percent, Rails }
import ./legs { Corner, Leg }
import ./measure { Degrees, Mm, Point, round_degrees, round_mm }
import ./middle_rail
import ./segment { Segment }

// A diagonal is named for the front leg that it starts at.
pub table Place  | title: Str {
  front          | "Front rail"
  back           | "Back rail"
  left           | "Left rail"
  right          | "Right rail"
  left_diagonal  | "Diagonal L"
  right_diagonal | "Diagonal R"
  middle         | "Middle rail"
}

// Where she wants a rail.
type Request = between_legs(Corner, Corner, height: Length) | between_side_rails(at: Percent)

// Returns none if the rail is left out.
fn Place.request(self, entered: Rails) -> Request? {
  match self {
    :front => :between_legs(:front_left, :front_right, try entered.front)
    :back => :between_legs(:back_left, :back_right, try entered.back)
    :left => :between_legs(:front_left, :back_left, try entered.sides)
    :right => :between_legs(:front_right, :back_right, try entered.sides)
    :left_diagonal => :between_legs(:front_left, :back_right, try entered.left_diagonal)
    :right_diagonal => :between_legs(:front_right, :back_left, try entered.right_diagonal)
    :middle => :between_side_rails(try entered.middle_at)
  }
}

pub fn Place.is_asked_for(self, chair: Design) -> Bool { @request(chair.rails) is not none }

pub type Piece = leg(Corner) | rail(Place)

pub fn Piece.title(self) -> Str {
  match self {
    :leg(corner) => corner.title
    :rail(place) => place.title
  }
}

// The round piece that one end of a rail goes into. The points are on its centre line.
pub data Host {
  piece: Piece,
  diameter: Length,
  origin: Point,    // where its marks are measured from
  along: Point,     // a unit vector, the way that they're measured
  crossing: Point,  // where the rail's centre line meets it
}

// Where one end of a rail goes into its host. The points are on the rail's centre line.
pub data Mortise {
  host: Host,
  entry: Point,     // at the host's surface
  tip: Point,       // at the end of the tenon
  from_origin: Mm,  // along the host to the entry: a leg's Down, or a side rail's Mark
  angle: Degrees,   // between the rail and the part of the host that's toward its origin
}

pub data Rail {
  place: Place,
  height: Length,
  diameter: Length,
  tenon: Length,
  along: Point,  // a unit vector, from the first end to the second
  ends: [Mortise; 2],
  outside_legs: Segment,  // the part of its centre line that isn't inside a leg of its own
  cut: Cut,
}

// Returns none if the design has no rail there, or it has no room or nothing to join.
pub fn Rail.new(chair: Design, place: Place) -> Rail? {
  claim if not place.is_asked_for(chair) { result is none }
  claim if result is some(rail) {
    rail.place == place
      and rail.height == entered_height(chair, place)
      and rail.cut.length() == rail.cut.clear + entered_tenon(chair, place) * 2
  }

  // This function is too large for the prover to look inside, so it says what it calls.
  claim if place.request(chair.rails) is some(:between_side_rails(at)) {
    middle_rail.lay_out(chair, at) returns _ and identical(result, middle_rail.lay_out(chair, at))
  } else {
    between_legs(chair, place) returns _ and identical(result, between_legs(chair, place))
  }

  match try place.request(chair.rails) {
    :between_legs(_, _, _) => between_legs(chair, place)
    :between_side_rails(at) => middle_rail.lay_out(chair, at)
  }
}

spec fn entered_height(chair: Design, place: Place) -> Length? {
  if place.request(chair.rails) is some(:between_legs(_, _, height)) {
    height
  } else {
    chair.rails.sides
  }
}

spec fn entered_tenon(chair: Design, place: Place) -> Length {
  if place is :middle { chair.rails.middle_tenon } else { chair.rails.tenon }
}

// Returns none unless a rail between legs is asked for there, and has room.
pub fn between_legs(chair: Design, place: Place) -> Rail? {
  some(:between_legs(from, to, height)) = place.request(chair.rails) else return none
  hosts = (leg_host(chair, from, height), leg_host(chair, to, height))
  Rail.joining(hosts, place, height, chair.rails.diameter, chair.rails.tenon)
}

// A leg's marks go down from the seat's underside.
fn leg_host(chair: Design, corner: Corner, height: Length) -> Host {
  leg = Leg.new(chair, corner)
  Host {
    piece: :leg(corner),
    diameter: chair.stock.leg,
    origin: leg.shoulder,
    along: leg.down,
    crossing: leg.centre_at(height),
  }
}

// Returns none if the hosts leave no room between them.
pub fn Rail.joining(
  hosts: (Host, Host),
  place: Place,
  height: Length,
  diameter: Length,
  tenon: Length,
) -> Rail? {
  (from, to) = hosts
  along = try (to.crossing - from.crossing).normalize()

  // This comes first, as a side rail that runs straight across has no entry to measure.
  if from.reach(along) + to.reach(along) >= (to.crossing - from.crossing).length() { return none }
  ends = [mortise(from, along, tenon), mortise(to, -along, tenon)]
  clear = round_mm((ends[1].entry - ends[0].entry).dot(along))
  cut = try Cut.between(clear, (tenon, tenon))
  outside_legs = Segment { from: ends[0].entry, to: ends[1].entry }
  Rail { place, height, diameter, tenon, along, ends, outside_legs, cut }
}

// How far a level line in this direction goes from the crossing before it leaves the host. That's
// infinite if it runs along the host.
fn Host.reach(self, direction: Point) -> F64 {
  F64(@diameter) / 2.0 / direction.cross(@along).length()
}

// `outward` is the way that the rail leaves the host.
fn mortise(host: Host, outward: Point, tenon: Length) -> Mortise {
  (sin, cos) = (outward.cross(host.along).length(), -outward.dot(host.along))
  entry = host.crossing + outward * host.reach(outward)
  Mortise {
    host,
    entry,
    tip: entry - outward * F64(tenon),
    from_origin: round_mm((entry - host.origin).dot(host.along)),
    angle: round_degrees(sin.atan2(cos)),
  }
}

// The rails that the design asks for, apart from any that have no room or nothing to join.
pub fn fitted(chair: Design) -> List<Rail> {
  claim every place: Place {
    if Rail.new(chair, place) is some(rail) {
      any listed in result { identical(listed, rail) }
    }
  }

  claim every listed in result { identical(Rail.new(chair, listed.place), some(listed)) }
  claim every i in 0..result.size {
    every j in i + 1..result.size { Int(result[i].place) < Int(result[j].place) }
  }

  Place.all.filter_map(place => Rail.new(chair, place))
}

pub fn Rail.goes_into(self, piece: Piece) -> Bool { @ends.any(end => end.host.piece == piece) }
