// Parts that can't go together, so that the figures for them mean nothing.
import ./design { Design }
import ./leg_shape { shaft_as_cut, standing_shaft, tenon_as_cut }
import ./legs { Corner, Leg }
import ./middle_rail
import ./rails { Host, Place, Rail }
import ./seat

pub type Misfit =
  | seat_on_floor
  | hole_too_wide
  | legs_collide(Corner, Corner)
  | no_room(Place)
  | no_side_rails
  | rail_on_floor(Place)
  | rail_in_seat(Place)
  | tenon_breaks_out(Place)
  | rail_hits_leg(Place, Corner)

pub fn Misfit.message(self) -> Text {
  match self {
    :seat_on_floor => "The seat reaches the floor"
    :hole_too_wide => "The holes are wider than the legs"
    :legs_collide(a, b) => "{a.title} leg collides with {b.title} leg"
    :no_room(:middle) => "Middle rail has no room between the side rails"
    :no_room(place) => "{place.title} has no room between its legs"
    :no_side_rails => "Middle rail has no side rails to join"
    :rail_on_floor(place) => "{place.title} reaches the floor"
    :rail_in_seat(place) => "{place.title} isn't below the seat"
    :tenon_breaks_out(:middle) => "Middle rail's tenon breaks out of its side rail"
    :tenon_breaks_out(place) => "{place.title}'s tenon breaks out of its leg"
    :rail_hits_leg(place, corner) => "{place.title} collides with {corner.title} leg"
  }
}

pub fn misfits(chair: Design) -> List<Misfit> {
  // A piece that has no length to cut is always flagged.
  claim every corner: Corner {
    if Leg.new(chair, corner).cut is none { result.has(:seat_on_floor) }
  }

  claim every place: Place {
    if place.is_asked_for(chair) and Rail.new(chair, place) is none {
      result.has(why_missing(chair, place))
    }
  }

  claim every place: Place {
    every corner: Corner {
      if Rail.new(chair, place) is some(rail) and hits_leg(chair, rail, corner) {
        result.has(:rail_hits_leg(place, corner))
      }
    }
  }

  var found = List<Misfit>()
  is_seat_down = seat.corners(chair.seat, :underside).any(corner => corner.z <= 0.0)
  if is_seat_down or Corner.all.any(corner => Leg.new(chair, corner).cut is none) {
    found.push(:seat_on_floor)
  }

  if chair.stock.hole > chair.stock.leg { found.push(:hole_too_wide) }
  for at, a in Corner.all {
    for b in Corner.all[at + 1..] {
      if legs_collide(chair, a, b) { found.push(:legs_collide(a, b)) }
    }
  }

  for place in Place.all { found.extend(misfits_at(chair, place)) }
  found
}

fn misfits_at(chair: Design, place: Place) -> List<Misfit> {
  claim if place.is_asked_for(chair) and Rail.new(chair, place) is none {
    result.has(why_missing(chair, place))
  }

  claim every corner: Corner {
    if Rail.new(chair, place) is some(rail) and hits_leg(chair, rail, corner) {
      result.has(:rail_hits_leg(place, corner))
    }
  }

  if not place.is_asked_for(chair) { return [] }
  rail = Rail.new(chair, place) else return [why_missing(chair, place)]
  rail_misfits(chair, rail)
}

// For a rail that's asked for, but can't be laid out.
pub fn why_missing(chair: Design, place: Place) -> Misfit {
  claim result == :no_room(place) or (place is :middle and result is :no_side_rails)

  if place is :middle and not middle_rail.has_side_rails(chair) {
    :no_side_rails
  } else {
    :no_room(place)
  }
}

// leg_shape.stet says why the trims count here, and not against a rail.
fn legs_collide(chair: Design, first: Corner, second: Corner) -> Bool {
  (a, b) = (Leg.new(chair, first), Leg.new(chair, second))
  tenon_as_cut(chair, a).distance(tenon_as_cut(chair, b)) < F64(chair.stock.hole)
    or shaft_as_cut(chair, a).distance(shaft_as_cut(chair, b)) < F64(chair.stock.leg)
}

fn rail_misfits(chair: Design, rail: Rail) -> List<Misfit> {
  claim every corner: Corner {
    if hits_leg(chair, rail, corner) { result.has(:rail_hits_leg(rail.place, corner)) }
  }

  var found = List<Misfit>()
  radius = F64(rail.diameter) / 2.0
  if F64(rail.height) <= radius { found.push(:rail_on_floor(rail.place)) }
  if rail.ends.any(end => seat.headroom(chair.seat, end.tip) < radius) {
    found.push(:rail_in_seat(rail.place))
  }

  // If the middle rail misses its side rails, it's usually in a leg, which is flagged instead.
  legs_hit = Corner.all.filter(corner => hits_leg(chair, rail, corner))
  is_middle_adrift =
    rail.place is :middle and legs_hit.is_empty() and middle_rail.misses_side_rails(chair, rail)
  if is_middle_adrift or rail.ends.any(end => breaks_out(rail, end.host)) {
    found.push(:tenon_breaks_out(rail.place))
  }

  for corner in legs_hit { found.push(:rail_hits_leg(rail.place, corner)) }
  found
}

pub fn hits_leg(chair: Design, rail: Rail, corner: Corner) -> Bool {
  if rail.goes_into(:leg(corner)) { return false }
  gap = rail.outside_legs.distance(standing_shaft(chair, Leg.new(chair, corner)))
  gap < F64(rail.diameter) / 2.0 + F64(chair.stock.leg) / 2.0
}

// Whether the tenon comes out at the back or the sides of its host. As for collisions, it counts as
// a square bar.
fn breaks_out(rail: Rail, host: Host) -> Bool {
  (sin, cos) = (rail.along.cross(host.along).length(), rail.along.dot(host.along).abs())
  (rail_radius, host_radius) = (F64(rail.diameter) / 2.0, F64(host.diameter) / 2.0)
  past_centre = max(F64(rail.tenon) * sin + rail_radius * cos - host_radius, 0.0)
  past_centre.hypot(rail_radius) >= host_radius
}
