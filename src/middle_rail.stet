// The middle rail of an H. It differs from a rail between legs in just these ways:
// - It has its own size and tenon, and is placed by a percentage, at the side rails' height.
// - It goes into the side rails, so it can't be laid out without them, and it can miss their ends.
// - Its tenons aren't inside legs of their own, so they can run into a leg too.
import ./design { Design, Percent }
import ./rails { Host, Mortise, Rail }
import ./segment { Segment }

// Returns none if it has no room or nothing to join.
pub fn lay_out(chair: Design, at: Percent) -> Rail? {
  (left, right) = try side_rails(chair)
  hosts = (side_rail_host(left, at), side_rail_host(right, at))
  (diameter, tenon) = (chair.rails.middle_diameter, chair.rails.middle_tenon)
  rail = try Rail.joining(hosts, :middle, left.height, diameter, tenon)
  Rail { ..rail, outside_legs: Segment { from: rail.ends[0].tip, to: rail.ends[1].tip } }
}

pub fn has_side_rails(chair: Design) -> Bool { side_rails(chair) is not none }

fn side_rails(chair: Design) -> (Rail, Rail)? {
  (try rails.between_legs(chair, :left), try rails.between_legs(chair, :right))
}

// A side rail's marks go back from the front end of its blank, which is the tip of a tenon.
fn side_rail_host(side: Rail, at: Percent) -> Host {
  [front, back] = side.ends
  Host {
    piece: :rail(side.place),
    diameter: side.diameter,
    origin: front.tip,
    along: side.along,
    crossing: front.entry + (back.entry - front.entry) * (F64(at) / 100.0),
  }
}

// If the side rails run nearly straight across, it can pass their ends without meeting them.
pub fn misses_side_rails(chair: Design, middle: Rail) -> Bool {
  (left, right) = side_rails(chair) else panic("the middle rail was laid out from them")
  is_off_blank(middle.ends[0], left) or is_off_blank(middle.ends[1], right)
}

fn is_off_blank(end: Mortise, side: Rail) -> Bool { not 0 <= end.from_origin <= side.cut.length() }
