// Whether the feet reach past the middle half of the seat. Weight and a backrest don't count.
import vectors { vec3 }
import ./design { Design }
import ./legs { Corner, Footprint, Leg }
import ./measure { Point }
import ./seat

// In the order that they're flagged.
pub type Direction = forward | backward | sideways

const least_reach = 0.05

// So that a foot which reaches exactly far enough passes. In floats, 100.05 - 100 is under 0.05.
const float_error = 1e-9

pub fn may_tip(chair: Design, direction: Direction) -> Bool {
  claim every corner: Corner {
    if Leg.new(chair, corner).cut is none { not result }
  }

  if Corner.all.any(corner => Leg.new(chair, corner).cut is none) { return false }
  match direction {
    :forward => not is_ahead(Leg.new(chair, :front_right).foot, on_centre_line(chair, 0.25))
    :backward => not is_ahead(on_centre_line(chair, 0.75), Leg.new(chair, :back_right).foot)
    :sideways => {
      feet = Footprint.new(chair)
      (feet.front_width + feet.back_width) * 2 <= chair.seat.front_width + chair.seat.back_width
    }
  }
}

// On the seat's top, this share of its depth from the front edge.
fn on_centre_line(chair: Design, share: F64) -> Point {
  seat.place(chair.seat, vec3(0.0, -share * F64(chair.seat.depth), 0.0))
}

fn is_ahead(point: Point, other: Point) -> Bool { point.y - other.y >= least_reach - float_error }
