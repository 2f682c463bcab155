// Where each leg stands, and how long to cut it.
import vectors { vec3 }
import ./cut { Cut }
import ./design { Design, Length, Pair, Stock }
import ./drilling { Drilling }
import ./measure { Degrees, Mm, Point, radians, round_mm }
import ./seat

// As the sitter sees it.
pub type Side = left | right

pub table Corner | pair: Pair | side: Side | title: Str {
  front_left     | :front     | :left      | "Front L"
  front_right    | :front     | :right     | "Front R"
  back_left      | :back      | :left      | "Back L"
  back_right     | :back      | :right     | "Back R"
}

// The points are on the leg's centre line, in room space.
pub data Leg {
  top: Point,       // at the seat's top face
  shoulder: Point,  // at the seat's underside
  foot: Point,      // at the floor
  down: Point,      // a unit vector along the leg
  drilling: Drilling,
  // From shoulder to foot, with the top allowance first. It's none if the hole is on the floor.
  cut: Cut?,
}

pub fn Leg.new(chair: Design, corner: Corner) -> Leg {
  right = right_leg(chair, corner.pair)
  if corner.side is :left { right.mirrored() } else { right }
}

pub proof fn mirrored_legs_match(chair: Design, left: Corner, right: Corner) {
  require left.pair == right.pair, left.side is :left, right.side is :right

  claim if Leg.new(chair, left) returns a {
    if Leg.new(chair, right) returns b {
      a.cut == b.cut
        and a.drilling.tilt == b.drilling.tilt
        and a.drilling.crossing == b.drilling.crossing
        and are_opposite(a.drilling.sight, b.drilling.sight)
    }
  }
}

spec fn are_opposite(a: Degrees?, b: Degrees?) -> Bool {
  if a is some(angle) { b is some(other) and angle + other == 0 } else { b is none }
}

// Compared with the same leg untrimmed, each trim lengthens its own end by exactly itself.
pub proof fn trims_count_once(chair: Design, corner: Corner) {
  spec untrimmed = Design { ..chair, stock: Stock { ..chair.stock, top_trim: 0, foot_trim: 0 } }
  claim if Leg.new(chair, corner) returns leg {
    if Leg.new(untrimmed, corner) returns bare {
      is_longer_by(leg.cut, bare.cut, chair.stock.top_trim, chair.stock.foot_trim)
    }
  }
}

spec fn is_longer_by(longer: Cut?, shorter: Cut?, top: Mm, foot: Mm) -> Bool {
  match (longer, shorter) {
    (some(a), some(b)) => {
      a.clear == b.clear and a.joints.0 == b.joints.0 + top and a.joints.1 == b.joints.1 + foot
    }
    (none, none) => true
    else => false
  }
}

fn right_leg(chair: Design, pair: Pair) -> Leg {
  entered = chair.pair(pair)
  thickness = F64(chair.seat.thickness)
  hole = vec3(F64(entered.from_centre), -F64(entered.from_front), -thickness)

  // How far the leg moves for each millimetre that it drops in seat space.
  step = vec3(radians(entered.splay).tan(), radians(entered.rake).tan(), -1.0)
  shoulder = seat.place(chair.seat, hole)
  down = seat.turn(chair.seat, step / step.length())
  clear = shoulder.z / -down.z

  // The blank's ends are square, so each has to pass its slanted face by the long side's share.
  through_seat = thickness * step.length() + long_side(chair.stock.hole, step, up)
  foot_slant = long_side(chair.stock.leg, down, up)
  Leg {
    top: seat.place(chair.seat, hole - step * thickness),
    shoulder,
    foot: shoulder + down * clear,
    down,
    drilling: Drilling.new(entered),
    cut: Cut.between(
      round_mm(clear),
      (round_mm(through_seat) + chair.stock.top_trim, round_mm(foot_slant) + chair.stock.foot_trim),
    ),
  }
}

// Square to the floor in room space, and to the seat in seat space.
pub const up = Point { x: 0.0, y: 0.0, z: 1.0 }

// Where a leg meets a face at a slant, one side goes this much further along the leg than its
// centre line does. `down` is along the leg, and `normal` is a unit vector that points up from the
// face.
pub fn long_side(diameter: Length, down: Point, normal: Point) -> F64 {
  F64(diameter) / 2.0 * down.cross(normal).length() / -down.dot(normal)
}

// The point of the centre line that's this high, even if the leg doesn't reach it.
pub fn Leg.centre_at(self, height: Mm) -> Point {
  Point.of(@foot.xy() + @down.xy() * (F64(height) / @down.z), F64(height))
}

fn Leg.mirrored(self) -> Leg {
  Leg {
    top: mirror(@top),
    shoulder: mirror(@shoulder),
    foot: mirror(@foot),
    down: mirror(@down),
    drilling: @drilling.mirrored(),
    cut: @cut,
  }
}

fn mirror(point: Point) -> Point { vec3(-point.x, point.y, point.z) }

// Between the centres of the feet.
pub data Footprint { front_width: Mm, back_width: Mm, depth: Mm, diagonal: Mm }

pub fn Footprint.new(chair: Design) -> Footprint {
  (front, back) = (right_leg(chair, :front).foot, right_leg(chair, :back).foot)
  Footprint {
    front_width: round_mm(2.0 * front.x.abs()),
    back_width: round_mm(2.0 * back.x.abs()),
    depth: round_mm((front.y - back.y).abs()),
    diagonal: round_mm((front - mirror(back)).length()),
  }
}
