// A slow model of the chair, for the tests to measure. It knows only what was entered, and shares
// no geometry with the program: it works in the seat's own space, and searches where the program
// has a formula. Keep it that way, or one slip would change both.
//
// The origin is the middle of the seat's top front edge. x is to the right, y is forward along the
// seat, and z is square to it.
import math { pi }
import vectors { Vec2, vec2, vec3 }
import ./design { Design, Length }
import ./edges { Edge }
import ./legs { Corner }
import ./measure { Point }
import ./rails { Piece, Place }

// `direction` is a unit vector.
pub data Line { start: Point, direction: Point }

pub fn Line.at(self, distance: F64) -> Point { @start + @direction * distance }

// The highest that `measure` gets on any of the lines along the surface of a rod round this one. It
// has to have just one peak.
pub fn Line.highest_around(self, diameter: F64, measure: fn(Line) -> F64) -> F64 {
  across = @direction.unit_perpendicular() else panic("a line has a direction")
  other = @direction.cross(across)
  var best = 0.0, highest = -F64.infinity(), step = pi / 2.0
  for _ in 0..20 {
    for turn in [best - step, best, best + step] {
      spoke = (across * turn.cos() + other * turn.sin()) * (diameter / 2.0)
      value = measure(Line { start: @start + spoke, direction: @direction })
      if value > highest { (best, highest) = (turn, value) }
    }

    step /= 2.0
  }

  highest
}

pub fn Line.distance_from(self, point: Point) -> F64 { (point - @start).cross(@direction).length() }

// A unit vector square to the line, this many radians clockwise from `point` as seen from its
// start.
pub fn Line.spoke_clockwise(self, point: Point, turn: F64) -> Point {
  twelve = (point - @at((point - @start).dot(@direction))).normalize_or_zero()

  // Looking down on a clock whose 12 is forward (+y), its 3 is to the right (+x), and -z × y is x.
  three = @direction.cross(twelve)
  twelve * turn.cos() + three * turn.sin()
}

// How far along the line it is until `level` is 0. That has to change evenly along the line.
pub fn Line.distance_until(self, level: fn(Point) -> F64) -> F64 {
  (here, ahead) = (level(@start), level(@at(1000.0)))
  1000.0 * here / (here - ahead)
}

// A leg's centre line, from its hole in the underside toward the floor. It lies in two planes: one
// that's tipped sideways by the splay, and one that's tipped forward by the rake.
pub fn leg(chair: Design, corner: Corner) -> Line {
  entered = if corner is :front_left | :front_right { chair.front } else { chair.back }
  out = if corner is :front_left | :back_left { -1.0 } else { 1.0 }
  (splay, rake) = (out * F64(entered.splay).to_radians(), F64(entered.rake).to_radians())
  in_both = vec3(0.0, rake.cos(), rake.sin()).cross(vec3(splay.cos(), 0.0, splay.sin()))
  Line {
    start: vec3(
      out * F64(entered.from_centre),
      -F64(entered.from_front),
      -F64(chair.seat.thickness),
    ),
    direction: in_both.normalize_or_zero(),
  }
}

// The least wood between a hole and an edge, from a walk round the hole on both faces and halfway
// between them. It's negative if the hole breaks through.
pub fn wall(chair: Design, corner: Corner, edge: Edge) -> F64 {
  (front, back) = (F64(chair.seat.front_width) / 2.0, F64(chair.seat.back_width) / 2.0)
  rear = -F64(chair.seat.depth)

  // These go round with the wood on their left.
  (from, to) = match (edge, corner is :front_left | :back_left) {
    (:front, _) => (vec3(front, 0.0, 0.0), vec3(-front, 0.0, 0.0))
    (:near_side, true) | (:far_side, false) => (vec3(-front, 0.0, 0.0), vec3(-back, rear, 0.0))
    (:back, _) => (vec3(-back, rear, 0.0), vec3(back, rear, 0.0))
    (:near_side, false) | (:far_side, true) => (vec3(back, rear, 0.0), vec3(front, 0.0, 0.0))
  }

  side = (to - from).normalize_or_zero()
  var outside = -F64.infinity()
  for share in [0.0, 0.5, 1.0] {
    depth = share * F64(chair.seat.thickness)
    outside = max(outside, leg(chair, corner).highest_around(F64(chair.stock.hole), line => {
      (line.at(line.distance_until(point => point.z + depth)) - from).cross(side).z
    }))
  }

  -outside
}

pub fn above_floor(chair: Design, point: Point) -> F64 {
  slope = F64(chair.seat.slope).to_radians()
  F64(chair.seat.height) + point.y * slope.sin() + point.z * slope.cos()
}

// The spot on the floor that's below a point.
pub fn on_plan(chair: Design, point: Point) -> Vec2<F64> {
  slope = F64(chair.seat.slope).to_radians()
  vec2(point.x, point.y * slope.cos() - point.z * slope.sin())
}

// The point of a leg's centre line that's this far above the floor.
pub fn centre_at(chair: Design, corner: Corner, height: F64) -> Point {
  axis = leg(chair, corner)
  axis.at(axis.distance_until(point => above_floor(chair, point) - height))
}

// Along a leg's centre line, from the seat's underside to the floor.
pub fn clear(chair: Design, corner: Corner) -> F64 {
  leg(chair, corner).distance_until(point => above_floor(chair, point))
}

// The shortest square-ended blank that fills the hole and stands flat on the floor, without trims.
// Its ends are measured along the centre line, from the seat's underside.
pub data Blank { up: F64, down: F64 }

pub fn bare_leg(chair: Design, corner: Corner) -> Blank {
  axis = leg(chair, corner)
  up = axis.highest_around(F64(chair.stock.hole), line => -line.distance_until(point => point.z))
  down = axis.highest_around(F64(chair.stock.leg), line => {
    line.distance_until(point => above_floor(chair, point))
  })

  Blank { up, down }
}

// The least distance between two segments. It has one trough, so thirds can be ruled out in turn.
pub fn gap(a: (Point, Point), b: (Point, Point)) -> F64 {
  var low = 0.0, high = 1.0
  for _ in 0..60 {
    third = (high - low) / 3.0
    if gap_at(a.0.mix(a.1, low + third), b) < gap_at(a.0.mix(a.1, high - third), b) {
      high -= third
    } else {
      low += third
    }
  }

  gap_at(a.0.mix(a.1, low), b)
}

fn gap_at(point: Point, segment: (Point, Point)) -> F64 {
  (from, to) = segment
  if (point - from).dot(to - from) <= 0.0 { return (point - from).length() }
  if (point - to).dot(from - to) <= 0.0 { return (point - to).length() }
  Line { start: from, direction: (to - from).normalize_or_zero() }.distance_from(point)
}

// The centre line of a leg's hole, for as far as any side of the hole goes.
pub fn in_seat(chair: Design, corner: Corner) -> (Point, Point) {
  (axis, diameter) = (leg(chair, corner), F64(chair.stock.hole))
  (
    axis.at(-axis.highest_around(diameter, line => -line.distance_until(point => point.z))),
    axis.at(axis.highest_around(diameter, line => to_underside(chair, line))),
  )
}

// The same for the rest of the leg.
pub fn below_seat(chair: Design, corner: Corner) -> (Point, Point) {
  (axis, diameter) = (leg(chair, corner), F64(chair.stock.leg))
  (
    axis.at(-axis.highest_around(diameter, line => -to_underside(chair, line))),
    axis.at(
      axis.highest_around(diameter, line => line.distance_until(point => above_floor(chair, point)))
    ),
  )
}

// The centre lines of a leg's tenon and of the rest of it, as it's cut, with both trims. A printed
// length is rounded, so each end can be up to a tenth longer.
pub fn with_trims(chair: Design, corner: Corner) -> ((Point, Point), (Point, Point)) {
  (axis, blank) = (leg(chair, corner), bare_leg(chair, corner))
  (
    (axis.at(-blank.up - F64(chair.stock.top_trim) - 0.1), in_seat(chair, corner).1),
    (below_seat(chair, corner).0, axis.at(blank.down + F64(chair.stock.foot_trim) + 0.1)),
  )
}

fn to_underside(chair: Design, line: Line) -> F64 {
  line.distance_until(point => point.z + F64(chair.seat.thickness))
}

table between_legs(place: Place, chair: Design) -> (Corner, Corner, Length?)? {
  :front          | _ => (:front_left, :front_right, chair.rails.front)
  :back           | _ => (:back_left, :back_right, chair.rails.back)
  :left           | _ => (:front_left, :back_left, chair.rails.sides)
  :right          | _ => (:front_right, :back_right, chair.rails.sides)
  :left_diagonal  | _ => (:front_left, :back_right, chair.rails.left_diagonal)
  :right_diagonal | _ => (:front_right, :back_left, chair.rails.right_diagonal)
  :middle         | _ => none
}

// What a rail goes into. A leg's axis starts at the seat, and a side rail's at its blank's front
// end.
pub data Rod { piece: Piece, axis: Line, diameter: Length }

// `drill` starts at the rod's surface, and points into it.
pub data End { rod: Rod, drill: Line, tip: Point }

pub data Rail {
  place: Place,
  height: Length,
  diameter: Length,
  tenon: Length,
  ends: [End; 2],
  clear: F64,
}

// The rails that were asked for, and have at least a tenth of a millimetre of room, once rounded.
pub fn fitted(chair: Design) -> List<Rail> {
  var found = Place.all.filter_map(place => {
    (first, second, entered) = try between_legs(place, chair)
    (height, diameter, tenon) = (try entered, chair.rails.diameter, chair.rails.tenon)
    (ends, clear) = try span(
      tenon,
      [first, second].map(
        corner => (
          Rod { piece: :leg(corner), axis: leg(chair, corner), diameter: chair.stock.leg },
          centre_at(chair, corner, F64(height)),
        )
      ),
    )

    Rail { place, height, diameter, tenon, ends, clear }
  })

  if middle(chair, found.filter(rail => rail.place is :left | :right)) is some(rail) {
    found.push(rail)
  }

  found
}

fn middle(chair: Design, sides: [Rail]) -> Rail? {
  share = F64(try chair.rails.middle_at) / 100.0
  if sides.size < 2 { return none }
  (diameter, tenon) = (chair.rails.middle_diameter, chair.rails.middle_tenon)
  (ends, clear) = try span(tenon, sides.map(side => {
    axis = Line { start: side.ends[0].tip, direction: side.ends[1].drill.direction }
    rod = Rod { piece: :rail(side.place), axis, diameter: side.diameter }
    (rod, axis.at(F64(side.tenon) + share * side.clear))
  }))

  Rail { place: :middle, height: sides[0].height, diameter, tenon, ends, clear }
}

// The ends and the clear length of a rail that's aimed at a point on each of two rods' centre
// lines.
fn span(tenon: Length, aims: [(Rod, Point)]) -> ([End; 2], F64)? {
  [(first, from), (second, to)] = aims else panic("a rail has two ends")

  // A rail that's still in one rod at the other's centre never comes out.
  if first.axis.distance_from(to) <= F64(first.diameter) / 2.0 { return none }
  along = try (to - from).normalize()
  ends = [
    leave(first, Line { start: from, direction: along }, tenon),
    leave(second, Line { start: to, direction: -along }, tenon),
  ]

  clear = (ends[1].drill.start - ends[0].drill.start).dot(along)
  if clear > 0.05 { (ends, clear) } else { none }
}

// A leg from the seat's underside to the floor, or a rail between its two holes.
pub data ClearPart { piece: Piece, from: Point, to: Point, diameter: Length }

// Each leg, and then each rail from the lowest up.
pub fn clear_parts(chair: Design) -> List<ClearPart> {
  legs = Corner.all.map(corner => ClearPart {
    piece: :leg(corner),
    from: leg(chair, corner).start,
    to: centre_at(chair, corner, 0.0),
    diameter: chair.stock.leg,
  })

  legs + fitted(chair).sorted_by(rail => rail.height).map(rail => ClearPart {
    piece: :rail(rail.place),
    from: rail.ends[0].drill.start,
    to: rail.ends[1].drill.start,
    diameter: rail.diameter,
  })
}

// In the order of their rails.
pub fn drills_in_leg(chair: Design, corner: Corner) -> List<Line> {
  ends = fitted(chair).flat_map(rail => rail.ends.filter(end => end.rod.piece == :leg(corner)))
  ends.map(end => end.drill)
}

// Follows a rail from the rod's centre line until it comes out of the wood.
fn leave(rod: Rod, outward: Line, tenon: Length) -> End {
  radius = F64(rod.diameter) / 2.0
  entry = outward.at(outward.distance_until(point => rod.axis.distance_from(point) - radius))
  drill = Line { start: entry, direction: -outward.direction }
  End { rod, drill, tip: drill.at(F64(tenon)) }
}

// Along a side rail, from where the middle rail enters to the nearer end of the blank. It's
// negative if that's past the end.
pub fn wood_to_end_of_side_rail(chair: Design, end: End) -> F64 {
  side = fitted(chair).first_where(rail => end.rod.piece == :rail(rail.place))
    else panic("it's a side rail")
  [front, back] = side.ends.map(each => (each.tip - end.drill.start).dot(each.drill.direction))
    else panic("it has two ends")
  min(front, back)
}

// The middle rail is meant to share wood with the side rails.
pub fn are_joined(a: Place, b: Place) -> Bool {
  [a, b].has(:middle) and ([a, b].has(:left) or [a, b].has(:right))
}

// Whether the square bars round two rails meet, if each is `margin` larger all round. They're
// level, so their heights have to overlap, and from above one has to hold some of the other's
// outline.
pub fn bars_meet(chair: Design, a: Rail, b: Rail, margin: F64) -> Bool {
  a.height * 2 - a.diameter < b.height * 2 + b.diameter
    and b.height * 2 - b.diameter < a.height * 2 + a.diameter
    and (holds_outline(chair, a, b, margin) or holds_outline(chair, b, a, margin))
}

// Cuts each side of b's outline off at each side of a's, and sees if anything is left.
fn holds_outline(chair: Design, a: Rail, b: Rail, margin: F64) -> Bool {
  (fence, sides) = (outline(chair, a, margin), outline(chair, b, margin))
  for at in 0..4 {
    var first = 0.0, last = 1.0
    for post in 0..4 {
      inward = (fence[(post + 1) % 4] - fence[post]).perpendicular()
      from = (sides[at] - fence[post]).dot(inward)
      to = (sides[(at + 1) % 4] - fence[post]).dot(inward)
      if from < 0.0 and to < 0.0 {
        last = -1.0
      } else if from < 0.0 {
        first = max(first, from / (from - to))
      } else if to < 0.0 {
        last = min(last, from / (from - to))
      }
    }

    if first <= last { return true }
  }

  false
}

// A bar's corners on the floor's plan, anticlockwise.
fn outline(chair: Design, rail: Rail, margin: F64) -> List<Vec2<F64>> {
  radius = F64(rail.diameter) / 2.0 + margin
  tips = rail.ends.map(end => on_plan(chair, end.drill.at(F64(rail.tenon) + margin)))
  left = (tips[1] - tips[0]).normalize_or_zero().perpendicular() * radius
  [tips[0] - left, tips[1] - left, tips[1] + left, tips[0] + left]
}

// The least wood round the corners of a square tenon, which is negative if one has come out. A
// corner that stops short of the rod's middle can only come out at the side.
pub fn wood_round_tenon(rail: Rail, end: End) -> F64 {
  (axis, radius) = (end.rod.axis, F64(rail.diameter) / 2.0)
  sideways = axis.direction.cross(end.drill.direction).normalize_or_zero()
  upward = sideways.cross(end.drill.direction)
  var furthest = radius
  for tipped in [upward, -upward] {
    corner = end.tip + (sideways + tipped) * radius
    distance = axis.distance_from(corner)
    is_leaving = axis.distance_from(corner + end.drill.direction * 0.001) > distance
    if is_leaving { furthest = max(furthest, distance) }
  }

  F64(end.rod.diameter) / 2.0 - furthest
}
