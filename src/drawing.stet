// The top and side views as lines in millimetres, for the screen and the bench sheet to draw.
import math { tau }
import vectors { Vec2, vec2, vec3 }
import ./design { Design, Length, Pair }
import ./flags { Flag }
import ./legs { Corner, Leg }
import ./measure { Point, radians }
import ./rails { Place }
import ./seat

pub type Spot = Vec2<F64>
pub type Part = leg | rail | middle_rail | seat | hole | sight_line | floor

// A line through some spots. Legs and rails are centre lines, and have a width.
pub data Stroke {
  part: Part,
  spots: List<Spot>,
  width: F64 = 0.0,
  is_end_on: Bool = false,  // it points at the viewer, so it looks like a disc
  is_flagged: Bool = false,
}

// Later strokes cover earlier ones.
pub data Drawing { title: Text, strokes: List<Stroke> }

// The seat is drawn by its underside, where the holes are marked. On a slope, its top is elsewhere.
pub fn top_view(chair: Design, raised: [Flag]) -> Drawing {
  var strokes = undercarriage(chair, raised, point => point.xy())
  strokes.push(Stroke {
    part: :seat,
    spots: closed(seat.corners(chair.seat, :underside).map(corner => corner.xy())),
  })

  for corner in Corner.all {
    leg = Leg.new(chair, corner)
    if sight_line(chair, leg) is some(spots) { strokes.push(Stroke { part: :sight_line, spots }) }
    strokes.push(Stroke {
      part: :hole,
      spots: hole_mark(chair, leg),
      is_flagged: breaks_edge(raised, corner.pair),
    })
  }

  Drawing { title: "Top (front ↑)", strokes }
}

pub fn side_view(chair: Design, raised: [Flag]) -> Drawing {
  var strokes = undercarriage(chair, raised, from_side)
  (top, underside) = (seat.corners(chair.seat, :top), seat.corners(chair.seat, :underside))
  strokes.push(Stroke {
    part: :seat,
    spots: closed([top[1], top[2], underside[2], underside[1]].map(from_side)),
  })

  for corner in Corner.all.filter(corner => corner.side is :right) {
    leg = Leg.new(chair, corner)
    strokes.push(Stroke {
      part: :hole,
      spots: [from_side(leg.shoulder), from_side(leg.top)],
      width: F64(chair.stock.hole),
      is_flagged: breaks_edge(raised, corner.pair),
    })
  }

  (low, high) = bounds(strokes)
  strokes.push(Stroke { part: :floor, spots: [vec2(low.x, 0.0), vec2(high.x, 0.0)] })
  Drawing { title: "Side (front →)", strokes }
}

fn from_side(point: Point) -> Spot { vec2(point.y, point.z) }

fn undercarriage(chair: Design, raised: [Flag], project: fn(Point) -> Spot) -> List<Stroke> {
  legs = Corner.all
    .map(corner => Leg.new(chair, corner))
    .map(leg => rod(:leg, [leg.shoulder, leg.foot], chair.stock.leg, project))

  legs + rails.fitted(chair).sorted_by(rail => rail.height).map(rail => {
    part: Part = if rail.place is :middle { :middle_rail } else { :rail }
    Stroke {
      ..rod(part, [rail.ends[0].entry, rail.ends[1].entry], rail.diameter, project),
      is_flagged: collides(raised, rail.place),
    }
  })
}

// It's end on if its ends look close together, for both its length and its thickness.
fn rod(part: Part, ends: [Point; 2], diameter: Length, project: fn(Point) -> Spot) -> Stroke {
  (from, to, width) = (project(ends[0]), project(ends[1]), F64(diameter))
  is_end_on = (to - from).length() < min((ends[1] - ends[0]).length(), width) / 10.0
  Stroke { part, spots: [from, to], width, is_end_on }
}

// From the hole to the seat's centre line. If they'd meet off the seat, it's a short line that
// points away from the foot.
fn sight_line(chair: Design, leg: Leg) -> List<Spot>? {
  angle = radians(try leg.drilling.sight)
  end = if leg.drilling.crossing is some(back) and 0 <= back <= chair.seat.depth {
    seat.place(chair.seat, vec3(0.0, -F64(back), -F64(chair.seat.thickness)))
  } else {
    leg.shoulder
      - seat.turn(chair.seat, vec3(angle.sin(), angle.cos(), 0.0)) * (F64(chair.seat.depth) / 4.0)
  }

  [leg.shoulder.xy(), end.xy()]
}

fn breaks_edge(raised: [Flag], pair: Pair) -> Bool {
  raised.any(flag => flag is :breaks_edge(broken, _) and broken == pair)
}

fn collides(raised: [Flag], place: Place) -> Bool {
  raised.any(flag => flag is :rails_collide(a, b) and (a == place or b == place))
}

fn closed(corners: [Spot]) -> List<Spot> { corners + [corners[0]] }

// A circle of the drill's size on the underside, seen from above.
fn hole_mark(chair: Design, leg: Leg) -> List<Spot> {
  closed(List.filled_by(24, at => {
    angle = tau * F64(at) / 24.0
    spoke = seat.turn(chair.seat, vec3(angle.cos(), angle.sin(), 0.0))
    (leg.shoulder + spoke * (F64(chair.stock.hole) / 2.0)).xy()
  }))
}

// The lower left and upper right corners of a box around the strokes, with their widths.
fn bounds(strokes: [Stroke]) -> (Spot, Spot) {
  var low = vec2(F64.infinity(), F64.infinity()), high = -low
  for stroke in strokes {
    margin = vec2(stroke.width, stroke.width) / 2.0
    for spot in stroke.spots {
      (low, high) = (low.min(spot - margin), high.max(spot + margin))
    }
  }

  (low, high)
}

// The largest scale at which the drawing fits in a box of this size.
pub fn Drawing.scale_to_fit(self, size: Spot) -> F64 {
  (low, high) = bounds(@strokes)
  min(size.x / (high.x - low.x), size.y / (high.y - low.y))
}

// The strokes at this scale, around `centre`, on a page where y goes down.
pub fn Drawing.placed(self, centre: Spot, scale: F64) -> List<Stroke> {
  (low, high) = bounds(@strokes)
  middle = (low + high) / 2.0
  @strokes.map(stroke => Stroke {
    ..stroke,
    spots: stroke.spots.map(spot => centre + (spot - middle).times(vec2(scale, -scale))),
    width: stroke.width * scale,
  })
}
