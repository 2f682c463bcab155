// Designs and helpers that several modules' tests share.
import random { Rng }
import ./design { Design, Lean, LegPair, Length, Percent, Rails, Seat, Slope, Stock }
import ./measure { Degrees, Mm, Share }
import ./sheet

// Its legs are upright, and stand 400 mm clear on a 400 by 300 rectangle, so sums come out round.
pub const square_stool = Design {
  seat: Seat {
    height: 440,
    slope: 0,
    thickness: 40,
    depth: 400,
    front_width: 500,
    back_width: 500,
  },
  front: LegPair { from_centre: 200, from_front: 50, splay: 0, rake: 0 },
  back: LegPair { from_centre: 200, from_front: 350, splay: 0, rake: 0 },
  stock: Stock { leg: 40, hole: 24, top_trim: 5, foot_trim: 10 },
  rails: Rails { diameter: 16, tenon: 25 },
}

// The starting design with a middle rail.
pub fn with_middle(at: Percent) -> Design {
  Design { ..design.side_chair, rails: Rails { ..design.side_chair.rails, middle_at: at } }
}

pub fn exact_height(millimetres: Int) -> Length {
  Length.of(Mm.units(millimetres * 10)) else panic("it's in range")
}

// The sheet of the starting design at another height.
pub fn sheet_at(height: Int) -> Text {
  var chair = design.side_chair
  chair.seat.height = exact_height(height)
  sheet.svg(chair)
}

// The starting design with four upright legs side by side, so its side rails run straight across.
pub fn legs_in_a_row() -> Design {
  Design {
    ..design.side_chair,
    seat: Seat { ..design.side_chair.seat, slope: 0 },
    front: LegPair { from_centre: 180, from_front: 200, splay: 0, rake: 0 },
    back: LegPair { from_centre: 80, from_front: 200, splay: 0, rake: 0 },
  }
}

pub fn is_near(a: F64, b: F64, tolerance: F64) -> Bool { (a - b).abs() <= tolerance }

// Whether a figure is this value, rounded to a tenth. The rest allows for the floats' own error.
pub fn is_rounded(figure: F64, exact: F64) -> Bool { is_near(figure, exact, 0.0501) }

// A generated Design reaches the ends of every range, but is seldom shaped like a chair. So this
// adds some that are, from a doll's to a giant's, with every figure drawn afresh.
pub fn and_chairs(generated: Design, seed: Int) -> List<Design> {
  var rng = random.new(seed), chairs: List<Design> = [generated]
  for size in [0.1, 1.0, 1.0, 3.0, 12.0] { chairs.push(draw_chair(edit rng, size)) }
  chairs
}

fn draw_chair(edit rng: Rng, size: F64) -> Design {
  height = rng.between(150, 750)
  seat = Seat {
    height: draw_length(edit rng, size, height, height + 1),
    slope: Slope.of(draw_angle(edit rng, 25)) else panic("it's in range"),
    thickness: draw_length(edit rng, size, 10, 120),
    depth: draw_length(edit rng, size, 300, 550),
    front_width: draw_length(edit rng, size, 250, 700),
    back_width: draw_length(edit rng, size, 250, 700),
  }

  stock = Stock {
    leg: draw_length(edit rng, size, 25, 70),
    hole: draw_length(edit rng, size, 10, 45),
    top_trim: draw_length(edit rng, size, 1, 20),
    foot_trim: draw_length(edit rng, size, 1, 40),
  }

  // The rails are at about one height, so that their tenons often meet or just miss.
  level = rng.between(1, height)
  Design {
    seat,
    front: draw_pair(edit rng, size, 10, 150),
    back: draw_pair(edit rng, size, 150, 450),
    stock,
    rails: Rails {
      diameter: draw_length(edit rng, size, 6, 40),
      tenon: draw_length(edit rng, size, 2, 45),
      front: draw_rail(edit rng, size, level),
      back: draw_rail(edit rng, size, level),
      sides: draw_rail(edit rng, size, level),
      left_diagonal: draw_rail(edit rng, size, level),
      right_diagonal: draw_rail(edit rng, size, level),
      middle_at: draw_middle(edit rng),
      middle_diameter: draw_length(edit rng, size, 3, 25),
      middle_tenon: draw_length(edit rng, size, 1, 25),
    },
  }
}

fn draw_pair(edit rng: Rng, size: F64, nearest: Int, furthest: Int) -> LegPair {
  LegPair {
    from_centre: draw_length(edit rng, size, 20, 250),
    from_front: draw_length(edit rng, size, nearest, furthest),
    splay: Lean.of(draw_angle(edit rng, 60)) else panic("it's in range"),
    rake: Lean.of(draw_angle(edit rng, 60)) else panic("it's in range"),
  }
}

fn draw_rail(edit rng: Rng, size: F64, level: Int) -> Length? {
  if rng.chance(0.8) { draw_length(edit rng, size, level, level + 40) } else { none }
}

// It's often near an end, where it meets the legs and the other rails.
fn draw_middle(edit rng: Rng) -> Percent? {
  (low, high) = [(0, 1000), (0, 1000), (0, 80), (920, 1000)][rng.below(4)]
  if rng.chance(0.8) { Percent.of(Share.units(rng.between(low, high))) } else { none }
}

// The limits are for a chair of the usual size.
fn draw_length(edit rng: Rng, size: F64, low: Int, high: Int) -> Length {
  length = (F64(low) + F64(high - low) * rng.float()) * size
  Length.of(measure.round_mm(length)) else panic("it's in range")
}

// Most angles are gentle, and some are 0.
fn draw_angle(edit rng: Rng, steepest: Int) -> Degrees {
  tenths = steepest * [0, 3, 3, 5, 5, 10, 10][rng.below(7)]
  Degrees.units(rng.between(-tenths, tenths))
}
