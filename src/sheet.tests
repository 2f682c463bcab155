import ./printout
import ./samples { and_chairs, is_near }

// The words on a sheet, in the order that they were written.
fn words(page: Str) -> List<Text> { printout.words(page).map(each => each.text) }

test "the starting design fits on A4, with its measurements and both views" {
  var chair = design.side_chair
  (chair.rails.left_diagonal, chair.rails.right_diagonal) = each((none, none), (100, 130))
  page = svg(chair)
  expect page.contains(`width="210.00mm" height="297.00mm"`)
  for expected in ["No flags.", "Top (front ↑)", "Side (front →)", "-20.0°|Rake", "450.0|Height"] {
    expect words(page).join("|").contains(expected)
  }
}

test "the sheet has every table and every flag that the screen has" (chair: Design) {
  written = words(svg(chair))
  for shown in [
    tables.drilling_table(chair),
    tables.cut_table(chair),
    tables.footprint_table(chair),
  ] {
    expect written.join("|").contains(shown.rows.map(cells => cells.join("|")).join("|"))
  }

  for cells in tables.mortise_table(chair).rows[1..] {
    expect written.join("|").contains(cells.join("|"))
  }

  expect written.filter(text => text.starts_with("! "))
    == flags.all(chair).map(flag => "! {flag.message()}")
  expect written.has("No flags.") == flags.all(chair).is_empty()
}

test "each measurement is printed as it was entered, beside its own name" {
  chair = Design {
    seat: design.Seat {
      height: 601,
      slope: -2,
      thickness: 33,
      depth: 404,
      front_width: 505,
      back_width: 406,
    },
    front: design.LegPair { from_centre: 107, from_front: 58, splay: 9, rake: 11.5 },
    back: design.LegPair { from_centre: 112, from_front: 313, splay: 14, rake: -15 },
    stock: design.Stock { leg: 46, hole: 27, top_trim: 8, foot_trim: 19 },
    rails: design.Rails {
      diameter: 20,
      tenon: 21,
      front: 122,
      back: 223,
      sides: 324,
      right_diagonal: 75.5,
    },
  }

  expect printout.measurements(svg(chair)).join(", ")
    == "Seat, Height 601.0, Slope -2.0°, Thickness 33.0, Depth 404.0, Front width 505.0, "
      + "Back width 406.0, "
      + "Front legs, From centre 107.0, From front 58.0, Splay 9.0°, Rake 11.5°, "
      + "Back legs, From centre 112.0, From front 313.0, Splay 14.0°, Rake -15.0°, "
      + "Leg stock, Leg diameter 46.0, Hole diameter 27.0, Top trim 8.0, Foot trim 19.0, "
      + "Rails, Diameter 20.0, Tenon length 21.0, Front height 122.0, Back height 223.0, "
      + "Side height 324.0, Diagonal L none, Diagonal R 75.5"
}

test "the views are of this design, at one scale, with what's flagged in red" (
  generated: Design,
  seed: Int,
) {
  for chair in and_chairs(generated, seed) {
    (raised, drawn) = (flags.all(chair), printout.shapes(svg(chair)))
    views = [drawing.top_view(chair, raised), drawing.side_view(chair, raised)]

    // Each view has a box of 83 by 72 mm, and they're drawn before anything else.
    scale = min(views[0].scale_to_fit(vec2(83.0, 72.0)), views[1].scale_to_fit(vec2(83.0, 72.0)))
    var next = 0
    for view in views {
      (origin, on_paper) = (view.strokes[0].spots[0], drawn[next].spots[0])
      for stroke in view.strokes {
        line = drawn[next]
        next += 1
        expect line.is_red() == stroke.is_flagged and line.spots.size == stroke.spots.size
        for at, spot in stroke.spots {
          expected = on_paper + (spot - origin).times(vec2(scale, -scale))
          expect is_near((line.spots[at] - expected).max_abs_component(), 0.0, 0.0101)
        }
      }
    }
  }
}

test "the starting design's front and back rails are discs in the side view" {
  drawn = printout.shapes(svg(design.side_chair))
  discs = drawn.filter(shape => shape.is_disc())
  expect discs.size == 2

  // The seat's outline starts at the top of its front edge, 450 mm up, and goes 400 mm back.
  outline = drawn.last_where(shape => shape.spots.size == 5)?.spots else panic("it has a seat")
  scale = (outline[1] - outline[0]).length() / 400.0
  for disc in discs {
    expect is_near(disc.width / scale, 16.0, 0.1) and not disc.is_red()
    expect is_near(450.0 - (disc.spots[0].y - outline[0].y) / scale, 210.0, 0.1)
  }
}

test "all of the words are on the paper, however many flags there are" (
  generated: Design,
  seed: Int,
) {
  for chair in and_chairs(generated, seed) {
    page = svg(chair)
    bottom = printout.height(page) - 5.0
    expect printout.words(page).all(each => 5.0 < each.at.x < 205.0 and 5.0 < each.at.y < bottom)
  }
}

test "a sheet gives back its design" (chair: Design) { expect read_design(svg(chair)) == chair }

test "what isn't a whole sheet, or has a figure out of range, is refused" {
  page = svg(design.side_chair)
  expect read_design(each("", "<svg></svg>", page.first_bytes(300))) fails NotASheet {}
  expect read_design(concat([page, [0xff]])) fails NotASheet {}
  expect read_design(page.replace(":-20.0", each(":-90.0", ":-20.05"))) fails json.Error {
    path: "back.rake",
    ..,
  }
}
