// Proofs that a rail's tenons aren't also hidden in its clear length.
part of rails

pub proof fn clear_ignores_tenons(
  chair: Design,
  place: Place,
  tenon: Length,
  middle_tenon: Length,
) {
  spec other = Design { ..chair, rails: Rails { ..chair.rails, tenon, middle_tenon } }
  claim if Rail.new(chair, place) returns a {
    if Rail.new(other, place) returns b { a?.cut.clear == b?.cut.clear }
  }

  legs_ignore_tenons(chair, other, place)
  if chair.rails.middle_at is some(at) { middle_ignores_tenons(chair, other, at) }
}

spec fn differ_only_in_tenons(chair: Design, other: Design) -> Bool {
  other == Design {
    ..chair,
    rails: Rails {
      ..chair.rails,
      tenon: other.rails.tenon,
      middle_tenon: other.rails.middle_tenon,
    },
  }
}

proof fn middle_ignores_tenons(chair: Design, other: Design, at: Percent) {
  require differ_only_in_tenons(chair, other)

  claim if middle_rail.lay_out(chair, at) returns a {
    if middle_rail.lay_out(other, at) returns b { a?.cut.clear == b?.cut.clear }
  }

  legs_ignore_tenons(chair, other, :left)
  legs_ignore_tenons(chair, other, :right)
}

proof fn legs_ignore_tenons(chair: Design, other: Design, place: Place) {
  require differ_only_in_tenons(chair, other)

  claim if between_legs(chair, place) returns a {
    if between_legs(other, place) returns b { have_same_clear_part(a, b) }
  }
}

spec fn have_same_clear_part(first: Rail?, second: Rail?) -> Bool {
  match (first, second) {
    (some(a), some(b)) => {
      a.cut.clear == b.cut.clear
        and a.diameter == b.diameter
        and identical(a.along, b.along)
        and identical(a.ends[0].entry, b.ends[0].entry)
        and identical(a.ends[1].entry, b.ends[1].entry)
    }
    (none, none) => true
    else => false
  }
}
