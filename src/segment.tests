import vectors { vec3 }

// With few coordinates, segments are often parallel, crossing or a single point.
type Coordinate = Int where 0 <= it <= 3

fn segment(at: [Coordinate; 6]) -> Segment {
  Segment {
    from: vec3(F64(at[0]), F64(at[1]), F64(at[2])),
    to: vec3(F64(at[3]), F64(at[4]), F64(at[5])),
  }
}

test "the distance matches a search along both segments" (
  first: [Coordinate; 6],
  second: [Coordinate; 6],
) {
  (a, b) = (segment(first), segment(second))
  var nearest = F64.infinity()
  for i in 0..=60 {
    for j in 0..=60 {
      nearest =
        min(nearest, (a.from.mix(a.to, F64(i) / 60.0) - b.from.mix(b.to, F64(j) / 60.0)).length())
    }
  }

  // The search's steps are under 0.09 long.
  expect nearest - 0.09 <= a.distance(b) <= nearest + 1e-9
}
