// Whether two rails run into each other.
import vectors { Vec2 }
import ./rails { Rail }

// Each rail counts as a square bar around its round one, from tip to tip. So no collision is
// missed, and a near miss is only caught if it's within the bars' corners. A joint isn't a
// collision.
pub fn collide(a: Rail, b: Rail) -> Bool {
  claim if max(a.height - b.height, b.height - a.height) * 2 >= a.diameter + b.diameter {
    not result
  }

  if a.goes_into(:rail(b.place)) or b.goes_into(:rail(a.place)) { return false }
  (a.height - b.height).abs() * 2 < a.diameter + b.diameter and overlap_from_above(a, b)
}

// Two rectangles are apart only if there's a gap along one of their sides' directions.
fn overlap_from_above(a: Rail, b: Rail) -> Bool {
  (along_a, along_b) = (a.along.xy(), b.along.xy())
  [along_a, along_a.perpendicular(), along_b, along_b.perpendicular()].all(axis => {
    ((low_a, high_a), (low_b, high_b)) = (extent(a, axis), extent(b, axis))
    low_a <= high_b and low_b <= high_a
  })
}

// How far a rail reaches each way along an axis, seen from above.
fn extent(rail: Rail, axis: Vec2<F64>) -> (F64, F64) {
  (first, second) = (rail.ends[0].tip.xy().dot(axis), rail.ends[1].tip.xy().dot(axis))
  width = F64(rail.diameter) / 2.0 * rail.along.xy().cross(axis).abs()
  (min(first, second) - width, max(first, second) + width)
}
