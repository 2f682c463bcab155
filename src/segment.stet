// The distance between two centre lines.
import ./measure { Point }

pub data Segment { from: Point, to: Point }

pub fn Segment.distance(self, other: Segment) -> F64 {
  at_ends = min(
    min(@distance_to(other.from), @distance_to(other.to)),
    min(other.distance_to(@from), other.distance_to(@to)),
  )

  // Otherwise they're closest where the whole lines are. Parallel lines are closest at an end too.
  (mine, theirs) = (@to - @from, other.to - other.from)
  normal = mine.cross(theirs)
  if normal.length_squared() == 0.0 { return at_ends }
  share = (other.from - @from).cross(theirs).dot(normal) / normal.length_squared()
  if 0.0 < share < 1.0 { min(at_ends, other.distance_to(@from + mine * share)) } else { at_ends }
}

fn Segment.distance_to(self, point: Point) -> F64 {
  run = @to - @from
  if run.length_squared() == 0.0 { return (point - @from).length() }
  share = ((point - @from).dot(run) / run.length_squared()).clamp(0.0, 1.0)
  (point - (@from + run * share)).length()
}
