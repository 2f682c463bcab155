// What would spoil the chair if it were built as entered.
import ./design { Design, Pair }
import ./edges { Edge }
import ./fit { Misfit }
import ./rail_collision
import ./rails { Place, Rail }
import ./tipping { Direction }

pub type Flag =
  | breaks_edge(Pair, Edge)
  | rails_collide(Place, Place)
  | misfit(Misfit)
  | may_tip(Direction)

pub fn Flag.message(self) -> Text {
  match self {
    :breaks_edge(pair, edge) => "{pair.title} holes break through the seat's {edge.title} edge"
    :rails_collide(a, b) => "{a.title} collides with {b.title}"
    :misfit(misfit) => misfit.message()
    :may_tip(direction) => "The chair may tip {direction.name}"
  }
}

pub fn all(chair: Design) -> List<Flag> {
  claim every pair: Pair {
    every edge: Edge {
      result.has(:breaks_edge(pair, edge)) == (edges.wall(chair, pair, edge) <= 0)
    }
  }

  // No rail that was asked for escapes: it's flagged as missing, or is tried against all the
  // others.
  claim every place: Place {
    if place.is_asked_for(chair) and Rail.new(chair, place) is none {
      result.has(:misfit(fit.why_missing(chair, place)))
    }
  }

  claim every first: Place {
    every second: Place {
      if Int(first) < Int(second) and places_collide(chair, first, second) {
        result.has(:rails_collide(first, second))
      }
    }
  }

  claim if fit.misfits(chair) returns found {
    every misfit in found { result.has(:misfit(misfit)) }
  }

  claim every direction: Direction {
    result.has(:may_tip(direction)) == tipping.may_tip(chair, direction)
  }

  var found = broken_edges(chair, :front) + broken_edges(chair, :back)
  found += collisions(chair)
  found + bad_fits(chair) + ways_to_tip(chair)
}

spec fn places_collide(chair: Design, first: Place, second: Place) -> Bool {
  Rail.new(chair, first) is some(a)
    and Rail.new(chair, second) is some(b)
    and rail_collision.collide(a, b)
}

fn broken_edges(chair: Design, pair: Pair) -> List<Flag> {
  claim every flag in result { flag is :breaks_edge(broken, _) and broken == pair }
  claim every edge: Edge {
    result.has(:breaks_edge(pair, edge)) == (edges.wall(chair, pair, edge) <= 0)
  }

  var found = List<Flag>()
  for edge in Edge.all {
    if edges.wall(chair, pair, edge) <= 0 { found.push(:breaks_edge(pair, edge)) }
  }

  found
}

fn collisions(chair: Design) -> List<Flag> {
  claim every flag in result { flag is :rails_collide(_, _) }
  claim every first: Place {
    every second: Place {
      if Int(first) < Int(second) and places_collide(chair, first, second) {
        result.has(:rails_collide(first, second))
      }
    }
  }

  fitted = rails.fitted(chair)
  var found = List<Flag>()
  for at, a in fitted {
    invariant every i in 0..at { lists_collisions(found, fitted, i, fitted.size) }

    for later in at + 1..fitted.size {
      invariant lists_collisions(found, fitted, at, later)

      b = fitted[later]
      if rail_collision.collide(a, b) { found.push(:rails_collide(a.place, b.place)) }
    }
  }

  found
}

// Whether rail i is flagged with each later rail, up to `end`, that it collides with.
spec fn lists_collisions(raised: [Flag], fitted: [Rail], i: Int, end: Int) -> Bool {
  require 0 <= i < fitted.size, end <= fitted.size

  every j in i + 1..end {
    if rail_collision.collide(fitted[i], fitted[j]) {
      raised.has(:rails_collide(fitted[i].place, fitted[j].place))
    }
  }
}

fn bad_fits(chair: Design) -> List<Flag> {
  claim every flag in result { flag is :misfit(_) }
  claim every place: Place {
    if place.is_asked_for(chair) and Rail.new(chair, place) is none {
      result.has(:misfit(fit.why_missing(chair, place)))
    }
  }

  claim if fit.misfits(chair) returns found {
    every misfit in found { result.has(:misfit(misfit)) }
  }

  fit.misfits(chair).map(misfit => :misfit(misfit))
}

fn ways_to_tip(chair: Design) -> List<Flag> {
  claim every flag in result { flag is :may_tip(_) }
  claim every direction: Direction {
    result.has(:may_tip(direction)) == tipping.may_tip(chair, direction)
  }

  var found = List<Flag>()
  for direction in Direction.all {
    if tipping.may_tip(chair, direction) { found.push(:may_tip(direction)) }
  }

  found
}
