import ./design { Lean }

fn leaning(splay: Lean, rake: Lean) -> Drilling {
  Drilling.new(LegPair { from_centre: 100, from_front: 50, splay, rake })
}

test "equal leans give a sight line at 45°" {
  expect leaning(10, 10) == Drilling { sight: 45, crossing: 150, tilt: 14 }
  expect leaning(10, -10) == Drilling { sight: 135, crossing: -50, tilt: 14 }
  expect leaning(-45, 45) == Drilling { sight: -45, crossing: -50, tilt: 54.7 }
  expect leaning(10, 10).bevel() == 76
}

test "a leg with one lean is tilted by just that" {
  expect leaning(12, 0) == Drilling { sight: 90, crossing: 50, tilt: 12 }
  expect leaning(0, 7.5) == Drilling { sight: 0, crossing: none, tilt: 7.5 }
  expect leaning(0, -7.5) == Drilling { sight: 180, crossing: none, tilt: 7.5 }
}

test "a square leg has no sight line" {
  expect leaning(0, 0) == Drilling { sight: none, crossing: none, tilt: 0 }
}

test "tilting along the sight line gives back both leans" (splay: Lean, rake: Lean) {
  right = leaning(splay, rake)
  for (drilling, sideways) in [(right, F64(splay)), (right.mirrored(), -F64(splay))] {
    sight = radians(drilling.sight else 0)
    reach = radians(drilling.tilt).tan()

    // Both angles are rounded by up to 0.05°, and at the steepest tilt the sight line's counts 1.7
    // times.
    expect ((reach * sight.sin()).atan().to_degrees() - sideways).abs() < 0.15
    expect ((reach * sight.cos()).atan().to_degrees() - F64(rake)).abs() < 0.15
  }
}
