import ./point { xy }

type Coordinate = Int where 0 <= it <= 100
type Tenths = Int where -62 <= it <= 62 and it != 0

type Sample =
  | straight(Coordinate, Coordinate, Coordinate, Coordinate)
  | arc(Coordinate, Coordinate, Coordinate, Tenths, Tenths)

fn Sample.curve(self) -> Curve {
  match self {
    :straight(a, b, c, d) => :straight(xy(F64(a), F64(b)), xy(F64(c), F64(d)))
    :arc(x, y, radius, start, sweep) => :arc(Arc {
      center: xy(F64(x), F64(y)),
      radius: F64(radius + 1),
      start: F64(start) / 10.0,
      sweep: F64(sweep) / 10.0,
    })
  }
}

test "the gap is what walking along both curves finds" (first: Sample, second: Sample) {
  (a, b) = (first.curve(), second.curve())
  steps = 150
  others = List.filled_by(steps + 1, step => b.at(F64(step) / F64(steps)))
  var walked = F64.infinity()
  for step in 0..=steps {
    here = a.at(F64(step) / F64(steps))
    for there in others { walked = min(walked, here.distance(there)) }
  }

  half_steps = (a.length() + b.length()) / F64(steps) / 2.0
  expect walked - half_steps - 1e-6 <= gap_between(a, b) <= walked + 1e-6
}

test "a circle inside another is measured to the near side" {
  outer = Curve.arc(Arc { center: xy(0.0, 0.0), radius: 100.0 })
  inner = Curve.arc(Arc { center: xy(-30.0, 40.0), radius: 20.0 })
  expect gap_between(outer, inner).is_near(30.0, 1e-9)
  expect gap_between(inner, outer).is_near(30.0, 1e-9)
}
