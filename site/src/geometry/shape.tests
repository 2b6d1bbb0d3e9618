import random
import ./helpers { AnyShape, any_shape, ruled_gap, ruler_error }

// Its arcs have a radius of 250, which makes a 3-4-5 triangle with its rise.
const window = Arch {
  left: 100.0,
  right: 300.0,
  apex: 100.0,
  spring: 300.0,
  foot: 500.0,
  has_sill: true,
}

test "an arch is two arcs whose centers are on its spring line" {
  expect window.centers() == (xy(350.0, 300.0), xy(50.0, 300.0))
  expect Shape.arch(window).outline().svg()
    == "M100 500L100 300A250 250 0 0 1 200 100A250 250 0 0 1 300 300L300 500L100 500Z"
}

test "an arch has a corner at its tip, and none where its legs meet its arcs" {
  corners = Shape.arch(Arch { ..window, has_sill: false }).outline().corners()
  expect corners.map(corner => corner.svg()) == ["200 100"]
}

test "a grown arch keeps its centers" {
  (for_left, _) = window.grown(20.0).centers()
  expect for_left.distance(xy(350.0, 300.0)) < 1e-9
}

test "an arch holds what's under it, and not what's beside its tip" {
  arch = Shape.arch(window)
  expect arch.holds(xy(200.0, 110.0)) and arch.holds(xy(105.0, 495.0))
  expect not arch.holds(xy(120.0, 120.0)) and not arch.holds(xy(200.0, 510.0))
}

test "a bowed bar runs through its ends, and its mirror image bows the other way" {
  bar = Bar { from: xy(100.0, 300.0), to: xy(100.0, 100.0), bow: 30.0 }
  expect [0.0, 0.5, 1.0].map(share => bar.curve().at(share).svg())
    == ["100 300", "70 200", "100 100"]
  expect Shape.bar(bar).mirrored(200.0).outline().curves[0].at(0.5).svg() == "330 200"
}

expect Shape.arch(window).is_sound()
expect not Shape.arch(Arch { ..window, apex: 200.0 }).is_sound()
expect not Shape.ring(Ring { center: xy(F64.nan(), 0.0), radius: 50.0 }).is_sound()

// A gap that's not a number would count as neither close nor touching, and this refuses that too.
fn expect_true_gap(a: Shape, b: Shape) {
  ruled = ruled_gap(a, b)
  expect a.is_sound() and b.is_sound()
  for gap in [a.gap(b), b.gap(a)] { expect ruled - ruler_error - 1e-6 <= gap <= ruled + 1e-6 }
}

test "the gap between any two marks is what a ruler finds" (a: AnyShape, b: AnyShape) {
  expect_true_gap(a.shape(), b.shape())
}

test "the gaps between thousands of scattered marks are what a ruler finds" {
  set_time_limit(2m)
  var dice = random.new(1)
  for _ in 0..3000 { expect_true_gap(any_shape(edit dice), any_shape(edit dice)) }
}

test "a change to any one of a mark's numbers is measured in full" {
  by = each(-49.0, 3.0)
  (ring, bar) = (
    Ring { center: xy(200.0, 300.0), radius: 80.0 },
    Bar { from: xy(100.0, 300.0), to: xy(200.0, 100.0), bow: 20.0 },
  )
  arches = [
    Arch { ..window, left: window.left + by },
    Arch { ..window, right: window.right + by },
    Arch { ..window, apex: window.apex + by },
    Arch { ..window, spring: window.spring + by },
    Arch { ..window, foot: window.foot + by },
  ]
  var rings: List<Ring> = [Ring { ..ring, radius: ring.radius + by }]
  var bars: List<Bar> = [Bar { ..bar, bow: bar.bow + by }]
  for shift in [xy(by, 0.0), xy(0.0, by), xy(1.0, by)] {
    rings.push(Ring { ..ring, center: ring.center + shift })
    bars.extend([Bar { ..bar, from: bar.from + shift }, Bar { ..bar, to: bar.to + shift }])
  }

  expect arches.all(other => Shape.arch(window).difference(:arch(other)) == by.abs())
  expect rings.all(other => Shape.ring(ring).difference(:ring(other)) == by.abs())
  expect bars.all(other => Shape.bar(bar).difference(:bar(other)) == by.abs())
  expect Shape.bar(bar).difference(:arch(window)) == F64.infinity()
}
