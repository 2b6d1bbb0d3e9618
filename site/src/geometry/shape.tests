// Its arcs have a radius of 250, which makes a 3-4-5 triangle with its rise.
const window = Arch {
  left: 100.0,
  right: 300.0,
  apex: 100.0,
  spring: 300.0,
  foot: 500.0,
  has_sill: true,
}

test "an arch is two arcs whose centers are on its spring line" {
  expect window.centers() == (xy(350.0, 300.0), xy(50.0, 300.0))
  expect Shape.arch(window).outline().svg()
    == "M100 500L100 300A250 250 0 0 1 200 100A250 250 0 0 1 300 300L300 500L100 500Z"
}

test "an arch has a corner at its tip, and none where its legs meet its arcs" {
  corners = Shape.arch(Arch { ..window, has_sill: false }).outline().corners()
  expect corners.map(corner => corner.svg()) == ["200 100"]
}

test "a grown arch keeps its centers" {
  (for_left, _) = window.grown(20.0).centers()
  expect for_left.distance(xy(350.0, 300.0)) < 1e-9
}

test "an arch holds what's under it, and not what's beside its tip" {
  arch = Shape.arch(window)
  expect arch.holds(xy(200.0, 110.0)) and arch.holds(xy(105.0, 495.0))
  expect not arch.holds(xy(120.0, 120.0)) and not arch.holds(xy(200.0, 510.0))
}

test "a bowed bar runs through its ends, and its mirror image bows the other way" {
  bar = Bar { from: xy(100.0, 300.0), to: xy(100.0, 100.0), bow: 30.0 }
  expect [0.0, 0.5, 1.0].map(share => bar.curve().at(share).svg())
    == ["100 300", "70 200", "100 100"]
  expect Shape.bar(bar).mirrored(200.0).outline().curves[0].at(0.5).svg() == "330 200"
}

expect Shape.arch(window).is_sound()
expect not Shape.arch(Arch { ..window, apex: 200.0 }).is_sound()
expect not Shape.ring(Ring { center: xy(F64.nan(), 0.0), radius: 50.0 }).is_sound()
