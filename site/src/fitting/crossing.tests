import random
import ../geometry/helpers { AnyShape, any_shape, overlap, ruler_error }
import ../geometry/point { xy }
import ../geometry/samples { circle, upright }
import ../geometry/shape { Arch, Bar }

const roundel = circle(300.0, 300.0, 100.0)

fn head(apex: F64) -> Shape {
  :arch(Arch { left: 270.0, right: 330.0, apex, spring: apex + 52.0, foot: apex + 52.0 })
}

test "a line crosses a ring once it cuts more than 1 cm through, from outside or from inside" {
  depth = each(-5.0, 0.0, 0.9, 1.1, 20.0)
  others = [
    circle(450.0 - depth, 300.0, 50.0),
    circle(350.0 + depth, 300.0, 50.0),
    circle(400.0 + depth, 300.0, 200.0),
    upright(400.0 - depth, 100.0, 500.0),
    upright(300.0, 400.0 - depth, 600.0),
    upright(300.0, 300.0, 400.0 + depth),
    head(400.0 - depth),
    head(200.0 - depth),
    :bar(Bar { from: xy(350.0, 270.0), to: xy(350.0, 330.0), bow: 50.0 + depth }),
  ]
  for other in others {
    expect cross(roundel, other) == (depth > 1.0) and cross(other, roundel) == (depth > 1.0)
  }
}

expect not cross(head(400.0), upright(280.0, 300.0, 600.0))

fn expect_true_crossing(a: Shape, b: Shape) {
  depth = overlap(a, b)
  if depth > 1.0 + 1e-6 { expect cross(a, b) and cross(b, a) }
  if depth < 1.0 - ruler_error { expect not cross(a, b) and not cross(b, a) }
  if depth > 13.0 + 1e-6 { expect cross(a, b, depth: 13.0) }
  if depth < 13.0 - ruler_error { expect not cross(a, b, depth: 13.0) }
}

test "any two marks cross just when a ruler finds that they do" (a: AnyShape, b: AnyShape) {
  expect_true_crossing(a.shape(), b.shape())
}

test "a ring that grows crosses each kind of mark just when a ruler finds that it does" {
  set_time_limit(2m)
  var dice = random.new(1)
  for _ in 0..150 {
    (other, center) = (any_shape(edit dice), xy(200.0, 300.0) + 240.0 * dice.float())
    for step in 0..200 {
      expect_true_crossing(:ring(Ring { center, radius: 12.0 + 1.3 * F64(step) }), other)
    }
  }
}

fn hops(line: Shape, new_line: Shape, ring: Shape, new_ring: Shape) -> Bool {
  (before, after) = ([line, ring], [new_line, new_ring])
  expect have_hopped(before, after, 0, 1) == have_hopped(before, after, 1, 0)
  have_hopped(before, after, 0, 1)
}

test "a line hops if it gets from one side of a ring to the other, whichever of them moves" {
  (small, left) = (circle(300.0, 300.0, 12.0), upright(285.0, 100.0, 500.0))
  expect hops(left, upright(315.0, 100.0, 500.0), small, small)
  expect hops(left, left, small, circle(270.0, 300.0, 12.0))
  expect hops(head(315.0), head(275.0).moved(xy(0.0, -8.0)), small, small)
  expect hops(circle(275.0, 300.0, 12.0), circle(325.0, 300.0, 12.0), small, small)
  expect hops(roundel, roundel, circle(385.0, 300.0, 12.0), circle(415.0, 300.0, 12.0))
  expect hops(upright(410.0, 290.0, 310.0), upright(390.0, 290.0, 310.0), roundel, roundel)
  expect hops(upright(390.0, 290.0, 310.0), upright(410.0, 290.0, 310.0), roundel, roundel)

  rib = Bar { from: xy(300.0, 200.0), to: xy(300.0, 400.0), bow: 15.0 }
  expect hops(:bar(rib), :bar(Bar { ..rib, bow: -15.0 }), small, small)
}

test "a line doesn't hop if it stays on its side, goes by, stays inside or already crossed" {
  (small, left) = (circle(300.0, 300.0, 12.0), upright(285.0, 100.0, 500.0))
  expect not hops(left, upright(315.0, 100.0, 500.0), small, circle(330.0, 300.0, 12.0))
  expect not hops(upright(285.0, 315.0, 500.0), upright(315.0, 315.0, 500.0), small, small)
  expect not hops(upright(290.0, 250.0, 350.0), upright(310.0, 250.0, 350.0), roundel, roundel)
  expect not hops(upright(295.0, 100.0, 500.0), upright(315.0, 100.0, 500.0), small, small)

  // It ends along the rim, and so on neither side.
  expect not hops(upright(390.0, 290.0, 310.0), upright(399.5, 290.0, 310.0), roundel, roundel)

  // It rolls 40 cm round the larger ring.
  above = circle(404.62, 300.0, 12.0).moved(xy(0.0, -40.0))
  expect not hops(roundel, roundel, circle(412.0, 300.0, 12.0), above)
}
