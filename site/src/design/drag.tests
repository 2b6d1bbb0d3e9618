import math { pi }
import ../fitting/contacts { touch_points }
import ../geometry/point { polar, xy }
import ../geometry/samples { circle, tall_window }
import ./helpers {
  expect_sets, fitted_in_turn, five_circles, hub, mark_near, repeated, rim, rings, rose_center,
  spoke, steadily,
}

fn pulled(design: Design, grip: Point, to: Point) -> Design {
  after = Drag { at: mark_near(design, grip.x, grip.y), grip, by: to - grip }.dropped(design).design
  expect_sets(after)
  after
}

fn is_at(design: Design, at: Int, point: Point) -> Bool {
  design.marks[at].shape.middle().distance(point) < 0.5
}

test "dragging one of a set moves them all alike, to where they were shown" {
  (five, to) = (five_circles(), each(xy(320.0, 250.0), xy(420.0, 280.0), xy(300.0, 560.0)))
  design = pulled(five, xy(320.0, 200.0), to)
  expect is_at(design, 1, to) and design.fellows(1) == [1, 2, 3, 4, 5]
  shown = Drag { at: 1, grip: xy(320.0, 200.0), by: to - xy(320.0, 200.0) }.shapes(five)
  for i, shape in design.shapes() { expect shape.difference(shown[i]) < 1e-6 }
}

test "a set that's dropped near its circle is fitted to it, and one that's dropped out of it is refused" {
  five = five_circles()
  expect touch_points(pulled(five, xy(320.0, 200.0), xy(320.0, each(175.0, 150.0))).shapes()).size
    == 5
  expect pulled(
    five,
    xy(320.0, 200.0),
    each(xy(80.0, 100.0), xy(320.0, 125.0)),
  ) fails Refusal.out_of_its_circle
}

test "circles that are dragged inward are made smaller, until they can't be carved" {
  five = five_circles()
  shapes = pulled(five, xy(320.0, 200.0), xy(320.0, 360.0)).shapes()
  expect rings(shapes)[1].radius.is_near(29.6, 0.2) and shapes[1].gap(shapes[2]) < 0.01
  expect pulled(repeated(five, 24), xy(320.0, 186.0), xy(320.0, 350.0)) fails Refusal.copy_too_small
}

test "spokes swing round, and still run from the hub to the rim" {
  wheel = repeated(steadily([rim, hub, spoke]), 8)
  design = pulled(wheel, xy(322.0, 250.0), rose_center + polar(-pi / 2.0 + 0.3, each(140.0, 165.0)))
  expect (design.marks[2].shape.middle() - rose_center).angle().is_near(-pi / 2.0 + 0.3, 0.02)
  expect touch_points(design.shapes()).size == 16
  expect pulled(wheel, xy(320.0, 250.0), xy(320.0, 205.0)) fails Refusal.out_of_its_circle
}

test "circles that are dropped roughly between spokes turn to touch both" {
  wheel = repeated(steadily([rim, hub, spoke]), 6)
  before = repeated(steadily([circle(390.0, 279.0, 30.0)], on: wheel), 6)
  design = pulled(before, xy(390.0, 279.0), xy(365.0, 330.0))
  shapes = design.shapes()
  expect shapes[2..8].count(bar => bar.gap(shapes[8]) < 0.01) == 2
}

test "a set isn't dropped along another mark" {
  design = steadily(
    [circle(320.0, 550.0, 40.0)],
    on: repeated(steadily([rim, circle(320.0, 200.0, 40.0)]), 2),
  )
  expect pulled(design, xy(320.0, 200.0), xy(320.0, 250.0)) fails Refusal.copy_hidden
}

test "dragging its circle, or the window that holds that, carries a set" {
  design = pulled(five_circles(), xy(40.0, 400.0), xy(40.0, 480.0))
  expect is_at(design, 0, xy(320.0, 480.0)) and is_at(design, 1, xy(320.0, 280.0))

  window =
    repeated(steadily([tall_window, circle(320.0, 216.0, 124.0), circle(320.0, 130.0, 38.0)]), 6)
  moved = pulled(window, xy(320.0, 750.0), xy(400.0, 750.0))
  expect moved.sets == window.sets
  for i, mark in window.marks { expect is_at(moved, i, mark.shape.middle() + xy(80.0, 0.0)) }
}

test "a circle that's drawn round one of a set doesn't carry it off" {
  five = steadily([circle(320.0, 200.0, 78.0)], on: five_circles())
  design = pulled(five, xy(398.0, 200.0), xy(398.0, 400.0))
  expect is_at(design, 6, rose_center) and is_at(design, 1, five.marks[1].shape.middle())
}

test "what's in one of a set goes along with it, even if that's another set" {
  outer = repeated(steadily([rim, circle(320.0, 220.0, 60.0)]), 4)
  inner = repeated(steadily([circle(320.0, 240.0, 15.0)], on: outer), 2)
  design =
    pulled(steadily([circle(500.0, 400.0, 20.0)], on: inner), xy(260.0, 220.0), xy(260.0, 260.0))
  expect is_at(design, 5, xy(320.0, 280.0)) and is_at(design, 7, xy(460.0, 400.0))
  expect design.sets.size == 2
}

test "a set isn't dropped where what it carries would be off the floor" {
  shapes = [circle(150.0, 400.0, 280.0), circle(150.0, 250.0, 70.0), circle(150.0, 250.0, 15.0)]
  two = repeated(fitted_in_turn(shapes), 2, at: 1)
  expect pulled(two, xy(150.0, 180.0), xy(20.0, 330.0)) succeeds
  expect pulled(two, xy(150.0, 180.0), xy(-40.0, 330.0)) fails Refusal.off_the_floor
}
