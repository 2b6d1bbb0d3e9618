import ../fitting/contacts { touch_points }
import ../geometry/foil { foil }
import ../geometry/point { Point, xy }
import ../geometry/samples { circle, tall_window }
import ../geometry/shape { Arch, Bar }
import ./design { Mark }
import ./helpers {
  exactly, expect_sets, hub, repeated, rim, rings, rose_center, spoke, steadily, wheel,
  with_petals_of,
}
import ./pen { draw }

fn given(design: Design, at: Int, width: Width) -> Design {
  after = give_width(design, at, width).design
  expect after.marks[at].shape is :ring(ring) and 2.0 * ring.radius == F64(width)
  expect_sets(after)
  after
}

test "only a circle that's in no set has a width" {
  design = repeated(steadily([rim, hub, spoke, circle(450.0, 250.0, 30.0)]), 2)
  expect design.positions().map(at => width_of(design, at)) == [560, 140, none, none, none]
  expect width_of(steadily([tall_window]), 0) is none
  expect width_of(exactly([circle(320.0, 400.0, each(49.8, 50.2))]), 0) == 100
}

test "the width that's shown changes nothing" {
  design = exactly([circle(320.0, 400.0, 50.2)])
  expect give_width(design, 0, 100).design == design
}

test "a circle can have any width from 24 to 640, about its center" {
  design = given(exactly([circle(200.0, 300.0, 37.3)]), 0, each(24, 25, 333, 640))
  expect design.marks[0].shape.middle() == xy(200.0, 300.0)
}

fn chalk(mark: Mark) -> List<Point> {
  mark.stroke + mark.ornament.scallops + mark.ornament.strokes.flat_map(stroke => stroke)
}

test "lobes and chalk go along, and what's outside stays" {
  inner = circle(320.0, 330.0, 60.0)
  plain = steadily([circle(320.0, 400.0, 200.0), inner, circle(60.0, 60.0, 30.0)])
  before = given(draw(plain, foil(inner, 4).points(3.0)).design, 0, 500)
  after = given(before, 0, 600)
  expect after.marks[1].shape.difference(circle(320.0, 295.0, 90.0)) < 0.1
  expect after.marks[1].ornament.lobes == 4 and after.marks[2] == before.marks[2]
  center = before.marks[0].shape.middle()
  for at in 0..2 {
    expect chalk(after.marks[at]).size == chalk(before.marks[at]).size
    for i, point in chalk(before.marks[at]) {
      expect chalk(after.marks[at])[i].distance(center + (point - center) * 1.2) < 1e-6
    }
  }
}

test "an arch and a rib in a circle keep their proportions" {
  arch = Arch { left: 220.0, right: 420.0, apex: 200.0, spring: 380.0, foot: 440.0 }
  rib = Bar { from: xy(220.0, 560.0), to: xy(420.0, 560.0), bow: 30.0 }
  shapes = given(exactly([rim, :arch(arch), :bar(rib)]), 0, 280).shapes()
  expect shapes[1]
    == :arch(Arch { left: 270.0, right: 370.0, apex: 300.0, spring: 390.0, foot: 420.0 })
  expect shapes[2] == :bar(Bar { from: xy(270.0, 480.0), to: xy(370.0, 480.0), bow: 15.0 })
}

test "a rose keeps its sets, petals and touches, and comes back to how it was" {
  rose = given(with_petals_of(3, wheel(12)), 0, 500)
  small = given(rose, 0, 420)
  expect small.sets == rose.sets and touch_points(small.shapes()).size == 36
  expect small.marks[14..].all(mark => mark.ornament.lobes == 3)
  for i, shape in given(small, 0, 500).shapes() {
    expect shape.difference(rose.marks[i].shape) < 1e-6
  }
}

test "a rose can shrink until its spokes would touch at the hub" {
  rose = with_petals_of(3, wheel(12))
  expect give_width(rose, 0, 202) succeeds
  expect give_width(rose, 0, 200) fails Refusal.would_touch
}

test "a gap inside the circle isn't closed, though it has become a small one" {
  shapes = given(exactly([rim, circle(320.0, 260.0, 100.0)]), 0, 280).shapes()
  expect shapes[1] == circle(320.0, 330.0, 50.0)
}

test "a rose is shifted whole to touch its window" {
  rose = repeated(steadily([circle(320.0, 230.0, 124.0), circle(320.0, 144.0, 38.0)]), 6)
  before = steadily([tall_window], on: given(rose, 0, 160))
  shapes = given(before, 0, 240).shapes()
  expect shapes[0].gap(shapes[7]) < 0.01 and shapes[0].middle().y < 220.0
  expect touch_points(shapes).size == 14
}

test "spokes follow a hub that's given a slightly different width" {
  shapes = given(wheel(12), 1, each(120, 160)).shapes()
  expect shapes[1].middle().distance(rose_center) < 0.5 and touch_points(shapes).size == 24
}

test "a hub stays on its rose's center when the marks round it can't follow" {
  ringed = repeated(steadily([rim, circle(320.0, 400.0, 125.0), circle(320.0, 197.0, 77.0)]), 8)
  (rose, was) = each((with_petals_of(3, wheel(12)), 140), (ringed, 250))
  shapes = given(rose, 1, Width.of(was + each(-20, 10, 60)) else never).shapes()
  expect shapes[1].middle().distance(shapes[0].middle()) < 0.1
  expect shapes[0].difference(rose.marks[0].shape) < 1e-6
}

test "a width is refused if a mark would be too small to carve" {
  design = exactly([circle(320.0, 400.0, 200.0), circle(320.0, 400.0, 20.0)])
  expect rings(given(design, 0, 240).shapes())[1].radius == 12.0
  expect give_width(design, 0, 239) fails Refusal.too_small
}

test "a width is refused if two marks that were drawn apart would touch" {
  design = exactly([rim, circle(220.0, 400.0, 80.0), circle(420.0, 400.0, 80.0)])
  expect give_width(design, 0, 184) succeeds
  expect give_width(design, 0, 180) fails Refusal.would_touch
}

test "a width is refused if a mark would lie along another, inside the circle or outside it" {
  design = exactly([rim, circle(320.0, 400.0, 240.0)])
  (at, width) = each((0, 270), (1, 530))
  expect give_width(design, at, Width.of(width) else never) fails Refusal.already_there
}

test "a width is refused if it would take a mark off the floor" {
  design = exactly([circle(90.0, 400.0, 110.0), circle(40.0, 400.0, 15.0)])
  expect give_width(design, 0, 440) succeeds
  expect give_width(design, 0, 640) fails Refusal.off_the_floor
}

test "a touch that's a hair out is still a touch once it has grown" {
  hair = each(-0.009, 0.009)
  var design = exactly([circle(320.0, 400.0, 60.0), circle(320.0, 355.0 + hair, 15.0)])
  if each(false, true) { design = repeated(design, 5) }
  touches = touch_points(design.shapes()).size
  expect touches == design.marks.size - 1
  expect touch_points(given(design, 0, 600).shapes()).size == touches
}
