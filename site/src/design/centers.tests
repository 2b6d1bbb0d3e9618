// Circles that share a center, through any fitting.
import ../fitting/contacts { touch_points }
import ../geometry/helpers as ruler { overlap, ruled_distance, span }
import ../geometry/point { xy }
import ../geometry/shape { Arch, Shape }
import ./design { Design }
import ./edits { move_mark }
import ./helpers { circle, expect_sets, hub, repeated, rim, rings, steadily, tall_window }
import ./width { give_width }

const pair = [circle(320.0, 400.0, 124.0), circle(320.0, 400.0, 31.0)]

fn off_center(design: Design, one: Int, other: Int) -> F64 {
  span(design.marks[one].shape.middle(), design.marks[other].shape.middle())
}

// A circle is no further from either side than its radius if it's on the window's axis.
fn touches_both_sides(ring: Shape, window: Shape) -> Bool {
  (:ring(round), :arch(arch)) = (ring, window) else return false
  round.center.x.is_near(arch.axis(), 0.05)
    and ruled_distance(window, round.center).is_near(round.radius, 0.05)
}

test "a circle that's dragged into a window's head takes its hub along" {
  moved = move_mark(steadily([tall_window] + pair), 1, xy(25.0, -170.0)).design
  expect touches_both_sides(moved.marks[1].shape, moved.marks[0].shape)
  expect off_center(moved, 1, 2) < 0.01
}

test "a window that's drawn beside two circles leaves them on one center, but a drag parts them" {
  design = steadily(pair + [tall_window.moved(xy(60.0, 0.0))])
  expect off_center(design, 0, 1) < 0.01 and design.marks[0].shape.gap(design.marks[2].shape) < 0.01

  moved = move_mark(design, 1, xy(0.0, 50.0)).design
  expect moved.marks[0] == design.marks[0]
  expect moved.marks[1].shape.difference(design.marks[1].shape.moved(xy(0.0, 50.0))) < 0.01
}

test "a rose with a hub is fitted to a window's head, whether it's dropped short of it or through it" {
  rose = give_width(repeated(steadily([rim, hub, circle(320.0, 190.0, 70.0)]), 8), 0, 248).design
  moved = move_mark(steadily([tall_window], on: rose), 0, xy(0.0, each(-160.0, -200.0))).design
  shapes = moved.shapes()
  expect touches_both_sides(shapes[0], shapes[10]) and off_center(moved, 0, 1) < 0.01
  expect moved.sets == rose.sets and shapes[2..10].all(one => one.gap(shapes[0]) < 0.01)
  expect_sets(moved)
}

test "a new circle that's drawn close inside another still comes to touch it" {
  design = steadily(each([rim].list(), [rim, hub].list()) + [circle(320.0, 400.0, 250.0)])
  expect design.marks[0].shape.gap(design.marks[design.marks.size - 1].shape) < 0.01
}
