// Circles that share a center, through any fitting.
import math { tau }
import random { Rng }
import ../geometry/helpers as ruler { ruled_distance, span }
import ../geometry/point { polar, xy }
import ../geometry/samples { circle, tall_window }
import ../geometry/shape { Bar, Shape }
import ./change { Change }
import ./copies { Count }
import ./design { Design }
import ./drag { Drag }
import ./edits { mirror_mark, move_mark }
import ./helpers { expect_sets, hub, repeated, rim, rings, steadily, wheel, with_petals_of }
import ./patterns { Pattern }
import ./pen { draw }
import ./repeat { circle_of, repeat_mark }
import ./width { Width, give_width, width_of }

const pair = [circle(320.0, 400.0, 124.0), circle(320.0, 400.0, 31.0)]

fn off_center(design: Design, one: Int, other: Int) -> F64 {
  span(design.marks[one].shape.middle(), design.marks[other].shape.middle())
}

// A circle is no further from either side than its radius if it's on the window's axis.
fn touches_both_sides(ring: Shape, window: Shape) -> Bool {
  (:ring(round), :arch(arch)) = (ring, window) else return false
  round.center.x.is_near(arch.axis(), 0.05)
    and ruled_distance(window, round.center).is_near(round.radius, 0.05)
}

test "a circle that's dragged into a window's head takes its hub along" {
  moved = move_mark(steadily([tall_window] + pair), 1, xy(25.0, -170.0)).design
  expect touches_both_sides(moved.marks[1].shape, moved.marks[0].shape)
  expect off_center(moved, 1, 2) < 0.01
}

test "a window that's drawn beside two circles leaves them on one center, but a drag parts them" {
  design = steadily(pair + [tall_window.moved(xy(60.0, 0.0))])
  expect off_center(design, 0, 1) < 0.01 and design.marks[0].shape.gap(design.marks[2].shape) < 0.01

  moved = move_mark(design, 1, xy(0.0, 50.0)).design
  expect moved.marks[0] == design.marks[0]
  expect moved.marks[1].shape.difference(design.marks[1].shape.moved(xy(0.0, 50.0))) < 0.01
}

test "a rose with a hub is fitted to a window's head, whether it's dropped short of it or through it" {
  rose = give_width(repeated(steadily([rim, hub, circle(320.0, 190.0, 70.0)]), 8), 0, 248).design
  moved = move_mark(steadily([tall_window], on: rose), 0, xy(0.0, each(-160.0, -200.0))).design
  shapes = moved.shapes()
  expect touches_both_sides(shapes[0], shapes[10]) and off_center(moved, 0, 1) < 0.01
  expect moved.sets == rose.sets and shapes[2..10].all(one => one.gap(shapes[0]) < 0.01)
  expect_sets(moved)
}

test "a new circle that's drawn close inside another still comes to touch it" {
  design = steadily(each([rim].list(), [rim, hub].list()) + [circle(320.0, 400.0, 250.0)])
  expect design.marks[0].shape.gap(design.marks[design.marks.size - 1].shape) < 0.01
}

// Any change that's fitted, to one of the circles or near it.
fn any_change(design: Design, edit dice: Rng) -> Change? {
  circles = design.positions().filter(at => design.marks[at].shape is :ring(_))
  at = circles[dice.below(circles.size)]
  ring = rings([design.marks[at].shape])[0]
  (out, size) = (polar(tau * dice.float(), 1.0), 15.0 + 50.0 * dice.float())
  near = ring.center + out * (ring.radius + 50.0 * dice.float() - 25.0)
  shape: Shape = match dice.below(10) {
    0 | 1 => circle(ring.center.x, ring.center.y, ring.radius * (0.2 + 1.4 * dice.float()))
    2 => circle(near.x + out.x * size, near.y + out.y * size, size)
    3 => circle(near.x - out.x * size, near.y - out.y * size, size)
    4 => :bar(Bar { from: near - out.turned() * size, to: near + out.turned() * size })
    5 | 6 => return Drag { at, grip: near, by: out * 2.0 * size }.dropped(design)
    7 => return mirror_mark(design, at)
    8 => {
      _ = try circle_of(design, at)
      return repeat_mark(design, at, Count.of(1 + dice.below(8)) else never)
    }
    else =>
      return give_width(design, at, try Width.of(try width_of(design, at) + dice.below(100) - 50))
  }

  draw(design, shape.outline().points(6.0))
}

test "in any sitting, circles that went into a fitting on one center come out on one" {
  set_time_limit(3m)
  seed = each(0..120)
  var dice = random.new(u64.wrap(seed))
  (x, y) = (250.0 + 140.0 * dice.float(), 250.0 + 100.0 * dice.float())
  holders = [[tall_window].list(), [rim].list(), []][seed % 3]
  var design = steadily(holders + [circle(x, y, 75.0), circle(x, y, 25.0)])
  for _ in 0..14 {
    change = (any_change(design, edit dice) catch _ { continue }) else continue
    design = change.design
    for i, shape in change.as_drawn {
      :ring(ring) = shape else continue
      around = rings(change.as_drawn[..i]).filter(other => span(other.center, ring.center) <= 1.0)
      is_close_inside = around.any(other => 0.0 < other.radius - ring.radius <= 33.0)
      if i >= change.kept.size and is_close_inside { continue }
      for j, earlier in change.as_drawn[..i] {
        if earlier is :ring(other) and around.has(other) { expect off_center(design, i, j) <= 1.0 }
      }
    }
  }
}

test "any rose with a hub comes to touch both sides of a window's head, wherever it's dropped near" {
  set_time_limit(3m)
  ringed = repeated(steadily([rim, hub, circle(320.0, 190.0, 70.0)]), 8)
  large = each(ringed, wheel(12), with_petals_of(3, wheel(8)), Pattern.rose.design())
  rose = steadily([tall_window], on: give_width(large, 0, each(210, 248)).design)
  (window, start) = (rose.marks[rose.marks.size - 1].shape, rose.marks[0].shape)

  // This is how far up it would just fit.
  snug = List
      .filled_by(300, i => F64(i))
      .first_where(up => start.moved(xy(0.0, -up)).gap(window) < 0.3)
    else panic("it never reaches the head")
  for (aside, short) in [(0.0, 30.0), (0.0, -20.0), (12.0, 15.0), (-22.0, 5.0)] {
    moved = move_mark(rose, 0, xy(aside, short - snug)).design
    expect touches_both_sides(moved.marks[0].shape, window) and off_center(moved, 0, 1) <= 1.0
    expect_sets(moved)
  }
}
