// What becomes of neighboring marks as more is drawn round them.
import ../geometry/helpers as ruler { overlap }
import ../geometry/point { xy }
import ../geometry/samples { circle, mullion, tall_window }
import ../geometry/shape { Arch, Bar, Shape }
import ./design { Design, Mark }
import ./edits { move_mark }
import ./helpers {
  deepest_overlap, exactly, marks_of, saved_earlier, steadily, three_circles, three_heads,
}
import ./lights { add_heads }
import ./pen { add_marks }
import ./refusal { Refusal }

test "arching the lights pushes no circle through another mark" {
  (x, y) = each((225.0, 335.0), (230.0, 340.0), (240.0, 340.0))
  shapes = add_heads(steadily(three_circles(x, y))).design.shapes()
  expect shapes[6..] is [:arch(_), :arch(_), :arch(_)]
  expect deepest_overlap(shapes) <= 1.0

  :ring(top) = shapes[3] else panic("it isn't a circle")
  expect shapes[0].sides()[..2].all(side => side.distance(top.center).is_near(top.radius, 0.01))
}

test "heads that are drawn by hand push no circle through another mark" {
  shapes = steadily(three_circles(225.0, 335.0) + three_heads()).shapes()
  expect shapes.size == 9 and deepest_overlap(shapes) <= 1.0
}

test "circles that were drawn apart stay apart, whether the heads are added or drawn" {
  design = steadily(three_circles(225.0, 335.0))
  for arched in [add_heads(design).design, steadily(three_heads(), on: design)] {
    expect arched.marks.size == 9 and arched.marks[4].shape.gap(arched.marks[5].shape) > 13.0
  }
}

test "the heads rise to circles that can't come down to them, and the other touches are kept" {
  (x, y) = each((225.0, 335.0), (230.0, 340.0))
  shapes = add_heads(steadily(three_circles(x, y))).design.shapes()
  for (a, b) in [(3, 4), (3, 5), (4, 6), (4, 7), (5, 7), (5, 8)] {
    expect shapes[a].gap(shapes[b]) < 0.01
  }
}

test "marks that are drawn at one moment are all judged before any is fitted" {
  // Growing to touch the upright brings the circle within reach of the bar, which was 40 away.
  design = steadily([circle(200.0, 500.0, 60.0)])
  (near, far) =
    (mullion(110.0, 400.0), Shape.bar(Bar { from: xy(100.0, 400.0), to: xy(300.0, 400.0) }))
  shapes = add_marks(design, [Mark { shape: near }, Mark { shape: far }]).design.shapes()
  expect shapes[0].gap(shapes[1]) < 0.01 and shapes[0].gap(shapes[2]) > 13.0
}

test "circles that were close touch once the lights are arched" {
  shapes = add_heads(steadily(three_circles(240.0, 340.0))).design.shapes()
  expect shapes[4].gap(shapes[5]) < 0.01 and overlap(shapes[4], shapes[5]) < 0.01
}

test "a slight overlap becomes a touch, and a large one stays" {
  slight = steadily([circle(200.0, 400.0, 60.0), circle(310.0, 400.0, 60.0)]).shapes()
  expect slight[0].gap(slight[1]) < 0.01 and deepest_overlap(slight) < 0.01

  large = steadily([circle(260.0, 400.0, 100.0), circle(380.0, 400.0, 100.0)]).shapes()
  expect deepest_overlap(large).is_near(80.0, 1.0)
}

test "a circle that's drawn grazing the window isn't pushed out through it" {
  head = Shape.arch(Arch { left: 110.0, right: 320.0, apex: 270.0, spring: 450.0, foot: 450.0 })
  drawn = [tall_window, mullion(320.0, 450.0), head, circle(185.0, 350.0, 69.0)]
  shapes = steadily(drawn).shapes()
  expect overlap(shapes[3], shapes[0]) <= 13.0
}

test "circles that were drawn apart touch once one is dropped near the other" {
  design = steadily([circle(200.0, 400.0, 60.0), circle(400.0, 400.0, 60.0)])
  expect design.marks[0].shape.gap(design.marks[1].shape).is_near(80.0, 1.0)
  moved = move_mark(design, 1, xy(-60.0, 0.0)).design.shapes()
  expect moved[0].gap(moved[1]) < 0.01 and deepest_overlap(moved) < 0.01
}

// A window whose lower circles weren't close, but have drifted to 20 cm apart.
fn drifted() -> Design { steadily(three_circles(225.0, 335.0)) }

fn gap_once_arched(design: Design, first: Int) -> F64 {
  shapes = add_heads(design).design.shapes()
  shapes[first].gap(shapes[first + 1])
}

test "marks that are carried together are still known to have been apart" {
  expect gap_once_arched(move_mark(drifted(), 0, xy(-40.0, 10.0)).design, first: 4) > 13.0
}

test "marks are still known to have been apart once an earlier one is removed" {
  var design = steadily([circle(50.0, 50.0, 30.0)] + three_circles(225.0, 335.0))
  design.remove(0)
  expect gap_once_arched(design, first: 4) > 13.0
}

// Two bars, each of which makes the second of two circles grow toward the first.
fn gap_once_squeezed(design: Design) -> F64 {
  bars = [410.0, 590.0].map(y => Shape.bar(Bar { from: xy(220.0, y), to: xy(400.0, y) }))
  shapes = steadily(bars, on: design).shapes()
  shapes[0].gap(shapes[1])
}

test "a mark that's dropped is judged afresh against one that it touched" {
  touching = steadily([circle(100.0, 500.0, 60.0), circle(220.0, 500.0, 60.0)])
  expect gap_once_squeezed(move_mark(touching, 1, xy(35.0, 0.0)).design) > 13.0
}

test "an arch that's taken out of its window gets no sill that would touch what it carries" {
  light = Shape.arch(Arch { left: 200.0, right: 440.0, apex: 250.0, spring: 460.0, foot: 460.0 })
  y = each(400.0, 425.0)
  var design = steadily([tall_window, light, circle(320.0, y, 30.0)])
  design.remove(0)
  [arch, ring] = move_mark(design, 0, xy(0.0, 100.0)).design.shapes() else panic("one was lost")
  expect arch.outline().is_closed == (y == 400.0) and arch.gap(ring) > 13.0
}

test "a window that's joined from several strokes is judged when it's joined" {
  head = Shape.arch(Arch { left: 110.0, right: 530.0, apex: 56.0, spring: 420.0, foot: 420.0 })
  shapes = steadily([head, circle(460.0, 620.0, 50.0), mullion(110.0, 420.0)]).shapes()
  expect shapes.size == 2 and shapes[0].gap(shapes[1]) < 0.01
}

test "a design that an earlier version saved opens as it was, and what's close in it may touch" {
  opened = saved_earlier(drifted().marks)
  expect opened.marks == drifted().marks
  expect gap_once_arched(opened, first: 4) < 0.01
}

test "in a design that an earlier version saved, marks that stand apart stay apart" {
  gap = each(31.0, 35.0)
  opened = saved_earlier([100.0, 220.0 + gap].map(x => Mark { shape: circle(x, 500.0, 60.0) }))
  expect (gap_once_squeezed(opened) > 13.0) == (gap > 32.0)
}

// The last mark is drawn apart from the rest, and drifts left until it's as near as the rule
// allows. Then it takes only a rounding error to bring it within 13 cm.
fn barely_apart(others: [Shape], last: Shape) -> Design {
  drawn = exactly(others + [last])
  var nearest = copy drawn, allowed = 0.0, refused = 40.0
  for _ in 0..60 {
    drift = (allowed + refused) / 2.0
    if drawn.redrawn(marks_of(others + [last.moved(xy(-drift, 0.0))])) is some(drifted) {
      (nearest, allowed) = (drifted, drift)
    } else {
      refused = drift
    }
  }

  nearest
}

test "a move is refused if rounding would make two marks touch that it carries, and were apart" {
  design = barely_apart([tall_window, circle(150.0, 450.0, 15.0)], circle(215.0, 460.0, 15.0))
  expect move_mark(design, 0, xy(6.0 * 7.3, 0.0)) fails Refusal.would_touch

  moved = move_mark(design, 0, xy(7.3, 0.0)).design.shapes()
  expect moved[1].gap(moved[2]) > 13.0
}

test "the lights can be arched beside a mark that's barely apart from an upright that's cut" {
  uprights = [mullion(320.0, 560.0), mullion(each(215.0, 215.3), 440.3)]
  design = barely_apart([tall_window] + uprights, circle(270.0, each(540.0, 581.7, 700.1), 15.0))
  shapes = add_heads(design).design.shapes()
  expect shapes[2].bounds().top > 550.0 and shapes[2].gap(shapes[3]) > 13.0
}

test "a light's leg doesn't hop over a small circle that was drawn beside it" {
  light = Shape.arch(Arch { left: 141.0, right: 300.0, apex: 430.0, spring: 540.0, foot: 750.0 })
  shapes = steadily([tall_window, circle(126.0, 600.0, 13.0), light]).shapes()
  [window, ring, arch] = shapes.map(shape => shape.bounds()) else panic("one was lost")
  expect window.left < ring.middle().x < arch.left and deepest_overlap(shapes) < 0.01
}

// Whether a circle that was clear of a mark's upright lines is now on the other side of one.
fn has_changed_sides(before: [Shape], after: [Shape], ring: Int, other: Int) -> Bool {
  (was, now) = (before[ring].bounds().middle().x, after[ring].bounds().middle().x)
  (old_box, box) = (before[other].bounds(), after[other].bounds())
  overlap(before[ring], before[other]) == 0.0
    and ((was < old_box.left) != (now < box.left) or (was < old_box.right) != (now < box.right))
}

test "whether a light is drawn or dropped beside a small circle, no leg changes sides" {
  set_time_limit(3m)
  (radius, aside, room) = (each(12.5, 13.5, 15.0), each(0.0, 2.0, 6.0), each(0.5, 2.0, 5.0))
  x = 110.0 + aside + radius
  left = x + radius + room
  light = Shape.arch(Arch { left, right: 300.0, apex: 430.0, spring: 540.0, foot: 700.0 })
  ring = circle(x, 600.0, radius)
  pair = each([light, ring], [light.mirrored(320.0), ring.mirrored(320.0)])
  change = if each(true, false) {
    add_marks(exactly([tall_window, pair[1]]), marks_of([pair[0]]))
  } else {
    far = pair[0].moved(xy(0.0, -200.0))
    move_mark(exactly([tall_window, pair[1], far]), 2, xy(0.0, 200.0))
  }

  for other in [0, 2] {
    expect not has_changed_sides(change.as_drawn, change.design.shapes(), 1, other)
  }
}
