// Marks at the edges of the floor.
import random
import ../geometry/helpers as ruler { any_shape, distance_off_floor, ruler_error }
import ../geometry/point { polar, xy }
import ../geometry/samples { circle, mullion, tall_window }
import ../geometry/shape { Arch, Bar, Shape }
import ./design { Design }
import ./edits { mirror_mark, move_mark }
import ./helpers { doodle, marks_of, saved_earlier, steadily }
import ./lights { add_heads, missing_heads }
import ./pen { draw }
import ./refusal { Refusal }

// A large circle that runs off the floor's left edge, with a small one in it at its right.
fn circles_at_the_edge() -> Design {
  turn = (-145.0 / 190.0).acos()
  stroke = List.filled_by(101, i => xy(145.0, 400.0) + polar(turn * F64(i - 50) / 50.0, 190.0))
  steadily([circle(310.0, 400.0, 20.0)], on: draw(Design(), stroke).design)
}

test "a mirror copy that would be off the floor is refused" {
  design = circles_at_the_edge()
  expect design.marks.size == 2
  expect mirror_mark(design, 1) fails Refusal.off_the_floor
}

test "a mark is on the floor just when a ruler finds that some of its line is" {
  set_time_limit(2m)
  var dice = random.new(1)
  for _ in 0..1500 {
    shape = any_shape(edit dice).moved(xy(dice.float(), dice.float()) * 1100.0 - 550.0)
    distance = distance_off_floor(shape)
    if distance <= 0.0 { expect shape.is_on_floor() }
    if distance > ruler_error { expect not shape.is_on_floor() }
  }
}

expect mullion(0.0, 100.0).is_on_floor() and mullion(640.0 + 1e-10, 100.0).is_on_floor()

expect not circle(320.0, 400.0, 600.0).is_on_floor()
  and not circle(-40.0, -40.0, 50.0).is_on_floor()

test "whatever is doodled, every mark has some of its line on the floor" {
  set_time_limit(3m)
  for shape in doodle(each(0..150)).shapes() { expect distance_off_floor(shape) <= ruler_error }
}

test "a stroke that's off the floor is refused, and one along its edge isn't" {
  expect draw(Design(), [xy(660.0, 100.0), xy(660.0, 500.0)]) fails Refusal.off_the_floor
  x = each(0.0, 640.0)
  expect draw(Design(), [xy(x, 100.0), xy(x, 500.0)]).design.marks.size == 1
}

test "an upright by the edge isn't tidied off the floor" {
  window = Shape.arch(Arch { left: -10.0, right: 290.0, apex: 200.0, spring: 460.0, foot: 750.0 })
  bar = Shape.bar(Bar { from: xy(5.0, 100.0), to: xy(5.0, 600.0) })
  expect steadily([bar], on: saved_earlier(marks_of([window]))).marks[1].shape.bounds().left >= 0.0
}

test "a window can't be moved so that a mark that it carries is off the floor" {
  step = Shape.bar(Bar { from: xy(300.0, 755.0), to: xy(340.0, 755.0) })
  design = saved_earlier(marks_of([tall_window, step]))
  expect move_mark(design, 0, xy(0.0, 60.0)) fails Refusal.off_the_floor
}

test "a design that was saved with a mark off the floor opens as it was, and can be worked on" {
  shapes = circles_at_the_edge().shapes() + [circle(-23.0, 400.0, 22.0)]
  design = saved_earlier(marks_of(shapes))
  expect design.shapes() == shapes
  expect steadily([circle(500.0, 100.0, 50.0)], on: design).shapes()[..3] == shapes
  expect move_mark(design, 0, xy(0.0, 50.0)).design.marks[2].shape.bounds().right < 0.0
  expect move_mark(design, 0, xy(100.0, 0.0)).design.marks[2].shape.is_on_floor()
}

test "a light that's off the floor gets no head, and the others still do" {
  window = tall_window.moved(xy(-270.0, 0.0))
  design = saved_earlier(marks_of([window, mullion(-20.0, 450.0), mullion(120.0, 450.0)]))
  arched = add_heads(design).design
  expect arched.shapes()[3..].map(head => head.bounds().left) == [-20.0, 120.0]
  expect missing_heads(arched).is_empty()
}
