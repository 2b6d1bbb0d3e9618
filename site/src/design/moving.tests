// What Move does to the marks that it carries, and to those that it leaves.
import random
import ../geometry/helpers as ruler { ruled_distance }
import ../geometry/point { xy }
import ../geometry/samples { circle, mullion, tall_window }
import ../geometry/shape { Arch, Bar, Shape }
import ./design { Design }
import ./edits { move_mark }
import ./helpers { doodle, exactly, steadily }
import ./patterns { Pattern }
import ./refusal { Refusal }

const light =
  Shape.arch(Arch { left: 260.0, right: 380.0, apex: 330.0, spring: 440.0, foot: 620.0 })

// Windows that stand alone: some whose tracery hardly touches them, and then the patterns.
fn lone_window(number: Int) -> Design {
  loose: List<List<Shape>> = [
    [tall_window, mullion(320.0, 450.0)],
    [tall_window, circle(320.0, 550.0, 80.0)],
    [tall_window, light, circle(320.0, 520.0, 20.0)],
    [circle(320.0, 400.0, 200.0), circle(320.0, 400.0, 70.0)],
  ]
  if loose.get(number) is some(shapes) {
    steadily(shapes)
  } else {
    Pattern.all[number - 4].design()
  }
}

test "wherever a lone window is dropped, it and its tracery are all shifted alike" {
  set_time_limit(2m)
  design = lone_window(each(0..9))
  for (x, y) in [(0.0, 0.0), (9.0, 0.0), (-18.0, 12.0), (19.0, -25.0), (30.0, 9.0)] {
    moved = move_mark(design, 0, xy(x, y)).design.shapes()
    shift = moved[0].bounds().middle() - design.marks[0].shape.bounds().middle()
    expect shift.distance(xy(if x.abs() < 20.0 { 0.0 } else { x }, y)) < 0.05
    for i, shape in design.shapes() { expect moved[i].difference(shape.moved(shift)) < 0.05 }
  }
}

// A window with another arch just inside it, which is fitted onto its legs.
fn nested_arches(inner_tip: F64) -> Design {
  steadily([
    :arch(Arch { left: 170.0, right: 470.0, apex: 250.0, spring: 450.0, foot: 650.0 }),
    :arch(Arch { left: 200.0, right: 440.0, apex: inner_tip, spring: 450.0, foot: 650.0 }),
  ])
}

test "an arch isn't hidden under its window when that's dragged sideways" {
  design = nested_arches(inner_tip: 315.0)
  moved = move_mark(design, 0, xy(80.0, 0.0)).design.shapes()
  expect (moved[1].bounds().top - moved[0].bounds().top).is_near(28.0, 0.5)
  for i, shape in design.shapes() {
    expect moved[i].difference(shape.moved(xy(80.0, 0.0))) < 0.01
  }
}

// How much further a mark strays from another's line than it would if it lay along it.
fn clearance(shape: Shape, other: Shape) -> F64 {
  furthest = shape.outline().points(15.0).map(point => ruled_distance(other, point)).max() else 0.0
  furthest - min(20.0, 0.15 * shape.bounds().longer_side())
}

fn expect_none_newly_hidden(before: [Shape], after: [Shape]) {
  for i in 0..after.size {
    for j in 0..after.size {
      if clearance(after[i], after[j]) < -0.01 { expect clearance(before[i], before[j]) < 0.01 }
    }
  }
}

test "a window with an arch just inside it can be dropped anywhere, and both stay in sight" {
  design = nested_arches(inner_tip: each(305.0, 310.0, 315.0, 320.0, 330.0))
  moved = move_mark(design, 0, xy(each(-80.0, 10.0, 80.0), each(-60.0, 0.0, 35.0))).design
  expect_none_newly_hidden(design.shapes(), moved.shapes())
}

test "in any doodle, no move leaves a mark lying along another that it didn't before" {
  set_time_limit(3m)
  seed = each(0..60)
  design = doodle(seed)
  var dice = random.new(u64.wrap(seed))
  for at in 0..design.marks.size {
    // Each is dropped near another, as marks are mostly hidden by what lands on them.
    other = design.marks[dice.below(design.marks.size)].shape.bounds()
    own = design.marks[at].shape.bounds()
    by = xy(other.left - own.left, other.top - own.top) + xy(dice.float(), dice.float()) * 20.0
    moved = move_mark(design, at, by).design catch _ { continue }
    expect_none_newly_hidden(design.shapes(), moved.shapes())
  }
}

test "a window can't be dropped so that its leg or its upright hides one that's left behind" {
  narrow = Shape.arch(Arch { left: 20.0, right: 260.0, apex: 200.0, spring: 410.0, foot: 750.0 })
  design = steadily([narrow, mullion(140.0, 450.0), mullion(500.0, 600.0)])
  expect move_mark(design, 0, xy(each(240.0, 360.0), 0.0)) fails Refusal.already_there
}

test "an arch that's taken out of its window gets no sill that would hide a bar at its foot" {
  bar = Shape.bar(Bar { from: xy(260.0, 620.0), to: xy(380.0, 620.0) })
  var design = steadily([tall_window, light, bar])
  design.remove(0)
  [arch, transom] = move_mark(design, 0, xy(90.0, 0.0)).design.shapes() else panic("one was lost")
  expect not arch.has_sill()
  expect transom.difference(design.marks[1].shape.moved(xy(90.0, 0.0))) < 0.01
}

test "a window that's dropped near an upright isn't centered if its leg would then hide that" {
  window = steadily([tall_window, mullion(320.0, 450.0)]).shapes()
  shapes = window.map(shape => shape.moved(xy(60.0, 0.0))) + [mullion(95.0, 550.0)]
  moved = move_mark(exactly(shapes), 0, xy(-45.0, 0.0)).design.shapes()
  expect moved.map(shape => shape.bounds().left.round()) == [125.0, 335.0, 95.0]
}
