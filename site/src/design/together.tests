// How sets are fitted, both when they're set out and when a later mark is drawn.
import ../fitting/contacts { touch_points }
import ../geometry/point { xy }
import ../geometry/samples { circle }
import ../geometry/shape { Arch, Bar, Shape }
import ./design { Design }
import ./helpers {
  deepest_overlap, exactly, expect_sets, hub, repeated, rim, rose_center, spoke, steadily,
}

fn dots(design: Design) -> Int { touch_points(design.shapes()).size }
fn radius(design: Design, at: Int) -> F64 { design.marks[at].shape.bounds().width() / 2.0 }

test "copies that are close grow until they touch, and those that aren't stay as they are" {
  one = steadily([rim, circle(320.0, 190.0, 70.0)])
  (count, size, touches) = each((6, 70.0, 6), (8, 77.5, 16), (12, 57.6, 24))
  design = repeated(one, count)
  expect radius(design, 1).is_near(size, 0.5) and dots(design) == touches
  expect design.marks[0] == one.marks[0]
  expect_sets(design)
}

test "a gap that only one copy has is left" {
  design = steadily([rim, circle(320.0, 620.0, 20.0), circle(320.0, 250.0, 40.0)])
  two = repeated(design, 2)
  expect two.marks[3].shape.gap(two.marks[1].shape).is_near(10.0, 8.0)
  expect two.shapes()[..3].map(shape => shape.bounds())
    == design.shapes().map(shape => shape.bounds())
}

test "if growing would push one copy through another mark, they all leave the gap" {
  // The small circle is 3 cm from where the bottom one of eight goes.
  design = steadily([rim, circle(320.0, 517.0, 20.0), circle(320.0, 190.0, 70.0)])
  eight = repeated(design, 8)
  expect radius(eight, 2).is_near(70.0, 0.5) and deepest_overlap(eight.shapes()) < 1.0
}

test "every spoke touches its hub, even one that was saved a little off center" {
  short = Shape.bar(Bar { from: xy(320.0, 315.0), to: xy(320.0, 130.0) })
  wheel = each(
    steadily([rim, short, hub]),
    steadily([rim, hub, short]),
    exactly([rim, circle(320.0, 399.5, 84.5), short]),
    exactly([rim, circle(320.0, 392.5, 77.5), short]),
  )
  count = each(3, 12, 24)
  design = repeated(wheel, count, at: wheel.shapes().find_where(shape => shape is :bar(_)))
  expect dots(design) == 2 * count
  expect_sets(design)
}

test "spokes that nearly reach the center meet there" {
  bar = Shape.bar(Bar { from: xy(320.0, 388.0), to: xy(320.0, 120.0) })
  design = repeated(steadily([rim, bar]), 6)
  expect design.shapes()[1..]
    .all(shape => shape.outline().distance(design.marks[0].shape.middle()) < 0.01)
}

test "circles between spokes touch them, the rim and each other" {
  wheel = repeated(steadily([rim, hub, spoke]), 12)
  design = repeated(steadily([circle(376.0, 189.0, 48.0)], on: wheel), 12)
  shapes = design.shapes()
  for at in design.fellows(14) {
    expect radius(design, at).is_near(57.6, 0.5)
    expect shapes[..14].count(other => other.gap(shapes[at]) < 0.01) == 3
  }

  expect_sets(design)
}

test "a later mark is fitted to a set, which changes alike" {
  four = repeated(steadily([rim, circle(320.0, 200.0, 40.0)]), 4)
  (later, near) = each((circle(320.0, 295.0, 40.0), 1), (circle(430.0, 430.0, 40.0), 2))
  design = steadily([later], on: four)
  expect design.marks[5].shape.gap(design.marks[near].shape) < 0.01 and design.sets == four.sets
  expect_sets(design)
}

test "a rose grows to fit a window that's drawn round it, and keeps its touches" {
  rose = repeated(steadily([circle(320.0, 450.0, 180.0), circle(320.0, 315.0, 45.0)]), 8)
  window = Shape.arch(Arch { left: 125.0, right: 515.0, apex: 60.0, spring: 400.0, foot: 760.0 })
  design = steadily([window], on: rose)
  expect dots(rose) == 16 and dots(design) == 16 and radius(design, 0).is_near(195.0, 0.01)
  expect_sets(design)
}

test "a set inside one of a set stays round its center as the count changes" {
  outer = repeated(steadily([rim, circle(320.0, 190.0, 70.0)]), 6)
  both = repeated(steadily([circle(320.0, 220.0, 20.0)], on: outer), 3)
  design = repeated(both, each(1, 8, 12), at: 1)
  expect design.sets.any(set => set.circle == 1 and set.members.size == 3)
  expect_sets(design)
}

fn expect_same_lines(a: Design, b: Design) {
  expect a.marks.size == b.marks.size
  expect a.shapes().all(mine => b.shapes().any(theirs => mine.difference(theirs) < 0.001))
}

test "counts can be tried freely, and a count of 1 gives back the mark that was drawn" {
  one = steadily([rim, circle(320.0, 190.0, 70.0)])
  eight = repeated(one, 8)
  twelve = steadily([circle(60.0, 60.0, 30.0)], on: repeated(eight, 12, at: 1))
  expect_same_lines(repeated(twelve, 8, at: 1), steadily([circle(60.0, 60.0, 30.0)], on: eight))
  expect_same_lines(repeated(repeated(eight, 12, at: 1), 1, at: 1), one)
}

test "going back to a count gives the same set, even one that would now be fitted otherwise" {
  // These are changed a little by a hub, which is then removed.
  eight = repeated(steadily([rim, circle(320.0, 250.0, 45.0)]), 8)
  with_hub = steadily([circle(320.0, 400.0, 80.0)], on: eight)
  var design = copy with_hub
  design.remove(design.marks.size - 1)
  stood = copy design
  for count in [12, each(1, 5), 8] { design = repeated(design, count, at: 1) }
  expect_same_lines(design, stood)
}

test "a set that's tried at 1 comes back round the same circle, though a smaller one holds its mark" {
  three = steadily(
    [circle(345.0, 225.0, 112.0)],
    on: repeated(steadily([rim, circle(320.0, 200.0, 40.0)]), 3),
  )
  expect_same_lines(repeated(repeated(three, 1, at: 1), 3, at: 1), three)
}

test "a count can be gone back to, though a later stroke was drawn along one of its copies" {
  short = Shape.bar(Bar { from: xy(320.0, 260.0), to: xy(320.0, 180.0) })
  long = Shape.bar(Bar { from: xy(320.0, 480.0), to: xy(320.0, 680.0) })
  four = steadily([long], on: repeated(steadily([rim, short]), 4))
  expect_same_lines(repeated(repeated(four, 3, at: 1), 4, at: 1), four)
}

test "a later mark is fitted among two dozen spokes that meet at the center" {
  var star = repeated(steadily([rim, :bar(Bar { from: rose_center, to: xy(320.0, 120.0) })]), 24)
  if each(false, true) { star.remove(0) }
  shapes = steadily([circle(350.0, 165.0, 25.0)], on: star).shapes()
  expect shapes.count(shape => shape is :bar(_) and shape.gap(shapes[shapes.size - 1]) < 0.01) == 2
}

test "trying a count of 1 doesn't pull the hub off center" {
  short = Shape.bar(Bar { from: xy(320.0, 315.0), to: xy(320.0, 130.0) })
  twelve = repeated(steadily([rim, short, hub]), 12, at: 1)
  expect_same_lines(repeated(repeated(twelve, 1, at: 1), 12, at: 1), twelve)
}
