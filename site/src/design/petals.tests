import ../fitting/contacts { touch_points }
import ../geometry/foil { foil }
import ../geometry/point { xy }
import ../geometry/samples { circle, mullion, tall_window }
import ./arching { arch_the_lights, has_bare_lights }
import ./drag { Drag }
import ./edits { mirror_mark, move_mark }
import ./helpers {
  deepest_overlap, expect_sets, hub, repeated, rim, rose_center, steadily, wheel, with_petals_of,
}
import ./pen { draw }
import ./refusal { Refusal }
import ./repeat { circle_of }

fn arched(design: Design) -> Design {
  after = arch_the_lights(design).design
  expect_sets(after)
  expect not has_bare_lights(after)
  after
}

fn petals(design: Design) -> List<Petal> {
  design.shapes().filter_map(shape => if shape is :petal(petal) { petal } else { none })
}

// How far from the center the spokes end, how wide the petals are, and how far out their tips are.
fn expect_rose(design: Design, springing: F64, span: F64, tip: F64) {
  [set] = design.sets.filter(set => not set.petals.is_empty()) else panic("there isn't one rose")
  ends = set.members.map(at => design.marks[at].shape.outline().curves[0].at(1.0))
  expect petals(design).size == ends.size
  for i, petal in petals(design) {
    expect petal.from.distance(ends[i]) < 1e-6
      and petal.to.distance(ends[(i + 1) % ends.size]) < 1e-6
    expect petal.from.distance(rose_center).is_near(springing, 1.0)
      and petal.span().is_near(span, 1.0)
    expect petal.tip().distance(rose_center).is_near(tip, 1.0)
  }
}

test "each gap gets a petal whose tip touches the rim, and the spokes are cut down" {
  (count, springing, span) =
    each((3, 140.0, 242.5), (8, 176.5, 135.0), (12, 198.0, 102.5), (24, 230.0, 60.0))
  design = arched(wheel(count))
  expect_rose(design, springing, span, tip: 280.0)
  expect design.marks.size == 2 + 2 * count and touch_points(design.shapes()).size == 3 * count
}

test "only three or more spokes are arched" {
  chord = Shape.bar(Bar { from: xy(250.0, 200.0), to: xy(390.0, 200.0) })
  for design in [
    wheel(1),
    wheel(2),
    repeated(steadily([rim, each(chord, circle(320.0, 200.0, 40.0))]), 6),
  ] {
    expect not has_bare_lights(design)
    expect arch_the_lights(design) fails Refusal.already_there
  }
}

test "a petal's tip touches the circle in the outer end of its gap, and the rest are alike" {
  count = each(1, 12)
  design = arched(repeated(steadily([circle(376.0, 189.0, 48.0)], on: wheel(12)), count))
  expect_rose(design, 116.6, 60.4, tip: 165.0)
  expect petals(design)
      .count(petal => design.shapes()[14..14 + count].any(ring => ring.gap(:petal(petal)) < 1e-6))
    == count
  expect deepest_overlap(design.shapes()) < 0.01
}

test "a circle in the inner end of a gap doesn't lower the petals" {
  design = steadily([circle(375.0, 305.0, 30.0)], on: wheel(6))
  expect_rose(arched(design), 161.7, 161.7, tip: 280.0)
}

test "if the spokes stop short, the petals spring from their ends" {
  short = Shape.bar(Bar { from: xy(320.0, 330.0), to: xy(320.0, 215.0) })
  expect_rose(arched(repeated(steadily([rim, hub, short]), 12)), 185.0, 95.8, tip: 261.6)
}

test "if one petal has no room, none is added" {
  small = repeated(
    steadily([
      circle(320.0, 400.0, 130.0),
      hub,
      :bar(Bar { from: xy(320.0, 330.0), to: xy(320.0, 270.0) }),
    ]),
    20,
  )
  expect has_bare_lights(small) and not has_bare_lights(repeated(small, 24))

  // This one fills the gap from the rim almost to the hub.
  expect not has_bare_lights(steadily([circle(413.0, 238.0, 90.0)], on: wheel(6)))
}

test "petals that would make more than sixty marks are refused" {
  design = repeated(steadily([circle(320.0, 355.0, 22.0)], on: wheel(24)), 11)
  expect arch_the_lights(design) fails Refusal.too_many_copies(61)
}

test "one press arches both a window and the rose in it" {
  bar = Shape.bar(Bar { from: xy(320.0, 190.0), to: xy(320.0, 95.0) })
  rose =
    repeated(steadily([tall_window, mullion(320.0, 470.0), circle(320.0, 216.0, 124.0), bar]), 6)
  design = arched(rose)
  expect design.shapes().count(shape => shape is :arch(_)) == 3 and petals(design).size == 6
}

test "one press arches two roses, and every opening keeps its lobes" {
  var design = Design()
  for y in [200.0, 600.0] {
    bar = Shape.bar(Bar { from: xy(320.0, y - 50.0), to: xy(320.0, y - 150.0) })
    design =
      repeated(steadily([circle(320.0, y, 150.0), circle(320.0, y, 50.0), bar], on: design), 5)
  }

  design.correct(1, 4)
  design.correct(8, 6)
  expect arched(design).marks.map(mark => Int(mark.ornament.lobes))
    == [0, 4, 0, 0, 0, 0, 0, 0, 6] + List.filled(15, 0)
}

test "scallops in one petal give them all that count" {
  rose = arched(wheel(12))
  design = draw(rose, foil(rose.marks[each(14..26)].shape, 3).points(3.0)).design
  expect design.marks.map(mark => Int(mark.ornament.lobes))
    == List.filled(14, 0) + List.filled(12, 3)
}

test "a later mark is fitted to a petal, and the rose is carried whole" {
  rose = arched(wheel(8))
  design = steadily([circle(395.0, 219.0, 45.0)], on: rose)
  expect design.marks[18].shape.gap(design.marks[10].shape) < 0.01
  moved = move_mark(design, 0, xy(0.0, 80.0)).design
  expect_sets(moved)
  expect moved.sets == rose.sets
    and moved.marks[10].shape.difference(design.marks[10].shape.moved(xy(0.0, 80.0))) < 0.5
}

test "removing the spokes takes their petals, and removing the petals leaves the spokes" {
  (at, left) = each((2, 2), (20, 14), (0, 25))
  var design = arched(wheel(12))
  design.remove(at)
  expect design.marks.size == left and design.sets.size == (if left == 14 { 1 } else { 0 })
}

test "a petal whose circle has gone is an ordinary mark, which can be moved and mirrored" {
  var design = arched(wheel(5))
  design.remove(0)
  design.correct(6, 3)
  moved = move_mark(design, 6, xy(0.0, -60.0)).design
  expect mirror_mark(moved, 6).design.marks.map(mark => Int(mark.ornament.lobes))[6..]
    == [3, 0, 0, 0, 0, 3]
}

fn cusped_rose() -> Design { with_petals_of(3, wheel(12)) }

fn petal_lobes(design: Design) -> List<Int> {
  design.marks.filter(mark => mark.shape is :petal(_)).map(mark => Int(mark.ornament.lobes))
}

test "changing the spokes' count sets their petals out afresh, with the same lobes" {
  eight = repeated(cusped_rose(), 8, at: each(2, 7))
  expect eight.marks.size == 18 and petal_lobes(eight) == List.filled(8, 3)
  expect_rose(eight, 176.5, 135.0, tip: 280.0)
  expect_rose(repeated(eight, 24, at: 2), 230.0, 60.0, tip: 280.0)
  expect circle_of(eight, 17) is none
}

test "petals come back after a count that has no room for them" {
  count = each(1, 2)
  bare = repeated(cusped_rose(), count, at: 2)
  expect bare.marks.size == 2 + count and bare.marks[2].shape.gap(bare.marks[0].shape) < 0.01
  again = repeated(bare, 12, at: 2)
  expect_rose(again, 198.0, 102.5, tip: 280.0)
  expect petal_lobes(again) == List.filled(12, 3)
}

test "a count is refused if its petals would make too many marks" {
  design = repeated(steadily([circle(320.0, 355.0, 22.0)], on: cusped_rose()), 11)
  expect repeated(design, 23, at: 2).marks.size == 59
  expect repeated(design, 24, at: 2) fails Refusal.too_many_copies(61)
}

test "dragging a spoke or a petal turns the whole rose" {
  (at, grip) = each((2, xy(320.0, 260.0)), (14, xy(380.0, 180.0)))
  by = rose_center.toward(grip.swung(rose_center, 0.2), each(0.9, 1.05)) - grip
  design = Drag { at, grip, by }.dropped(cusped_rose()).design
  expect_sets(design)
  expect_rose(design, 198.0, 102.5, tip: 280.0)
  expect (design.marks[2].shape.middle() - rose_center).angle().is_near(0.2 - pi / 2.0, 0.001)
  expect petal_lobes(design) == List.filled(12, 3) and touch_points(design.shapes()).size == 36
  expect Drag { at, grip, by: xy(0.0, -150.0) }.dropped(design) fails Refusal.out_of_its_circle
}

test "dragging a rose's spokes keeps the lobes of its petals, and of the marks drawn after them" {
  var design = steadily(
    [circle(395.0, 219.0, 30.0), circle(50.0, 50.0, 30.0)],
    on: with_petals_of(3, wheel(8)),
  )
  design.correct(1, 6)
  design.correct(18, 4)
  design.correct(19, 5)
  grip = xy(320.0, 260.0)
  change = Drag { at: 2, grip, by: grip.swung(rose_center, 0.3) - grip }.dropped(design)
  expect change.kept == design.positions()[..10] + [18, 19]
  expect change.design.marks.map(mark => Int(mark.ornament.lobes))
    == [0, 6] + List.filled(8, 0) + [4, 5] + List.filled(8, 3)
}

test "a circle in a petal turns with it" {
  design = steadily([circle(395.0, 219.0, 30.0)], on: arched(wheel(8)))
  grip = xy(410.0, 160.0)
  after = Drag { at: 10, grip, by: grip.swung(rose_center, 0.3) - grip }.dropped(design).design
  expect after.marks[10].shape.difference(design.marks[18].shape.swung(rose_center, 0.3)) < 0.5
}
