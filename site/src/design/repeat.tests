import json
import ../geometry/foil { foil }
import ../geometry/point { polar, xy }
import ../geometry/samples { bar, circle, tall_window }
import ../geometry/shape { Arch }
import ./copies { max_count }
import ./edits { mirror_mark }
import ./helpers {
  expect_set, fitted_in_turn, five_circles, hub, mark_near, repeated, rim, rings, rose_center,
  spoke, steadily,
}
import ./lights { missing_heads }
import ./pen { add_mark, draw }
import ./refusal { Refusal }

fn lobes(design: Design) -> List<Int> { design.marks.map(mark => Int(mark.ornament.lobes)) }

test "only a circle or a straight bar that's in a circle, off its center, can be repeated" {
  rib = Shape.bar(Bar { from: xy(150.0, 450.0), to: xy(200.0, 300.0), bow: 20.0 })
  across = bar(250.0, 400.0, 390.0, 400.0)
  design = fitted_in_turn([
    rim,
    hub,
    spoke,
    rib,
    across,
    circle(320.0, 355.0, 22.0),
    circle(60.0, 60.0, 40.0),
  ])
  expect design.positions().map(at => circle_of(design, at)) == [none, none, 0, none, none, 1, none]
  expect circle_of(steadily([tall_window, circle(320.0, 216.0, 124.0)]), 1) is none
}

test "any count stands at equal angles, and the chosen mark keeps its direction" {
  count = each(2..=max_count)
  before = steadily([rim, each(circle(400.0, 260.0, 60.0), bar(420.0, 300.0, 490.0, 230.0))])
  change = repeat_mark(before, 1, count)
  expect change.at == 1 and change.design.marks.size == count + 1
  expect change.design.fellows(1).size == count
  center = before.marks[0].shape.middle()
  expect_set(change.design, change.design.fellows(1), center)
  [was, now] = [before, change.design].map(
    design => (design.marks[1].shape.middle() - center).angle()
  ) else never
  expect now.is_near(was, 1e-9)
}

test "a bar becomes a spoke just if it points within ten degrees of the center" {
  degrees = each(-11.0, -9.0, 9.0, 11.0)
  (middle, half) = (rose_center + polar(1.0, 160.0), polar(1.0 + degrees * pi / 180.0, 60.0))
  drawn = Shape.bar(Bar { from: middle + half, to: middle - half })
  for shape in repeated(fitted_in_turn([rim, drawn]), 6).shapes()[1..] {
    aside = shape.outline().curves[0].offset(rose_center).abs()
    expect if degrees.abs() < 10.0 { aside < 1e-6 } else { aside > 30.0 }
  }
}

test "circles that would overlap just touch, and reach as far out as before" {
  count = each(4, 5, 12)
  shapes = repeated(fitted_in_turn([rim, circle(320.0, 270.0, 100.0)]), count).shapes()
  expect shapes[1].gap(shapes[2]) < 1e-6 and rings(shapes)[1].radius < 100.0
  expect rings(shapes)[1..]
    .all(ring => (ring.center.distance(rose_center) + ring.radius).is_near(230.0, 1e-6))
}

test "what's inside the chosen mark isn't copied" {
  design = steadily([rim, circle(320.0, 220.0, 60.0), circle(320.0, 220.0, 20.0)])
  expect repeated(design, 4, at: 1).marks.size == 6
}

test "a count of 1 leaves just the mark that was chosen, as an ordinary one" {
  five = five_circles()
  one = repeated(five, 1, at: 3)
  expect one.marks.size == 2 and one.sets.is_empty()
  expect one.marks[1].shape.difference(five.marks[3].shape) < 1e-6
}

test "a count is refused if a copy would be too small, hidden or off the floor" {
  near_center = steadily([rim, circle(320.0, 340.0, 30.0)])
  expect repeated(near_center, 20).marks.size == 21
  expect repeated(near_center, 21) fails Refusal.copy_too_small

  pair = steadily([rim, circle(320.0, 600.0, 40.0), circle(320.0, 200.0, 40.0)])
  expect repeated(pair, 3).marks.size == 5
  expect repeated(pair, 4) fails Refusal.copy_hidden

  at_edge = fitted_in_turn([circle(100.0, 400.0, 280.0), circle(300.0, 400.0, 30.0)])
  expect repeated(at_edge, 3).marks.size == 4
  expect repeated(at_edge, 2) fails Refusal.copy_off_the_floor
}

test "each copy is one of the floor's sixty marks" {
  spokes = repeated(steadily([rim, hub, spoke]), 24)
  twice = repeated(steadily([circle(353.0, 152.0, 20.0)], on: spokes), 24)
  design = steadily([circle(320.0, 355.0, 22.0)], on: twice)
  expect repeated(design, 10).marks.size == 60
  expect repeated(design, 11) fails Refusal.too_many_copies(61)
}

test "scallops in any one, or a correction, give the whole set that count" {
  var design = five_circles()
  design = draw(design, foil(design.marks[3].shape, 5).points(3.0)).design
  expect lobes(design) == [0, 5, 5, 5, 5, 5]
  for mark in design.marks[1..] {
    expect mark.ornament.scallops.size == 5
      and mark.ornament.scallops.all(point => mark.shape.holds(point, margin: 1.0))
  }

  // One more scallop, in another of them.
  design = draw(
    design,
    foil(design.marks[2].shape, 4).curves[0..1]
      .flat_map(lobe => List.filled_by(21, i => lobe.at(F64(i) / 20.0))),
  ).design
  expect lobes(design) == [0, 6, 6, 6, 6, 6]
  design.correct(5, 3)
  expect lobes(design) == [0, 3, 3, 3, 3, 3]
  expect lobes(repeated(design, 7)) == [0, 3, 3, 3, 3, 3, 3, 3]
}

test "Remove takes the whole set, and removing its circle leaves ordinary marks" {
  var design = steadily([circle(60.0, 60.0, 40.0)], on: five_circles())
  var without_set = copy design
  without_set.remove(3)
  expect without_set.shapes() == [design.marks[0].shape, design.marks[6].shape]

  design.remove(0)
  design.correct(2, 3)
  expect lobes(design) == [0, 0, 3, 0, 0, 0] and design.sets.is_empty()
}

test "a set outlasts the removal of an older mark, and being saved" {
  var design = repeated(steadily([circle(60.0, 60.0, 40.0), rim, circle(320.0, 200.0, 40.0)]), 5)
  design.remove(0)
  expect json.decode<Design>(json.encode(design)) == design
  expect design.fellows(2) == [2, 3, 4, 5, 1] and circle_of(design, 2) == 0
}

test "a saved design whose set isn't whole can't be read" {
  text = json.encode(five_circles())
  members = each("[1,2,3,4]", "[1,3,2,4,5]", "[1,2,3,4,9]", "[]")
  expect json.try_decode<Design>(text.replace("[1,2,3,4,5]", members)) is none
}

test "Mirror copies only the chosen mark, as an ordinary one" {
  three = repeated(steadily([rim, circle(420.0, 227.0, 30.0)]), 4)
  change = mirror_mark(three, mark_near(three, 420.0, 227.0))
  expect change.design.marks.size == 6 and change.design.fellows(change.at) == [5]
  expect change.design.fellows(1).size == 4
}

// A set of two upright bars, of which the right one runs from (420, 300) down to (420, 500).
fn two_uprights() -> Design {
  repeated(fitted_in_turn([rim, bar(420.0, 300.0, 420.0, 500.0)]), 2)
}

test "a bar in a set isn't taken for a window's leg" {
  head = Shape.arch(Arch { left: 420.0, right: 630.0, apex: 60.0, spring: 290.0, foot: 290.0 })
  (lone, set) = (repeated(two_uprights(), 1, at: 1), two_uprights())
  expect add_mark(lone, Mark { shape: head }).design.marks.size == 2
  design = add_mark(set, Mark { shape: head }).design
  expect design.marks.size == 4 and design.sets == set.sets
}

test "a bar in a set isn't joined to a later stroke" {
  half = Shape.bar(Bar { from: xy(590.0, 400.0), to: xy(520.0, 520.0) })
  other_half = Shape.bar(Bar { from: xy(600.0, 400.0), to: xy(638.0, 520.0), bow: 12.0 })
  lone = steadily([rim, half])
  expect steadily([other_half], on: lone).marks[1].shape is :arch(_)
  design = steadily([other_half], on: repeated(lone, 3))
  expect design.marks.size == 5 and design.fellows(1) == [1, 2, 3]
}

test "a spoke doesn't divide the window that it's in into lights" {
  lone = fitted_in_turn([tall_window, circle(320.0, 600.0, 150.0), bar(320.0, 650.0, 320.0, 750.0)])
  expect missing_heads(lone).size == 2 and missing_heads(repeated(lone, 2)).is_empty()
}

test "a design that was saved before there were sets opens as it was, and can be given one" {
  design = json.decode<Design>(
    `{"marks":[{"shape":{"ring":{"center":{"x":320,"y":400},"radius":280}}},`
      + `{"shape":{"ring":{"center":{"x":320,"y":190},"radius":70}}}],"apart":[[],[false]]}`
  )
  expect design.shapes() == [rim, circle(320.0, 190.0, 70.0)] and design.sets.is_empty()
  expect repeated(design, 6).marks.size == 7
}
