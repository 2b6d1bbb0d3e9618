import ../fitting/contacts { touch_points }

test "each pattern's sketch is read as the window that it was meant to be" {
  pattern = Pattern.all[each(0..Pattern.all.size)]
  (parts, marks) = (parts_of(pattern), pattern.design().marks)
  expect marks.map(mark => mark.ornament.lobes) == parts.map(part => part.lobes)
  for i, part in parts {
    drawn = marks[i].shape.outline()
    expect part.shape.outline().points(20.0).all(point => drawn.distance(point) < 25.0)
  }
}

test "each pattern has all of its touches" {
  expect Pattern.all.map(pattern => touch_points(pattern.design().shapes()).size)
    == [6, 15, 18, 8, 24]
}

fn sketched_by(pattern: Pattern, hand: Int) -> Design {
  var design = Design()
  for i, outline in pattern.outlines(inset: 5.0) {
    wobble = min(7.0, 0.03 * outline.bounds().longer_side())
    design = draw(design, trace_by_hand(outline, wobble, 100 * hand + i)).design
  }

  design
}

test "whichever hand sketches two lights, the circle touches the window and both heads" {
  design = sketched_by(:two_lights, hand: each(1..=40))
  [window, _, left, right, roundel] = design.shapes() else panic("there aren't five marks")
  expect [window, left, right].all(arch => roundel.gap(arch) < 0.01)
  expect left.mirrored(window.bounds().middle().x).difference(right) < 0.01
  expect design.marks.map(mark => mark.ornament.lobes) == [0, 0, 3, 3, 6]
}

test "whichever hand sketches three circles, they touch each other and the window" {
  shapes = sketched_by(:three_circles, hand: each(1..=20)).shapes()
  touching = [shapes[0]] + shapes[6..]
  for i in 0..4 {
    for j in 0..i { expect touching[i].gap(touching[j]) < 0.01 }
  }
}

test "whichever hand sketches the great window, its small circles fill their arches" {
  set_time_limit(2m)
  marks = sketched_by(:great_window, hand: each(1..=12)).marks
  expect marks.map(mark => mark.ornament.lobes) == [0, 0, 0, 0, 8, 0, 0, 3, 3, 3, 3, 4, 4]
  expect marks[11].shape.bounds().width() > 125.0
  expect [2, 7, 8].all(arch => marks[11].shape.gap(marks[arch].shape) < 0.01)
}
