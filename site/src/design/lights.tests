import ./helpers { steadily, three_circles }

fn top_of(shape: Shape) -> F64 { shape.bounds().top }

test "an upright that ends on a circle is cut down along with its twin" {
  design = steadily(three_circles(240.0, 340.0))
  expect design.marks[1].shape.gap(design.marks[4].shape) < 0.01

  shapes = arch_the_lights(design).design.shapes()
  for head in shapes[6..] {
    expect shapes[1..3].all(upright => top_of(upright).is_near(head.bounds().bottom, 0.01))
  }
}
