test "each pattern's sketch is read as the window that it was meant to be" {
  pattern = Pattern.all[each(0..Pattern.all.size)]
  (parts, marks) = (parts_of(pattern), pattern.design().marks)
  expect marks.map(mark => mark.ornament.lobes) == parts.map(part => part.lobes)
  for i, part in parts {
    drawn = marks[i].shape.outline()
    expect part.shape.outline().points(20.0).all(point => drawn.distance(point) < 25.0)
  }
}
