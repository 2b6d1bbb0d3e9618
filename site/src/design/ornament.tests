fn scallops(count: Int) -> List<Point> { List.filled(count, Point {}) }

test "scallops that are drawn one by one add up, and a whole set starts again" {
  var ornament = Ornament()
  for _ in 0..3 { expect ornament.count_in(scallops(1), [], is_whole: false) }
  expect ornament.lobes == 3
  expect ornament.count_in(scallops(5), [], is_whole: true)
  expect (ornament.lobes, ornament.strokes.size) == (5, 1)
}

test "a scallop that's drawn after a correction adds to the corrected count" {
  var ornament = Ornament()
  expect ornament.count_in(scallops(6), [], is_whole: true)
  ornament.correct(4)
  expect ornament.count_in(scallops(1), [], is_whole: false)
  expect (ornament.lobes, ornament.scallops.size) == (5, 7)
}
