// What becomes of neighboring marks as more is drawn round them.
import ../geometry/point { xy }
import ../geometry/shape { Bar, Shape }
import ./design { Mark }
import ./edits { move_mark }
import ./helpers { circle, deepest_overlap, mullion, overlap, steadily, three_circles, three_heads }
import ./lights { arch_the_lights }
import ./pen { add_marks }

test "arching the lights pushes no circle through another mark" {
  (x, y) = each((225.0, 335.0), (230.0, 340.0), (240.0, 340.0))
  shapes = arch_the_lights(steadily(three_circles(x, y))).design.shapes()
  expect shapes[6..] is [:arch(_), :arch(_), :arch(_)]
  expect deepest_overlap(shapes) <= 1.0

  :ring(top) = shapes[3] else panic("it isn't a circle")
  expect shapes[0].sides()[..2].all(side => side.distance(top.center).is_near(top.radius, 0.01))
}

test "heads that are drawn by hand push no circle through another mark" {
  shapes = steadily(three_circles(225.0, 335.0) + three_heads()).shapes()
  expect shapes.size == 9 and deepest_overlap(shapes) <= 1.0
}

test "circles that were drawn apart stay apart, whether the heads are added or drawn" {
  design = steadily(three_circles(225.0, 335.0))
  for arched in [arch_the_lights(design).design, steadily(three_heads(), on: design)] {
    expect arched.marks.size == 9 and arched.marks[4].shape.gap(arched.marks[5].shape) > 13.0
  }
}

test "marks that are drawn at one moment are all judged before any is fitted" {
  // Growing to touch the upright brings the circle within reach of the bar, which was 40 away.
  design = steadily([circle(200.0, 500.0, 60.0)])
  (near, far) =
    (mullion(110.0, 400.0), Shape.bar(Bar { from: xy(100.0, 400.0), to: xy(300.0, 400.0) }))
  shapes = add_marks(design.marks, [Mark { shape: near }, Mark { shape: far }]).design.shapes()
  expect shapes[0].gap(shapes[1]) < 0.01 and shapes[0].gap(shapes[2]) > 13.0
}

test "circles that were close touch once the lights are arched" {
  shapes = arch_the_lights(steadily(three_circles(240.0, 340.0))).design.shapes()
  expect shapes[4].gap(shapes[5]) < 0.01 and overlap(shapes[4], shapes[5]) < 0.01
}

test "a slight overlap becomes a touch, and a large one stays" {
  slight = steadily([circle(200.0, 400.0, 60.0), circle(310.0, 400.0, 60.0)]).shapes()
  expect slight[0].gap(slight[1]) < 0.01 and deepest_overlap(slight) < 0.01

  large = steadily([circle(260.0, 400.0, 100.0), circle(380.0, 400.0, 100.0)]).shapes()
  expect deepest_overlap(large).is_near(80.0, 1.0)
}

test "circles that were drawn apart touch once one is dropped near the other" {
  design = steadily([circle(200.0, 400.0, 60.0), circle(400.0, 400.0, 60.0)])
  expect design.marks[0].shape.gap(design.marks[1].shape).is_near(80.0, 1.0)
  moved = move_mark(design, 1, xy(-60.0, 0.0)).design.shapes()
  expect moved[0].gap(moved[1]) < 0.01 and deepest_overlap(moved) < 0.01
}
