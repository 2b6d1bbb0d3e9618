// What Move does to the marks that it carries, and to those that it leaves.
import ../geometry/point { xy }
import ../geometry/shape { Arch, Shape }
import ./design { Design }
import ./edits { move_mark }
import ./helpers { circle, mullion, steadily, tall_window }
import ./patterns { Pattern }

const light =
  Shape.arch(Arch { left: 260.0, right: 380.0, apex: 330.0, spring: 440.0, foot: 620.0 })

// Windows that stand alone: some whose tracery hardly touches them, and then the patterns.
fn lone_window(number: Int) -> Design {
  loose: List<List<Shape>> = [
    [tall_window, mullion(320.0, 450.0)],
    [tall_window, circle(320.0, 550.0, 80.0)],
    [tall_window, light, circle(320.0, 520.0, 20.0)],
    [circle(320.0, 400.0, 200.0), circle(320.0, 400.0, 70.0)],
  ]
  if loose.get(number) is some(shapes) {
    steadily(shapes)
  } else {
    Pattern.all[number - 4].design()
  }
}

test "wherever a lone window is dropped, it and its tracery are all shifted alike" {
  set_time_limit(2m)
  design = lone_window(each(0..9))
  for (x, y) in [(0.0, 0.0), (9.0, 0.0), (-18.0, 12.0), (19.0, -25.0), (30.0, 9.0)] {
    moved = move_mark(design, 0, xy(x, y)).design.shapes()
    shift = moved[0].bounds().middle() - design.marks[0].shape.bounds().middle()
    expect shift.distance(xy(if x.abs() < 20.0 { 0.0 } else { x }, y)) < 0.05
    for i, shape in design.shapes() { expect moved[i].difference(shape.moved(shift)) < 0.05 }
  }
}

// A window with another arch just inside it, which is fitted onto its legs.
fn nested_arches(inner_tip: F64) -> Design {
  steadily([
    :arch(Arch { left: 170.0, right: 470.0, apex: 250.0, spring: 450.0, foot: 650.0 }),
    :arch(Arch { left: 200.0, right: 440.0, apex: inner_tip, spring: 450.0, foot: 650.0 }),
  ])
}

test "an arch isn't hidden under its window when that's dragged sideways" {
  design = nested_arches(inner_tip: 315.0)
  moved = move_mark(design, 0, xy(80.0, 0.0)).design.shapes()
  expect (moved[1].bounds().top - moved[0].bounds().top).is_near(28.0, 0.5)
  for i, shape in design.shapes() {
    expect moved[i].difference(shape.moved(xy(80.0, 0.0))) < 0.01
  }
}
