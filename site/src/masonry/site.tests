import ../design/helpers as sketches { exactly }
import ../geometry/shape { Arch }
import ./course { courses_of }

// How high on the site the middle of the stone gets, for a window that stands alone.
fn top_of_stone(span: F64, rise: F64, leg: F64) -> F64 {
  arch = Arch {
    left: 20.0,
    right: 20.0 + span,
    apex: 20.0,
    spring: 20.0 + rise,
    foot: 20.0 + rise + leg,
  }

  design = exactly([:arch(arch)])
  points = courses_of(design).flat_map(course => course.outline.points(20.0))
  placement_of(design).apply_to(Bounds.around(points)).top
}

// The wall's gable is at about 90.
test "the surround of a tall, narrow lancet stays in the wall" {
  expect top_of_stone(80.0, 540.0, 150.0) > 130.0
}

test "however steep or small a window is, it's as high as fits, and its surround stays in the wall" {
  (span, steepness) = (each(30.0, 80.0, 200.0), each(0.6, 0.87, 1.5, 3.0, 6.0, 20.0))
  rise = min(steepness * span, 600.0)
  expect 130.0 < top_of_stone(span, rise, max(each(500.0, 760.0) - rise, 0.0)) < 185.0
}
