// Marks at the edges of the floor.
import ../geometry/point { polar, xy }
import ./design { Design }
import ./edits { mirror_mark }
import ./helpers { circle, steadily }
import ./pen { Refusal, draw }

// A large circle that runs off the floor's left edge, with a small one in it at its right.
fn circles_at_the_edge() -> Design {
  turn = (-145.0 / 190.0).acos()
  stroke = List.filled_by(101, i => xy(145.0, 400.0) + polar(turn * F64(i - 50) / 50.0, 190.0))
  steadily([circle(310.0, 400.0, 20.0)], on: draw(Design(), stroke).design)
}

test "a mirror copy that would be off the floor is refused" {
  design = circles_at_the_edge()
  expect design.marks.size == 2
  expect mirror_mark(design, 1) fails Refusal.off_the_floor
}
