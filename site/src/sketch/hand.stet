// An unsteady hand, which sketches the pattern book's windows and gives the tests rough strokes.
import math { tau }
import random
import ../geometry/outline { Outline }
import ../geometry/point { Point, xy }

// Traces an outline, straying from it by up to about `wobble` each way. A seed repeats a stroke.
pub fn trace_by_hand(outline: Outline, wobble: F64, seed: Int) -> List<Point> {
  var dice = random.new(u64.wrap(seed))
  phases = List.filled_by(4, _ => dice.float() * tau)
  points = outline.points(6.0)
  List.filled_by(points.size, i => {
    along = tau * F64(i) / F64(points.size)
    drift = xy((1.3 * along + phases[0]).sin(), (1.7 * along + phases[1]).sin())
    tremor = xy((4.3 * along + phases[2]).sin(), (3.7 * along + phases[3]).sin())
    points[i] + (drift * 0.7 + tremor * 0.3) * wobble
  })
}
