// A mark that lies along another is hidden under it, since they're carved from one stone.
import ../geometry/shape { Shape }

const widest_stray = 20.0

pub fn retraces(shape: Shape, existing: Shape) -> Bool {
  (line, outline) = (shape.outline(), existing.outline())

  // Most pairs are far apart, which one point is enough to show.
  if outline.distance(line.curves[0].at(0.0)) > widest_stray { return false }
  tolerance = min(widest_stray, 0.15 * shape.bounds().longer_side())
  line.points(15.0).all(point => outline.distance(point) <= tolerance)
}

// Whether no mark has come to lie along another.
pub fn hides_no_mark(before: [Shape], after: [Shape]) -> Bool {
  claim if result {
    every i in 0..after.size {
      every j in 0..after.size { not is_newly_hidden(before, after, i, j) }
    }
  }

  every i in 0..after.size {
    every j in 0..after.size { not is_newly_hidden(before, after, i, j) }
  }
}

fn is_newly_hidden(before: [Shape], after: [Shape], at: Int, other: Int) -> Bool {
  at != other and retraces(after[at], after[other]) and not retraces(before[at], before[other])
}
