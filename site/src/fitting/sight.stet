// Two rules keep a mark in sight. It has some of its line on the floor, and it doesn't lie along
// another, where it would be hidden, since the two are carved from one stone. A saved design may
// break either, so an edit is only refused for breaking one anew.
//
// Every edit asks `stays_on_floor`. They differ on purpose in what they ask about hiding:
// - A stroke, a mirror copy or a head asks `lies_along_any` of each new mark, against the earlier
//   ones. So a long line may be drawn over a short one.
// - Petals ask it of themselves and of the spokes that they cut, against all other marks.
// - A move or a width asks `hides_no_mark`. It also asks `lies_along_any` of the mark that's put
//   down, against those that it left behind, even if it lay along one before.
// - A set's copies ask just `hides_no_mark`.
import ../geometry/shape { Shape }

const widest_stray = 20.0

// Whether a shape lies along another. A short line can lie along a long one, and not the reverse.
pub fn retraces(shape: Shape, existing: Shape) -> Bool {
  (line, outline) = (shape.outline(), existing.outline())

  // Most pairs are far apart, which one point is enough to show.
  if outline.distance(line.curves[0].at(0.0)) > widest_stray { return false }
  tolerance = min(widest_stray, 0.15 * shape.bounds().longer_side())
  line.points(15.0).all(point => outline.distance(point) <= tolerance)
}

// Whether a shape lies along one of the `others`, apart from those at the positions `except`.
pub fn lies_along_any(shape: Shape, others: [Shape], except: [Int] = []) -> Bool {
  claim result or every i, other in others { except.has(i) or not retraces(shape, other) }

  any i in 0..others.size { not except.has(i) and retraces(shape, others[i]) }
}

// Whether no mark has come to lie along another. Here and below, `after` has the marks of `before`
// in the same order, and then any new ones.
pub fn hides_no_mark(before: [Shape], after: [Shape]) -> Bool {
  claim if result {
    every i in 0..after.size {
      every j in 0..after.size { not is_newly_hidden(before, after, i, j) }
    }
  }

  every i in 0..after.size {
    every j in 0..after.size { not is_newly_hidden(before, after, i, j) }
  }
}

fn is_newly_hidden(before: [Shape], after: [Shape], at: Int, other: Int) -> Bool {
  at != other
    and retraces(after[at], after[other])
    and not (at < before.size and other < before.size and retraces(before[at], before[other]))
}

// Whether a mark is only off the floor if it already was.
pub fn stays_on_floor(before: [Shape], after: [Shape]) -> Bool {
  claim if result {
    every i, shape in after {
      if i < before.size { not shape.has_left_floor(before[i]) } else { shape.is_on_floor() }
    }
  }

  every i in 0..after.size {
    after[i].is_on_floor() or (i < before.size and not before[i].is_on_floor())
  }
}
