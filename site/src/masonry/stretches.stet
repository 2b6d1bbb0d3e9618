import ../geometry/outline { Outline }
import ../geometry/point { Point }

// Two distances along an outline. On a closed one, they may be in a second lap.
pub data Stretch { from: F64, to: F64 }

pub fn Stretch.length(self) -> F64 { @to - @from }

// The stretches of an outline whose points pass a test. One that's very short may be missed.
pub fn stretches_where(outline: Outline, passes: fn(Point) -> Bool) -> List<Stretch> {
  length = outline.length()
  steps = (length / 3.0).ceil().to_int_clamped(1, 5000)
  step = length / F64(steps)
  var found = List<Stretch>(), is_inside = false
  for i in 0..steps {
    was_inside = is_inside
    distance = (F64(i) + 0.5) * step
    is_inside = passes(outline.at(distance))
    if is_inside == was_inside { continue }

    boundary = if i == 0 {
      0.0
    } else {
      boundary_between(distance - step, distance, at => passes(outline.at(at)) == is_inside)
    }

    if is_inside {
      found.push(Stretch { from: boundary, to: length })
    } else {
      found[found.size - 1].to = boundary
    }
  }

  // A stretch that crosses the start of a closed outline was found in two parts.
  if outline.is_closed and is_inside and found.size > 1 and found[0].from == 0.0 {
    first = found.remove(0)
    found[found.size - 1].to += first.to
  }

  found
}

// Finds the end of a stretch closely, so that the two halves of a window are cut alike.
fn boundary_between(before: F64, after: F64, is_after: fn(F64) -> Bool) -> F64 {
  var low = before, high = after
  for _ in 0..10 {
    middle = (low + high) / 2.0
    if is_after(middle) { high = middle } else { low = middle }
  }

  (low + high) / 2.0
}
