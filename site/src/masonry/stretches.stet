import ../geometry/outline { Outline }
import ../geometry/point { Point }

// Two distances along an outline. On a closed one, they may be in a second lap.
pub data Stretch { from: F64, to: F64 }

pub fn Stretch.length(self) -> F64 { @to - @from }

// The stretches of an outline whose points pass a test, to within a unit or two.
pub fn stretches_where(outline: Outline, passes: fn(Point) -> Bool) -> List<Stretch> {
  length = outline.length()
  steps = (length / 3.0).ceil().to_int_clamped(1, 5000)
  step = length / F64(steps)
  var found = List<Stretch>(), is_inside = false
  for i in 0..steps {
    was_inside = is_inside
    is_inside = passes(outline.at((F64(i) + 0.5) * step))
    if is_inside and not was_inside { found.push(Stretch { from: F64(i) * step, to: length }) }
    if was_inside and not is_inside { found[found.size - 1].to = F64(i) * step }
  }

  // A stretch that crosses the start of a closed outline was found in two parts.
  if outline.is_closed and is_inside and found.size > 1 and found[0].from == 0.0 {
    first = found.remove(0)
    found[found.size - 1].to += first.to
  }

  found
}
