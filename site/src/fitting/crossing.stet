// A rule that limits all fitting: it never pushes a ring through another mark.
import ../geometry/shape { Ring, Shape }

// A line that cuts no further than this through another only touches it.
const graze = 1.0

// Whether marks that cross in `after` already did in `before`.
pub fn adds_no_crossing(before: [Shape], after: [Shape]) -> Bool {
  require before.size == after.size

  claim if result {
    every i in 0..after.size {
      every j in 0..i {
        if cross(after[i], after[j]) { cross(before[i], before[j]) }
      }
    }
  }

  for i in 0..after.size {
    for j in 0..i {
      if cross(after[i], after[j]) and not cross(before[i], before[j]) { return false }
    }
  }

  true
}

// Only a ring can be crossed, since ribs and arches are free to interlace.
pub fn cross(a: Shape, b: Shape) -> Bool {
  match (a, b) {
    (:ring(ring), other) | (other, :ring(ring)) => runs_through(other, ring)
    else => false
  }
}

// A line runs through a ring if it's inside it at one place and outside it at another.
fn runs_through(shape: Shape, ring: Ring) -> Bool {
  outline = shape.outline()
  outline.distance(ring.center) < ring.radius - graze
    and outline.curves.any(curve => curve.furthest(ring.center) > ring.radius + graze)
}
