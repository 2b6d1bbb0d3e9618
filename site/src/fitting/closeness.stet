// The rule that limits all fitting: marks are made to touch only when they were already close.
import ../geometry/shape { Shape }

// Two marks are close if their lines come within this distance, which is about a finger's width.
pub const reach = 32.0

// The thickness of a stone bar. Two lines that come this near would touch once they were carved.
pub const bar_width = 13.0

// Fitting never changes a position or a size by more than this.
pub const max_shift = 48.0

// Whether marks that were drawn as `before` may be changed to `after`.
pub fn is_allowed(before: [Shape], after: [Shape]) -> Bool {
  if after.size != before.size { return false }
  for i, shape in after {
    if not shape.is_sound() or not shape.difference(before[i]) <= max_shift { return false }
    for j in 0..i {
      if shape.gap(after[j]) <= bar_width and not before[i].gap(before[j]) <= reach { return false }
    }
  }

  true
}
