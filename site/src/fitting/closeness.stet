// The rule that limits all fitting: marks are made to touch only when they were already close.
import ../geometry/gap { gap_between }
import ../geometry/shape { Shape }

// Two marks are close if their lines come within this distance, which is about a finger's width.
pub const reach = 32.0

// The thickness of a stone bar. Two lines that come this near would touch once they were carved.
pub const bar_width = 13.0

// Fitting never changes a position or a size by more than this.
pub const max_shift = 48.0

// Whether marks that were drawn as `before` may be changed to `after`.
pub fn is_allowed(before: [Shape], after: [Shape]) -> Bool {
  claim if result { after.size == before.size }
  claim if result {
    every i in 0..after.size {
      after[i].is_sound()
        and after[i].difference(before[i]) <= max_shift
        and after[i].has_sill() == before[i].has_sill()
    }
  }

  claim if result {
    every i in 0..after.size {
      every j in 0..i {
        if come_within(13.0, after[i], after[j]) { come_within(32.0, before[i], before[j]) }
      }
    }
  }

  if after.size != before.size { return false }
  for i in 0..after.size {
    if not (after[i].is_sound() and after[i].difference(before[i]) <= max_shift) { return false }
    if after[i].has_sill() != before[i].has_sill() { return false }
    for j in 0..i {
      invariant every done in 0..j {
        if come_within(13.0, after[i], after[done]) { come_within(32.0, before[i], before[done]) }
      }

      if would_touch(after[i], after[j]) and not are_close(before[i], before[j]) { return false }
    }
  }

  true
}

// A row for each mark, which says of each mark before it whether the two weren't close when they
// were drawn or dropped.
pub type Apartness = List<List<Bool>>

// Marks that aren't on record are judged as they stand.
pub fn were_apart(record: Apartness, shapes: [Shape], later: Int, earlier: Int) -> Bool {
  record.get(later)?.get(earlier) else (not are_close(shapes[later], shapes[earlier]))
}

// Whether no two marks that are on record as apart would touch.
pub fn keeps_apart(record: Apartness, shapes: [Shape]) -> Bool {
  every i in 0..shapes.size {
    every j in 0..i {
      record.get(i)?.get(j) != true or not would_touch(shapes[i], shapes[j])
    }
  }
}

pub fn are_close(a: Shape, b: Shape) -> Bool {
  claim never panics
  claim result == come_within(32.0, a, b)
  claim result == (a.gap(b) <= 32.0)

  a.gap(b) <= reach
}

pub fn would_touch(a: Shape, b: Shape) -> Bool {
  claim never panics
  claim result == come_within(13.0, a, b)
  claim result == (a.gap(b) <= 13.0)

  a.gap(b) <= bar_width
}

// Whether some line or arc of one mark is this near to one of the other's. The rules are stated by
// this, with their own numbers, so that they don't follow a slip in `Shape.gap` or in a constant.
pub spec fn come_within(distance: F64, a: Shape, b: Shape) -> Bool {
  any mine in a.lines() {
    any theirs in b.lines() { gap_between(mine, theirs) <= distance }
  }
}

// Taking a sill away leaves fewer lines, so it brings no two marks nearer.
pub proof fn no_nearer_without_sills(before: [Shape], after: [Shape]) {
  claim every i in 0..min(before.size, after.size) {
    every j in 0..i {
      if after[i].is_still(before[i]) and after[j].is_still(before[j]) {
        not come_within(13.0, after[i], after[j]) or come_within(13.0, before[i], before[j])
      }
    }
  }
}
