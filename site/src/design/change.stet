// What the page is given when a mark is drawn, moved or mirrored. Only this file can make one.
import ../fitting/alike { keeps_alike }
import ../fitting/cause { Cause, Fit }
import ../fitting/centers { keeps_centers }
import ../fitting/closeness { come_within }
import ../fitting/rules { Proviso, has_same_levels, is_fair_fitting }
import ../fitting/sets { MarkSet }
import ../fitting/sight { retraces }
import ../geometry/shape { Shape }
import ./design { Design, Mark }

// A design that has had a mark added or changed. `as_drawn` has its shapes before they were fitted.
// The older marks come first, and `kept` has the position that each of them had before.
pub type Change {
  pub readonly design: Design,
  pub readonly at: Int,
  pub readonly as_drawn: List<Shape>,
  pub readonly kept: List<Int>,
  pub readonly is_ornament: Bool = false,
}
  claim 0 <= @at < @design.marks.size
  // Whatever made the change, its marks were fitted by the rules.
  claim is_fair_fitting(@as_drawn, @design.shapes())
  claim keeps_centers(@as_drawn, @design.shapes(), @kept.size)

// Fits the marks that have just been drawn, dropped or given a width.
pub fn Change.fitting(
  drawn: Design,
  kept: [Int],
  cause: Cause,
  proviso: Proviso? = none,
) -> Change {
  require cause is not :copied(_, _), 0 <= cause.first() < drawn.marks.size
  proved require kept.size == cause.first_new(drawn.marks.size)

  claim result.at == cause.last(drawn.marks.size) and result.design.marks.size == drawn.marks.size
  claim result.as_drawn.size == drawn.marks.size and result.kept == kept
  claim identical(result.design.sets, drawn.sets)
  claim if cause is :given_a_width(load) {
    keeps_alike(result.as_drawn, result.design.shapes(), load.at)
  }

  claim if proviso == :same_levels { has_same_levels(result.as_drawn, result.design.shapes()) }
  claim every i, mark in drawn.marks {
    identical(result.as_drawn[i], mark.shape)
      and identical(result.design.marks[i].ornament, mark.ornament)
  }

  claim every i in 0..drawn.marks.size {
    every j in 0..i { result.design.were_apart(i, j) == drawn.were_apart(i, j) }
  }

  Change {
    design: drawn.fitted(cause, proviso: proviso),
    at: cause.last(drawn.marks.size),
    as_drawn: drawn.shapes(),
    kept,
  }
}

pub fn Change.of_ornament(design: Design, at: Int) -> Change {
  require 0 <= at < design.marks.size

  claim identical(result.design, design) and result.at == at

  Change { design, at, as_drawn: design.shapes(), kept: design.positions(), is_ornament: true }
}

// Fits the copies in a set, of which the first is the one that was chosen.
pub fn Change.fitting_together(drawn: Design, kept: [Int], set: MarkSet, fit: Fit) -> Change {
  require set.members.size > 0 and 0 <= set.members[0] < drawn.marks.size

  claim result.at == set.members[0] and result.design.marks.size == drawn.marks.size
  claim result.kept == kept
  claim identical(result.design.sets, drawn.sets) and identical(result.as_drawn, drawn.shapes())
  claim every i in 0..drawn.marks.size {
    identical(result.design.marks[i].ornament, drawn.marks[i].ornament)
      and every j in 0..i { result.design.were_apart(i, j) == drawn.were_apart(i, j) }
  }

  Change {
    design: drawn.fitted_together(set, fit),
    at: set.members[0],
    as_drawn: drawn.shapes(),
    kept,
  }
}

// Marks that have been set out just where they belong.
pub fn Change.unfitted(design: Design, kept: [Int], at: Int) -> Change {
  require 0 <= at < design.marks.size

  claim identical(result.design, design) and result.at == at and result.kept == kept

  Change { design, at, as_drawn: design.shapes(), kept }
}

// The README's rules for any change that adds marks to the design `before`.
pub spec fn Change.adds_to(self, before: Design) -> Bool {
  @kept.size <= @at == @design.marks.size - 1
    and @design.marks.size <= 60
    and @keeps_ornaments_of(before)
    and @loses_no_opening_of(before)
    and @keeps_record_of(before)
    and @keeps_sets_of(before)
    and @judges_new_marks()
    and @keeps_to_floor(before)
}

// A mark is only off the floor if it already was, as in a design that an earlier version saved.
pub spec fn Change.keeps_to_floor(self, before: Design) -> Bool {
  every i, mark in @design.marks {
    mark.shape.is_on_floor() or (i < @kept.size and not before.marks[@kept[i]].shape.is_on_floor())
  }
}

// A mark only lies along another if it already did.
pub spec fn Change.hides_none(self, before: Design) -> Bool {
  every i, mark in @design.marks {
    every j, other in @design.marks {
      i == j
        or not retraces(mark.shape, other.shape)
        or (i < @kept.size
          and j < @kept.size
          and retraces(before.marks[@kept[i]].shape, before.marks[@kept[j]].shape))
    }
  }
}

pub spec fn Change.keeps_ornaments_of(self, before: Design) -> Bool {
  @kept.size <= @design.marks.size and every i, was in @kept {
    0 <= was < before.marks.size
      and (every j in 0..i { @kept[j] < was })
      and identical(@design.marks[i].ornament, before.marks[was].ornament)
  }
}

// A window that's joined to its legs is among the new marks, and still has its ornament.
spec fn Change.loses_no_opening_of(self, before: Design) -> Bool {
  every was, mark in before.marks {
    mark.shape is :bar(_)
      or @kept.has(was)
      or (mark.shape is :arch(_) and any i in @kept.size..@design.marks.size { @makes(i, mark) })
  }
}

// A bar only goes if a new mark runs along it.
pub spec fn Change.loses_no_bar_of(self, before: Design) -> Bool { @loses_no_bar_but(none, before) }

pub spec fn Change.loses_no_bar_but(self, replaced: Int?, before: Design) -> Bool {
  every was, mark in before.marks {
    mark.shape is not :bar(_)
      or was == replaced
      or @kept.has(was)
      or any i in @kept.size..@as_drawn.size { mark.is_followed_by(@as_drawn[i]) }
  }
}

pub spec fn Change.keeps_record_of(self, before: Design) -> Bool {
  @keeps_ornaments_of(before) and every i in 0..@kept.size {
    every j in 0..i {
      @design.were_apart(i, j) == before.were_apart(@kept[i], @kept[j])
    }
  }
}

// Every set still has the same marks, petals and all, round the same circle.
spec fn Change.keeps_sets_of(self, before: Design) -> Bool {
  every was in before.sets {
    was.petals.all(at => @kept.has(at)) and any set in @design.sets { set.is_left_of(was, @kept) }
  }
}

spec fn Change.judges_new_marks(self) -> Bool {
  every i in @kept.size..@design.marks.size {
    every j in 0..i {
      @design.were_apart(i, j) == not come_within(32.0, @as_drawn[i], @as_drawn[j])
    }
  }
}

// Whether the older marks went into the fitting where they stood.
pub spec fn Change.starts_from(self, before: Design) -> Bool {
  @keeps_ornaments_of(before)
    and every i, was in @kept { @as_drawn[i].is_still(before.marks[was].shape) }
}

// Whether the mark at `at` went into the fitting as this one, but for a sill or legs, and came out
// with its ornament.
pub spec fn Change.makes(self, at: Int, mark: Mark) -> Bool {
  0 <= at < @design.marks.size
    and identical(@as_drawn[at].without_legs(), mark.shape.without_legs())
    and identical(@design.marks[at].ornament, mark.ornament)
}

// Whether the mark at `at` is a window from the design `before`, which has been given legs.
pub spec fn Change.rejoins(self, at: Int, before: Design) -> Bool {
  any window in before.marks { window.shape is :arch(_) and @makes(at, window) }
}
