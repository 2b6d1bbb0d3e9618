// All that a fitting has to keep to, and a way to solve ties that does.
import ../geometry/shape { Shape }
import ./alike { keeps_alike }
import ./cause { Cause }
import ./centers { keeps_centers }
import ./closeness { Apartness, come_within, is_allowed, keeps_apart }
import ./contacts { contacts }
import ./crossing { adds_no_crossing, are_pushed_through, cross_no_further, have_hopped }
import ./linkage { Linkage }
import ./sets { MarkSet, are_regular }
import ./sight { hides_no_mark, stays_on_floor }
import ./solver { solve }
import ./tie { Tie }

// One more rule, for a second try at a change whose first fitting broke it.
pub type Proviso = same_levels | nothing_hidden

// `drawn` has the marks as they were before the fitting.
pub data Rules {
  drawn: List<Shape>,
  cause: Cause,
  apart: Apartness,
  proviso: Proviso?,
  sets: List<MarkSet>,
}

pub data Solution { ties: List<Tie>, shapes: List<Shape> }

// The README's rules for one fitting, which takes the marks from `drawn` to `fitted`.
pub spec fn is_fair_fitting(drawn: [Shape], fitted: [Shape]) -> Bool {
  fitted.size == drawn.size and every i in 0..drawn.size {
    (identical(fitted[i], drawn[i]) or fitted[i].is_within_48_cm_of(drawn[i]))
      and fitted[i].has_sill() == drawn[i].has_sill()
      and not fitted[i].has_left_floor(drawn[i])
      and every j in 0..i {
        (not come_within(13.0, fitted[i], fitted[j]) or come_within(32.0, drawn[i], drawn[j]))
          and cross_no_further(drawn, fitted, i, j)
          and (identical(fitted, drawn) or not have_hopped(drawn, fitted, i, j))
      }
  }
}

// Whether every arch springs from the level that it was drawn at.
pub fn has_same_levels(drawn: [Shape], fitted: [Shape]) -> Bool {
  every i in 0..drawn.size {
    fitted[i].springing()?.bits() == drawn[i].springing()?.bits()
  }
}

pub fn Rules.allow(self, shapes: [Shape]) -> Bool {
  claim if result {
    is_fair_fitting(@drawn, shapes)
      and are_regular(@sets, shapes)
      and keeps_centers(@drawn, shapes, @cause.first_new(@drawn.size))
  }

  claim if result and @cause is :given_a_width(load) { keeps_alike(@drawn, shapes, load.at) }

  is_allowed(@drawn, shapes)
    and keeps_apart(@apart, shapes)
    and adds_no_crossing(@drawn, shapes)
    and keeps_centers(@drawn, shapes, @cause.first_new(@drawn.size))
    and stays_on_floor(@drawn, shapes)
    and are_regular(@sets, shapes)
    and (@cause is not :given_a_width(load) or keeps_alike(@drawn, shapes, load.at))
    and match @proviso {
      some(:same_levels) => has_same_levels(@drawn, shapes)
      some(:nothing_hidden) => hides_no_mark(@drawn, shapes)
      none => true
    }
}

// A ring that would be pushed through a neighbor is tied to it too, and so stops where they touch.
// If that isn't enough, the older rings stay where they are, and the new mark goes the whole way.
pub fn Rules.solve(
  self,
  start: [Shape],
  wanted: [Tie],
  newest: Int,
  linkage: Linkage,
) -> Solution? {
  for pins_rings in [false, true] {
    var ties = wanted.list()
    while solve(start, ties, newest, linkage, pins_rings: pins_rings) is some(shapes) {
      if @allow(shapes) { return Solution { ties, shapes } }
      stops = contacts(start).filter(tie => not ties.has(tie) and @is_overrun(tie, shapes))
      if stops.is_empty() { break }
      ties.append(stops)
    }
  }

  none
}

fn Rules.is_overrun(self, tie: Tie, shapes: [Shape]) -> Bool {
  (a, b) = tie.marks()
  are_pushed_through(@drawn, shapes, a, b)
}
