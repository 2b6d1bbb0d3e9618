// Sets out the copies of a mark, when it's repeated or when its set is dropped.
import math { pi }
import ../fitting/cause { Fit }
import ../fitting/sets { MarkSet, angle_of, copy_of, in_step }
import ../fitting/sight { hides_no_mark, stays_on_floor }
import ../geometry/point { Point }
import ../geometry/shape { Bar, Ring, Shape }
import ../geometry/track { Extent, Track }
import ../lists { is_among }
import ./change { Change }
import ./design { Design, Mark, SoundShape, Trial, max_marks }
import ./judging { are_all_judged, are_judged_in_place, judged_when_renumbered, parties_of }
import ./petals { adds_petals, with_petals }
import ./refusal { Refusal }

pub const max_count = 24
pub type Count = Int where 1 <= it <= max_count

// So many copies of `first`, in place of the mark at `at` and the rest of its set. `marks` are the
// design's own, as they were dropped if the set was dragged. If there's a `petal`, the copies are
// given petals like it.
pub data Plan {
  at: Int,
  circle: Int,
  first: Shape,
  count: Count,
  sketched: Extent,
  marks: List<Mark>,
  fit: Fit,
  petal: Mark?,
  trial: Trial? = none,
}

pub fn set_out(design: Design, plan: Plan) -> Change {
  claim if succeeds { result.design.marks.size <= 60 }
  claim if succeeds and plan.count > 1 { heads_a_set(result.design, result.at, plan.count) }

  // The copies are fitted together, and then nothing is added but petals like the plan's.
  claim if succeeds {
    fitted_copies(design, plan) returns fitted
      and result.kept == fitted.kept
      and result.at == fitted.at
      and (not plan.is_drop_of(design) or drops_a_set(fitted, design, plan))
      and adds_petals(result.design, fitted.design, plan.petal?.ornament.lobes else 0)
  }

  claim if succeeds and plan.petal is none { identical(result, fitted_copies(design, plan)) }
  claim if succeeds { result.keeps_to_floor(design) }
  claim if succeeds and plan.fit != :as_it_is { result.hides_none(design) }

  var change = fitted_copies(design, plan)
  if plan.petal is not none
      and change.design.set_with(change.at) is some(set)
      and with_petals(change.design, set, model: plan.petal) is some(arched) {
    change = Change.unfitted(arched.on_trial(copy change.design.trial), change.kept, change.at)
  }

  (shapes, before) = (change.design.shapes(), design.shapes_at(change.kept))
  if shapes.size > max_marks { fail Refusal.too_many_copies(shapes.size) }
  if not stays_on_floor(before, shapes) { fail Refusal.off_the_floor }

  // A set that goes back to how it stood hides only what it hid then.
  if plan.fit != :as_it_is and not hides_no_mark(before, shapes) { fail Refusal.copy_hidden }
  change
}

// The copies in their places, with no petals.
pub fn fitted_copies(design: Design, plan: Plan) -> Change {
  claim if succeeds and plan.count > 1 { heads_a_set(result.design, result.at, plan.count) }
  claim if succeeds {
    every i, was in result.kept {
      0 <= was < design.marks.size and every j in 0..i { result.kept[j] < was }
    }
  }

  claim if succeeds and plan.is_drop_of(design) { drops_a_set(result, design, plan) }

  old_marks = old_marks_of(design, plan.at)
  total = design.marks.size - old_marks.size + plan.count
  if total > max_marks { fail Refusal.too_many_copies(total) }

  (drawn, placed) = with_copies(design, plan, old_marks)
  kept = drawn.positions().filter(i => placed.members.has(i) or not old_marks.has(i))
  set = placed.keeping(kept) else never
  trial = plan.trial.map(begun => Trial { ..begun, at: set.members[0], circle: set.circle })
  older = kept.filter(i => i < design.marks.size)
  prove if plan.is_drop_of(design) { older == kept }
  prove if plan.is_drop_of(design) and design.set_with(plan.at) is some(dropped) {
    every i in 0..design.marks.size { kept.has(i) or dropped.petals.has(i) }
  }

  prove if plan.is_drop_of(design) {
    every was in design.sets { kept.has(was.circle) and was.members.all(at => kept.has(at)) }
  } by {
    sets_outlast_petals(design, kept)
  }

  change = Change.fitting_together(drawn.keeping(kept).on_trial(trial), older, set, plan.fit)
  prove every i, was in kept {
    identical(change.as_drawn[i], drawn.marks[was].shape) and every j in 0..i {
      kept[j] < was and change.design.were_apart(i, j) == drawn.were_apart(was, kept[j])
    }
  }

  prove if plan.is_drop_of(design) { are_all_judged(change, design, old_marks) } by {
    judged_when_renumbered(change, drawn, design, old_marks)
  }

  change
}

proof fn sets_outlast_petals(design: Design, kept: [Int]) {
  require every i, mark in design.marks { kept.has(i) or mark.shape is :petal(_) }

  claim every set in design.sets { kept.has(set.circle) and set.members.all(at => kept.has(at)) }
}

// A mark's set and its petals, or just that mark.
fn old_marks_of(design: Design, at: Int) -> List<Int> {
  require 0 <= at < design.marks.size

  claim every was in design.fellows(at) { result.has(was) }
  claim if design.set_with(at) is some(set) and set.members.has(at) {
    every i: Int { result.has(i) == set.has(i) }
  }

  design.fellows(at) + (design.set_with(at)?.petals else [])
}

// Whether it's for a set that has been dragged, and so has the marks and the count that it had.
pub spec fn Plan.is_drop_of(self, design: Design) -> Bool {
  design.set_with(@at) is some(set)
    and set.members.has(@at)
    and @count == set.members.size
    and @marks.size == design.marks.size
}

// The README's rules for a set that has been dropped and fitted, but is yet to get its petals back.
pub spec fn drops_a_set(change: Change, before: Design, plan: Plan) -> Bool {
  set = before.set_with(plan.at) else return false
  change.design.marks.size == change.kept.size
    and (every was in change.kept { 0 <= was < before.marks.size })
    and are_all_judged(change, before, old_marks_of(before, plan.at))
    and (every was in 0..before.marks.size { change.kept.has(was) or set.petals.has(was) })
    and (every was in before.sets {
      was.has(plan.at) or any left in change.design.sets { left.is_left_of(was, change.kept) }
    })
    and every i, was in change.kept {
      identical(change.design.marks[i].ornament, plan.marks[was].ornament)
        and (before.is_in_set(was) or identical(change.as_drawn[i], plan.marks[was].shape))
    }
}

// Whether a mark is the first of a set of exactly so many.
pub spec fn heads_a_set(design: Design, at: Int, count: Int) -> Bool {
  any set in design.sets { set.members.size == count and set.members[0] == at }
}

// The design with the copies as well as the `old_marks`, and the set that they make. A mark whose
// direction is still wanted becomes the copy there, so it keeps its chalk and its number.
fn with_copies(design: Design, plan: Plan, old_marks: [Int]) -> (Design, MarkSet) {
  proved require every was in design.fellows(plan.at) { old_marks.has(was) }

  claim if succeeds {
    result.1.members.size == plan.count and (plan.count == 1 or is_among(result.1, result.0.sets))
  }

  claim if succeeds and plan.is_drop_of(design) {
    (drawn, placed) = result
    placed.members == design.fellows(plan.at)
      and (every was in design.sets { was.has(plan.at) or is_among(was, drawn.sets) })
      and has_only_sets_shifted(drawn.marks, plan.marks, design)
      and are_judged_in_place(drawn, design, old_marks)
  }

  (count, fellows) = (plan.count, design.fellows(plan.at))
  center = design.marks[plan.circle].shape.middle()
  first = if plan.fit == :as_it_is { plan.first } else { sized(plan.first, center, count) }
  ornament = plan.marks[plan.at].ornament.without_chalk()
  var marks = copy plan.marks
  var set = MarkSet { circle: plan.circle, members: [], sketched: plan.sketched }
  spec is_drop = plan.is_drop_of(design)
  for place in 0..count {
    invariant not is_drop
      or (set.members == fellows[..place] and has_only_sets_shifted(marks, plan.marks, design))

    wanted = copy_of(first, center, place, count)
    if not wanted.is_on_floor() { fail Refusal.copy_off_the_floor }
    shape = SoundShape.of(wanted) else fail Refusal.copy_too_small
    if place * fellows.size % count == 0 {
      fellow = fellows[place * fellows.size / count]
      set.members.push(fellow)
      marks[fellow].shape = shape
    } else {
      angle = angle_of(place, count)
      set.members.push(marks.size)
      marks.push(Mark {
        shape,
        ornament: ornament.with_sketch_moved(point => point.swung(center, angle)),
      })
    }
  }

  // A set that's inside one of the copies stays round its center.
  others = design.sets.filter(other => not other.has(plan.at))
  (before, after) = (plan.marks.map(mark => mark.shape), marks.map(mark => mark.shape))
  for i, shape in in_step(others, before, after) {
    invariant not is_drop or has_only_sets_shifted(marks, plan.marks, design)

    marks[i].shape = SoundShape.of(shape) else fail Refusal.copy_off_the_floor
  }

  parties = parties_of(design, marks, set.members, old_marks)
  sets = if count > 1 { others + [set] } else { others }
  (design.rearranged(marks, sets, parties) else fail Refusal.would_touch, set)
}

spec fn has_only_sets_shifted(marks: [Mark], dropped: [Mark], design: Design) -> Bool {
  marks.size == dropped.size and every i, mark in dropped {
    identical(marks[i].ornament, mark.ornament)
      and (design.is_in_set(i) or identical(marks[i].shape, mark.shape))
  }
}

// The first of so many copies. Rings that would overlap are made to just touch, and reach as far.
fn sized(shape: Shape, center: Point, count: Count) -> Shape {
  if count == 1 { return as_if_drawn(shape) }
  :ring(ring) = shape else return shape
  (track, sine) = (Track.of(shape, center), (pi / F64(count)).sin())
  if ring.radius <= sine * ring.center.distance(center) { return shape }
  reach = track.extent(shape).to
  track.laid(shape, Extent { from: reach * (1.0 - sine) / (1.0 + sine), to: reach })
}

// A ring that's drawn has its first lobe at the top, and an upright runs downward.
fn as_if_drawn(shape: Shape) -> Shape {
  match shape {
    :ring(ring) => :ring(Ring { ..ring, turn: 0.0 })
    :bar(bar) if bar.is_upright() and bar.from.y > bar.to.y =>
      :bar(Bar { from: bar.to, to: bar.from })
    else => shape
  }
}
