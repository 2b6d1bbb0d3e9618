// Fits new marks in among their neighbors. The tidier and the solver only propose, and nothing that
// they propose is used unless the rules allow it.
import ../geometry/shape { Shape }
import ./alike { alike_gaps, keeps_alike }
import ./cause { Cause }
import ./centers { keeps_centers, shared_centers }
import ./closeness { Apartness, is_allowed, keeps_apart, max_shift }
import ./contacts { contacts, symmetries }
import ./linkage { Linkage }
import ./rules { Proviso, Rules, Solution, has_same_levels, is_fair_fitting }
import ./sets { MarkSet, are_regular }
import ./solver { solve }
import ./tidy { tidied, tidy_shifts }
import ./tie { Tie, exact }

// Only this many of the nearest misses are tried, so that a crowded corner can't stall the page.
pub const max_attempts = 10

data Fitting { shapes: List<Shape>, touch_count: Int }

// `drawn` has the marks as they stand, with some just drawn, dropped or given a width. A set's
// copies are fitted by together.stet instead.
pub fn settle(
  drawn: [Shape],
  cause: Cause,
  apart: Apartness = [],
  proviso: Proviso? = none,
  sets: [MarkSet] = [],
) -> List<Shape> {
  require cause is not :copied(_, _), 0 <= cause.first() < drawn.size

  claim result.size == drawn.size

  // Two marks whose stones would touch were already close, and no ring is pushed through a mark.
  claim is_fair_fitting(drawn, result)

  // Nor were they apart when they were drawn, however they've drifted since.
  claim if keeps_apart(apart, drawn) { keeps_apart(apart, result) }

  claim keeps_centers(drawn, result, cause.first_new(drawn.size))
  claim if cause is :given_a_width(load) { keeps_alike(drawn, result, load.at) }
  claim if are_regular(sets, drawn) { are_regular(sets, result) }
  claim if proviso == :same_levels { has_same_levels(drawn, result) }

  // No mark is changed by much, or shrunk to less than can be carved.
  claim every i in 0..drawn.size {
    identical(result[i], drawn[i])
      or (result[i].is_sound() and result[i].difference(drawn[i]) <= max_shift)
  }

  // A fitting may break a rule on its way to a good end, so at first only its end is judged. If
  // that won't do, it's done again with each step held to the rules.
  rules = Rules { drawn, cause, apart, proviso, sets }
  linkage = Linkage { sets, cause }
  free = fitted_in_turn(drawn, linkage, none)
  if rules.allow(free) { return free }
  careful = fitted_in_turn(drawn, linkage, rules)
  if rules.allow(careful) { careful } else { drawn.list() }
}

fn fitted_in_turn(drawn: [Shape], linkage: Linkage, rules: read Rules?) -> List<Shape> {
  var shapes = drawn.list()
  for newest in linkage.cause.first()..=linkage.cause.last(drawn.size) {
    best = best_fitting(shapes, newest, linkage, rules) else continue
    for i, shape in best.shapes { shapes[i] = shape }
  }

  shapes
}

// Tries each tidier form of the new mark and then the mark as it was drawn, and keeps the first of
// those that touch the most neighbors.
fn best_fitting(drawn: [Shape], newest: Int, linkage: Linkage, rules: read Rules?) -> Fitting? {
  // Of marks that were drawn at once, one that has had its turn is no longer new, and one that's
  // still waiting isn't yet a neighbor.
  (first_new, present) = if linkage.cause is :drawn(_) {
    (newest, newest + 1)
  } else {
    (drawn.size, drawn.size)
  }

  var best: Fitting? = none
  for start in tidier_floors(drawn, present, newest, linkage.cause) + [drawn.list()] {
    if not is_allowed(drawn, start) { continue }
    centers = shared_centers(start[..present], first_new)
    fitting = close_gaps(drawn, start, present, newest, centers, linkage, rules)
    if rules is some(strict) and not strict.allow(fitting.shapes) { continue }
    if fitting.touch_count > (best?.touch_count else -1) { best = fitting }
  }

  best
}

// All of the marks, once for each way to tidy the new one. What it carries goes with it.
fn tidier_floors(drawn: [Shape], present: Int, newest: Int, cause: Cause) -> List<List<Shape>> {
  others = List
    .filled_by(present, i => i)
    .filter(i => i != newest and not cause.carries(i))
    .map(i => drawn[i])
  if not cause.keeps_shape() {
    return tidied(drawn[newest], others).map(form => drawn[..newest] + [form] + drawn[newest + 1..])
  }

  tidy_shifts(drawn[newest], others).map(by => List.filled_by(drawn.size, i => if cause.carries(i) {
    drawn[i].moved(by)
  } else {
    drawn[i]
  }))
}

// Keeps the ties that already hold, and adds the new mark's near misses, the nearest first. One
// that can't be had along with those before it is left out.
fn close_gaps(
  drawn: [Shape],
  start: [Shape],
  present: Int,
  newest: Int,
  centers: [Tie],
  linkage: Linkage,
  rules: read Rules?,
) -> Fitting {
  // Two rings that stay on one center could only touch by becoming one.
  found = linkage.worth_solving(contacts(start[..present]), start)
    .filter(tie => not centers.any(pair => pair.marks() == tie.marks()))
  var held = linkage.worth_solving(symmetries(start[..present]) + centers, start)
    + found.filter(tie => tie.miss(start) < exact)
  var shapes = start.list()

  wanted = found
    .filter(tie => tie.involves(newest) and tie.miss(start) >= exact)
    .sorted_by(tie => tie.miss(start))
  gaps = if linkage.cause is :given_a_width(_) {
    alike_gaps(wanted, start, newest)
  } else {
    wanted.map(tie => [tie].list())
  }

  for attempt, ties in gaps {
    if attempt == max_attempts { break }
    solved = solution(start, copy held + ties, newest, linkage, rules) else continue
    if is_allowed(drawn, solved.shapes) {
      held = solved.ties
      shapes = solved.shapes
    }
  }

  Fitting { touch_count: touch_count(held, shapes, newest), shapes }
}

fn solution(
  start: [Shape],
  take ties: List<Tie>,
  newest: Int,
  linkage: Linkage,
  rules: read Rules?,
) -> Solution? {
  if rules is some(strict) { return strict.solve(start, ties, newest, linkage) }
  Solution { shapes: try solve(start, ties, newest, linkage), ties }
}

// The number of different places at which the new mark is tied to others.
fn touch_count(held: [Tie], shapes: [Shape], newest: Int) -> Int {
  places = held.filter(tie => tie.involves(newest)).filter_map(tie => tie.place(shapes))
  Set.of(
    places.map(place => (place.x.round().to_int_clamped(), place.y.round().to_int_clamped()))
  ).size
}
