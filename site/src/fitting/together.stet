// Fits the copies in a set together, so that they all make a touch alike or all leave the gap.
import ../geometry/shape { Shape }
import ./cause { Cause, Fit }
import ./centers { keeps_centers, shared_centers }
import ./closeness { Apartness, keeps_apart }
import ./contacts { contacts }
import ./hubs { is_hub_of_set }
import ./linkage { Linkage }
import ./rules { Rules, is_fair_fitting }
import ./sets { MarkSet, angle_of, are_regular }
import ./settle { max_attempts }
import ./solver { solve }
import ./tie { Tie, exact }

// Two copies have the same gap to their neighbors if it differs by no more than this.
const most_unlike = 2.0

// `set` is one of the `sets`, unless it has just one member.
pub fn settle_set(
  drawn: [Shape],
  set: MarkSet,
  sets: [MarkSet],
  apart: Apartness,
  fit: Fit,
) -> List<Shape> {
  claim is_fair_fitting(drawn, result)
  claim keeps_centers(drawn, result, drawn.size)
  claim if keeps_apart(apart, drawn) { keeps_apart(apart, result) }
  claim if are_regular(sets, drawn) { are_regular(sets, result) }
  claim every i in 0..drawn.size { identical(result[i], drawn[i]) or result[i].is_sound() }

  if fit == :as_it_is { return drawn.list() }
  cause = Cause.copied(set, fit)
  rules = Rules { drawn, cause, apart, proviso: :nothing_hidden, sets }
  linkage = Linkage { sets: if sets.has(set) { sets } else { sets + [set] }, cause }
  closed = with_gaps_closed(set, rules, linkage)
  if closed != drawn and rules.allow(closed) { closed } else { drawn.list() }
}

// Closes the gaps that every copy has, the nearest first. A hub keeps its touches with other marks.
fn with_gaps_closed(set: MarkSet, rules: Rules, linkage: Linkage) -> List<Shape> {
  (drawn, first) = (rules.drawn, set.members[0])
  found = contacts(drawn)
  var shapes = copy drawn, attempts = 0
  var held = found.filter(tie => {
    (a, b) = tie.marks()
    tie.miss(drawn) < exact
      and (linkage.may_be_centered(drawn, a) or linkage.may_be_centered(drawn, b))
      and not set.members.any(at => tie.involves(at))
  })

  // A hub that's a hair off its rim's center is left free to come onto it.
  centers = shared_centers(drawn, rules.cause.first_new(drawn.size))
  held.append(
    centers.filter(
      tie => not linkage.may_be_centered(drawn, tie.marks().0)
        or linkage.may_be_centered(drawn, tie.marks().1)
    )
  )

  for tie in found.filter(tie => tie.involves(first)).sorted_by(tie => tie.miss(drawn)) {
    ties = held + (for_every_copy(tie, found, set, drawn) else continue)
    if tie.miss(drawn) >= exact { attempts += 1 }
    if attempts > max_attempts { break }
    solved = solve(drawn, ties, first, linkage) else continue
    if solved == shapes or rules.allow(solved) { (held, shapes) = (ties, solved) }
  }

  shapes
}

// The ties that make every copy touch as the first does by `tie`. It's none if one has no such gap.
fn for_every_copy(tie: Tie, found: [Tie], set: MarkSet, shapes: [Shape]) -> List<Tie>? {
  if is_within(tie, set) { return [tie] }

  // A ring round the same center is there for every copy, even if it's a little off.
  if tie is :tangent(ring, other, side) {
    if ring == set.members[0] and is_hub_of_set(shapes, other, set) {
      return set.members.map(at => Tie.tangent(at, other, side))
    }

    if other == set.members[0] and is_hub_of_set(shapes, ring, set) {
      return set.members.map(at => Tie.tangent(ring, at, side))
    }
  }

  center = set.ring(shapes).center
  var ties = List<Tie>()
  for place, at in set.members {
    image = (try tie.place(shapes)).swung(center, angle_of(place, set.members.size))
    alike = found.filter(
      other => other.involves(at)
        and not is_within(other, set)
        and other.miss(shapes).is_near(tie.miss(shapes), most_unlike)
    )
    ties.push(try alike.min_by(other => other.place(shapes)?.distance(image) else F64.infinity()))
  }

  ties
}

// A tie among the copies and their circle holds for all of them once it holds for one.
fn is_within(tie: Tie, set: MarkSet) -> Bool {
  [tie.marks().0, tie.marks().1].all(at => at == set.circle or set.members.has(at))
}
