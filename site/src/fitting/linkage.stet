// How sets give way in a fitting. Only a set's first member and its circle are solved for, and the
// rest follow, so that they all change alike. A circle that has been given a width makes a
// body with what it carries, and that follows it in the same way.
import ../geometry/point { turn_between }
import ../geometry/shape { Shape }
import ../geometry/track { Track }
import ./cause { Cause }
import ./sets { MarkSet, circles_round, in_step, is_centered, set_with }
import ./tie { Tie }

pub data Linkage { sets: List<MarkSet>, cause: Cause }

pub fn Linkage.links(self, mark: Int) -> Bool {
  @is_in_body(mark) or @sets.any(set => set.has(mark))
}

fn Linkage.is_in_body(self, mark: Int) -> Bool {
  @cause is :given_a_width(body) and body.marks.has(mark)
}

// No shift can make or break a tie within a body, but for its circle's being on an axis.
fn Linkage.is_within_body(self, tie: Tie) -> Bool {
  (a, b) = tie.marks()
  @is_in_body(a) and @is_in_body(b) and not (a == b and a == @cause.first())
}

// Leaves out those within a body, and each tie that only repeats one of a set's first marks' ties,
// within the set, to its circle or to a body that's its hub.
pub fn Linkage.worth_solving(self, ties: [Tie], shapes: [Shape]) -> List<Tie> {
  ties.filter(
    tie => not @is_within_body(tie) and not @sets.any(set => {
      both = [tie.marks().0, tie.marks().1]
      hub = if @is_body_hub_of(set, shapes) { some(@cause.first()) } else { none }
      both.any(at => set.has(at))
        and both.all(at => set.has(at) or at == set.circle or at == hub)
        and not both.any(at => at == set.members[0] or at == set.petals.first())
    })
  )
}

// The marks whose measures decide where this one is.
pub fn Linkage.leaders(self, mark: Int) -> List<Int> {
  if @is_in_body(mark) { return [@cause.first()] }
  ([mark] + circles_round(@sets, mark)).map(at => set_with(@sets, at)?.members[0] else at)
}

// The share of its freedom that each of a leader's measures has, unless it's as for any mark.
pub fn Linkage.freedoms(self, shapes: [Shape], leader: Int, is_newest: Bool) -> List<F64>? {
  // A hub that can't be resized would only go off center to touch a few of the marks round it.
  if @cause is :given_a_width(body)
      and (leader == body.at or @sets.any(set => set.circle == leader)) {
    if @sets.any(set => @is_body_hub_of(set, shapes)) { return some([]) }
    if leader == body.at { return [1.0, 1.0, 0.0] }
  }

  if @cause is :copied(set, _) and leader != set.members[0] {
    return if @is_hub(shapes, leader) { [1.0, 1.0, 0.0] } else { [] }
  }

  // A circle takes its whole set with it, so it's the last to give way.
  own = set_with(@sets, leader) else {
    if not is_newest and @sets.any(set => set.circle == leader) { return [0.01, 0.01, 0.01] }
    return none
  }

  // Spokes that have petals only go where their circle takes them, but that their inner ends follow
  // a hub that's given a width.
  if not own.petals.is_empty() {
    return if @is_body_hub_of(own, shapes) { [1.0, 1.0] } else { [] }
  }

  if shapes[leader] is :bar(_) { [1.0, 1.0, 1.0, 1.0] } else { none }
}

fn Linkage.is_body_hub_of(self, set: MarkSet, shapes: [Shape]) -> Bool {
  @cause is :given_a_width(body)
    and not body.marks.has(set.circle)
    and is_centered(shapes[body.at], set.ring(shapes))
}

// Earlier fittings may have left a hub a little off center, where its spokes couldn't all touch it.
// So it's the one other mark that can shift while a set is fitted alone. One spoke would only pull
// it further off.
pub fn Linkage.is_hub(self, shapes: [Shape], mark: Int) -> Bool {
  :copied(set, _) = @cause else return false
  set.members.size > 1
    and shapes[mark] is :ring(_)
    and not @links(mark)
    and not circles_round(@sets, set.members[0]).has(mark)
    and is_centered(shapes[mark], set.ring(shapes))
}

// All of the marks, once some leaders have been changed from `before`.
pub fn Linkage.followed(self, before: [Shape], take after: List<Shape>) -> List<Shape> {
  var shapes = after
  for set in @sets {
    (first, center) = (set.members[0], set.ring(before).center)
    (was, now) = (before[first], shapes[first])
    if now == was { continue }
    track = Track.of(was, center)
    turn = turn_between((was.middle() - center).angle(), (now.middle() - center).angle())
    turning = if set.petals.is_empty() { @turning() } else { 0.0 }
    shapes[first] = track.laid(was, track.extent(now)).swung(center, turning * turn)
  }

  shapes = in_step(@sets, before, shapes)
  if @cause is :given_a_width(body) {
    by = shapes[body.at].middle() - before[body.at].middle()
    for at in body.marks { shapes[at] = before[at].moved(by) }
  }

  shapes
}

// How readily a set turns round its center, from 0 to 1. It hardly does so for another mark's sake.
fn Linkage.turning(self) -> F64 {
  match @cause {
    :copied(_, fit) => if fit == :turning { 1.0 } else { 0.0 }
    else => 0.01
  }
}
