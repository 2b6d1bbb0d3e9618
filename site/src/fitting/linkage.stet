// How marks give way in a fitting. Only a few leaders are solved for, and the rest follow them. A
// set follows its first member and its circle, so that it all changes alike. A body, which is a
// circle that has been given a width and all that it carries, follows that circle.
import ../geometry/point { turn_between }
import ../geometry/shape { Shape }
import ../geometry/track { Track }
import ./cause { Cause }
import ./hubs { is_hub_of_set }
import ./sets { MarkSet, circles_round, in_step, set_with }
import ./tie { Tie }

pub data Linkage { sets: List<MarkSet>, cause: Cause }

// How a leader may give way.
pub type Freedom =
  // As any mark of its kind does.
  | usual
  // As usual, but only after all else has.
  | reluctant
  // A circle may be shifted, but not resized.
  | shifts
  // A bar may move either of its ends, even if it's upright or level.
  | both_ends
  // A spoke may move just its inner end.
  | inner_end
  | fixed

pub fn Linkage.links(self, mark: Int) -> Bool {
  @is_in_body(mark) or @sets.any(set => set.has(mark))
}

fn Linkage.is_in_body(self, mark: Int) -> Bool {
  @cause is :given_a_width(body) and body.marks.has(mark)
}

// No shift can make or break a tie within a body, but for its circle's being on an axis.
fn Linkage.is_within_body(self, tie: Tie) -> Bool {
  (a, b) = tie.marks()
  @is_in_body(a) and @is_in_body(b) and not (a == b and a == @cause.first())
}

// Leaves out those within a body, and each tie that only repeats one of a set's first marks' ties,
// within the set, to its circle or to a body that's its hub.
pub fn Linkage.worth_solving(self, ties: [Tie], shapes: [Shape]) -> List<Tie> {
  ties.filter(
    tie => not @is_within_body(tie) and not @sets.any(set => {
      both = [tie.marks().0, tie.marks().1]
      both.any(at => set.has(at))
        and both.all(at => set.has(at) or at == set.circle or @is_body_at_hub(at, set, shapes))
        and not both.any(at => at == set.members[0] or at == set.petals.first())
    })
  )
}

// The marks whose measures decide where this one is.
pub fn Linkage.leaders(self, mark: Int) -> List<Int> {
  if @is_in_body(mark) { return [@cause.first()] }
  ([mark] + circles_round(@sets, mark)).map(at => set_with(@sets, at)?.members[0] else at)
}

pub fn Linkage.freedom(self, shapes: [Shape], leader: Int, is_newest: Bool) -> Freedom {
  match @cause {
    :drawn(_) | :dropped(_) => @freedom_among_sets(shapes, leader, is_newest)
    :given_a_width(body) => @freedom_for_a_width(shapes, leader, body.at)
    :copied(set, _) => @freedom_for_copies(shapes, leader, set)
  }
}

fn Linkage.freedom_among_sets(self, shapes: [Shape], leader: Int, is_newest: Bool) -> Freedom {
  // A rim takes its whole set with it, so it's the last to give way.
  own = set_with(@sets, leader) else {
    return if not is_newest and @is_rim(leader) { :reluctant } else { :usual }
  }

  // Spokes that have petals only go where their rim takes them.
  if not own.petals.is_empty() { return :fixed }
  if shapes[leader] is :bar(_) { :both_ends } else { :usual }
}

fn Linkage.freedom_for_a_width(self, shapes: [Shape], leader: Int, circle: Int) -> Freedom {
  // A hub that can't be resized would only go off center to touch a few of the marks round it. So
  // neither it nor any rim moves.
  if (leader == circle or @is_rim(leader))
      and @sets.any(set => @is_body_at_hub(circle, set, shapes)) {
    return :fixed
  }

  if leader == circle { return :shifts }

  // Spokes follow their hub even if they have petals.
  if set_with(@sets, leader) is some(own)
      and not own.petals.is_empty()
      and @is_body_at_hub(circle, own, shapes) {
    return :inner_end
  }

  @freedom_among_sets(shapes, leader, is_newest: false)
}

// Trying a count leaves no trace on the marks outside the set, but for its hub.
fn Linkage.freedom_for_copies(self, shapes: [Shape], leader: Int, set: MarkSet) -> Freedom {
  if leader == set.members[0] { return @freedom_among_sets(shapes, leader, is_newest: true) }
  if @may_be_centered(shapes, leader) { :shifts } else { :fixed }
}

fn Linkage.is_rim(self, mark: Int) -> Bool { @sets.any(set => set.circle == mark) }

// Whether a mark is the body's circle, and the hub of a set that it hasn't brought along.
fn Linkage.is_body_at_hub(self, mark: Int, set: MarkSet, shapes: [Shape]) -> Bool {
  @cause is :given_a_width(body)
    and mark == body.at
    and not body.marks.has(set.circle)
    and is_hub_of_set(shapes, mark, set)
}

// Earlier fittings may have left a hub a little off center, where its spokes couldn't all touch it.
// So it's the one other mark that can shift while copies are fitted. One spoke would only pull
// it further off.
pub fn Linkage.may_be_centered(self, shapes: [Shape], mark: Int) -> Bool {
  :copied(set, _) = @cause else return false
  set.members.size > 1
    and is_hub_of_set(shapes, mark, set)
    and not @links(mark)
    and not circles_round(@sets, set.members[0]).has(mark)
}

// All of the marks, once some leaders have been changed from `before`.
pub fn Linkage.followed(self, before: [Shape], take after: List<Shape>) -> List<Shape> {
  var shapes = after
  for set in @sets {
    (first, center) = (set.members[0], set.ring(before).center)
    (was, now) = (before[first], shapes[first])
    if now == was { continue }
    track = Track.of(was, center)
    turn = turn_between((was.middle() - center).angle(), (now.middle() - center).angle())
    turning = if set.petals.is_empty() { @turning() } else { 0.0 }
    shapes[first] = track.laid(was, track.extent(now)).swung(center, turning * turn)
  }

  shapes = in_step(@sets, before, shapes)
  if @cause is :given_a_width(body) {
    by = shapes[body.at].middle() - before[body.at].middle()
    for at in body.marks { shapes[at] = before[at].moved(by) }
  }

  shapes
}

// How readily a set turns round its center, from 0 to 1. It hardly does so for another mark's sake.
fn Linkage.turning(self) -> F64 {
  match @cause {
    :copied(_, fit) => if fit == :turning { 1.0 } else { 0.0 }
    else => 0.01
  }
}
