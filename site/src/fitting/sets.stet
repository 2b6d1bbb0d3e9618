// A set is some copies of one mark, which stand at equal angles round the center of a circle.
import json { Json }
import math { tau }
import ../geometry/point { Point, turn_between }
import ../geometry/shape { Ring, Shape }
import ../geometry/track { Extent }
import ./tie { exact }

// Marks are named by position, and the members run clockwise. `sketched` is the extent that each
// count starts from, in radii of the circle. If they're spokes that have been arched, the `petals`
// are a set of their own, and each is in the gap after its spoke.
pub data MarkSet { circle: Int, members: List<Int>, sketched: Extent, petals: List<Int> = [] }
pub MarkSet is Json

pub fn MarkSet.ring(self, shapes: [Shape]) -> Ring {
  :ring(ring) = shapes[@circle] else panic("a set's circle isn't a ring")
  ring
}

pub fn MarkSet.has(self, mark: Int) -> Bool { @members.has(mark) or @petals.has(mark) }

pub fn set_with(sets: [MarkSet], mark: Int) -> MarkSet? { sets.first_where(set => set.has(mark)) }

// Where the copy goes that's this many places round from the first.
pub fn copy_of(first: Shape, center: Point, place: Int, count: Int) -> Shape {
  if place == 0 { first } else { first.swung(center, angle_of(place, count)) }
}

pub fn angle_of(place: Int, count: Int) -> F64 { tau * F64(place) / F64(count) }

// The circle of a mark's set, then the circle of that circle's set, and so on outward.
pub fn circles_round(sets: [MarkSet], mark: Int) -> List<Int> {
  var circles = List<Int>()
  for _ in sets {
    circles.push(set_with(sets, circles.last() else mark)?.circle else break)
  }

  circles
}

// Each set follows its first member and its circle, wherever those have gone since `before`.
pub fn in_step(sets: [MarkSet], before: [Shape], take after: List<Shape>) -> List<Shape> {
  claim result.size == after.size
  claim every i, shape in after {
    identical(result[i], shape) or any set in sets { set.has(i) }
  }

  var shapes = after
  for set in sets.sorted_by(set => circles_round(sets, set.circle).size) {
    (was, center, first) = (set.ring(before).center, set.ring(shapes).center, set.members[0])
    if center == was and shapes[first] == before[first] { continue }
    leader = shapes[first].moved(center - was)
    for place, at in set.members {
      shapes[at] = copy_of(leader, center, place, set.members.size)
    }

    for at in set.petals { shapes[at] = before[at].moved(center - was) }
  }

  shapes
}

pub fn are_regular(sets: [MarkSet], shapes: [Shape]) -> Bool {
  sets.all(set => set.is_regular(shapes))
}

// Whether its marks are alike in size and distance, and at equal angles round its circle's center.
pub fn MarkSet.is_regular(self, shapes: [Shape]) -> Bool {
  2 <= @members.size <= 24
    and 0 <= @circle < shapes.size
    and go_round(@members, shapes, shapes[@circle])
    and @members.all(at => can_repeat(shapes[at]))
    and (@petals.is_empty() or @petals.size == @members.size)
    and go_round(@petals, shapes, shapes[@circle])
    and @petals.all(at => shapes[at] is :petal(_))
}

pub fn can_repeat(shape: Shape) -> Bool {
  shape is :ring(_) or (shape is :bar(bar) and bar.bow == 0.0)
}

fn go_round(marks: [Int], shapes: [Shape], circle: Shape) -> Bool {
  circle is :ring(ring) and marks.all(at => 0 <= at < shapes.size) and every place, at in marks {
    are_alike(shapes[at], shapes[marks[0]].swung(ring.center, angle_of(place, marks.size)))
  }
}

fn are_alike(a: Shape, b: Shape) -> Bool {
  match (a, b) {
    (:ring(one), :ring(other)) => one.center.distance(other.center) < exact
      and (one.radius - other.radius).abs() < exact
      and turn_between(one.turn, other.turn).abs() < 1e-6
    (:bar(one), :bar(other)) =>
      one.from.distance(other.from) < exact and one.to.distance(other.to) < exact
    (:petal(one), :petal(other)) =>
      one.from.distance(other.from) < exact and one.to.distance(other.to) < exact
    else => false
  }
}

pub proof fn regular_without_sills(set: MarkSet, before: [Shape], after: [Shape]) {
  require set.is_regular(before), after.size >= before.size
  require every i, shape in before { after[i].is_still(shape) }

  claim set.is_regular(after)

  prove identical(after[set.circle], before[set.circle])
  prove every at in set.members { identical(after[at], before[at]) }
  prove every at in set.petals { identical(after[at], before[at]) }
}

// Whether no mark is in two sets.
pub fn are_separate(sets: [MarkSet]) -> Bool {
  sets.all(one => sets.all(other => are_same_or_separate(one, other)))
}

fn are_same_or_separate(one: MarkSet, other: MarkSet) -> Bool {
  (one.members == other.members or one.members.all(at => not other.members.has(at)))
    and (one.petals == other.petals or one.petals.all(at => not other.petals.has(at)))
}

// The set as it's numbered when only some marks are kept. It's none if it loses a member or its
// circle, and then what's left of it is ordinary marks.
pub fn MarkSet.keeping(self, kept: [Int]) -> MarkSet? {
  claim never panics
  claim (result is not none) == (kept.has(@circle) and @members.all(at => kept.has(at)))
  claim if result is some(left) { left.is_left_of(self, kept) }

  MarkSet {
    ..self,
    circle: try kept.find(@circle),
    members: try renumbered(@members, kept),
    petals: renumbered(@petals, kept) else [],
  }
}

pub spec fn MarkSet.is_left_of(self, was: MarkSet, kept: [Int]) -> Bool {
  0 <= @circle < kept.size
    and kept[@circle] == was.circle
    and is_renumbered(@members, was.members, kept)
    and if was.petals.all(at => kept.has(at)) {
      is_renumbered(@petals, was.petals, kept)
    } else {
      @petals.is_empty()
    }
}

pub spec fn is_renumbered(marks: [Int], were: [Int], kept: [Int]) -> Bool {
  marks.size == were.size and every i, at in marks { 0 <= at < kept.size and kept[at] == were[i] }
}

proof fn stays_regular(was: MarkSet, left: MarkSet, kept: [Int], before: [Shape], after: [Shape]) {
  require was.is_regular(before), left.is_left_of(was, kept), after.size == kept.size
  require every i, at in kept { 0 <= at < before.size and identical(after[i], before[at]) }

  claim left.is_regular(after)
}

proof fn stay_separate(
  one: MarkSet,
  other: MarkSet,
  left: MarkSet,
  other_left: MarkSet,
  kept: [Int],
) {
  require are_same_or_separate(one, other),
    left.is_left_of(one, kept),
    other_left.is_left_of(other, kept)
  require every i, at in kept {
    every j in 0..i { kept[j] < at }
  }

  claim are_same_or_separate(left, other_left)
}

// The sets that are left when only some marks are kept.
pub fn sets_keeping(sets: [MarkSet], kept: [Int]) -> List<MarkSet> {
  claim never panics
  claim every left in result {
    any was in sets { left.is_left_of(was, kept) }
  }

  claim every was in sets {
    not (kept.has(was.circle) and was.members.all(at => kept.has(at)))
      or any left in result { left.is_left_of(was, kept) }
  }

  sets.filter_map(set => set.keeping(kept))
}

pub proof fn all_stay_whole(
  sets: [MarkSet],
  lefts: [MarkSet],
  kept: [Int],
  before: [Shape],
  after: [Shape],
) {
  require are_regular(sets, before), are_separate(sets), after.size == kept.size
  require every left in lefts {
    any was in sets { left.is_left_of(was, kept) }
  }

  require every i, at in kept {
    0 <= at < before.size and identical(after[i], before[at]) and every j in 0..i { kept[j] < at }
  }

  claim are_regular(lefts, after) and are_separate(lefts)

  prove every was in sets {
    every left in lefts {
      if left.is_left_of(was, kept) { left.is_regular(after) }
    }
  } by {
    stays_regular(was, left, kept, before, after)
  }

  prove every one in sets {
    every other in sets {
      every left in lefts {
        every other_left in lefts {
          if left.is_left_of(one, kept) and other_left.is_left_of(other, kept) {
            are_same_or_separate(left, other_left)
          }
        }
      }
    }
  } by {
    stay_separate(one, other, left, other_left, kept)
  }
}

fn renumbered(marks: [Int], kept: [Int]) -> List<Int>? {
  claim (result is not none) == marks.all(at => kept.has(at))
  claim if result is some(now) { is_renumbered(now, marks, kept) }

  if not marks.all(at => kept.has(at)) { return none }
  marks.map(at => kept.find(at) else never)
}
