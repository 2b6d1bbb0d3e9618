// Sets out the copies of a mark, when it's repeated or when its set is dropped.
import math { pi }
import ../fitting/hiding { retraces }
import ../fitting/sets { MarkSet, angle_of, circles_round, copy_of, in_step }
import ../fitting/together { Fit }
import ../geometry/point { Point }
import ../geometry/shape { Bar, Ring, Shape }
import ../geometry/track { Extent, Track }
import ../lists { is_among }
import ./change { Change }
import ./design { Design, Mark, SoundShape, Trial, max_marks }
import ./pen { Refusal }
import ./petals { with_petals }

pub const max_count = 24
pub type Count = Int where 1 <= it <= max_count

// So many copies of `first`, in place of the mark at `at` and the rest of its set. `marks` are the
// design's own, as they were dropped if the set was dragged. If there's a `petal`, the copies are
// given petals like it.
pub data Plan {
  at: Int,
  circle: Int,
  first: Shape,
  count: Count,
  sketched: Extent,
  marks: List<Mark>,
  fit: Fit,
  petal: Mark?,
  trial: Trial? = none,
}

pub fn set_out(design: Design, plan: Plan) -> Change {
  claim if succeeds { result.design.marks.size <= 60 }
  claim if succeeds and plan.count > 1 { heads_a_set(result.design, result.at, plan.count) }
  claim if succeeds and design.marks.all(mark => mark.shape.is_on_floor()) {
    result.design.marks.all(mark => mark.shape.is_on_floor())
  }

  claim if succeeds and plan.fit != :as_it_is and has_none_hidden(design.shapes()) {
    has_none_hidden(result.design.shapes())
  }

  old_marks = design.fellows(plan.at) + (design.set_with(plan.at)?.petals else [])
  total = design.marks.size - old_marks.size + plan.count
  if total > max_marks { fail Refusal.too_many_copies(total) }

  (drawn, placed) = with_copies(design, plan, old_marks)
  kept = drawn.positions().filter(i => placed.members.has(i) or not old_marks.has(i))
  set = placed.keeping(kept) else never
  trial = plan.trial.map(begun => Trial { ..begun, at: set.members[0], circle: set.circle })
  var change = Change.fitting_together(drawn.keeping(kept).on_trial(trial), set, plan.fit)
  if plan.petal is not none and with_petals(change.design, set, model: plan.petal) is some(arched) {
    change = Change.unfitted(arched.on_trial(trial), change.kept, change.at)
  }

  shapes = change.design.shapes()
  if shapes.size > max_marks { fail Refusal.too_many_copies(shapes.size) }

  before = design.shapes()
  if leaves_the_floor(shapes, before, kept) { fail Refusal.off_the_floor }

  // A set that goes back to how it stood hides only what it hid then.
  if plan.fit != :as_it_is and hides_a_mark(shapes, before, kept) { fail Refusal.copy_hidden }
  change
}

spec fn has_none_hidden(shapes: [Shape]) -> Bool {
  every i, shape in shapes {
    every j, other in shapes { i == j or not retraces(shape, other) }
  }
}

// Whether a mark is the first of a set of exactly so many.
pub spec fn heads_a_set(design: Design, at: Int, count: Int) -> Bool {
  any set in design.sets { set.members.size == count and set.members[0] == at }
}

// The design with the copies as well as the `old_marks`, and the set that they make. A mark whose
// direction is still wanted becomes the copy there, so it keeps its chalk and its number.
fn with_copies(design: Design, plan: Plan, old_marks: [Int]) -> (Design, MarkSet) {
  claim if succeeds {
    result.1.members.size == plan.count and (plan.count == 1 or is_among(result.1, result.0.sets))
  }

  (count, fellows) = (plan.count, design.fellows(plan.at))
  center = design.marks[plan.circle].shape.middle()
  first = if plan.fit == :as_it_is { plan.first } else { sized(plan.first, center, count) }
  ornament = plan.marks[plan.at].ornament.without_chalk()
  var marks = copy plan.marks
  var set = MarkSet { circle: plan.circle, members: [], sketched: plan.sketched }
  for place in 0..count {
    wanted = copy_of(first, center, place, count)
    if not wanted.is_on_floor() { fail Refusal.copy_off_the_floor }
    shape = SoundShape.of(wanted) else fail Refusal.copy_too_small
    if place * fellows.size % count == 0 {
      fellow = fellows[place * fellows.size / count]
      set.members.push(fellow)
      marks[fellow].shape = shape
    } else {
      angle = angle_of(place, count)
      set.members.push(marks.size)
      marks.push(Mark { shape, ornament: ornament.redrawn(point => point.swung(center, angle)) })
    }
  }

  // A set that's inside one of the copies stays round its center.
  others = design.sets.filter(other => not other.has(plan.at))
  (before, after) = (plan.marks.map(mark => mark.shape), marks.map(mark => mark.shape))
  for i, shape in in_step(others, before, after) {
    marks[i].shape = SoundShape.of(shape) else fail Refusal.copy_off_the_floor
  }

  // Each copy counts as drawn now. What has gone along with one is judged afresh against the rest.
  parties = List.filled_by(marks.size, i => {
    if set.members.has(i) or old_marks.has(i) { return i }
    if marks[i].shape == design.marks[i].shape { return -1 }
    -2 - (carrier_of(design, old_marks, i) else panic("it moved by itself"))
  })

  sets = if count > 1 { others + [set] } else { others }
  (design.set_out(marks, sets, parties) else fail Refusal.would_touch, set)
}

// The first of so many copies. Rings that would overlap are made to just touch, and reach as far.
fn sized(shape: Shape, center: Point, count: Count) -> Shape {
  if count == 1 { return as_if_drawn(shape) }
  :ring(ring) = shape else return shape
  (track, sine) = (Track.of(shape, center), (pi / F64(count)).sin())
  if ring.radius <= sine * ring.center.distance(center) { return shape }
  reach = track.extent(shape).to
  track.laid(shape, Extent { from: reach * (1.0 - sine) / (1.0 + sine), to: reach })
}

// A ring that's drawn has its first lobe at the top, and an upright runs downward.
fn as_if_drawn(shape: Shape) -> Shape {
  match shape {
    :ring(ring) => :ring(Ring { ..ring, turn: 0.0 })
    :bar(bar) if bar.is_upright() and bar.from.y > bar.to.y =>
      :bar(Bar { from: bar.to, to: bar.from })
    else => shape
  }
}

// Which of some copies another mark goes along with.
pub fn carrier_of(design: Design, copies: [Int], at: Int) -> Int? {
  circles = circles_round(design.sets, at)
  if circles.first_where(circle => copies.has(circle)) is some(circle) { return circle }
  outermost = design.marks[circles.last() else at].shape
  copies.first_where(one => design.marks[one].shape.encloses(outermost))
}

// Whether a mark lies along another that it didn't lie along `before`. `kept` has the position that
// each had then, unless it's new.
fn hides_a_mark(shapes: [Shape], before: [Shape], kept: [Int]) -> Bool {
  proved require every i, was in kept {
    every j in 0..i { kept[j] < was }
  }

  claim if not result and has_none_hidden(before) { has_none_hidden(shapes) }

  spec was_clear = has_none_hidden(before)
  for i in 0..shapes.size {
    invariant not was_clear or every done in 0..i {
      every j in 0..shapes.size { done == j or not retraces(shapes[done], shapes[j]) }
    }

    for j in 0..shapes.size {
      invariant not was_clear
        or every done in 0..j { i == done or not retraces(shapes[i], shapes[done]) }

      if i != j and retraces(shapes[i], shapes[j]) and not lay_along(i, j, before, kept) {
        return true
      }
    }
  }

  false
}

fn lay_along(at: Int, other: Int, before: [Shape], kept: [Int]) -> Bool {
  proved require at != other,
    every i, was in kept {
      every j in 0..i { kept[j] < was }
    }

  claim not (result and has_none_hidden(before))

  (earlier(at, before, kept), earlier(other, before, kept)) is (some(one), some(under))
    and retraces(one, under)
}

fn leaves_the_floor(shapes: [Shape], before: [Shape], kept: [Int]) -> Bool {
  any i in 0..shapes.size {
    not shapes[i].is_on_floor() and (earlier(i, before, kept)?.is_on_floor() else true)
  }
}

fn earlier(at: Int, before: [Shape], kept: [Int]) -> Shape? { before.get(try kept.get(at)) }
