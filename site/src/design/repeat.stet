// Repeats a mark round the center of the circle that it's in.
import math { pi }
import ../fitting/hiding { retraces }
import ../fitting/sets {
  MarkSet, angle_of, can_repeat, circles_round, copy_of, in_step, is_centered,
}
import ../fitting/together { Fit }
import ../geometry/point { Point }
import ../geometry/shape { Bar, Ring, Shape }
import ../geometry/track { Extent, Track }
import ./change { Change }
import ./design { Design, Mark, SoundShape, Trial, max_marks }
import ./pen { Refusal }

pub const max_count = 24
pub type Count = Int where 1 <= it <= max_count

// A bar that points within this angle of the center was meant to be a spoke.
const most_aside = 10.0 * pi / 180.0

// The position of the circle that a mark is repeated round. It's none if it can't be repeated.
pub fn circle_of(design: Design, at: Int) -> Int? {
  shapes = design.shapes()
  if not can_repeat(shapes[at]) { return none }
  if design.set_with(at) is some(set) { return set.circle }
  circle = try design.positions()
    .filter(i => shapes[i] is :ring(_) and shapes[i].encloses(shapes[at]))
    .min_by(i => shapes[i].area())
  if shapes[circle] is :ring(ring) and not is_centered(shapes[at], ring) { circle } else { none }
}

pub fn repeat_mark(design: Design, at: Int, count: Count) -> Change {
  require 0 <= at < design.marks.size

  circle = circle_of(design, at) else panic("that mark can't be repeated")
  total = design.marks.size - design.fellows(at).size + count
  if total > max_marks { fail Refusal.too_many_copies(total) }

  :ring(ring) = design.marks[circle].shape else panic("it isn't a ring")
  own = design.marks[at].shape
  shape = if design.is_in_set(at) { own } else { aimed(own, ring.center) }
  track = Track.of(shape, ring.center)
  extent = track.extent(shape) / ring.radius
  sketched = design.set_with(at)?.sketched else extent

  // Fitting a set afresh needn't end just where it stood, so going back to its count isn't fitted.
  trial = if design.trial is some(begun) and begun.at == at {
    begun
  } else {
    Trial { at, count: design.fellows(at).size, extent }
  }

  is_back = count == trial.count and count > 1
  set_out(design, Plan {
    at,
    circle,
    first: track.laid(shape, (if is_back { trial.extent } else { sketched }) * ring.radius),
    count,
    sketched,
    marks: design.marks,
    fit: if is_back { :as_it_is } else { :in_line },
    trial,
  })
}

// A ring's first lobe points outward, and so does a spoke, whose ends keep their distances. Any
// other bar runs clockwise.
pub fn aimed(shape: Shape, center: Point) -> Shape {
  out = (shape.middle() - center).unit()
  match shape {
    :ring(ring) => :ring(Ring { ..ring, turn: out.turned().angle() })
    :bar(bar) => {
      along = (bar.to - bar.from).unit().dot(out)
      if along.abs() < most_aside.cos() {
        return if out.cross(bar.to - bar.from) > 0.0 {
          shape
        } else {
          :bar(Bar { from: bar.to, to: bar.from })
        }
      }

      (inner, outer) = if along > 0.0 { (bar.from, bar.to) } else { (bar.to, bar.from) }
      from = center + out * inner.distance(center) * (inner - center).dot(out).sign()
      :bar(Bar { from, to: center + out * outer.distance(center) })
    }
    else => shape
  }
}

// The first of so many copies. Rings that would overlap are made to just touch, and reach as far.
fn sized(shape: Shape, center: Point, count: Count) -> Shape {
  if count == 1 { return as_if_drawn(shape) }
  :ring(ring) = shape else return shape
  (track, sine) = (Track.of(shape, center), (pi / F64(count)).sin())
  if ring.radius <= sine * ring.center.distance(center) { return shape }
  reach = track.extent(shape).to
  track.laid(shape, Extent { from: reach * (1.0 - sine) / (1.0 + sine), to: reach })
}

// A ring that's drawn has its first lobe at the top, and an upright runs downward.
fn as_if_drawn(shape: Shape) -> Shape {
  match shape {
    :ring(ring) => :ring(Ring { ..ring, turn: 0.0 })
    :bar(bar) if bar.is_upright() and bar.from.y > bar.to.y =>
      :bar(Bar { from: bar.to, to: bar.from })
    else => shape
  }
}

// So many copies of `first`, in place of the mark at `at` and the rest of its set. `marks` are the
// design's own, as they were dropped if the set was dragged.
pub data Plan {
  at: Int,
  circle: Int,
  first: Shape,
  count: Count,
  sketched: Extent,
  marks: List<Mark>,
  fit: Fit,
  trial: Trial? = none,
}

// A mark whose direction is still wanted becomes the copy there, so it keeps its chalk and number.
pub fn set_out(design: Design, plan: Plan) -> Change {
  (at, count, fellows) = (plan.at, plan.count, design.fellows(plan.at))
  center = design.marks[plan.circle].shape.middle()
  first = sized(plan.first, center, count)
  var marks = copy plan.marks
  var set = MarkSet { circle: plan.circle, members: [], sketched: plan.sketched }
  for place in 0..count {
    wanted = copy_of(first, center, place, count)
    if not wanted.is_on_floor() { fail Refusal.copy_off_the_floor }
    shape = SoundShape.of(wanted) else fail Refusal.copy_too_small
    if place * fellows.size % count == 0 {
      fellow = fellows[place * fellows.size / count]
      set.members.push(fellow)
      marks[fellow].shape = shape
    } else {
      ornament = marks[at].ornament.without_chalk()
      set.members.push(marks.size)
      marks.push(Mark {
        shape,
        ornament: ornament.redrawn(point => point.swung(center, angle_of(place, count))),
      })
    }
  }

  // A set that's inside one of the copies stays round its center.
  others = design.sets.filter(other => not other.members.has(at))
  for i, shape in in_step(
    others,
    plan.marks.map(mark => mark.shape),
    marks.map(mark => mark.shape),
  ) {
    marks[i].shape = SoundShape.of(shape) else fail Refusal.copy_off_the_floor
  }

  parties = List.filled_by(marks.size, i => party_of(i, marks[i].shape, design, set))
  drawn = design.set_out(marks, if count > 1 { others + [set] } else { others }, parties)
    else fail Refusal.would_touch
  kept = drawn.positions().filter(i => set.members.has(i) or not fellows.has(i))
  left = set.keeping(kept) else never
  trial = plan.trial.map(begun => Trial { ..begun, at: left.members[0] })
  change = Change.fitting_together(drawn.keeping(kept).on_trial(trial), left, plan.fit)
  if hides_a_mark(change, design.shapes(), kept) { fail Refusal.copy_hidden }
  change
}

// Each copy counts as drawn now. What has gone along with one is judged afresh against the rest.
fn party_of(at: Int, shape: Shape, before: Design, set: MarkSet) -> Int {
  if set.members.has(at) { return at }
  if shape == before.marks[at].shape { return -1 }
  -2 - (carrier_of(before, set.members, at) else panic("it moved by itself"))
}

// Which of some copies another mark goes along with.
pub fn carrier_of(design: Design, copies: [Int], at: Int) -> Int? {
  circles = circles_round(design.sets, at)
  if circles.first_where(circle => copies.has(circle)) is some(circle) { return circle }
  outermost = design.marks[circles.last() else at].shape
  copies.first_where(one => design.marks[one].shape.encloses(outermost))
}

// Whether a mark lies along another that it didn't lie along `before`. `kept` has the position that
// each had then, which is past the end for a new one.
fn hides_a_mark(change: Change, before: [Shape], kept: [Int]) -> Bool {
  shapes = change.design.shapes()
  any i in 0..shapes.size {
    any j in 0..shapes.size {
      i != j
        and retraces(shapes[i], shapes[j])
        and not (max(kept[i], kept[j]) < before.size and retraces(before[kept[i]], before[kept[j]]))
    }
  }
}
