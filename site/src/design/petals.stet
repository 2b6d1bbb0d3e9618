// Puts a petal in each gap between the spokes of a rose.
import math { pi }
import ../fitting/closeness { come_within }
import ../fitting/sets { MarkSet, angle_of, copy_of }
import ../fitting/sight { lies_along_any, retraces }
import ../fitting/tie { exact }
import ../geometry/outline { Outline }
import ../geometry/point { Point }
import ../geometry/shape { Bar, Petal, Ring, Shape }
import ../geometry/track { Extent, Track }
import ./design { Design, Mark, Party, SoundShape }
import ./ornament { Ornament }

// The README's rules for adding any number of petals, each with so many lobes. They aren't fitted.
pub spec fn adds_petals(after: Design, before: Design, lobes: Int) -> Bool {
  before.marks.size <= after.marks.size
    and keeps_sets(after, before)
    and keeps_marks(after, before)
    and every i in before.marks.size..after.marks.size { is_new_petal(after, i, lobes) }
}

spec fn keeps_sets(after: Design, before: Design) -> Bool {
  after.sets.size == before.sets.size and every i, was in before.sets {
    after.sets[i].circle == was.circle
      and after.sets[i].members == was.members
      and (was.petals.is_empty() or after.sets[i].petals == was.petals)
  }
}

// Every mark keeps its lobes and its record. Only the spokes that are arched change their lines.
spec fn keeps_marks(after: Design, before: Design) -> Bool {
  every i, was in before.marks {
    shape = after.marks[i].shape
    identical(after.marks[i].ornament, was.ornament)
      and (identical(shape, was.shape)
        or ((was.shape, shape) is (:bar(_), :bar(_))
          and shape.is_on_floor()
          and is_arched_since(after, i, before.marks.size)))
      and every j in 0..i { after.were_apart(i, j) == before.were_apart(i, j) }
  }
}

// A petal is on the floor, lies along no earlier mark, and is judged by its gap from each. The
// spokes of a rose that's arched after its own weren't yet cut when that was settled.
spec fn is_new_petal(design: Design, at: Int, lobes: Int) -> Bool {
  shape = design.marks[at].shape
  shape is :petal(_)
    and shape.is_on_floor()
    and design.marks[at].ornament.lobes == lobes
    and every j in 0..at {
      is_arched_since(design, j, at + 1)
        or (not retraces(shape, design.marks[j].shape)
          and design.were_apart(at, j) == not come_within(32.0, shape, design.marks[j].shape))
    }
}

// Whether a mark is a spoke whose set's petals start at the position `first`, or later.
spec fn is_arched_since(design: Design, at: Int, first: Int) -> Bool {
  any set in design.sets {
    set.members.has(at) and set.petals.size > 0 and set.petals[0] >= first
  }
}

// A set of three or more spokes, of which the first runs out along `track`.
data Wheel { circle: Ring, count: Int, track: Track, spoke: Extent }

fn wheel_of(set: MarkSet, shapes: [Shape]) -> Wheel? {
  (circle, first) = (set.ring(shapes), shapes[set.members[0]])
  track = Track.of(first, circle.center)
  if first is not :bar(_) or set.members.size < 3 or track.foot.distance(circle.center) >= exact {
    return none
  }

  Wheel { circle, count: set.members.size, track, spoke: track.extent(first) }
}

// The design with a set's spokes cut down and arched, with the lobes of the petal `model` if
// there's one. It's none unless they're spokes that lack petals, and every petal has room.
pub fn with_petals(design: Design, set: MarkSet, model: Mark? = none) -> Design? {
  claim if result is some(arched) { arched.marks.size == design.marks.size + set.members.size }
  claim if result is some(arched) { adds_petals(arched, design, model?.ornament.lobes else 0) }

  if not set.petals.is_empty() or not design.sets.has(set) { return none }
  shapes = design.shapes()
  wheel = try wheel_of(set, shapes)
  springing = try wheel.springing(shapes[..set.circle] + shapes[set.circle + 1..])
  proof spokes_are_bars(design, set)
  spoke = Shape.bar(Bar { from: wheel.track.at(wheel.spoke.from), to: wheel.track.at(springing) })

  var marks = copy design.marks, arched = copy set
  for place, petal in wheel.petals(springing) {
    invariant marks.size == design.marks.size + place and arched.petals.size == place
    invariant arched.circle == set.circle and arched.members == set.members
    invariant place == 0 or arched.petals[0] == design.marks.size
    invariant every i, was in design.marks {
      identical(marks[i].ornament, was.ornament)
        and (identical(marks[i].shape, was.shape)
          or (marks[i].shape is :bar(_) and marks[i].shape.is_on_floor() and set.members.has(i)))
    }

    invariant every i in design.marks.size..marks.size {
      marks[i].shape is :petal(_)
        and marks[i].shape.is_on_floor()
        and marks[i].ornament.lobes == (model?.ornament.lobes else 0)
        and arched.petals.has(i)
    }

    cut = copy_of(spoke, wheel.circle.center, place, wheel.count)
    if not (cut.is_on_floor() and Shape.petal(petal).is_on_floor()) { return none }
    marks[set.members[place]].shape = try SoundShape.of(cut)
    ornament = model.map(mark => ornament_for(petal, mark)) else Ornament()
    arched.petals.push(marks.size)
    marks.push(Mark {
      shape: try SoundShape.of(:petal(petal)),
      ornament: if place == 0 { ornament } else { ornament.without_chalk() },
    })
  }

  laid = marks.map(mark => mark.shape)
  if (set.members + arched.petals).any(at => lies_along_any(laid[at], laid, except: [at])) {
    return none
  }

  prove every at in design.marks.size..marks.size {
    every j in 0..at { not retraces(marks[at].shape, marks[j].shape) }
  }

  sets = design.sets.map(other => if other == set { copy arched } else { other })
  design.rearranged(marks, sets, List.filled(marks.size, Party.stayed))
}

proof fn spokes_are_bars(design: Design, set: MarkSet) {
  require design.sets.has(set),
    design.marks.get(set.members.first() else -1)?.shape is some(:bar(_))

  claim every at in set.members { design.marks[at].shape is :bar(_) }
}

// The ornament of another petal, with its sketch laid over this one.
fn ornament_for(petal: Petal, model: Mark) -> Ornament {
  claim result.has_count_of(model.ornament)

  :petal(was) = model.shape else return model.ornament
  model.ornament.with_sketch_moved(point => {
    out = (was.stood_up(point) - was.base()) * petal.span() / was.span()
    (petal.base() + out).swung(petal.base(), petal.turn())
  })
}

// The petals that spring this far from the center.
fn Wheel.petals(self, springing: F64) -> List<Petal> {
  foot = @track.at(springing)
  List.filled_by(@count, place => Petal {
    from: @turned(foot, place),
    to: @turned(foot, place + 1),
  })
}

fn Wheel.turned(self, point: Point, places: Int) -> Point {
  point.swung(@circle.center, angle_of(places, @count))
}

// How far from the center the petals spring: where their tips touch the rim, unless the spokes stop
// short of that. They're all lowered until each is clear of the circles among the `others`.
fn Wheel.springing(self, others: [Shape]) -> F64? {
  to_rim = @circle.radius / (2.0 * (pi / F64(@count) + pi / 6.0).sin())
  var blocked = min(to_rim, @spoke.to)
  var clear = blocked
  while clear > max(@spoke.from, 0.0) and @is_blocked(clear, others) {
    (blocked, clear) = (clear, clear - 2.0)
  }

  if clear <= max(@spoke.from, 0.0) { return none }
  while blocked - clear > 1e-9 {
    middle = (blocked + clear) / 2.0
    if @is_blocked(middle, others) { blocked = middle } else { clear = middle }
  }

  clear
}

fn Wheel.is_blocked(self, springing: F64, others: [Shape]) -> Bool {
  @petals(springing).any(petal => {
    head = petal.head()
    others.any(other => other is :ring(ring) and @is_in_the_way(ring, petal, head))
  })
}

// A petal may cross no circle, nor go over the top of one in the outer half of its gap.
fn Wheel.is_in_the_way(self, ring: Ring, petal: Petal, head: Outline) -> Bool {
  gets_inside = head.distance(ring.center) < ring.radius
  out = ring.center.distance(@circle.center)
  if out < ring.radius {
    return gets_inside and head.curves.any(curve => curve.furthest(ring.center) > ring.radius)
  }

  gets_inside
    or (2.0 * out > @spoke.from + @circle.radius and Shape.petal(petal).holds(ring.center))
}
