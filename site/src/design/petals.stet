// Puts a petal in each gap between the spokes of a rose.
import math { pi }
import ../fitting/hiding { retraces }
import ../fitting/sets { MarkSet, angle_of, copy_of }
import ../fitting/tie { exact }
import ../geometry/outline { Outline }
import ../geometry/point { Point }
import ../geometry/shape { Bar, Petal, Ring, Shape }
import ../geometry/track { Extent, Track }
import ./change { Change }
import ./design { Design, Mark, SoundShape, max_marks }
import ./lights { arch_the_lights, missing_heads }
import ./ornament { Ornament }
import ./pen { Refusal }

// Whether a press of Arch the lights has anything to add, to a window or to a rose.
pub fn has_bare_lights(design: Design) -> Bool {
  not missing_heads(design).is_empty()
    or design.sets.any(set => with_petals(design, set) is not none)
}

// The windows' heads come first, since fitting those may shift a rose.
pub fn arch_windows_and_roses(design: Design) -> Change {
  claim if succeeds { result.design.marks.size <= 60 }

  var change: Change? = some(arch_the_lights(design)) catch refusal {
    if refusal != :already_there { fail refusal }
    none
  }

  for i in 0..design.sets.size {
    so_far = copy change?.design else design
    arched = with_petals(so_far, so_far.sets[i]) else continue
    if arched.marks.size > max_marks { fail Refusal.too_many_copies(arched.marks.size) }
    change = Change.unfitted(arched, arched.marks.size - 1)
  }

  change else fail Refusal.already_there
}

// A set of three or more spokes, of which the first runs out along `track`.
data Wheel { circle: Ring, count: Int, track: Track, spoke: Extent }

fn wheel_of(set: MarkSet, shapes: [Shape]) -> Wheel? {
  (circle, first) = (set.ring(shapes), shapes[set.members[0]])
  track = Track.of(first, circle.center)
  if first is not :bar(_) or set.members.size < 3 or track.foot.distance(circle.center) >= exact {
    return none
  }

  Wheel { circle, count: set.members.size, track, spoke: track.extent(first) }
}

// The design with a set's spokes cut down and arched, with the lobes of the petal `model` if
// there's one. It's none unless they're spokes that lack petals, and every petal has room.
pub fn with_petals(design: Design, set: MarkSet, model: Mark? = none) -> Design? {
  claim if result is some(arched) { arched.marks.size == design.marks.size + set.members.size }

  // Every set keeps its members.
  claim if result is some(arched) {
    arched.sets.size == design.sets.size
      and every i, was in design.sets { arched.sets[i].members == was.members }
  }

  if not set.petals.is_empty() { return none }
  shapes = design.shapes()
  wheel = try wheel_of(set, shapes)
  springing = try wheel.springing(shapes[..set.circle] + shapes[set.circle + 1..])
  spoke = Shape.bar(Bar { from: wheel.track.at(wheel.spoke.from), to: wheel.track.at(springing) })

  var marks = copy design.marks, arched = copy set
  for place, petal in wheel.petals(springing) {
    cut = copy_of(spoke, wheel.circle.center, place, wheel.count)
    if not (cut.is_on_floor() and Shape.petal(petal).is_on_floor()) { return none }
    marks[set.members[place]].shape = try SoundShape.of(cut)
    ornament = model.map(mark => ornament_for(petal, mark)) else Ornament()
    arched.petals.push(marks.size)
    marks.push(Mark {
      shape: try SoundShape.of(:petal(petal)),
      ornament: if place == 0 { ornament } else { ornament.without_chalk() },
    })
  }

  if (set.members + arched.petals).any(at => lies_along_another(marks, at)) { return none }
  sets = design.sets.map(other => if other == set { copy arched } else { other })
  design.set_out(marks, sets, List.filled(marks.size, 0))
}

fn lies_along_another(marks: [Mark], at: Int) -> Bool {
  any other in 0..marks.size {
    other != at and retraces(marks[at].shape, marks[other].shape)
  }
}

// The ornament of another petal, with its sketch laid over this one.
fn ornament_for(petal: Petal, model: Mark) -> Ornament {
  claim result.has_count_of(model.ornament)

  :petal(was) = model.shape else return model.ornament
  model.ornament.redrawn(point => {
    out = (was.stood_up(point) - was.base()) * petal.span() / was.span()
    (petal.base() + out).swung(petal.base(), petal.turn())
  })
}

// The petals that spring this far from the center.
fn Wheel.petals(self, springing: F64) -> List<Petal> {
  foot = @track.at(springing)
  List.filled_by(@count, place => Petal {
    from: @turned(foot, place),
    to: @turned(foot, place + 1),
  })
}

fn Wheel.turned(self, point: Point, places: Int) -> Point {
  point.swung(@circle.center, angle_of(places, @count))
}

// How far from the center the petals spring: where their tips touch the rim, unless the spokes stop
// short of that. They're all lowered until each is clear of the circles among the `others`.
fn Wheel.springing(self, others: [Shape]) -> F64? {
  to_rim = @circle.radius / (2.0 * (pi / F64(@count) + pi / 6.0).sin())
  var blocked = min(to_rim, @spoke.to)
  var clear = blocked
  while clear > max(@spoke.from, 0.0) and @is_blocked(clear, others) {
    (blocked, clear) = (clear, clear - 2.0)
  }

  if clear <= max(@spoke.from, 0.0) { return none }
  while blocked - clear > 1e-9 {
    middle = (blocked + clear) / 2.0
    if @is_blocked(middle, others) { blocked = middle } else { clear = middle }
  }

  clear
}

fn Wheel.is_blocked(self, springing: F64, others: [Shape]) -> Bool {
  @petals(springing).any(petal => {
    head = petal.head()
    others.any(other => other is :ring(ring) and @is_in_the_way(ring, petal, head))
  })
}

// A petal may cross no circle, nor go over the top of one in the outer half of its gap.
fn Wheel.is_in_the_way(self, ring: Ring, petal: Petal, head: Outline) -> Bool {
  gets_inside = head.distance(ring.center) < ring.radius
  out = ring.center.distance(@circle.center)
  if out < ring.radius {
    return gets_inside and head.curves.any(curve => curve.furthest(ring.center) > ring.radius)
  }

  gets_inside
    or (2.0 * out > @spoke.from + @circle.radius and Shape.petal(petal).holds(ring.center))
}
