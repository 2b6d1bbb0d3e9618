// Gives a circle a width. All that it would carry grows or shrinks with it.
import ../fitting/alike { keeps_alike }
import ../fitting/cause { Load }
import ../fitting/contacts { contacts }
import ../fitting/hubs { is_hub_of_set }
import ../fitting/linkage { Linkage }
import ../fitting/solver { solve }
import ../fitting/tie { exact }
import ../geometry/shape { Ring, Shape, least_length }
import ./change { Change }
import ./design { Design }
import ./edits { carried_with, is_carried, is_drop, load_of, put_down, relaid }
import ./refusal { Refusal }

pub const least_width = 24
pub const most_width = 640
pub type Width = Int where least_width <= it <= most_width

// Closing a hair never changes a position or a size by more than this.
const most_mended = 0.2

// How far across a circle is, to the nearest centimeter. One that's in a set has no width to give.
pub fn width_of(design: Design, at: Int) -> Int? {
  :ring(ring) = design.marks[at].shape else return none
  if design.is_in_set(at) { none } else { (2.0 * ring.radius).round().to_int() }
}

pub fn read_width(typed: Str) -> Width {
  number = typed.trim().to_int() else fail Refusal.not_a_width
  Width.of(number) else fail Refusal.not_a_width
}

pub fn give_width(design: Design, at: Int, width: Width) -> Change {
  require 0 <= at < design.marks.size, width_of(design, at) is not none

  spec is_same = width_of(design, at) == width
  claim if is_same { succeeds and identical(result.design, design) }

  // It's just as wide as was asked for, and all that it carries has kept its proportions.
  claim if succeeds and not is_same { has_width(result.design, design, at, width) }

  // Every rule for a move holds too, and so no count of lobes has changed.
  claim if succeeds and not is_same { is_drop(result, design, at, resized(design, at, width)) }

  // If it's a hub, the circles that stood alike round it still do.
  claim if succeeds and not is_same { keeps_alike(result.as_drawn, result.design.shapes(), at) }

  if width_of(design, at) == width { return Change.unfitted(design, design.positions(), at) }
  :ring(ring) = design.marks[at].shape else never
  (shapes, share) = (resized(design, at, width), F64(width) / 2.0 / ring.radius)
  if share < 1.0 and not shapes.all(shape => shape.is_sound()) { fail Refusal.too_small }
  if crowds_petals(design, at, F64(width) / 2.0) { fail Refusal.no_room_for_petals }
  marks = List.filled_by(design.marks.size, i => {
    mark = design.marks[i]
    if not is_carried(design, at, i) { return mark }
    relaid(mark, shapes[i], point => ring.center.toward(point, share))
  })

  prove identical(marks.map(mark => mark.shape), shapes)
  change = put_down(design, :given_a_width(load_of(design, at)), marks)
  if not has_width(change.design, design, at, width) { panic("the fitting resized a rigid body") }
  change
}

// Whether a circle is a hub that would grow to leave too little of the spokes under some petals.
fn crowds_petals(design: Design, at: Int, radius: F64) -> Bool {
  shapes = design.shapes()
  :ring(hub) = shapes[at] else panic("only a circle has a width")
  radius > hub.radius and design.sets.any(set => {
    some(:petal(petal)) = set.petals.first().map(first => shapes[first]) else return false
    springing = petal.from.distance(set.ring(shapes).center)
    is_hub_of_set(shapes, at, set) and hub.radius < springing < radius + least_length
  })
}

// This measures the marks from the circle's center, and doesn't scale them as the code above does.
fn has_width(after: Design, before: Design, at: Int, width: Int) -> Bool {
  (:ring(now), :ring(was)) = (after.marks[at].shape, before.marks[at].shape) else return false
  2.0 * now.radius == F64(width) and carried_with(before, at).all(i => {
    mine = after.marks[i].shape.moved(-now.center).measures()
    theirs = before.marks[i].shape.moved(-was.center).measures()
    mine.size == theirs.size
      and every k in 0..mine.size { mine[k].is_near(theirs[k] * now.radius / was.radius, 0.5) }
  })
}

// Where each shape is once the circle has grown or shrunk, before any fitting.
fn resized(design: Design, at: Int, width: Width) -> List<Shape> {
  claim result.size == design.marks.size
  claim every i, mark in design.marks {
    is_carried(design, at, i) or identical(result[i], mark.shape)
  }

  :ring(ring) = design.marks[at].shape else panic("only a circle has a width")
  radius = F64(width) / 2.0
  (shapes, carried) = (design.shapes(), carried_with(design, at))
  scaled = List.filled_by(shapes.size, i => {
    if i == at { return Shape.ring(Ring { ..ring, radius }) }
    if carried.has(i) { shapes[i].scaled(ring.center, radius / ring.radius) } else { shapes[i] }
  })

  mended = with_touches_kept(design, at, scaled)
  List.filled_by(shapes.size, i => if carried.has(i) { mended[i] } else { shapes[i] })
}

// A touch may be a hair out, and growing widens the hair. This closes any that has become a gap,
// unless the marks would have to go far for it.
fn with_touches_kept(design: Design, at: Int, scaled: [Shape]) -> List<Shape> {
  (before, carried) = (design.shapes(), carried_with(design, at))
  touches = contacts(before).filter(tie => {
    carried.has(tie.marks().0) and carried.has(tie.marks().1) and tie.miss(before) < exact
  })

  if touches.all(tie => tie.miss(scaled) < exact) { return scaled.list() }

  // Only the circle itself keeps its size, so that what's in it can give way.
  linkage = Linkage { sets: design.sets, cause: :given_a_width(Load { at, marks: [at] }) }
  mended = solve(scaled, touches, at, linkage) else return scaled.list()
  is_slight = every i in 0..scaled.size { mended[i].difference(scaled[i]) <= most_mended }
  if is_slight { mended } else { scaled.list() }
}
