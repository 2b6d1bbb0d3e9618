// What dragging a mark does. One that's in a set swings round the center, and the rest go alike.
import ../fitting/sets { MarkSet, angle_of }
import ../fitting/tidy { stray }
import ../geometry/point { Point, turn_between }
import ../geometry/shape { Ring, Shape }
import ../geometry/track { Track }
import ./change { Change }
import ./copies { Count, Plan, carrier_of, set_out }
import ./design { Design }
import ./edits { dragged, move_mark, redrawn }
import ./pen { Refusal }
import ./repeat { aimed, model_petal, uncut }

// The mark at `at` was taken hold of at `grip`, and has been pulled `by` this much.
pub data Drag { at: Int, grip: Point, by: Point }

// A turn round a center, and then a shift.
data Motion { center: Point, angle: F64, shift: Point }

fn Motion.of_point(self, point: Point) -> Point { point.swung(@center, @angle) + @shift }
fn Motion.of_shape(self, shape: Shape) -> Shape { shape.swung(@center, @angle).moved(@shift) }

// Where each shape is shown during a drag.
pub fn Drag.shapes(self, design: Design) -> List<Shape> {
  set = design.set_with(@at) else return dragged(design, @at, @by)
  motions = @motions(design, set)
  design.positions()
    .map(i => motions[i]?.of_shape(design.marks[i].shape) else design.marks[i].shape)
}

pub fn Drag.dropped(self, design: Design) -> Change {
  set = design.set_with(@at) else return move_mark(design, @at, @by)
  ring = set.ring(design.shapes())
  held = design.marks[@at].shape
  if not Shape.ring(ring).encloses(@swing(held, ring.center).of_shape(held)) {
    fail Refusal.out_of_its_circle
  }

  motions = @motions(design, set)
  var marks = copy design.marks
  for i, found in motions {
    motion = found else continue
    marks[i] = redrawn(marks[i], motion.of_shape(marks[i].shape), point => motion.of_point(point))
  }

  at = set.members[@place(set)]
  var first = aimed((motions[at] else never).of_shape(uncut(design, at)), ring.center)
  track = Track.of(first, ring.center)
  var extent = track.extent(first)

  // The part that was cut off for the petals isn't seen, so it mustn't take a spoke out of its
  // circle.
  if not set.petals.is_empty() and extent.to > ring.radius {
    extent.to = max(ring.radius, track.extent(marks[at].shape).to)
    first = track.laid(first, extent)
  }

  change = set_out(design, Plan {
    at,
    circle: set.circle,
    first,
    count: Count.of(set.members.size) else never,
    sketched: extent / ring.radius,
    marks,
    fit: :turning,
    petal: model_petal(design, at),
  })

  // One that's dropped a little over the rim is brought back by the fitting.
  if overhang(change.design.marks[change.at].shape, ring)
      > overhang(design.marks[at].shape, ring) + 1.0 {
    fail Refusal.out_of_its_circle
  }

  change
}

fn overhang(shape: Shape, circle: Ring) -> F64 {
  furthest = shape.outline().curves.map(curve => curve.furthest(circle.center)).max() else never
  max(furthest - circle.radius, 0.0)
}

// How many places round its set the mark is.
fn Drag.place(self, set: MarkSet) -> Int {
  set.members.find(@at) else (set.petals.find(@at) else never)
}

// How each mark moves, if it does. What's in one of the set goes along with it. Petals only turn,
// since the rim decides how far out they are, and so dragging one only turns its spokes.
fn Drag.motions(self, design: Design, set: MarkSet) -> List<Motion?> {
  (shapes, swinging) = (design.shapes(), set.members + set.petals)
  swing = @swing(shapes[@at], set.ring(shapes).center)
  design.positions().map(i => {
    carrier = if set.has(i) { i } else { try carrier_of(design, swinging, i) }
    if set.petals.has(@at) or set.petals.has(carrier) { return Motion { ..swing, shift: Point {} } }
    places = (set.members.find(carrier) else never) - @place(set)
    Motion { ..swing, shift: swing.shift.swung(Point {}, angle_of(places, set.members.size)) }
  })
}

// The motion that keeps the mark under the pointer, and the same way round to the center.
fn Drag.swing(self, shape: Shape, center: Point) -> Motion {
  // A grip that's right by the center has no direction to speak of.
  held = if shape is :petal(_) { @grip } else { shape.outline().nearest(@grip) }
  is_held = shape is not :ring(_) and held.distance(center) > stray
  from = (if is_held { held } else { shape.middle() }) - center
  to = from + @by
  Motion {
    center,
    angle: turn_between(from.angle(), to.angle()),
    shift: to.unit() * (to.length() - from.length()),
  }
}
