// What dragging a mark does. One that's in a set swings round the center, and the rest go alike.
import ../fitting/sets { MarkSet, angle_of }
import ../fitting/tidy { stray }
import ../geometry/point { Point, turn_between }
import ../geometry/shape { Ring, Shape }
import ../geometry/track { Track }
import ./change { Change }
import ./design { Design }
import ./edits { dragged, move_mark, redrawn }
import ./pen { Refusal }
import ./repeat { Count, Plan, aimed, carrier_of, set_out }

// The mark at `at` was taken hold of at `grip`, and has been pulled `by` this much.
pub data Drag { at: Int, grip: Point, by: Point }

// A turn round a center, and then a shift.
data Motion { center: Point = Point {}, angle: F64 = 0.0, shift: Point = Point {} }

fn Motion.of_point(self, point: Point) -> Point { point.swung(@center, @angle) + @shift }
fn Motion.of_shape(self, shape: Shape) -> Shape { shape.swung(@center, @angle).moved(@shift) }

// Where each shape is shown during a drag.
pub fn Drag.shapes(self, design: Design) -> List<Shape> {
  set = design.set_with(@at) else return dragged(design, @at, @by)
  motions = @motions(design, set)
  design.positions()
    .map(i => motions[i]?.of_shape(design.marks[i].shape) else design.marks[i].shape)
}

pub fn Drag.dropped(self, design: Design) -> Change {
  set = design.set_with(@at) else return move_mark(design, @at, @by)
  (ring, was) = (set.ring(design.shapes()), design.marks[@at].shape)
  first = aimed(@shapes(design)[@at], ring.center)
  if not Shape.ring(ring).encloses(first) { fail Refusal.out_of_its_circle }

  var marks = copy design.marks
  for i, found in @motions(design, set) {
    motion = found else continue
    marks[i] = redrawn(marks[i], motion.of_shape(marks[i].shape), point => motion.of_point(point))
  }

  change = set_out(design, Plan {
    at: @at,
    circle: set.circle,
    first,
    count: Count.of(set.members.size) else never,
    sketched: Track.of(first, ring.center).extent(first) / ring.radius,
    marks,
    fit: :turning,
  })

  // One that's dropped a little over the rim is brought back by the fitting.
  if overhang(change.design.marks[change.at].shape, ring) > overhang(was, ring) + 1.0 {
    fail Refusal.out_of_its_circle
  }

  change
}

fn overhang(shape: Shape, circle: Ring) -> F64 {
  furthest = shape.outline().curves.map(curve => curve.furthest(circle.center)).max() else never
  max(furthest - circle.radius, 0.0)
}

// How each mark moves, if it does. What's in one of the set goes along with it, without turning.
fn Drag.motions(self, design: Design, set: MarkSet) -> List<Motion?> {
  (shapes, fellows) = (design.shapes(), design.fellows(@at))
  swing = @swing(shapes[@at], set.ring(shapes).center)
  design.positions().map(i => {
    carrier = if fellows.has(i) { i } else { try carrier_of(design, fellows, i) }
    angle = angle_of(fellows.find(carrier) else never, fellows.size)
    motion = Motion { ..swing, shift: swing.shift.swung(Point {}, angle) }
    middle = shapes[carrier].middle()
    if carrier == i { motion } else { Motion { shift: motion.of_point(middle) - middle } }
  })
}

// The motion that keeps the mark under the pointer, and the same way round to the center.
fn Drag.swing(self, shape: Shape, center: Point) -> Motion {
  // A grip that's right by the center has no direction to speak of.
  held = shape.outline().nearest(@grip)
  is_held = shape is not :ring(_) and held.distance(center) > stray
  from = (if is_held { held } else { shape.middle() }) - center
  to = from + @by
  Motion {
    center,
    angle: turn_between(from.angle(), to.angle()),
    shift: to.unit() * (to.length() - from.length()),
  }
}
