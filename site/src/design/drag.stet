// What dragging a mark does. One that's in a set swings round the center, and the rest go alike.
import ../fitting/sets { MarkSet, angle_of }
import ../fitting/tidy { stray }
import ../geometry/point { Point, turn_between }
import ../geometry/shape { Ring, Shape }
import ../geometry/track { Track }
import ../lists { is_among }
import ./change { Change }
import ./copies { Count, Plan, drops_a_set, fitted_copies, heads_a_set, set_out }
import ./design { Design }
import ./edits { dragged, is_drop, move_mark, relaid }
import ./judging { carrier_of }
import ./petals { adds_petals }
import ./refusal { Refusal }
import ./repeat { aimed, model_petal, uncut }

// The mark at `at` was taken hold of at `grip`, and has been pulled `by` this much.
pub data Drag { at: Int, grip: Point, by: Point }

// A turn round a center, and then a shift.
data Motion { center: Point, angle: F64, shift: Point }

fn Motion.of_point(self, point: Point) -> Point { point.swung(@center, @angle) + @shift }
fn Motion.of_shape(self, shape: Shape) -> Shape { shape.swung(@center, @angle).moved(@shift) }

// Where each shape is shown during a drag.
pub fn Drag.shapes(self, design: Design) -> List<Shape> {
  set = design.set_with(@at) else return dragged(design, @at, @by)
  @swung(design, set)
}

fn Drag.swung(self, design: Design, set: MarkSet) -> List<Shape> {
  claim result.size == design.marks.size

  motions = @motions(design, set)
  design.positions()
    .map(i => motions[i]?.of_shape(design.marks[i].shape) else design.marks[i].shape)
}

// What the page does when any drag ends.
pub fn Drag.dropped(self, design: Design) -> Change {
  require 0 <= @at < design.marks.size

  spec is_of_a_set = design.is_in_set(@at)
  claim if succeeds and not is_of_a_set { is_drop(result, design, @at, @shapes(design)) }

  claim if succeeds and is_of_a_set { keeps_lobes(result, design) }
  claim if succeeds and is_of_a_set { result.keeps_to_floor(design) and result.hides_none(design) }

  claim if succeeds and design.set_with(@at) is some(set) {
    heads_a_set(result.design, result.at, set.members.size)
  }

  // A set is dropped and fitted by the rules, and then nothing is added but its petals.
  claim if succeeds and design.set_with(@at) is some(set) {
    plan = @plan(design, set)
    set.members.has(plan.at)
      and is_as_shown(plan, design, @shapes(design))
      and fitted_copies(design, plan) returns fitted
      and drops_a_set(fitted, design, plan)
      and result.kept == fitted.kept
      and adds_petals(result.design, fitted.design, plan.petal?.ornament.lobes else 0)
  }

  set = design.set_with(@at) else return move_mark(design, @at, @by)
  plan = @plan(design, set)
  prove set.members.size >= 2
  change = set_out(design, plan)
  spec fitted = fitted_copies(design, plan)
  prove drops_a_set(fitted, design, plan)
  proof lobes_outlast_a_drop(change, fitted, design, plan)

  // One that's dropped a little over the rim is brought back by the fitting.
  ring = set.ring(design.shapes())
  if overhang(change.design.marks[change.at].shape, ring)
      > overhang(design.marks[plan.at].shape, ring) + 1.0 {
    fail Refusal.out_of_its_circle
  }

  change
}

// Each mark has its count, and is where it was shown while it was dragged.
spec fn is_as_shown(plan: Plan, design: Design, shown: [Shape]) -> Bool {
  plan.marks.size == shown.size == design.marks.size and every i, mark in plan.marks {
    identical(mark.shape, shown[i]) and mark.ornament.has_count_of(design.marks[i].ornament)
  }
}

// Every mark that stays has its count. Only petals go, and only petals with their lobes come back.
spec fn keeps_lobes(change: Change, before: Design) -> Bool {
  (marks, kept) = (change.design.marks, change.kept)
  kept.size <= marks.size
    and (every i, was in kept {
      0 <= was < before.marks.size and marks[i].ornament.has_count_of(before.marks[was].ornament)
    })
    and (every i in kept.size..marks.size { marks[i].shape is :petal(_) })
    and every was, mark in before.marks {
      kept.has(was)
        or (mark.shape is :petal(_)
          and every i in kept.size..marks.size { marks[i].ornament.lobes == mark.ornament.lobes })
    }
}

proof fn lobes_outlast_a_drop(change: Change, fitted: Change, before: Design, plan: Plan) {
  require plan.is_drop_of(before), drops_a_set(fitted, before, plan), change.kept == fitted.kept
  require every i, mark in plan.marks { mark.ornament.has_count_of(before.marks[i].ornament) }
  require adds_petals(change.design, fitted.design, plan.petal?.ornament.lobes else 0)
  require before.set_with(plan.at) is some(set) and every petal in set.petals {
    plan.petal?.ornament.lobes == before.marks[petal].ornament.lobes
  }

  claim keeps_lobes(change, before)
}

// How to set out a set where it has been dropped.
fn Drag.plan(self, design: Design, set: MarkSet) -> Plan {
  proved require is_among(set, design.sets), set.has(@at)

  claim if succeeds {
    result.is_drop_of(design)
      and set.members.has(result.at)
      and result.count == set.members.size
      and result.fit == :turning
      and identical(result.petal, model_petal(design, result.at))
  }

  claim if succeeds { is_as_shown(result, design, @swung(design, set)) }

  ring = set.ring(design.shapes())
  held = design.marks[@at].shape
  if not Shape.ring(ring).encloses(@swing(held, ring.center).of_shape(held)) {
    fail Refusal.out_of_its_circle
  }

  (motions, shown) = (@motions(design, set), @swung(design, set))
  marks = List.filled_by(design.marks.size, i => {
    relaid(design.marks[i], shown[i], point => motions[i]?.of_point(point) else point)
  })

  at = set.members[@place(set)]
  var first = aimed((motions[at] else never).of_shape(uncut(design, at)), ring.center)
  track = Track.of(first, ring.center)
  var extent = track.extent(first)

  // The part that was cut off for the petals isn't seen, so it mustn't take a spoke out of its
  // circle.
  if not set.petals.is_empty() and extent.to > ring.radius {
    extent.to = max(ring.radius, track.extent(marks[at].shape).to)
    first = track.laid(first, extent)
  }

  Plan {
    at,
    circle: set.circle,
    first,
    count: Count.of(set.members.size) else never,
    sketched: extent / ring.radius,
    marks,
    fit: :turning,
    petal: model_petal(design, at),
  }
}

fn overhang(shape: Shape, circle: Ring) -> F64 {
  furthest = shape.outline().curves.map(curve => curve.furthest(circle.center)).max() else never
  max(furthest - circle.radius, 0.0)
}

// How many places round its set the mark is.
fn Drag.place(self, set: MarkSet) -> Int {
  set.members.find(@at) else (set.petals.find(@at) else never)
}

// How each mark moves, if it does. What's in one of the set goes along with it. Petals only turn,
// since the rim decides how far out they are, and so dragging one only turns its spokes.
fn Drag.motions(self, design: Design, set: MarkSet) -> List<Motion?> {
  (shapes, swinging) = (design.shapes(), set.members + set.petals)
  swing = @swing(shapes[@at], set.ring(shapes).center)
  design.positions().map(i => {
    carrier = if set.has(i) { i } else { try carrier_of(design, swinging, i) }
    if set.petals.has(@at) or set.petals.has(carrier) { return Motion { ..swing, shift: Point {} } }
    places = (set.members.find(carrier) else never) - @place(set)
    Motion { ..swing, shift: swing.shift.swung(Point {}, angle_of(places, set.members.size)) }
  })
}

// The motion that keeps the mark under the pointer, and the same way round to the center.
fn Drag.swing(self, shape: Shape, center: Point) -> Motion {
  // A grip that's right by the center has no direction to speak of.
  held = if shape is :petal(_) { @grip } else { shape.outline().nearest(@grip) }
  is_held = shape is not :ring(_) and held.distance(center) > stray
  from = (if is_held { held } else { shape.middle() }) - center
  to = from + @by
  Motion {
    center,
    angle: turn_between(from.angle(), to.angle()),
    shift: to.unit() * (to.length() - from.length()),
  }
}
