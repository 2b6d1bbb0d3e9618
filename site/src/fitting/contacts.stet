// Finds the ties that hold among some marks, or that nearly do.
import ../geometry/curve { Curve }
import ../geometry/outline { Outline }
import ../geometry/point { Point }
import ../geometry/shape { Bar, Ring, Shape, floor_width }
import ./closeness { reach }
import ./tie { Tie, ends, exact, lean }

// Every way in which two marks touch, or nearly do.
pub fn contacts(shapes: [Shape]) -> List<Tie> {
  var found = List<Tie>()
  for mark, shape in shapes {
    match shape {
      :ring(ring) => found.append(tangents(shapes, mark, ring))
      :arch(_) | :petal(_) => found.append(landings(shapes, mark, end: 0))
      :bar(bar) => {
        found.append(landings(shapes, mark, end: 0) + landings(shapes, mark, end: 1))
        if upright_under(bar, shapes) is some(upright) { found.push(:springs(mark, upright)) }
      }
    }
  }

  found
}

fn upright_under(rib: Bar, shapes: [Shape]) -> Int? {
  if rib.bow == 0.0 or lean(:bar(rib)).abs() > 0.4 { return none }
  shapes.find_where(
    shape => shape is :bar(bar) and bar.is_upright() and bar.curve().distance(rib.from) <= reach
  )
}

// The points at which marks touch exactly.
pub fn touch_points(shapes: [Shape]) -> List<Point> {
  var points = List<Point>()
  for tie in contacts(shapes).filter(tie => tie.miss(shapes) < exact) {
    place = tie.place(shapes) else continue
    if points.all(point => point.distance(place) > 1.0) { points.push(place) }
  }

  points
}

// A side that's near a ring. `sight` runs to it from the ring's center, and `room` is how far it is
// from the ring's edge.
data NearSide { tie: Tie, outline: Outline, sight: Curve, room: F64, is_ring: Bool }

fn tangents(shapes: [Shape], mark: Int, ring: Ring) -> List<Tie> {
  var near = List<NearSide>()
  for other, shape in shapes {
    // Of two rings, it's the smaller that's tangent to the larger, from outside or from inside.
    if shape is :ring(rival) and (rival.radius, other) <= (ring.radius, mark) { continue }
    for side, outline in shape.sides() {
      sight = Curve.straight(ring.center, outline.nearest(ring.center))
      room = sight.length() - ring.radius
      if room.abs() > min(reach, 0.6 * ring.radius) { continue }
      tie = Tie.tangent(mark, other, side)
      near.push(NearSide { tie, outline, sight, room, is_ring: shape is :ring(_) })
    }
  }

  near.filter(side => not near.any(front => hides(front, side))).map(side => side.tie)
}

// A ring can't reach through one line to touch another. And where an arch springs from an upright,
// it can only rest on whichever is in front. A side that the ring already touches is never hidden,
// or a new mark could pull the two apart.
fn hides(front: NearSide, behind: NearSide) -> Bool {
  if behind.room.abs() < exact or front.room >= behind.room - exact { return false }
  are_in_line = front.sight.heading(0.0).dot(behind.sight.heading(0.0)) > 0.8
  (are_in_line and not front.is_ring and not behind.is_ring)
    or front.outline.gap(Outline { curves: [behind.sight] }) < exact
}

fn landings(shapes: [Shape], mark: Int, end: Int) -> List<Tie> {
  point = ends(shapes[mark])[end]
  var found = List<Tie>()
  for other, shape in shapes {
    // An end that's outside a ring is the ring's own business, as a tangent.
    if other == mark or (shape is :ring(_) and not shape.holds(shapes[mark].bounds().middle())) {
      continue
    }

    line = shape.outline().nearest_curve(point)
    if line.distance(point) > reach { continue }

    var is_near_an_end = false
    for other_end, tip in ends(shape) {
      if tip.distance(point) > reach { continue }
      found.push(:meets(mark, other, end, other_end))
      is_near_an_end = true
    }

    // Two lines that run together near their ends can only be joined end to end.
    is_grazing =
      (line.offset(point + heading_at(shapes[mark], end)) - line.offset(point)).abs() < 0.4
    is_past_end = ends(shape).any(tip => tip.distance(line.nearest(point)) < exact)
    if not is_past_end and not (is_near_an_end and is_grazing) {
      found.push(:lands(mark, other, end))
    }
  }

  found
}

// The way that a bar is running at one of its ends. An arch's tip points up.
fn heading_at(shape: Shape, end: Int) -> Point {
  match shape {
    :bar(bar) => bar.curve().heading(F64(end))
    :petal(petal) => (petal.tip() - petal.base()).unit()
    else => Point { y: -1.0 }
  }
}

// The line that a mark is mirrored in, which is the middle of the whole window that it's part of.
pub fn axis_of(shape: Shape, shapes: [Shape]) -> F64 {
  window = shapes.filter(other => other.encloses(shape)).max_by(other => other.area())
  window?.bounds().middle().x else floor_width / 2.0
}

// The arches, rings and ribs that are already mirror images, which fitting keeps so.
pub fn symmetries(shapes: [Shape]) -> List<Tie> {
  var found = List<Tie>()
  for mark, shape in shapes {
    if shape is :bar(bar) and bar.bow == 0.0 { continue }
    axis = axis_of(shape, shapes)
    for other in mark..shapes.size {
      if shape.mirrored(axis).difference(shapes[other]) < exact {
        found.push(:mirrors(mark, other, axis))
      }
    }
  }

  found
}
