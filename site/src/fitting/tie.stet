// A tie is something that fitting tries to make true of two marks, which it names by position.
import ../geometry/curve { Curve }
import ../geometry/outline { Outline }
import ../geometry/point { Point }
import ../geometry/shape { Bar, Ring, Shape, floor_width }
import ./closeness { reach }

pub type Tie =
  // A ring just touches one side of another mark.
  | tangent(ring: Int, other: Int, side: Int)
  // The end of a bar, or the tip of an arch, is on another mark's line.
  | lands(mark: Int, other: Int, end: Int)
  // Two ends are at the same point.
  | meets(mark: Int, other: Int, end: Int, other_end: Int)
  // A rib starts straight upward, and so grows smoothly out of the upright that it stands on.
  | springs(rib: Int, upright: Int)
  // Each is the other's mirror image. A mark that's on the axis is its own.
  | mirrors(mark: Int, other: Int, axis: F64)

// A tie holds if it misses by less than this, which is far too little to see.
pub const exact = 0.01

pub fn Tie.marks(self) -> (Int, Int) {
  match self {
    :tangent(a, b, _) | :lands(a, b, _) | :meets(a, b, _, _) | :mirrors(a, b, _) => (a, b)
    :springs(rib, upright) => (rib, upright)
  }
}

pub fn Tie.involves(self, mark: Int) -> Bool { @marks().0 == mark or @marks().1 == mark }

// Distances that are all zero when the tie holds.
pub fn Tie.misses(self, shapes: [Shape]) -> List<F64> {
  (mark, other) = (shapes[@marks().0], shapes[@marks().1])
  match self {
    :tangent(_, _, side) => {
      :ring(ring) = mark else panic("only a ring can be tangent")
      [other.sides()[side].distance(ring.center) - ring.radius]
    }
    :lands(_, _, end) => {
      point = ends(mark)[end]
      [other.outline().nearest_curve(point).offset(point)]
    }
    :meets(_, _, end, other_end) => {
      apart = ends(mark)[end] - ends(other)[other_end]
      [apart.x, apart.y]
    }
    :springs(_, _) => [lean(mark) * reach]
    :mirrors(_, _, axis) => {
      (mine, theirs) = (mark.mirrored(axis).measures(), other.measures())
      List.filled_by(mine.size, i => mine[i] - theirs[i])
    }
  }
}

pub fn Tie.miss(self, shapes: [Shape]) -> F64 { @misses(shapes).sum(miss => miss * miss).sqrt() }

// Where the two marks touch, if the tie is one that makes them.
pub fn Tie.place(self, shapes: [Shape]) -> Point? {
  match self {
    :tangent(ring, other, side) =>
      shapes[other].sides()[side].nearest(shapes[ring].bounds().middle())
    :lands(mark, _, end) | :meets(mark, _, end, _) => ends(shapes[mark])[end]
    :springs(_, _) | :mirrors(_, _, _) => none
  }
}

// A bar's two ends, or an arch's tip and then its feet.
fn ends(shape: Shape) -> List<Point> {
  match shape {
    :arch(arch) => [
      arch.tip(),
      Point { x: arch.left, y: arch.foot },
      Point { x: arch.right, y: arch.foot },
    ]
    :ring(_) => []
    :bar(bar) => [bar.from, bar.to]
  }
}

// Every way in which two marks touch, or nearly do.
pub fn contacts(shapes: [Shape]) -> List<Tie> {
  var found = List<Tie>()
  for mark, shape in shapes {
    match shape {
      :ring(ring) => found.append(tangents(shapes, mark, ring))
      :arch(_) => found.append(landings(shapes, mark, end: 0))
      :bar(bar) => {
        found.append(landings(shapes, mark, end: 0) + landings(shapes, mark, end: 1))
        if upright_under(bar, shapes) is some(upright) { found.push(:springs(mark, upright)) }
      }
    }
  }

  found
}

// How far from upright a shape's line is where it starts, as the sine of the angle.
fn lean(shape: Shape) -> F64 { shape.outline().curves[0].heading(0.0).x }

fn upright_under(rib: Bar, shapes: [Shape]) -> Int? {
  if rib.bow == 0.0 or lean(:bar(rib)).abs() > 0.4 { return none }
  shapes.find_where(
    shape => shape is :bar(bar) and bar.is_upright() and bar.curve().distance(rib.from) <= reach
  )
}

// The points at which marks touch exactly.
pub fn touch_points(shapes: [Shape]) -> List<Point> {
  var points = List<Point>()
  for tie in contacts(shapes).filter(tie => tie.miss(shapes) < exact) {
    place = tie.place(shapes) else continue
    if points.all(point => point.distance(place) > 1.0) { points.push(place) }
  }

  points
}

// A side that's near a ring. `sight` runs to it from the ring's center, and `room` is how far it is
// from the ring's edge.
data NearSide { tie: Tie, outline: Outline, sight: Curve, room: F64, is_ring: Bool }

fn tangents(shapes: [Shape], mark: Int, ring: Ring) -> List<Tie> {
  var near = List<NearSide>()
  for other, shape in shapes {
    // Of two rings, it's the smaller that's tangent to the larger, from outside or from inside.
    if shape is :ring(rival) and (rival.radius, other) <= (ring.radius, mark) { continue }
    for side, outline in shape.sides() {
      sight = Curve.straight(ring.center, outline.nearest(ring.center))
      room = sight.length() - ring.radius
      if room.abs() > min(reach, 0.6 * ring.radius) { continue }
      tie = Tie.tangent(mark, other, side)
      near.push(NearSide { tie, outline, sight, room, is_ring: shape is :ring(_) })
    }
  }

  near.filter(side => not near.any(front => hides(front, side))).map(side => side.tie)
}

// A ring can't reach through one line to touch another. And where an arch springs from an upright,
// it can only rest on whichever is in front. A side that the ring already touches is never hidden,
// or a new mark could pull the two apart.
fn hides(front: NearSide, behind: NearSide) -> Bool {
  if behind.room.abs() < exact or front.room >= behind.room - exact { return false }
  are_in_line = front.sight.heading(0.0).dot(behind.sight.heading(0.0)) > 0.8
  (are_in_line and not front.is_ring and not behind.is_ring)
    or front.outline.gap(Outline { curves: [behind.sight] }) < exact
}

fn landings(shapes: [Shape], mark: Int, end: Int) -> List<Tie> {
  point = ends(shapes[mark])[end]
  var found = List<Tie>()
  for other, shape in shapes {
    // An end that's outside a ring is the ring's own business, as a tangent.
    if other == mark or (shape is :ring(_) and not shape.holds(shapes[mark].bounds().middle())) {
      continue
    }

    line = shape.outline().nearest_curve(point)
    if line.distance(point) > reach { continue }

    var is_near_an_end = false
    for other_end, tip in ends(shape) {
      if tip.distance(point) > reach { continue }
      found.push(:meets(mark, other, end, other_end))
      is_near_an_end = true
    }

    // Two lines that run together near their ends can only be joined end to end.
    is_grazing =
      (line.offset(point + heading_at(shapes[mark], end)) - line.offset(point)).abs() < 0.4
    is_past_end = ends(shape).any(tip => tip.distance(line.nearest(point)) < exact)
    if not is_past_end and not (is_near_an_end and is_grazing) {
      found.push(:lands(mark, other, end))
    }
  }

  found
}

// The way that a bar is running at one of its ends. An arch's tip points up.
fn heading_at(shape: Shape, end: Int) -> Point {
  if shape is :bar(bar) { bar.curve().heading(F64(end)) } else { Point { y: -1.0 } }
}

// The line that a mark is mirrored in, which is the middle of the whole window that it's part of.
pub fn axis_of(shape: Shape, shapes: [Shape]) -> F64 {
  window = shapes.filter(other => other.encloses(shape)).max_by(other => other.area())
  window?.bounds().middle().x else floor_width / 2.0
}

// The arches, rings and ribs that are already mirror images, which fitting keeps so.
pub fn symmetries(shapes: [Shape]) -> List<Tie> {
  var found = List<Tie>()
  for mark, shape in shapes {
    if shape is :bar(bar) and bar.bow == 0.0 { continue }
    axis = axis_of(shape, shapes)
    for other in mark..shapes.size {
      if shape.mirrored(axis).difference(shapes[other]) < exact {
        found.push(:mirrors(mark, other, axis))
      }
    }
  }

  found
}
