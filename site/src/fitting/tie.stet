// A tie is something that fitting tries to make true of two marks, which it names by position.
import ../geometry/point { Point }
import ../geometry/shape { Ring, Shape, floor_width }
import ./closeness { reach }

pub type Tie =
  // A ring just touches one side of another mark.
  | tangent(ring: Int, other: Int, side: Int)
  // The end of a bar, or the tip of an arch, is on another mark's line.
  | lands(mark: Int, other: Int, end: Int)
  // Two ends are at the same point.
  | meets(mark: Int, other: Int, end: Int, other_end: Int)
  // Each is the other's mirror image. A mark that's on the axis is its own.
  | mirrors(mark: Int, other: Int, axis: F64)

// A tie holds if it misses by less than this, which is far too little to see.
pub const exact = 0.01

pub fn Tie.marks(self) -> (Int, Int) {
  match self {
    :tangent(a, b, _) | :lands(a, b, _) | :meets(a, b, _, _) | :mirrors(a, b, _) => (a, b)
  }
}

pub fn Tie.involves(self, mark: Int) -> Bool { @marks().0 == mark or @marks().1 == mark }

// Distances that are all zero when the tie holds.
pub fn Tie.misses(self, shapes: [Shape]) -> List<F64> {
  (mark, other) = (shapes[@marks().0], shapes[@marks().1])
  match self {
    :tangent(_, _, side) => {
      :ring(ring) = mark else panic("only a ring can be tangent")
      [other.sides()[side].distance(ring.center) - ring.radius]
    }
    :lands(_, _, end) => {
      point = ends(mark)[end]
      [other.outline().nearest_curve(point).offset(point)]
    }
    :meets(_, _, end, other_end) => {
      apart = ends(mark)[end] - ends(other)[other_end]
      [apart.x, apart.y]
    }
    :mirrors(_, _, axis) => {
      (mine, theirs) = (mark.mirrored(axis).measures(), other.measures())
      List.filled_by(mine.size, i => mine[i] - theirs[i])
    }
  }
}

pub fn Tie.miss(self, shapes: [Shape]) -> F64 { @misses(shapes).sum(miss => miss * miss).sqrt() }

// Where the two marks touch, if the tie holds. Mirror images needn't touch.
pub fn Tie.place(self, shapes: [Shape]) -> Point? {
  match self {
    :tangent(ring, other, side) =>
      shapes[other].sides()[side].nearest(shapes[ring].bounds().middle())
    :lands(mark, _, end) | :meets(mark, _, end, _) => ends(shapes[mark])[end]
    :mirrors(_, _, _) => none
  }
}

// A bar's two ends, or an arch's tip and then its feet.
fn ends(shape: Shape) -> List<Point> {
  match shape {
    :arch(arch) => [
      arch.tip(),
      Point { x: arch.left, y: arch.foot },
      Point { x: arch.right, y: arch.foot },
    ]
    :ring(_) => []
    :bar(bar) => [bar.from, bar.to]
  }
}

// Every way in which two marks touch, or nearly do.
pub fn contacts(shapes: [Shape]) -> List<Tie> {
  var found = List<Tie>()
  for mark, shape in shapes {
    match shape {
      :ring(ring) => found.append(tangents(shapes, mark, ring))
      :arch(_) => found.append(landings(shapes, mark, end: 0))
      :bar(_) => found.append(landings(shapes, mark, end: 0) + landings(shapes, mark, end: 1))
    }
  }

  found
}

// The points at which marks touch exactly.
pub fn touch_points(shapes: [Shape]) -> List<Point> {
  var points = List<Point>()
  for tie in contacts(shapes).filter(tie => tie.miss(shapes) < exact) {
    place = tie.place(shapes) else continue
    if points.all(point => point.distance(place) > 1.0) { points.push(place) }
  }

  points
}

// A side that's near a ring: the direction in which it lies, and the room that's left to it.
data NearSide { tie: Tie, direction: Point, room: F64, is_ring: Bool }

fn tangents(shapes: [Shape], mark: Int, ring: Ring) -> List<Tie> {
  var near = List<NearSide>()
  for other, shape in shapes {
    // Of two rings, it's the smaller that's tangent to the larger, from outside or from inside.
    if shape is :ring(rival) and (rival.radius, other) <= (ring.radius, mark) { continue }
    for side, outline in shape.sides() {
      out = outline.nearest(ring.center) - ring.center
      room = out.length() - ring.radius
      if room.abs() > min(reach, 0.6 * ring.radius) { continue }
      tie = Tie.tangent(mark, other, side)
      near.push(NearSide { tie, direction: out.unit(), room, is_ring: shape is :ring(_) })
    }
  }

  near.filter(side => not near.any(front => hides(front, side))).map(side => side.tie)
}

// Where an arch springs from an upright, a ring can only rest on whichever is in front. A side
// that the ring already touches is never hidden, or a new mark could pull the two apart.
fn hides(front: NearSide, behind: NearSide) -> Bool {
  if behind.room.abs() < exact { return false }
  not front.is_ring
    and not behind.is_ring
    and front.room < behind.room - exact
    and front.direction.dot(behind.direction) > 0.8
}

fn landings(shapes: [Shape], mark: Int, end: Int) -> List<Tie> {
  point = ends(shapes[mark])[end]
  var found = List<Tie>()
  for other, shape in shapes {
    // An end that's outside a ring is the ring's own business, as a tangent.
    if other == mark or (shape is :ring(_) and not shape.holds(shapes[mark].bounds().middle())) {
      continue
    }

    nearest = shape.outline().nearest(point)
    if nearest.distance(point) > reach { continue }

    if ends(shape).all(tip => tip.distance(nearest) > exact) {
      found.push(:lands(mark, other, end))
    }

    for other_end, tip in ends(shape) {
      if tip.distance(point) <= reach { found.push(:meets(mark, other, end, other_end)) }
    }
  }

  found
}

// The line that a mark is mirrored in, which is the middle of the whole window that it's part of.
pub fn axis_of(shape: Shape, shapes: [Shape]) -> F64 {
  window = shapes.filter(other => other.encloses(shape)).max_by(other => other.area())
  window?.bounds().middle().x else floor_width / 2.0
}

// The arches and rings that are already mirror images, which fitting keeps so.
pub fn symmetries(shapes: [Shape]) -> List<Tie> {
  var found = List<Tie>()
  for mark, shape in shapes {
    if shape is :bar(_) { continue }
    axis = axis_of(shape, shapes)
    for other in mark..shapes.size {
      if shape.mirrored(axis).difference(shapes[other]) < exact {
        found.push(:mirrors(mark, other, axis))
      }
    }
  }

  found
}
