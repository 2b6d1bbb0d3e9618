// A tie is something that fitting tries to make true of two marks, which it names by position.
import ../geometry/point { Point }
import ../geometry/shape { Shape }
import ./closeness { reach }

pub type Tie =
  // A ring just touches one side of another mark.
  | tangent(ring: Int, other: Int, side: Int)
  // The end of a bar, or the tip of an arch, is on another mark's line.
  | lands(mark: Int, other: Int, end: Int)
  // Two ends are at the same point.
  | meets(mark: Int, other: Int, end: Int, other_end: Int)
  // A rib starts straight upward, and so grows smoothly out of the upright that it stands on.
  | springs(rib: Int, upright: Int)
  // Each is the other's mirror image. A mark that's on the axis is its own.
  | mirrors(mark: Int, other: Int, axis: F64)
  // A ring keeps its place on a larger one's center, which may be a hair off.
  | centered(hub: Int, rim: Int, offset: Point)

// A tie holds if it misses by less than this, which is far too little to see.
pub const exact = 0.01

pub fn Tie.marks(self) -> (Int, Int) {
  match self {
    :tangent(a, b, _) | :lands(a, b, _) | :meets(a, b, _, _) | :mirrors(a, b, _) => (a, b)
    :springs(rib, upright) => (rib, upright)
    :centered(hub, rim, _) => (hub, rim)
  }
}

pub fn Tie.involves(self, mark: Int) -> Bool { @marks().0 == mark or @marks().1 == mark }

pub fn Tie.other_than(self, mark: Int) -> Int {
  if @marks().0 == mark { @marks().1 } else { @marks().0 }
}

// Distances that are all zero when the tie holds.
pub fn Tie.misses(self, shapes: [Shape]) -> List<F64> {
  (mark, other) = (shapes[@marks().0], shapes[@marks().1])
  match self {
    :tangent(_, _, side) => {
      :ring(ring) = mark else panic("only a ring can be tangent")
      [other.sides()[side].distance(ring.center) - ring.radius]
    }
    :lands(_, _, end) => {
      point = ends(mark)[end]
      [other.outline().nearest_curve(point).offset(point)]
    }
    :meets(_, _, end, other_end) => {
      apart = ends(mark)[end] - ends(other)[other_end]
      [apart.x, apart.y]
    }
    :springs(_, _) => [lean(mark) * reach]
    :mirrors(_, _, axis) => {
      (mine, theirs) = (mark.mirrored(axis).measures(), other.measures())
      List.filled_by(mine.size, i => mine[i] - theirs[i])
    }
    :centered(_, _, offset) => {
      drift = mark.middle() - other.middle() - offset
      [drift.x, drift.y]
    }
  }
}

pub fn Tie.miss(self, shapes: [Shape]) -> F64 { @misses(shapes).sum(miss => miss * miss).sqrt() }

// Where the two marks touch, if the tie is one that makes them.
pub fn Tie.place(self, shapes: [Shape]) -> Point? {
  match self {
    :tangent(ring, other, side) =>
      shapes[other].sides()[side].nearest(shapes[ring].bounds().middle())
    :lands(mark, _, end) | :meets(mark, _, end, _) => ends(shapes[mark])[end]
    :springs(_, _) | :mirrors(_, _, _) | :centered(_, _, _) => none
  }
}

// A bar's two ends, or an arch's or a petal's tip and then its feet.
pub fn ends(shape: Shape) -> List<Point> {
  match shape {
    :arch(arch) => [
      arch.tip(),
      Point { x: arch.left, y: arch.foot },
      Point { x: arch.right, y: arch.foot },
    ]
    :ring(_) => []
    :bar(bar) => [bar.from, bar.to]
    :petal(petal) => [petal.tip(), petal.from, petal.to]
  }
}

// How far from upright a shape's line is where it starts, as the sine of the angle.
pub fn lean(shape: Shape) -> F64 { shape.outline().curves[0].heading(0.0).x }
