// What a mark can be: a pointed arch, a ring, a bar or a petal. Each is made only of lines and
// compass arcs.
import json { Json }
import math { tau }
import ./curve { Arc, Curve }
import ./gap { other_side }
import ./outline { Outline }
import ./point { Bounds, Point, xy }

// The size of the floor that's drawn on. One unit stands for a centimeter.
pub const floor_width = 640.0
pub const floor_height = 800.0

const floor_edges = Outline {
  curves: [
    :straight(xy(0.0, 0.0), xy(floor_width, 0.0)),
    :straight(xy(floor_width, 0.0), xy(floor_width, floor_height)),
    :straight(xy(floor_width, floor_height), xy(0.0, floor_height)),
    :straight(xy(0.0, floor_height), xy(0.0, 0.0)),
  ],
}

pub const least_radius = 12.0
pub const least_span = 30.0
pub const least_length = 20.0

// An arch's rise is at least this much of its span. At a half it would be round, and have no tip.
pub const least_rise = 0.58

// The rise of an arch whose compass stands on one springing point to reach the other.
pub const equilateral_rise = 0.8660254037844386

// Two arcs rise from the level `spring` to a tip at the level `apex`, and their centers are on the
// spring line. The legs go down to `foot`, where a whole window has a sill.
pub data Arch { left: F64, right: F64, apex: F64, spring: F64, foot: F64, has_sill: Bool = false }

// `turn` is how far clockwise from straight up its first lobe points.
pub data Ring { center: Point, radius: F64, turn: F64 = 0.0 }

// `bow` is how far the bar's middle stands out to its left, so it's zero for a straight one.
pub data Bar { from: Point, to: Point, bow: F64 = 0.0 }

// An equilateral head that may point any way. It runs clockwise between its two springing points.
pub data Petal { from: Point, to: Point }

pub type Shape = arch(Arch) | ring(Ring) | bar(Bar) | petal(Petal)

pub Arch is Json
pub Ring is Json
pub Bar is Json
pub Petal is Json
pub Shape is Json

pub fn Arch.span(self) -> F64 { @right - @left }
pub fn Arch.rise(self) -> F64 { @spring - @apex }
pub fn Arch.axis(self) -> F64 { (@left + @right) / 2.0 }
pub fn Arch.tip(self) -> Point { xy(@axis(), @apex) }
pub fn Arch.radius(self) -> F64 { @span() / 4.0 + @rise() * @rise() / @span() }

// Where the compass stands to draw the left arc, and the right one.
pub fn Arch.centers(self) -> (Point, Point) {
  (xy(@left + @radius(), @spring), xy(@right - @radius(), @spring))
}

pub fn Arch.head(self) -> Outline {
  (for_left, for_right) = @centers()
  Outline {
    curves: [
      :arc(Arc.clockwise(for_left, xy(@left, @spring), @tip())),
      :arc(Arc.clockwise(for_right, @tip(), xy(@right, @spring))),
    ],
  }
}

// The left side, the right side and the sill if there's one, running clockwise.
pub fn Arch.sides(self) -> List<Outline> {
  var sides = @head().curves.map(curve => Outline { curves: [curve] })
  if @foot > @spring {
    sides[0].curves.insert(0, :straight(xy(@left, @foot), xy(@left, @spring)))
    sides[1].curves.push(:straight(xy(@right, @spring), xy(@right, @foot)))
  }

  if @has_sill {
    sides.push(Outline { curves: [:straight(xy(@right, @foot), xy(@left, @foot))] })
  }

  sides
}

// The arch that's drawn from the same centers, this much further out.
pub fn Arch.grown(self, by: F64) -> Arch {
  apex = @spring - other_side(@radius() + by, @radius() - @span() / 2.0)
  Arch { ..self, left: @left - by, right: @right + by, apex, foot: @foot + by }
}

pub fn Bar.is_upright(self) -> Bool { @bow == 0.0 and @from.x == @to.x }
pub fn Bar.is_level(self) -> Bool { @bow == 0.0 and @from.y == @to.y }

pub fn Bar.curve(self) -> Curve {
  if @bow == 0.0 { return :straight(@from, @to) }
  half = @from.distance(@to) / 2.0
  signed_radius = (half * half + @bow * @bow) / (2.0 * @bow)
  center = @from.toward(@to, 0.5) + (@to - @from).unit().turned() * (signed_radius - @bow)
  sweep = 4.0 * (@bow / half).atan()
  :arc(Arc { center, radius: signed_radius.abs(), start: (@from - center).angle(), sweep })
}

pub fn Petal.span(self) -> F64 { @from.distance(@to) }
pub fn Petal.base(self) -> Point { @from.toward(@to, 0.5) }
pub fn Petal.tip(self) -> Point { @base() - (@to - @from).turned() * equilateral_rise }

// How far clockwise from straight up it points.
pub fn Petal.turn(self) -> F64 { (@to - @from).angle() }

pub fn Petal.head(self) -> Outline {
  Outline {
    curves: [:arc(Arc.clockwise(@to, @from, @tip())), :arc(Arc.clockwise(@from, @tip(), @to))],
  }
}

// The arch that it would be if it were swung round its base to point up.
pub fn Petal.upright(self) -> Arch {
  (base, span) = (@base(), @span())
  Arch {
    left: base.x - span / 2.0,
    right: base.x + span / 2.0,
    apex: base.y - equilateral_rise * span,
    spring: base.y,
    foot: base.y,
  }
}

// These take a point of the petal to the upright arch, and a line of that arch back to the petal.
pub fn Petal.stood_up(self, point: Point) -> Point { point.swung(@base(), -@turn()) }
pub fn Petal.laid_back(self, line: Outline) -> Outline { line.swung(@base(), @turn()) }

// The stretches of the outline, each of which a ring could touch once.
pub fn Shape.sides(self) -> List<Outline> {
  match self {
    :arch(arch) => arch.sides()
    :ring(ring) => [Outline { curves: [:arc(Arc { center: ring.center, radius: ring.radius })] }]
    :bar(bar) => [Outline { curves: [bar.curve()] }]
    :petal(petal) => petal.head().curves.map(curve => Outline { curves: [curve] })
  }
}

// All that's drawn of a shape. Gaps and crossings are measured to this, legs and sill included.
pub spec fn Shape.lines(self) -> [Curve] {
  match self {
    :arch(arch) => arch.lines_above_sill() + arch.sill()
    :ring(ring) => [:arc(Arc { center: ring.center, radius: ring.radius, start: 0.0, sweep: tau })]
    :bar(bar) => [bar.curve()]
    :petal(petal) => petal.head().curves
  }
}

spec fn Arch.lines_above_sill(self) -> [Curve] {
  if not (@foot > @spring) { return @head().curves }
  [Curve.straight(xy(@left, @foot), xy(@left, @spring))]
    + @head().curves
    + [Curve.straight(xy(@right, @spring), xy(@right, @foot))]
}

spec fn Arch.sill(self) -> [Curve] {
  if @has_sill { [:straight(xy(@right, @foot), xy(@left, @foot))] } else { [] }
}

pub fn Shape.has_sill(self) -> Bool { self is :arch(arch) and arch.has_sill }

// The level that an arch springs from.
pub fn Shape.springing(self) -> F64? {
  if self is :arch(arch) { arch.spring } else { none }
}

pub spec fn Shape.without_sill(self) -> Shape {
  if self is :arch(arch) { :arch(Arch { ..arch, has_sill: false }) } else { self }
}

// All but an arch's sill and the length of its legs.
pub spec fn Shape.without_legs(self) -> Shape {
  if self is :arch(arch) {
    :arch(Arch { ..arch, foot: arch.spring, has_sill: false })
  } else {
    self
  }
}

// Whether it's just as it was, but that an arch may have lost its sill.
pub spec fn Shape.is_still(self, was: Shape) -> Bool {
  identical(self, was) or identical(self, was.without_sill())
}

pub fn Shape.outline(self) -> Outline {
  claim never panics
  claim identical(result.curves, @lines())

  is_closed = match self {
    :arch(arch) => arch.has_sill
    :ring(_) => true
    :bar(_) | :petal(_) => false
  }

  Outline { curves: @sides().flat_map(side => side.curves), is_closed }
}

pub fn Shape.bounds(self) -> Bounds {
  match self {
    :arch(arch) => Bounds { left: arch.left, top: arch.apex, right: arch.right, bottom: arch.foot }
    :ring(ring) => Bounds.around([ring.center - ring.radius, ring.center + ring.radius])
    :bar(_) | :petal(_) => @outline().bounds()
  }
}

// A point that stands for the whole shape, and stays in the same place in it as it's swung.
pub fn Shape.middle(self) -> Point {
  match self {
    :arch(_) => @bounds().middle()
    :ring(ring) => ring.center
    :bar(bar) => bar.from.toward(bar.to, 0.5)
    :petal(petal) => petal.base()
  }
}

pub fn Shape.gap(self, other: Shape) -> F64 {
  claim never panics

  @outline().gap(other.outline())
}

// Whether its line comes this near to every one of some points.
pub fn Shape.runs_along(self, points: [Point], within: F64) -> Bool {
  outline = @outline()
  points.all(point => outline.distance(point) <= within)
}

// Whether a point is in the opening, or less than `margin` outside it. A bar has no opening.
pub fn Shape.holds(self, point: Point, margin: F64 = 0.0) -> Bool {
  match self {
    :arch(arch) => {
      (for_left, for_right) = arch.centers()
      level = xy(point.x, min(point.y, arch.spring))
      furthest = max(level.distance(for_left), level.distance(for_right))
      point.y <= arch.foot + margin and furthest <= arch.radius() + margin
    }
    :ring(ring) => point.distance(ring.center) <= ring.radius + margin
    :bar(_) => false
    :petal(petal) => (petal.to - petal.from).unit().cross(point - petal.from) <= margin
      and max(point.distance(petal.from), point.distance(petal.to)) <= petal.span() + margin
  }
}

// Roughly the area of the opening, which is only used to compare shapes.
pub fn Shape.area(self) -> F64 {
  match self {
    :arch(arch) => arch.span() * (arch.foot - arch.spring + 0.7 * arch.rise())
    :ring(ring) => 3.14 * ring.radius * ring.radius
    :bar(_) => 0.0
    :petal(petal) => 0.6 * petal.span() * petal.span()
  }
}

// Whether a smaller shape lies in this one's opening, but for a little spill over the edge.
pub fn Shape.encloses(self, other: Shape) -> Bool {
  if other.area() >= @area() { return false }
  points = other.outline().points(25.0)
  points.count(point => @holds(point, margin: 8.0)) * 10 >= points.size * 7
}

pub fn Shape.moved(self, by: Point) -> Shape {
  match self {
    :arch(arch) => :arch(Arch {
      ..arch,
      left: arch.left + by.x,
      right: arch.right + by.x,
      apex: arch.apex + by.y,
      spring: arch.spring + by.y,
      foot: arch.foot + by.y,
    })
    :ring(ring) => :ring(Ring { ..ring, center: ring.center + by })
    :bar(bar) => :bar(Bar { ..bar, from: bar.from + by, to: bar.to + by })
    :petal(petal) => :petal(Petal { from: petal.from + by, to: petal.to + by })
  }
}

// Grown or shrunk about a center, to a share of its size.
pub fn Shape.scaled(self, center: Point, share: F64) -> Shape {
  @with_measures(@moved(-center).measures().map(measure => measure * share)).moved(center)
}

// Swung clockwise round a center, lobes and all. An arch can only point up, so it's just carried.
pub fn Shape.swung(self, center: Point, angle: F64) -> Shape {
  match self {
    :arch(_) => @moved(@middle().swung(center, angle) - @middle())
    :ring(ring) =>
      :ring(Ring { ..ring, center: ring.center.swung(center, angle), turn: ring.turn + angle })
    :bar(bar) =>
      :bar(Bar { ..bar, from: bar.from.swung(center, angle), to: bar.to.swung(center, angle) })
    :petal(petal) =>
      :petal(Petal { from: petal.from.swung(center, angle), to: petal.to.swung(center, angle) })
  }
}

pub fn Shape.mirrored(self, axis: F64) -> Shape {
  match self {
    :arch(arch) =>
      :arch(Arch { ..arch, left: 2.0 * axis - arch.right, right: 2.0 * axis - arch.left })
    :ring(ring) => :ring(Ring { ..ring, center: ring.center.mirrored(axis), turn: 0.0 - ring.turn })
    :bar(bar) if bar.is_level() =>
      :bar(Bar { from: bar.to.mirrored(axis), to: bar.from.mirrored(axis) })
    :bar(bar) =>
      :bar(Bar { from: bar.from.mirrored(axis), to: bar.to.mirrored(axis), bow: -bar.bow })
    :petal(petal) => :petal(Petal { from: petal.to.mirrored(axis), to: petal.from.mirrored(axis) })
  }
}

// The numbers that give its place and size.
pub fn Shape.measures(self) -> List<F64> {
  match self {
    :arch(arch) => [arch.left, arch.right, arch.apex, arch.spring, arch.foot]
    :ring(ring) => [ring.center.x, ring.center.y, ring.radius]
    :bar(bar) => [bar.from.x, bar.from.y, bar.to.x, bar.to.y, bar.bow]
    :petal(petal) => [petal.from.x, petal.from.y, petal.to.x, petal.to.y]
  }
}

// The same kind of shape, with other measures.
pub fn Shape.with_measures(self, measures: [F64]) -> Shape {
  match (self, measures) {
    (:arch(arch), [left, right, apex, spring, foot]) =>
      :arch(Arch { ..arch, left, right, apex, spring, foot })
    (:ring(ring), [x, y, radius]) => :ring(Ring { ..ring, center: xy(x, y), radius })
    (:bar(_), [x, y, to_x, to_y, bow]) => :bar(Bar { from: xy(x, y), to: xy(to_x, to_y), bow })
    (:petal(_), [x, y, to_x, to_y]) => :petal(Petal { from: xy(x, y), to: xy(to_x, to_y) })
    else => panic("those are the measures of another kind of shape")
  }
}

// The shape that's a share of the way to another of the same kind.
pub fn Shape.toward(self, other: Shape, share: F64) -> Shape {
  (start, end) = (@measures(), other.measures())
  other.with_measures(List.filled_by(end.size, i => start[i] + (end[i] - start[i]) * share))
}

// The most that any one measure differs. Shapes of different kinds are infinitely far apart.
pub fn Shape.difference(self, other: Shape) -> F64 {
  claim if result <= 48.0 { @is_within_48_cm_of(other) }

  if (self, other) is not (:arch(_), :arch(_))
      | (:ring(_), :ring(_))
      | (:bar(_), :bar(_))
      | (:petal(_), :petal(_)) {
    return F64.infinity()
  }

  theirs = other.measures()
  var most = 0.0
  for i, mine in @measures() { most = max(most, (mine - theirs[i]).abs()) }
  most
}

// Whether two shapes are of one kind, and no position or size differs by more than 48 cm.
pub spec fn Shape.is_within_48_cm_of(self, other: Shape) -> Bool {
  match (self, other) {
    (:arch(a), :arch(b)) => is_slight(a.left - b.left)
      and is_slight(a.right - b.right)
      and is_slight(a.apex - b.apex)
      and is_slight(a.spring - b.spring)
      and is_slight(a.foot - b.foot)
    (:ring(a), :ring(b)) => is_slight(a.center.x - b.center.x)
      and is_slight(a.center.y - b.center.y)
      and is_slight(a.radius - b.radius)
    (:bar(a), :bar(b)) => is_slight(a.from.x - b.from.x)
      and is_slight(a.from.y - b.from.y)
      and is_slight(a.to.x - b.to.x)
      and is_slight(a.to.y - b.to.y)
      and is_slight(a.bow - b.bow)
    (:petal(a), :petal(b)) => is_slight(a.from.x - b.from.x)
      and is_slight(a.from.y - b.from.y)
      and is_slight(a.to.x - b.to.x)
      and is_slight(a.to.y - b.to.y)
    else => false
  }
}

spec fn is_slight(change: F64) -> Bool { change.abs() <= 48.0 }

// Whether it's large enough to carve, the right way up, and not far off the floor.
pub fn Shape.is_sound(self) -> Bool {
  if not @measures().all(measure => -floor_height <= measure <= 2.0 * floor_height) { return false }
  match self {
    :arch(arch) => arch.span() >= least_span
      and arch.rise() >= least_rise * arch.span() - 1e-6
      and arch.foot >= arch.spring
    :ring(ring) => ring.radius >= least_radius
    :bar(bar) =>
      bar.from.distance(bar.to) >= least_length and (bar.bow == 0.0 or bar.bow.abs() >= 1.0)
    :petal(petal) => petal.span() >= least_span
  }
}

// Whether some of its line is on the floor. A line along the very edge is, whatever the rounding.
pub fn Shape.is_on_floor(self) -> Bool {
  // A line that starts off the floor can only get onto it over an edge.
  outline = @outline()
  start = outline.curves[0].at(0.0)
  (0.0 <= start.x <= floor_width and 0.0 <= start.y <= floor_height)
    or outline.gap(floor_edges) < 1e-6
}

// Whether it's wholly off the floor, and wasn't before.
pub fn Shape.has_left_floor(self, was: Shape) -> Bool { not @is_on_floor() and was.is_on_floor() }
