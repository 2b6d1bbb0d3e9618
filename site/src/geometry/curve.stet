// The two things that a mason can draw: a straight line by a rule, and an arc by a compass.
import math { pi, tau }
import ./point { Point, polar }

// `sweep` is positive for an arc that runs clockwise from the angle `start`.
pub data Arc { center: Point, radius: F64, start: F64 = 0.0, sweep: F64 = tau }

pub type Curve = straight(from: Point, to: Point) | arc(Arc)

// The arc about `center` that runs clockwise from one point round to the direction of another.
pub fn Arc.clockwise(center: Point, from: Point, to: Point) -> Arc {
  start = (from - center).angle()
  sweep = ((to - center).angle() - start).floor_mod(tau)
  Arc { center, radius: center.distance(from), start, sweep }
}

pub fn Arc.at(self, share: F64) -> Point { @center + polar(@start + @sweep * share, @radius) }

fn Arc.nearest(self, point: Point) -> Point {
  turn = (((point - @center).angle() - @start) * @sweep.sign()).floor_mod(tau)
  if turn <= @sweep.abs() { return @center + (point - @center).unit() * @radius }
  if turn - @sweep.abs() < tau - turn { @at(1.0) } else { @at(0.0) }
}

// The point that's a share of the way along, from 0 to 1.
pub fn Curve.at(self, share: F64) -> Point {
  match self {
    :straight(from, to) => from.toward(to, share)
    :arc(arc) => arc.at(share)
  }
}

pub fn Curve.length(self) -> F64 {
  match self {
    :straight(from, to) => from.distance(to)
    :arc(arc) => arc.radius * arc.sweep.abs()
  }
}

// The unit vector in which the curve is running there.
pub fn Curve.heading(self, share: F64) -> Point {
  match self {
    :straight(from, to) => (to - from).unit()
    :arc(arc) => polar(arc.start + arc.sweep * share, arc.sweep.sign()).turned()
  }
}

pub fn Curve.part(self, from: F64, to: F64) -> Curve {
  match self {
    :straight(_, _) => :straight(@at(from), @at(to))
    :arc(arc) =>
      :arc(Arc { ..arc, start: arc.start + arc.sweep * from, sweep: arc.sweep * (to - from) })
  }
}

pub fn Curve.swung(self, center: Point, angle: F64) -> Curve {
  match self {
    :straight(from, to) => :straight(from.swung(center, angle), to.swung(center, angle))
    :arc(arc) =>
      :arc(Arc { ..arc, center: arc.center.swung(center, angle), start: arc.start + angle })
  }
}

pub fn Curve.nearest(self, point: Point) -> Point {
  match self {
    :straight(from, to) => {
      along = to - from
      share = (point - from).dot(along) / max(along.dot(along), 1e-12)
      from.toward(to, share.clamp(0.0, 1.0))
    }
    :arc(arc) => arc.nearest(point)
  }
}

pub fn Curve.distance(self, point: Point) -> F64 { @nearest(point).distance(point) }

// How far from a point the curve gets.
pub fn Curve.furthest(self, point: Point) -> F64 {
  match self {
    :straight(from, to) => max(from.distance(point), to.distance(point))
    :arc(arc) => arc.nearest(arc.center * 2.0 - point).distance(point)
  }
}

// How far a point is to one side of the curve, were the curve carried on. It's negative on the
// other side, so it passes smoothly through zero.
pub fn Curve.offset(self, point: Point) -> F64 {
  match self {
    :straight(from, to) => (to - from).unit().cross(point - from)
    :arc(arc) => point.distance(arc.center) - arc.radius
  }
}

// The path commands that draw the curve, once the pen is at its start.
pub fn Curve.svg(self) -> Text {
  :arc(arc) = self else return "L{@at(1.0).svg()}"

  // SVG finds an arc's center from its ends, which is only accurate well short of a half turn.
  if arc.sweep.abs() > 0.75 * pi { return @part(0.0, 0.5).svg() + @part(0.5, 1.0).svg() }
  radius = arc.radius.round_to(2)
  "A{radius} {radius} 0 0 {if arc.sweep > 0.0 { 1 } else { 0 }} {@at(1.0).svg()}"
}
