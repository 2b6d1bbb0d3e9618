// A second way to measure marks, to check the first by. It works from a shape's own numbers, and
// calls none of the program's geometry, so that one slip can't be in both. Keep it that way.
import math { pi }
import random { Rng }
import ./point { Point }
import ./shape { Arch, Bar, Petal, Ring, Shape }

// A walk along a line can step past the nearest or furthest place, and so be out by this much.
pub const ruler_error = 0.05

// An arc runs for the angle `half` to each side of the angle `middle`.
type Line = straight(from: Point, to: Point) | arc(Ring, middle: F64, half: F64)

pub fn span(a: Point, b: Point) -> F64 { (a.x - b.x).hypot(a.y - b.y) }

pub fn bearing(from: Point, to: Point) -> F64 { (to.y - from.y).atan2(to.x - from.x) }

fn on_ring(ring: Ring, angle: F64) -> Point {
  Point {
    x: ring.center.x + ring.radius * angle.cos(),
    y: ring.center.y + ring.radius * angle.sin(),
  }
}

fn lines_of(shape: Shape) -> List<Line> {
  match shape {
    :arch(arch) => arch_lines(arch)
    :ring(ring) => [:arc(ring, 0.0, pi)]
    :bar(bar) => [if bar.bow == 0.0 { :straight(bar.from, bar.to) } else { rib_line(bar) }]
    :petal(petal) => {
      // Each arc is struck from one foot, and turns by 60° from the other.
      (radius, across) = (span(petal.from, petal.to), bearing(petal.from, petal.to))
      [
        :arc(Ring { center: petal.to, radius }, across + pi + pi / 6.0, pi / 6.0),
        :arc(Ring { center: petal.from, radius }, across - pi / 6.0, pi / 6.0),
      ]
    }
  }
}

fn arch_lines(arch: Arch) -> List<Line> {
  // The chord from a springing point to the tip leans by half of the angle that its arc turns.
  (across, up) = ((arch.right - arch.left) / 2.0, arch.spring - arch.apex)
  half = across.atan2(up).abs()
  radius = across.hypot(up) / 2.0 / half.sin()
  var lines: List<Line> = [
    :arc(Ring { center: Point { x: arch.left + radius, y: arch.spring }, radius }, pi + half, half),
    :arc(Ring { center: Point { x: arch.right - radius, y: arch.spring }, radius }, -half, half),
  ]
  [left, right] = [arch.left, arch.right].map(x => Point { x, y: arch.foot }) else never
  for foot in [left, right] {
    lines.push(:straight(foot, Point { ..foot, y: arch.spring }))
  }

  if arch.has_sill { lines.push(:straight(left, right)) }
  lines
}

fn rib_line(bar: Bar) -> Line {
  chord = span(bar.from, bar.to)
  half = 2.0 * bar.bow.abs().atan2(chord / 2.0)
  radius = chord / 2.0 / half.sin()
  middle = (bar.to.y - bar.from.y).atan2(bar.to.x - bar.from.x) - bar.bow.sign() * pi / 2.0
  halfway = Point { x: (bar.from.x + bar.to.x) / 2.0, y: (bar.from.y + bar.to.y) / 2.0 }
  center = on_ring(Ring { center: halfway, radius: bar.bow.abs() - radius }, middle)
  :arc(Ring { center, radius }, middle, half)
}

fn Line.length(self) -> F64 {
  match self {
    :straight(from, to) => span(from, to)
    :arc(ring, _, half) => 2.0 * half * ring.radius
  }
}

fn Line.at(self, share: F64) -> Point {
  match self {
    :straight(from, to) => Point {
      x: from.x + (to.x - from.x) * share,
      y: from.y + (to.y - from.y) * share,
    }
    :arc(ring, middle, half) => on_ring(ring, middle + half * (2.0 * share - 1.0))
  }
}

// The nearest place is square across from the point if the line gets that far, and else at an end.
fn Line.distance(self, point: Point) -> F64 {
  match self {
    :straight(from, to) => {
      (x, y, length) = (to.x - from.x, to.y - from.y, span(from, to))
      if 0.0 < (point.x - from.x) * x + (point.y - from.y) * y < length * length {
        return ((point.x - from.x) * y - (point.y - from.y) * x).abs() / length
      }
    }
    :arc(ring, middle, half) => {
      angle = (point.y - ring.center.y).atan2(point.x - ring.center.x)
      if (angle - middle).cos() >= half.cos() {
        return (span(point, ring.center) - ring.radius).abs()
      }
    }
  }

  min(span(point, @at(0.0)), span(point, @at(1.0)))
}

// The least that a measure is anywhere on some lines. It mustn't change faster than a point moves,
// so that the walk can stride wherever it's well above the least so far.
fn least_along(lines: [Line], measure: fn(Point) -> F64) -> F64 {
  var least = F64.infinity()
  for stride in [10.0, 2.0 * ruler_error] {
    for line in lines {
      least = min(least, measure(line.at(1.0)))
      var walked = 0.0
      while walked < line.length() {
        here = measure(line.at(walked / line.length()))
        least = min(least, here)
        walked += max(here - least, stride)
      }
    }
  }

  least
}

fn distance_to(lines: [Line], point: Point) -> F64 {
  var least = F64.infinity()
  for line in lines { least = min(least, line.distance(point)) }
  least
}

pub fn ruled_distance(shape: Shape, point: Point) -> F64 { distance_to(lines_of(shape), point) }

// It's never less than the true gap.
pub fn ruled_gap(a: Shape, b: Shape) -> F64 {
  others = lines_of(b)
  least_along(lines_of(a), point => distance_to(others, point))
}

// How far a circle and another mark cut through each other. It's never more than the true depth.
pub fn overlap(a: Shape, b: Shape) -> F64 {
  :ring(ring) = a else return (if b is :ring(_) { overlap(b, a) } else { 0.0 })
  inward = ring.radius - ruled_distance(b, ring.center)
  if inward <= 0.0 { return 0.0 }
  outward = -least_along(lines_of(b), point => ring.radius - span(point, ring.center))
  max(min(inward, outward), 0.0)
}

// How far a mark's line is from getting onto the floor, which is negative if it's well on.
pub fn distance_off_floor(shape: Shape) -> F64 {
  least_along(
    lines_of(shape),
    point => max(max(-point.x, point.x - 640.0), max(-point.y, point.y - 800.0)),
  )
}

// Any sound shape, on a grid that's coarse enough for lines to meet, graze and share centers.
pub type Notch = Int where 0 <= it <= 24

pub type AnyShape =
  | ring(x: Notch, y: Notch, size: Notch)
  | arch(x: Notch, y: Notch, size: Notch, rise: Notch, leg: Notch, has_sill: Bool)
  | bar(x: Notch, y: Notch, size: Notch, heading: Notch, bow: Notch)
  | petal(x: Notch, y: Notch, size: Notch, heading: Notch)

fn place(x: Notch, y: Notch) -> Point {
  Point { x: 200.0 + 10.0 * F64(x), y: 300.0 + 10.0 * F64(y) }
}

pub fn AnyShape.shape(self) -> Shape {
  match self {
    :ring(x, y, size) => :ring(Ring { center: place(x, y), radius: 12.0 + 7.0 * F64(size) })
    :arch(x, y, size, rise, leg, has_sill) => {
      (middle, width) = (place(x, y), 30.0 + 15.0 * F64(size))
      :arch(Arch {
        left: middle.x - width / 2.0,
        right: middle.x + width / 2.0,
        apex: middle.y - width * (0.58 + 0.04 * F64(rise)),
        spring: middle.y,
        foot: middle.y + 10.0 * F64(leg),
        has_sill,
      })
    }
    :bar(x, y, size, heading, bow) => {
      (from, length) = (place(x, y), 22.0 + 12.0 * F64(size))
      end = on_ring(Ring { center: from, radius: length }, pi * F64(heading - 6) / 12.0)
      side = if bow % 2 == 0 { 1.0 } else { -1.0 }
      to = Point { x: end.x.round(), y: end.y.round() }
      :bar(Bar { from, to, bow: if bow < 4 { 0.0 } else { side * length * F64(bow - 2) / 22.0 } })
    }
    :petal(x, y, size, heading) => {
      reach = Ring { center: place(x, y), radius: 31.0 + 10.0 * F64(size) }
      :petal(Petal { from: reach.center, to: on_ring(reach, pi * F64(heading) / 12.0) })
    }
  }
}

// The same, from a seed, since generated numbers lean toward a few values.
pub fn any_shape(edit dice: Rng) -> Shape {
  notches = List.filled_by(5, _ => Notch.of(dice.below(25)) else never)
  [x, y, size, a, b] = notches else never
  sample: AnyShape = match dice.below(4) {
    0 => :ring(x, y, size)
    1 => :arch(x, y, size, a, b, dice.below(2) == 0)
    2 => :petal(x, y, size, a)
    else => :bar(x, y, size, a, b)
  }

  sample.shape()
}
