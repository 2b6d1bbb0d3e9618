// Points and boxes in the plane. As in SVG, y points down, so a positive angle turns clockwise.
import json { Json }
import math { pi, tau }

pub data Point { x: F64 = 0.0, y: F64 = 0.0 }
pub Point is vector
pub Point is Json

pub fn xy(x: F64, y: F64) -> Point { Point { x, y } }
pub fn polar(angle: F64, length: F64) -> Point { xy(angle.cos(), angle.sin()) * length }

pub fn Point.length(self) -> F64 { (@x * @x + @y * @y).sqrt() }
pub fn Point.angle(self) -> F64 { @y.atan2(@x) }
pub fn Point.distance(self, other: Point) -> F64 { (self - other).length() }
pub fn Point.dot(self, other: Point) -> F64 { @x * other.x + @y * other.y }
pub fn Point.cross(self, other: Point) -> F64 { @x * other.y - @y * other.x }
pub fn Point.toward(self, other: Point, share: F64) -> Point { self + (other - self) * share }
pub fn Point.mirrored(self, axis: F64) -> Point { xy(2.0 * axis - @x, @y) }

// A quarter turn clockwise.
pub fn Point.turned(self) -> Point { xy(-@y, @x) }

// Swung clockwise round a center.
pub fn Point.swung(self, center: Point, angle: F64) -> Point {
  out = self - center
  center + out * angle.cos() + out.turned() * angle.sin()
}

// A vector of zero has no direction of its own, and is taken to point right.
pub fn Point.unit(self) -> Point {
  if @length() < 1e-9 { xy(1.0, 0.0) } else { self / @length() }
}

// The two coordinates, as SVG's paths and transforms want them.
pub fn Point.svg(self) -> Text { "{@x.round_to(2)} {@y.round_to(2)}" }

// The shorter way round from one heading to another, from -π to π.
pub fn turn_between(from: F64, to: F64) -> F64 { (to - from + pi).floor_mod(tau) - pi }

pub data Bounds { left: F64, top: F64, right: F64, bottom: F64 }

pub fn Bounds.around(points: [Point]) -> Bounds {
  first = points.first() else Point {}
  var box = Bounds { left: first.x, top: first.y, right: first.x, bottom: first.y }
  for point in points {
    box.left = min(box.left, point.x)
    box.top = min(box.top, point.y)
    box.right = max(box.right, point.x)
    box.bottom = max(box.bottom, point.y)
  }

  box
}

pub fn Bounds.width(self) -> F64 { @right - @left }
pub fn Bounds.height(self) -> F64 { @bottom - @top }
pub fn Bounds.longer_side(self) -> F64 { max(@width(), @height()) }
pub fn Bounds.middle(self) -> Point { xy(@left + @right, @top + @bottom) / 2.0 }

pub fn Bounds.is_within(self, distance: F64, other: Bounds) -> Bool {
  across = max(@left - other.right, other.left - @right)
  down = max(@top - other.bottom, other.top - @bottom)
  max(across, down) <= distance
}
