// A chain of curves, each of which starts where the one before it ends.
import ../lists { is_among }
import ./curve { Curve }
import ./gap { gap_between }
import ./point { Bounds, Point }

pub data Outline { curves: List<Curve>, is_closed: Bool = false }

pub fn Outline.length(self) -> F64 { @curves.sum(curve => curve.length()) }

// The curve that's this far along the outline, and the share of the way along that curve. A closed
// outline goes round again.
pub fn Outline.locate(self, distance: F64) -> (Curve, F64) {
  var left = if @is_closed { distance.floor_mod(@length()) } else { distance }
  for curve in @curves {
    if left < curve.length() { return (curve, left / curve.length()) }
    left -= curve.length()
  }

  (@curves.last() else panic("an outline has no curves"), 1.0)
}

pub fn Outline.at(self, distance: F64) -> Point {
  (curve, share) = @locate(distance)
  curve.at(share)
}

// The stretch between two distances along it. A closed outline goes round again, for one lap.
pub fn Outline.part(self, from: F64, to: F64) -> Outline {
  var curves = List<Curve>()
  var start = if @is_closed { from - from.floor_mod(@length()) } else { 0.0 }
  for _ in 0..(if @is_closed { 2 } else { 1 }) {
    for curve in @curves {
      length = curve.length()
      (low, high) = (max(from - start, 0.0), min(to - start, length))
      if high - low > 1e-6 { curves.push(curve.part(low / length, high / length)) }
      start += length
    }
  }

  Outline { curves }
}

pub fn Outline.swung(self, center: Point, angle: F64) -> Outline {
  Outline { ..self, curves: @curves.map(curve => curve.swung(center, angle)) }
}

pub fn Outline.nearest_curve(self, point: Point) -> Curve {
  @curves.min_by(curve => curve.distance(point)) else panic("an outline has no curves")
}

pub fn Outline.nearest(self, point: Point) -> Point { @nearest_curve(point).nearest(point) }

pub fn Outline.distance(self, point: Point) -> F64 {
  var least = F64.infinity()
  for curve in @curves { least = min(least, curve.distance(point)) }
  least
}

pub fn Outline.gap(self, other: Outline) -> F64 {
  // It's the gap of the nearest two curves, and none is passed over.
  claim not result.is_nan()
  claim every mine in @curves {
    every theirs in other.curves { not (gap_between(mine, theirs) < result) }
  }

  claim result == F64.infinity() or any mine in @curves {
    any theirs in other.curves { gap_between(mine, theirs) == result }
  }

  var least = F64.infinity()
  for mine in @curves {
    for theirs in other.curves {
      // With `min`, one gap that wasn't a number would hide a touch elsewhere.
      gap = gap_between(mine, theirs)
      if gap < least { least = gap }
    }
  }

  least
}

// Whether the curve at `at` is followed by one that turns off by more than about 2.6 degrees.
pub spec fn Outline.turns_after(self, at: Int) -> Bool {
  0 <= at < @curves.size
    and (at + 1 < @curves.size or @is_closed)
    and @curves[at].heading(1.0)
        .dot(@curves[if at + 1 < @curves.size { at + 1 } else { 0 }].heading(0.0))
      < 0.999
}

// The points where it turns sharply, such as the top of an arch or the cusp between two lobes.
pub fn Outline.corners(self) -> List<Point> {
  claim every i, curve in @curves { not @turns_after(i) or is_among(curve.at(1.0), result) }

  var corners = List<Point>()
  for i, curve in @curves {
    if i + 1 == @curves.size and not @is_closed { break }
    next = @curves[(i + 1) % @curves.size]
    if makes_a_corner(curve, next) { corners.push(curve.at(1.0)) }
  }

  corners
}

// Whether a point is this near to both of the curves that meet at one of its corners.
pub fn Outline.is_in_a_corner(self, point: Point, within: F64) -> Bool {
  for i, curve in @curves {
    if i + 1 == @curves.size and not @is_closed { break }
    next = @curves[(i + 1) % @curves.size]
    is_near_both = curve.distance(point) <= within and next.distance(point) <= within
    if is_near_both and makes_a_corner(curve, next) { return true }
  }

  false
}

fn makes_a_corner(curve: Curve, next: Curve) -> Bool {
  curve.heading(1.0).dot(next.heading(0.0)) < 0.999
}

// Points along it, at most `spacing` apart, which include the ends of each curve.
pub fn Outline.points(self, spacing: F64) -> List<Point> {
  var points = List<Point>()
  for curve in @curves {
    steps = (curve.length() / spacing).ceil().to_int_clamped(1, 1000)
    for step in 0..=steps { points.push(curve.at(F64(step) / F64(steps))) }
  }

  points
}

pub fn Outline.bounds(self) -> Bounds { Bounds.around(@points(10.0)) }

pub fn Outline.svg(self) -> Text {
  first = @curves.first() else return ""
  commands = @curves.map(curve => curve.svg()).join("")
  "M{first.at(0.0).svg()}{commands}{if @is_closed { "Z" } else { "" }}"
}
