// A stroke is the points that a pen passed through, in order. These are ways to measure one.
import ../geometry/point { Bounds, Point, turn_between }

pub fn length(stroke: [Point]) -> F64 {
  var total = 0.0
  for i in 1..stroke.size { total += stroke[i - 1].distance(stroke[i]) }
  total
}

// The same path with its points evenly spaced, so that a slow hand counts no more than a quick one.
pub fn resampled(stroke: [Point], spacing: F64) -> List<Point> {
  first = stroke.first() else return []
  steps = (length(stroke) / spacing).round().to_int_clamped(1, 400)
  step = length(stroke) / F64(steps)
  var points: List<Point> = [first]
  var walked = 0.0
  for i in 1..stroke.size {
    leg = stroke[i - 1].distance(stroke[i])
    while points.size < steps and F64(points.size) * step < walked + leg {
      points.push(stroke[i - 1].toward(stroke[i], (F64(points.size) * step - walked) / leg))
    }

    walked += leg
  }

  points.push(stroke[stroke.size - 1])
  points
}

// An evenly spaced copy, without the jitter of a mouse that moves a pixel at a time.
pub fn steadied(stroke: [Point]) -> List<Point> {
  points = resampled(stroke, max(2.5, Bounds.around(stroke).longer_side() / 60.0))
  List.filled_by(points.size, i => {
    is_end = i == 0 or i == points.size - 1
    if is_end { points[i] } else { (points[i - 1] + points[i] * 2.0 + points[i + 1]) / 4.0 }
  })
}

pub fn centroid(stroke: [Point]) -> Point {
  var total = Point {}
  for point in stroke { total += point }
  total / F64(max(stroke.size, 1))
}

// For each point, the angle that the stroke has gone clockwise round `center` to reach it.
pub fn windings(stroke: [Point], center: Point) -> List<F64> {
  var total = 0.0, angles = List<F64>()
  for i, point in stroke {
    if i > 0 {
      total += turn_between((stroke[i - 1] - center).angle(), (point - center).angle())
    }

    angles.push(total)
  }

  angles
}

pub fn winding(stroke: [Point], center: Point) -> F64 { windings(stroke, center).last() else 0.0 }

// The root of the mean square of how far its points are from something.
pub fn error(stroke: [Point], distance: fn(Point) -> F64) -> F64 {
  (stroke.sum(point => distance(point).powi(2)) / F64(max(stroke.size, 1))).sqrt()
}

pub fn svg(stroke: [Point]) -> Text {
  if stroke.is_empty() { "" } else { "M" + stroke.map(point => point.svg()).join("L") }
}
