// How near two curves come to each other.
import ./curve { Arc, Curve }
import ./point { Point }

// The shortest distance between two curves, which is zero if they touch or cross. Two curves are
// nearest at an end of one, at a crossing, or where they run parallel, so only those are tried.
pub fn gap_between(a: Curve, b: Curve) -> F64 {
  var gap = F64.infinity()
  for place in [a.at(0.0), a.at(1.0), b.at(0.0), b.at(1.0)] + meeting_places(a, b) {
    gap = min(gap, b.distance(a.nearest(place)))
  }

  gap
}

// Where the whole lines and circles that the curves lie on either cross or run parallel.
fn meeting_places(a: Curve, b: Curve) -> List<Point> {
  match (a, b) {
    (:arc(first), :arc(second)) => circle_and_circle(first, second)
    (:arc(arc), :straight(from, to)) | (:straight(from, to), :arc(arc)) =>
      circle_and_line(arc, from, (to - from).unit())
    (:straight(from, to), :straight(_, _)) => {
      (before, after) = (b.offset(from), b.offset(to))
      if (before - after).abs() < 1e-9 { [] } else { [from.toward(to, before / (before - after))] }
    }
  }
}

fn circle_and_line(arc: Arc, on_line: Point, heading: Point) -> List<Point> {
  foot = on_line + heading * (arc.center - on_line).dot(heading)
  across = heading.turned() * arc.radius
  along = heading * other_side(arc.radius, foot.distance(arc.center))
  [arc.center + across, arc.center - across, foot + along, foot - along]
}

fn circle_and_circle(a: Arc, b: Arc) -> List<Point> {
  apart = max(a.center.distance(b.center), 1e-9)
  heading = (b.center - a.center).unit()

  // Two circles cross on a line that's square to the one through their centers.
  to_chord = (apart * apart + a.radius * a.radius - b.radius * b.radius) / (2.0 * apart)
  circle_and_line(a, a.center + heading * to_chord, heading.turned())
}

// The third side of a right triangle, or zero if there's no such triangle.
pub fn other_side(hypotenuse: F64, side: F64) -> F64 {
  max(hypotenuse * hypotenuse - side * side, 0.0).sqrt()
}
