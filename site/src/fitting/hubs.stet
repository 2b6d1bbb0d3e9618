// A hub is a circle on the center of a larger one, which is its rim. "On the center" has two
// limits, since it's asked for two reasons.
//
// A mark is treated as a hub if it was meant to be there. A hand is only so steady, and old
// fittings have left some hubs a little off, so that allows up to 20 cm, as tidying does.
//
// Two circles are held together through a fitting only if they really are on one center. That
// allows 1 cm, so that the inner line of a crescent, which may be less than 20 cm off, isn't held.
import ../geometry/shape { Ring, Shape }
import ./sets { MarkSet }
import ./tidy { stray }

// Whether a mark of any kind was meant to be on a circle's center.
pub fn is_centered(shape: Shape, circle: Ring) -> Bool {
  off = shape.middle().distance(circle.center)
  off <= stray and off <= 0.2 * shape.bounds().longer_side()
}

pub fn is_hub_of(hub: Shape, rim: Shape) -> Bool {
  rim is :ring(ring) and rim.area() > hub.area() and is_centered(hub, ring)
}

// A set's marks all stand alike to any circle on their center. So for a set the size doesn't
// matter, and a circle that's drawn round its rim counts too, as does the rim itself.
pub fn is_hub_of_set(shapes: [Shape], mark: Int, set: MarkSet) -> Bool {
  shapes[mark] is :ring(_) and is_centered(shapes[mark], set.ring(shapes))
}

// Whether two circles really are on one center.
pub fn share_a_center(a: Shape, b: Shape) -> Bool {
  (a, b) is (:ring(one), :ring(other)) and one.center.distance(other.center) <= 1.0
}

// Which of two such circles is the hub, and which the rim.
pub fn hub_and_rim(shapes: [Shape], one: Int, other: Int) -> (Int, Int) {
  if shapes[one].area() < shapes[other].area() { (one, other) } else { (other, one) }
}
