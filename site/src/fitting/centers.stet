// A rule that limits all fitting: it never parts two circles that share a center.
import ../geometry/shape { Shape }
import ./closeness { are_close }
import ./hubs { hub_and_rim, share_a_center }
import ./tie { Tie }

// Whether the circles that shared a center still do. The marks from `first_new` on were just drawn.
pub fn keeps_centers(drawn: [Shape], fitted: [Shape], first_new: Int) -> Bool {
  every i in 0..drawn.size {
    every j in 0..i {
      not share_a_center(drawn[i], drawn[j])
        or share_a_center(fitted[i], fitted[j])
        or (i >= first_new and is_close_inside_one(drawn, i))
    }
  }
}

// The ties that keep them so.
pub fn shared_centers(shapes: [Shape], first_new: Int) -> List<Tie> {
  var found = List<Tie>()
  for i, shape in shapes {
    if i >= first_new and is_close_inside_one(shapes, i) { continue }
    for j in 0..i {
      if not share_a_center(shape, shapes[j]) { continue }
      (hub, rim) = hub_and_rim(shapes, i, j)
      found.push(:centered(hub, rim, shapes[hub].middle() - shapes[rim].middle()))
    }
  }

  found
}

// A new circle comes to touch one that it's drawn close inside, so it can't stay on that center.
fn is_close_inside_one(shapes: [Shape], at: Int) -> Bool {
  any i in 0..at {
    share_a_center(shapes[at], shapes[i])
      and shapes[at].area() < shapes[i].area()
      and are_close(shapes[at], shapes[i])
  }
}
