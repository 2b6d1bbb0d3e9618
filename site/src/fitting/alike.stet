// A rule that limits the fitting of a hub that has been given a width: the circles that stood alike
// round it stay alike, even if they're no set.
import ../geometry/shape { Ring, Shape }
import ./sets { is_centered }

pub fn keeps_alike(drawn: [Shape], fitted: [Shape], hub: Int) -> Bool {
  rims_round(drawn, hub).all(rim => every i in 0..drawn.size {
    every j in 0..i {
      not stand_alike(drawn, i, j, rim) or are_alike(fitted, i, j, rim)
    }
  })
}

// The larger circles that it's the hub of.
fn rims_round(shapes: [Shape], hub: Int) -> List<Int> {
  List
    .filled_by(shapes.size, i => i)
    .filter(
      i => shapes[i] is :ring(rim)
        and shapes[i].area() > shapes[hub].area()
        and is_centered(shapes[hub], rim)
    )
}

fn stand_alike(shapes: [Shape], i: Int, j: Int, rim: Int) -> Bool {
  shapes[rim].holds(shapes[i].middle()) and are_alike(shapes, i, j, rim)
}

// Whether two circles are as wide, and as far from a rim's center, to within 2 cm.
fn are_alike(shapes: [Shape], i: Int, j: Int, rim: Int) -> Bool {
  (:ring(one), :ring(other)) = (shapes[i], shapes[j]) else return false
  center = shapes[rim].middle()
  (2.0 * one.radius - 2.0 * other.radius).abs() <= 2.0
    and (one.center.distance(center) - other.center.distance(center)).abs() <= 2.0
}
