// A rule that limits the fitting of a hub that has been given a width: the circles that stood alike
// round it stay alike, even if they're no set.
import ../geometry/shape { Shape }
import ./hubs { is_hub_of }
import ./tie { Tie }

pub fn keeps_alike(drawn: [Shape], fitted: [Shape], hub: Int) -> Bool {
  every rim in 0..drawn.size {
    not is_hub_of(drawn[hub], drawn[rim]) or every i in 0..drawn.size {
      every j in 0..i {
        not stand_alike(drawn, i, j, rim) or are_as_wide_and_as_far(fitted, i, j, rim)
      }
    }
  }
}

// A hub's near misses, in the groups that are closed at once or not at all.
pub fn alike_gaps(wanted: [Tie], shapes: [Shape], hub: Int) -> List<List<Tie>> {
  rims = List.filled_by(shapes.size, i => i).filter(i => is_hub_of(shapes[hub], shapes[i]))
  var groups = List<List<Tie>>()
  for tie in wanted {
    other = tie.other_than(hub)
    alike = groups.find_where(
      group => rims.any(rim => stand_alike(shapes, group[0].other_than(hub), other, rim))
    )
    if alike is some(at) { groups[at].push(tie) } else { groups.push([tie]) }
  }

  groups
}

fn stand_alike(shapes: [Shape], i: Int, j: Int, rim: Int) -> Bool {
  shapes[rim].holds(shapes[i].middle()) and are_as_wide_and_as_far(shapes, i, j, rim)
}

// Whether two circles are as wide, and as far from a rim's center, to within 2 cm.
fn are_as_wide_and_as_far(shapes: [Shape], i: Int, j: Int, rim: Int) -> Bool {
  (:ring(one), :ring(other)) = (shapes[i], shapes[j]) else return false
  center = shapes[rim].middle()
  (2.0 * one.radius - 2.0 * other.radius).abs() <= 2.0
    and (one.center.distance(center) - other.center.distance(center)).abs() <= 2.0
}
