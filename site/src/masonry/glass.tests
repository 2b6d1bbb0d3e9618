import ../design/helpers as sketches { ringed_wheel, rose_center, wheel, with_petals_of }
import ../sketch/stroke { winding }

// Whether a point is inside a closed outline, by how far that winds round it.
fn covers(pane: Pane, point: Point) -> Bool { winding(pane.outline.points(2.0), point).abs() > pi }

fn lights(design: Design) -> List<Pane> { panes_of(design).filter(pane => pane.tint == :light) }

test "each petal is a light of its own, from the hub to its tip" {
  count = each(3, 12)
  design = with_petals_of(each(0, 3), wheel(count))
  (panes, own) = (panes_of(design), lights(design))
  expect own.size == count
  for place, light in own {
    out = polar(tau * (F64(place) + 0.5) / F64(count) - pi / 2.0, 1.0)
    for distance in [75.0, 274.0] {
      point = rose_center + out * distance
      expect own.count(pane => covers(pane, point)) == 1 and covers(light, point)
    }

    expect panes.last_where(pane => covers(pane, rose_center + out * 75.0)) == light
    expect not covers(light, rose_center + out * 65.0)
  }
}

test "a petal stops at the circle beyond it, and is still glazed once its rose has gone" {
  var design = with_petals_of(0, ringed_wheel())
  expect lights(design).size == 12
  expect lights(design)
    .all(pane => pane.outline.points(5.0).all(point => point.distance(rose_center) < 166.0))
  design.remove(0)
  expect lights(design).size == 12
}
