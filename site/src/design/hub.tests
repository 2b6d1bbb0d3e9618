// What giving a hub a width does to the rose round it.
import ../fitting/contacts { touch_points }
import ../geometry/helpers as ruler { overlap, span }
import ../geometry/shape { Shape }
import ./design { Design }
import ./helpers { deepest_overlap, expect_sets, rings, rose_center, wheel, with_petals_of }
import ./patterns { Pattern }
import ./width { Width, give_width }

// The rim and the hub come first, and then the circles round it.
fn expect_even_rose(design: Design) {
  all = rings(design.shapes())
  expect span(all[0].center, all[1].center) <= 1.0
  round = all[2..]
  for one in round {
    expect round.all(other => (2.0 * one.radius).is_near(2.0 * other.radius, 2.0))
  }

  expect deepest_overlap(design.shapes()[..1] + design.shapes()[2..]) < 1.0
}

test "the Rose pattern's hub stays on its center, and its eight circles stay alike" {
  width: Width = each(190, 200, 210, 300)
  design = give_width(Pattern.rose.design(), 1, width).design
  shapes = design.shapes()
  expect shapes[1].bounds().width().is_near(F64(width), 1e-9)
  expect_even_rose(design)
  if width == 210 { expect shapes[2..].all(one => one.gap(shapes[1]) < 0.01) }
}

test "spokes with petals follow their hub, and keep their petals and lobes" {
  rose = with_petals_of(3, wheel(12))
  width: Width = each(100, 180)
  design = give_width(rose, 1, width).design
  for shape in design.shapes()[2..14] {
    expect shape is :bar(bar)
      and span(bar.from, rose_center).is_near(F64(width) / 2.0, 0.5)
      and span(bar.to, rose_center).is_near(198.0, 0.5)
  }

  expect design.marks[14..] == rose.marks[14..] and touch_points(design.shapes()).size == 36
  expect_sets(design)
}

test "a hub is refused a width that would leave its petals no room" {
  expect give_width(with_petals_of(3, wheel(12)), 1, each(360, 400, 500)) fails _
}
