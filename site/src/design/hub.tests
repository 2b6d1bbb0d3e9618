// What giving a hub a width does to the rose round it.
import math { pi, tau }
import ../fitting/contacts { touch_points }
import ../geometry/helpers as ruler { overlap, span }
import ../geometry/point { polar }
import ../geometry/samples { circle }
import ./copies { Count }
import ./design { Design }
import ./helpers {
  deepest_overlap, exactly, expect_sets, rim, rings, rose_center, wheel, with_petals_of,
}
import ./patterns { Pattern }
import ./refusal { Refusal }
import ./width { Width, give_width }

// The rim and the hub come first, and then the circles round it.
fn expect_even_rose(design: Design) {
  all = rings(design.shapes())
  expect span(all[0].center, all[1].center) <= 1.0
  round = all[2..]
  for one in round {
    expect round.all(other => (2.0 * one.radius).is_near(2.0 * other.radius, 2.0))
  }

  expect deepest_overlap(design.shapes()[..1] + design.shapes()[2..]) < 1.0
}

test "the Rose pattern's hub stays on its center, and its eight circles stay alike" {
  width: Width = each(190, 200, 210, 300)
  design = give_width(Pattern.rose.design(), 1, width).design
  shapes = design.shapes()
  expect shapes[1].bounds().width().is_near(F64(width), 1e-9)
  expect_even_rose(design)
  if width == 210 { expect shapes[2..].all(one => one.gap(shapes[1]) < 0.01) }
}

test "spokes with petals follow their hub, and keep their petals and lobes" {
  rose = with_petals_of(3, wheel(12))
  width: Width = each(100, 180)
  design = give_width(rose, 1, width).design
  for shape in design.shapes()[2..14] {
    expect shape is :bar(bar)
      and span(bar.from, rose_center).is_near(F64(width) / 2.0, 0.5)
      and span(bar.to, rose_center).is_near(198.0, 0.5)
  }

  expect design.marks[14..] == rose.marks[14..] and touch_points(design.shapes()).size == 36
  expect_sets(design)
}

test "a hub is refused a width that would leave its petals no room" {
  expect give_width(
    with_petals_of(3, wheel(12)),
    1,
    each(360, 400, 500),
  ) fails Refusal.no_room_for_petals
}

// So many circles that are no set, between a rim and a hub. If they're `snug`, they touch each
// other.
fn loose_rose(count: Int, is_snug: Bool, turn: F64) -> Design {
  sine = (pi / F64(count)).sin()
  radius = 280.0 * sine / (1.0 + sine) * (if is_snug { 1.0 } else { 0.7 })
  round = List.filled_by(count, i => {
    center = rose_center + polar(turn + tau * F64(i) / F64(count), 280.0 - radius)
    circle(center.x, center.y, radius)
  })

  exactly([rim, circle(320.0, 400.0, 280.0 - 2.0 * radius)] + round)
}

test "whatever width a hub is given, the circles round it stay alike, and all come to it or none does" {
  set_time_limit(3m)
  count = each(3, 5, 8, 12, 16)
  rose = loose_rose(count, is_snug: each(true, false), turn: each(0.0, 0.1))
  was = rose.marks[1].shape.bounds().width().to_int_clamped()
  for by in [-70, -56, -44, -30, -12, 12, 30, 44, 56, 70] {
    design = give_width(rose, 1, Width.of(was + by) else continue).design
    expect_even_rose(design)
    shapes = design.shapes()
    touches = shapes[2..].count(one => one.gap(shapes[1]) < 0.01 and overlap(one, shapes[1]) < 0.01)

    // They have to come for a small change, but three would take their rim too far even for that.
    expect touches == count or (touches == 0 and (by.abs() > 12 or count == 3))
  }
}

fn inner_end(design: Design) -> F64 {
  :bar(bar) = design.marks[2].shape else panic("it isn't a spoke")
  span(bar.from, rose_center)
}

test "as a hub grows or shrinks, spokes with petals do as plain ones do, until they've no room" {
  set_time_limit(3m)
  (count, step) = (Count.of(each(3, 6, 12, 20)) else never, each(-40, -14, 22, 50, 62, 120))
  var plain = wheel(count), arched = with_petals_of(3, wheel(count))
  petals = copy arched.marks[2 + count..]
  :petal(first) = petals[0].shape else panic("it isn't a petal")
  for steps in 1..=20 {
    width = Width.of(140 + step * steps) else return
    if F64(width) / 2.0 > span(first.from, rose_center) - 20.0 {
      expect give_width(arched, 1, width) fails Refusal.no_room_for_petals
      return
    }

    (plain, arched) = (give_width(plain, 1, width).design, give_width(arched, 1, width).design)
    expect inner_end(arched).is_near(inner_end(plain), 0.05) and arched.marks[2 + count..] == petals
    expect_sets(arched)
  }
}
