// Page tests of a circle and its hub.
import test_tabs { css, wait }
import ./design/helpers as sketches { hub, rim, rose_center, spoke }
import ./geometry/point { xy }
import ./geometry/samples { circle, tall_window }
import ./geometry/shape { Ring }
import ./helpers {
  circles, dots, draw, expect_circles, expect_in_head, expect_petals, give, lines, lobe_counts,
  mark_count, open_empty_floor, open_with, press, repeat, sketch,
}

with test_tabs

fn are_centered(rings: [Ring]) -> Bool { rings[0].center.distance(rings[1].center) < 1.0 }

test "two circles keep one center as they're fitted, until the inner one is dragged away" {
  set_time_limit(3m)
  pair = [circle(320.0, 400.0, 124.0), circle(320.0, 400.0, 31.0)]
  tab = open_with([tall_window] + pair, hand: :steady)
  tab.click("Move")
  sketch(tab, [xy(320.0, 276.0), xy(345.0, 106.0)])
  expect_in_head(tab, circles(tab, 1)[0], window: 0)
  expect are_centered(circles(tab, 1))

  press(tab, "New window")
  draw(tab, pair + [tall_window.moved(xy(60.0, 0.0))])
  [outer, inner] = circles(tab, 0) else panic("there aren't two")
  expect are_centered([outer, inner])
  tab.click("Move")
  sketch(tab, [inner.center, inner.center + xy(0.0, 50.0)])
  expect circles(tab, 0)[0] == outer
  expect circles(tab, 0)[1].center.distance(inner.center + xy(0.0, 50.0)) < 2.0
}

test "a double rim keeps its center if the inner circle is drawn first, and else is a crescent" {
  set_time_limit(3m)
  inner = circle(320.0, 400.0, 250.0)
  tab = open_with([inner, rim], hand: :steady)
  expect circles(tab, 0)[0].radius.is_near(250.0, 2.0)
    and circles(tab, 0)[1].radius.is_near(280.0, 2.0)
  expect are_centered(circles(tab, 0)) and dots(tab) == 0

  press(tab, "New window")
  draw(tab, [rim, inner], hand: :steady)
  expect circles(tab, 0)[1].radius.is_near(265.0, 2.0) and dots(tab) == 1
}

test "a circle that's repeated keeps its hub on its center, and leaves the gaps between copies" {
  set_time_limit(3m)
  tab = open_with([rim, circle(320.0, 190.0, 70.0), circle(320.0, 190.0, 30.0)], hand: :steady)
  tab.type("Chosen mark", "2. Roundel")
  repeat(tab, 8)
  all = circles(tab, 0)
  expect mark_count(tab) == 10 and dots(tab) == 8 and are_centered(all[1..3])
  expect_circles([all[1]] + all[3..], 8, 70.0, 210.0)
}

test "the Rose pattern stays even, whatever width its hub is given" {
  set_time_limit(3m)
  tab = open_empty_floor()
  for width in [200, 190, 300, 210] {
    tab.click("Rose")
    wait(1m)
    tab.type("Chosen mark", "2. Octofoil")
    expect tab.value("Width") == "248"
    give(tab, "{width}")
    all = circles(tab, 0)
    expect (2.0 * all[1].radius).is_near(F64(width), 0.02) and are_centered(all)
    radius = all[2].radius
    expect_circles(all[2..], 8, radius, all[0].radius - radius, center: all[0].center)
    expect dots(tab) == if width == 210 { 24 } else { 16 }
  }
}

test "spokes with petals follow their hub, unless that would leave the petals no room" {
  set_time_limit(3m)
  tab = open_with([rim, hub, spoke], hand: :steady)
  repeat(tab, 12)
  press(tab, "Arch the lights")
  for _ in 0..3 { tab.click("More lobes") }
  (before, petals) = (lines(tab, 0), lines(tab, 14))
  for width in [100, 180] {
    tab.type("Chosen mark", "2. Roundel")
    give(tab, "{width}")
    expect_petals(tab, 12, springing: 198.0, span: 102.5, tip: 280.0, hub: F64(width) / 2.0)
    expect lines(tab, 14) == petals and dots(tab) == 36
    expect lobe_counts(tab)[14..] == List.filled(12, 3)
    press(tab, "Undo")
  }

  tab.type("Chosen mark", "2. Roundel")
  give(tab, "380")
  expect tab.texts(css(".note.refused")) == ["At that width, the petals would have no room."]
  expect tab.value("Width") == "140" and lines(tab, 0) == before
}

test "a rose with a hub is fitted to a window's head" {
  set_time_limit(3m)
  tab = open_with([rim, hub, circle(320.0, 190.0, 70.0)], hand: :steady)
  repeat(tab, 8)
  tab.type("Chosen mark", "1. Roundel")
  give(tab, "248")
  draw(tab, [tall_window])
  tab.click("Move")
  for up in [160.0, 200.0] {
    // This takes hold of the rim between two of the eight.
    grip = xy(320.0, 276.0).swung(rose_center, 0.39)
    sketch(tab, [grip, grip - xy(0.0, up)])
    all = circles(tab, 0)
    expect_in_head(tab, all[0], window: 10)
    expect are_centered(all)
    radius = all[2].radius
    expect_circles(all[2..10], 8, radius, all[0].radius - radius, center: all[0].center)
    tab.type("Chosen mark", "3. Roundel")
    expect tab.value("Repeat") == "8"
    press(tab, "Undo")
  }
}
