// Page tests of sets and petals.
import math { pi }
import test_tabs { BrowserTab, css, wait }
import ./design/helpers as sketches { hub, rim, rose_center, spoke }
import ./geometry/point { Bounds, xy }
import ./geometry/samples { circle, tall_window }
import ./helpers {
  circles, dots, draw, expect_circles, expect_petals, line_of, lines, lobe_counts, mark_count, note,
  open_on_phone, open_with, path_points, press, repeat, rough_scallops, sketch, tap, touch,
}

with test_tabs

// Each stone is shaded by a path of its own.
fn widest_tracery(tab: BrowserTab) -> F64 {
  stones = ".window .carving-bar > path[stroke='#6b4a22']"
  expect tab.count(css(stones)) > 12
  List
      .filled_by(tab.count(css(stones)), i => {
        points =
          path_points(tab, ".window .carving-bar > :nth-child({i + 1} of [stroke='#6b4a22'])")
        Bounds.around(points).longer_side()
      })
      .max()
    else never
}

test "a circle is repeated, and each count is fitted from the one that was drawn" {
  set_time_limit(3m)
  tab = open_with([rim, circle(320.0, 190.0, 70.0)])
  for (count, radius, touches) in [
    (6, 70.0, 6), (8, 77.5, 16), (12, 57.6, 24), (8, 77.5, 16), (1, 70.0, 1),
  ] {
    repeat(tab, count)
    expect_circles(circles(tab, 1), count, radius, 280.0 - radius)
    expect dots(tab) == touches and circles(tab, 1)[0].center.x.is_near(320.0, 0.1)
  }

  press(tab, "Undo")
  expect_circles(circles(tab, 1), 8, 77.5, 202.5)
}

test "a set shares its lobes, and outlasts a reload and being replaced" {
  set_time_limit(3m)
  tab = open_with([rim, circle(320.0, 190.0, 70.0)])
  repeat(tab, 8)
  sketch(tab, rough_scallops(522.0, 400.0, 77.0, 5))
  expect lobe_counts(tab) == [0] + List.filled(8, 5)
  points =
    List.filled_by(8, i => path_points(tab, line_of(i + 1, part: "foil"))).flat_map(foil => foil)
  expect points.all(
    point => points.any(next => next.distance(point.swung(rose_center, pi / 4.0)) < 0.2)
  )

  tap(tab, 320.0, 602.0)
  press(tab, "Fewer lobes")
  expect lobe_counts(tab) == [0] + List.filled(8, 4)
  tab.reload()
  press(tab, "New window")
  tab.click(css(".earlier button"))
  tap(tab, 177.0, 543.0)
  repeat(tab, 12)
  expect_circles(circles(tab, 1), 12, 57.6, 222.4)
  expect tab.texts(css(".inspector > select option"))[2..]
    .all(label => label.ends_with("Quatrefoil"))
}

test "spokes are arched, and their petals go with them" {
  set_time_limit(3m)
  tab = open_with([rim, hub, spoke])
  repeat(tab, 12)
  expect note(tab) == "Spoke, fitted to touch at 2 points. It's one of a set of 12."
  press(tab, "Arch the lights")
  expect mark_count(tab) == 26
    and not tab.is_visible("Arch the lights")
    and not tab.is_visible("Repeat")
  expect_petals(tab, 12, springing: 198.0, span: 102.0, tip: 280.0)
  expect tab.count(css(".glass [fill='#2559c9']")) == 12

  for _ in 0..3 { tab.click("More lobes") }
  expect lobe_counts(tab)[14..] == List.filled(12, 3) and widest_tracery(tab) <= 280.0
  tips = List.filled_by(12, i => path_points(tab, line_of(14 + i))[1])
  ends = path_points(tab, ".window .carving-bar .joints")
  expect ends.size > 48 and ends.all(end => tips.all(tip => tip.distance(end) > 20.0))

  tap(tab, 320.0, 260.0)
  repeat(tab, 8)
  expect mark_count(tab) == 18 and lobe_counts(tab)[10..] == List.filled(8, 3)
  expect_petals(tab, 8, springing: 176.0, span: 135.0, tip: 280.0)

  tap(tab, 320.0, 260.0)
  repeat(tab, 2)
  expect note(tab).ends_with("There's no room for the petals.")
}

test "circles go between the spokes, and the petals stop at them" {
  set_time_limit(3m)
  tab = open_with([rim, hub, spoke])
  repeat(tab, 12)
  draw(tab, [circle(376.0, 189.0, 48.0)])
  repeat(tab, 12)
  expect_circles(circles(tab, 14), 12, 57.6, 222.4)
  expect dots(tab) == 48 and widest_tracery(tab) <= 280.0
  press(tab, "Arch the lights")
  expect mark_count(tab) == 38 and widest_tracery(tab) <= 280.0
  expect_petals(tab, 12, springing: 117.0, span: 60.4, tip: 165.0)
}

test "a set is dragged round its center, and is ordinary marks once its circle has gone" {
  set_time_limit(3m)
  tab = open_with([rim, circle(320.0, 200.0, 40.0)])
  repeat(tab, 5)
  expect_circles(circles(tab, 1), 5, 40.0, 200.0)
  tab.click("Move")
  sketch(tab, [xy(320.0, 200.0), xy(320.0, 250.0)])
  expect_circles(circles(tab, 1), 5, 40.0, 150.0)
  sketch(tab, [xy(40.0, 400.0), xy(40.0, 480.0)])
  expect_circles(circles(tab, 1), 5, 40.0, 150.0, center: xy(320.0, 480.0))
  before = lines(tab, 0)
  sketch(tab, [xy(320.0, 330.0), xy(80.0, 100.0)])
  expect note(tab).starts_with("A set stays in its circle.") and lines(tab, 0) == before

  tap(tab, 40.0, 480.0)
  press(tab, "Remove")
  tap(tab, 320.0, 330.0)
  for _ in 0..3 { tab.click("More lobes") }
  expect lobe_counts(tab) == [3] + List.filled(4, 0)
}

test "a later mark changes a set alike, and Remove takes all of it" {
  set_time_limit(3m)
  tab = open_with([rim, circle(320.0, 200.0, 40.0)])
  repeat(tab, 4)
  draw(tab, [circle(320.0, 295.0, 40.0)])
  found = circles(tab, 1)
  expect_circles(found[..4], 4, 40.0, 200.0)
  expect found[0].center.distance(found[4].center).is_near(found[0].radius + found[4].radius, 0.05)
  tap(tab, 120.0, 400.0)
  press(tab, "Remove")
  expect note(tab) == "The set of 4 was removed." and circles(tab, 1) == found[4..]
  press(tab, "Undo")
  expect circles(tab, 1) == found
}

test "each copy is one of the floor's marks" {
  set_time_limit(3m)
  tab = open_with([rim, hub, spoke])
  repeat(tab, 24)
  press(tab, "Arch the lights")
  tap(tab, 320.0, 400.0)
  expect mark_count(tab) == 50 and tab.value("Chosen mark") == "1" and not tab.is_visible("Repeat")
  draw(tab, [circle(320.0, 355.0, 22.0)])
  repeat(tab, 12)
  expect note(tab) == "That would make 62 marks, and the floor has room for 60."
    and mark_count(tab) == 51
  repeat(tab, 8)
  expect mark_count(tab) == 58
  expect_circles(circles(tab, 50), 8, 19.4, 50.6)
}

test "on a phone, a rose is set in a window and carried with it" {
  set_time_limit(3m)
  tab = open_on_phone([])
  for shape in [tall_window, circle(320.0, 216.0, 124.0), circle(320.0, 130.0, 38.0)] {
    expect not tab.is_visible("Repeat")
    touch(tab, shape.outline().points(25.0))
  }

  repeat(tab, 6)
  holder = circles(tab, 1)[0]
  expect_circles(circles(tab, 2), 6, 41.0, 83.0, center: holder.center)
  expect not tab.overflows_horizontally(css("html"))

  tab.tap("Move")
  touch(tab, [xy(320.0, 750.0), xy(400.0, 750.0)])
  expect_circles(circles(tab, 2), 6, 41.0, 83.0, center: holder.center + xy(80.0, 0.0))
  touch(tab, [circles(tab, 2)[3].center])
  expect tab.value("Repeat") == "6"
}

test "Repeat works by the keyboard, and goes on showing the count after a refusal" {
  set_time_limit(2m)
  tab = open_with([rim, hub])
  expect not tab.is_visible("Repeat")
  draw(tab, [circle(320.0, 600.0, 40.0), circle(320.0, 200.0, 40.0)])
  expect tab.value("Repeat") == "1"
  repeat(tab, 2)
  expect note(tab) == "A copy would lie along another mark."
  expect tab.value("Repeat") == "1" and mark_count(tab) == 4

  tab.type("Chosen mark", "3. Roundel")
  tab.click("Remove")
  tab.type("Chosen mark", "3. Roundel")
  tab.focus("Repeat")
  for _ in 0..3 { tab.press("down") }
  wait(2s)
  expect tab.value("Repeat") == "4" and mark_count(tab) == 6 and tab.is_focused("Repeat")
  tab.click("Undo")
  expect mark_count(tab) == 5 and tab.count(css(".repeat")) == 0
}
