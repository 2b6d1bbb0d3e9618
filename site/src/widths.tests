// Page tests of the Width box.
import test_tabs { css, wait }
import ./design/helpers as sketches { hub, rim, rose_center, spoke }
import ./geometry/point { xy }
import ./geometry/samples { circle, tall_window }
import ./geometry/shape { Ring }
import ./helpers {
  circles, dots, draw, expect_circles, expect_in_head, expect_petals, give, lines, lobe_counts,
  mark_count, note, open_on_phone, open_with, path_points, press, repeat, rough_scallops, sketch,
  tap, touch,
}

with test_tabs

fn expect_circle(found: Ring, x: F64, y: F64, radius: F64) {
  expect found.center.distance(xy(x, y)) < 2.0 and found.radius.is_near(radius, 2.0)
}

fn has_width(found: Ring, width: F64) -> Bool { (2.0 * found.radius).is_near(width, 0.02) }

test "a circle grows with its lobes and chalk, as one step that outlasts a reload" {
  set_time_limit(3m)
  tab = open_with([circle(320.0, 400.0, 100.0)], hand: :steady)
  sketch(tab, rough_scallops(320.0, 400.0, 100.0, 5))
  (before, chalk) = (circles(tab, 0)[0], path_points(tab, ".sketch"))
  expect tab.value("Width") == "200"
  give(tab, "300")
  expect has_width(circles(tab, 0)[0], 300.0) and tab.texts(css(".stepper output")) == ["5 lobes"]
  expect circles(tab, 0)[0].center.distance(before.center) < 0.02
  grown = path_points(tab, ".sketch")
  expect grown.size == chalk.size > 40
  for i, point in chalk {
    expect grown[i].distance(rose_center.toward(point, 1.5)) < 2.0
  }

  give(tab, " 300")
  press(tab, "Undo")
  expect circles(tab, 0) == [before]
  press(tab, "Redo")
  tab.reload()
  tap(tab, 320.0, 400.0)
  expect tab.value("Width") == "300"
}

test "a rose shrinks with its petals, and its spokes can be counted again" {
  set_time_limit(3m)
  tab = open_with([rim, hub, spoke])
  repeat(tab, 12)
  press(tab, "Arch the lights")
  for _ in 0..3 { tab.click("More lobes") }
  tab.type("Chosen mark", "1. Roundel")
  give(tab, "420")
  expect mark_count(tab) == 26 and has_width(circles(tab, 0)[0], 420.0)
  expect_circle(circles(tab, 0)[1], 320.0, 400.0, 52.5)
  expect_petals(tab, 12, springing: 148.0, span: 77.0, tip: 210.0, hub: 52.5)
  expect lobe_counts(tab)[14..] == List.filled(12, 3) and dots(tab) == 36

  tap(tab, 320.0, 300.0)
  repeat(tab, 8)
  expect_petals(tab, 8, springing: 132.0, span: 101.0, tip: 210.0, hub: 52.5)
}

test "a set shrinks with its circle, which then fits the head of a window" {
  set_time_limit(3m)
  tab = open_with([rim, circle(320.0, 190.0, 70.0)])
  expect tab.is_visible("Width")
  repeat(tab, 8)
  expect not tab.is_visible("Width")
  tab.type("Chosen mark", "1. Roundel")
  give(tab, "248")
  expect_circles(circles(tab, 1), 8, 34.0, 90.0)
  expect dots(tab) == 16

  draw(tab, [tall_window])
  expect mark_count(tab) == 10 and not tab.is_visible("Width")
  tab.click("Move")
  sketch(tab, [rose_center, rose_center - xy(0.0, 184.0)])
  expect_circles(circles(tab, 1)[..8], 8, 34.0, 90.0, center: circles(tab, 0)[0].center)
  expect_in_head(tab, circles(tab, 0)[0], window: 9)
  tab.type("Chosen mark", "2. Roundel")
  expect tab.value("Repeat") == "8"
}

test "a circle that has shrunk is shifted to touch its neighbor, if that's still close" {
  set_time_limit(3m)
  tab = open_with([circle(200.0, 400.0, 60.0), circle(320.0, 400.0, 60.0)])
  right = circles(tab, 0)[1]
  tap(tab, 200.0, 400.0)
  give(tab, "100")
  [left, other] = circles(tab, 0) else panic("there aren't two")
  expect has_width(left, 100.0) and dots(tab) == 1
  expect left.center.distance(other.center).is_near(left.radius + other.radius, 0.05)

  press(tab, "Undo")
  tap(tab, 200.0, 400.0)
  give(tab, "40")
  expect_circle(circles(tab, 0)[0], 200.0, 400.0, 20.0)
  expect circles(tab, 0)[1] == right and dots(tab) == 0
}

test "a width is refused with a reason, and the box shows the true one again" {
  set_time_limit(3m)
  tab = open_with([circle(320.0, 400.0, 200.0), circle(320.0, 400.0, 20.0)], hand: :steady)
  before = lines(tab, 0)
  for typed in ["200", "23", "641", "300.5", "", "wide", "-300", "99999999999999999999"] {
    tab.type("Chosen mark", "2. Roundel")
    tab.type("Chosen mark", "1. Roundel")
    give(tab, typed)
    expect tab.texts(css(".note.refused")) == [
      if typed == "200" {
        "At that width, a mark would be too small to carve."
      } else {
        "A width is a whole number from 24 to 640."
      },
    ]
    expect tab.value("Width") == "400" and lines(tab, 0) == before
  }

  give(tab, "600")
  expect_circle(circles(tab, 0)[1], 320.0, 400.0, 30.0)
  expect tab.texts(css(".note:not(.refused)")) == ["Roundel, 6.00 m across."]
}

test "a width is refused if marks would lie along each other, touch or leave the floor" {
  set_time_limit(3m)
  (shapes, chosen, width, excuse) = each(
    (
      [rim, circle(320.0, 400.0, 240.0)].list(),
      "2. Roundel",
      "530",
      "At that width, a mark would lie along another.",
    ),
    (
      [rim, circle(220.0, 400.0, 80.0), circle(420.0, 400.0, 80.0)].list(),
      "1. Roundel",
      "170",
      "At that width, two marks that were drawn apart would touch.",
    ),
    (
      [circle(120.0, 400.0, 110.0), circle(60.0, 400.0, 15.0)].list(),
      "1. Roundel",
      "640",
      "At that width, a mark would be off the floor, where you couldn't see it.",
    ),
  )
  tab = open_with(shapes, hand: :steady)
  tab.type("Chosen mark", chosen)
  (before, shown) = (lines(tab, 0), tab.value("Width"))
  give(tab, width)
  expect tab.texts(css(".note.refused")) == [excuse]
  expect before.size == shapes.size and lines(tab, 0) == before and tab.value("Width") == shown
}

test "on a phone, every control is in reach, and Delete and Backspace edit the number" {
  set_time_limit(3m)
  tab = open_on_phone([rim, circle(320.0, 200.0, 40.0)])
  before = circles(tab, 0)
  expect not tab.overflows_horizontally(css("html"))
  for label in ["Fewer lobes", "More lobes", "Repeat", "Width", "Mirror", "Remove"] {
    box = tab.bounding_box(label)
    expect 0.0 <= box.x and box.x + box.width <= 390.0 and box.width >= 30.0
  }

  tab.tap("Width")
  for key in ["end", "backspace", "home", "delete", "delete", "backspace"] { tab.press(key) }
  expect tab.value("Width") == "" and mark_count(tab) == 2
  for key in ["6", "0"] { tab.press(key) }
  tab.tap(css("h1"))
  wait(2s)
  [outer, inner] = circles(tab, 0) else panic("there aren't two")
  expect has_width(inner, 60.0) and inner.center.distance(before[1].center) < 0.02
  expect outer == before[0]

  give(tab, "700")
  box = tab.bounding_box(css(".note.refused"))
  expect box.y + box.height < 801.0
}

const two_circles = [circle(150.0, 200.0, 60.0), circle(450.0, 550.0, 60.0)]

test "a finger on the floor leaves the box, and the width goes to the circle that it was typed for" {
  set_time_limit(3m)
  tab = open_on_phone(two_circles)
  first = circles(tab, 0)[0]
  for (width, points) in [
    (200, [xy(150.0, 200.0)].list()),
    (160, [xy(550.0, 100.0)].list()),
    (80, [xy(80.0, 450.0), xy(80.0, 700.0)].list()),
  ] {
    touch(tab, [xy(450.0, 550.0)])
    tab.tap("Width")
    tab.type("Width", "{width}")
    touch(tab, points)
    expect circles(tab, 0)[0] == first and has_width(circles(tab, 0)[1], F64(width))
  }

  expect mark_count(tab) == 3
}

test "the reason for a refusal outlasts the click that left the box" {
  set_time_limit(3m)
  tab = open_with(two_circles)
  excuse = "A width is a whole number from 24 to 640."
  tab.type("Width", "700")
  tab.click("More lobes")
  wait(5s)
  expect note(tab).starts_with(excuse) and tab.texts(css(".stepper output")) == ["1 lobe"]

  tab.type("Width", "700")
  tap(tab, 550.0, 100.0)
  wait(5s)
  expect tab.texts(css(".note.refused")) == [excuse] and not tab.is_visible("Width")
  tap(tab, 150.0, 200.0)
  expect note(tab).starts_with("Roundel") and tab.count(css(".note.refused")) == 0
}

test "a refusal isn't held over a width that's entered straight after it" {
  set_time_limit(3m)
  tab = open_with(two_circles)
  tab.type("Width", "700")
  tab.press("tab")
  expect tab.count(css(".note.refused")) == 1
  give(tab, "100")
  expect tab.texts(css(".note:not(.refused)")) == ["Roundel, 1.00 m across."]
}

test "Ctrl+Z undoes a width that has been entered, and leaves the design alone during typing" {
  set_time_limit(3m)
  tab = open_with(two_circles)
  before = circles(tab, 0)
  tab.type("Width", "30")
  tab.press("ctrl+z")
  expect circles(tab, 0) == before
  give(tab, "200")
  tab.press("delete")
  expect has_width(circles(tab, 0)[1], 200.0)
  tab.press("ctrl+z")
  expect circles(tab, 0) == before
}
