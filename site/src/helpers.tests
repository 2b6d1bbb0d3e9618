// Ways to draw on the page, and to read back what it drew.
import math { pi, tau }
import test_tabs { BrowserTab, css, open_blank_tab, wait }
import ./design/helpers as sketches { rose_center }
import ./geometry/point { Point, polar, xy }
import ./geometry/shape { Ring, Shape }

pub fn open_empty_floor() -> BrowserTab {
  tab = open_blank_tab()
  tab.set_frame_rate(4)
  tab.store(:local, "design", "\{}")
  tab.visit("/")
  tab
}

pub fn open_lone_ring() -> BrowserTab {
  tab = open_empty_floor()
  sketch(tab, rough_circle(320.0, 300.0, 100.0))
  tab
}

pub fn start_stroke(tab: BrowserTab, points: [Point]) {
  for i, point in points {
    tab.point_at(css(".floor"), point.x, point.y)
    if i == 0 { tab.pointer_down() }
  }
}

// Draws a stroke, and waits for the compass to finish.
pub fn sketch(tab: BrowserTab, points: [Point]) {
  start_stroke(tab, points)
  tab.pointer_up()
  wait(2s)
}

// Near to an equilateral window from 120 to 520, which springs at 400 and has its sill at 740.
pub const rough_window: List<Point> = [
  xy(118.0, 740.0), xy(122.0, 560.0), xy(120.0, 400.0), xy(133.0, 296.0), xy(174.0, 200.0),
  xy(236.0, 118.0), xy(320.0, 53.0), xy(404.0, 116.0), xy(466.0, 201.0), xy(507.0, 297.0),
  xy(520.0, 400.0), xy(518.0, 560.0), xy(522.0, 740.0),
]

pub fn rough_circle(x: F64, y: F64, radius: F64) -> List<Point> {
  List.filled_by(
    19,
    i => xy(x, y) + polar(tau * F64(i) / 18.0, radius + 2.0 * (F64(i) * 1.3).sin()),
  )
}

pub fn rough_scallops(x: F64, y: F64, radius: F64, count: Int) -> List<Point> {
  List.filled_by(4 * count + 1, i => {
    along = F64(i) / 4.0
    xy(x, y) + polar(tau * along / F64(count), radius * (0.55 + 0.35 * (pi * along).sin().abs()))
  })
}

pub fn note(tab: BrowserTab) -> Text { tab.texts(css(".note")).join("") }

pub fn mark_count(tab: BrowserTab) -> Int { tab.count(css(".floor .mark")) }

// The numbers in each command of a path, with the command's letter.
pub fn path_commands(tab: BrowserTab, target: Str) -> List<(Char, List<F64>)> {
  var commands = List<(Char, Text)>()
  for letter in (tab.attribute(css(target), "d") else panic("{target} has no path")).chars {
    if letter is 'A'..='Z' | 'a'..='z' {
      commands.push((letter, ""))
    } else {
      commands[commands.size - 1].1.push_char(letter)
    }
  }

  commands.map(
    ((letter, numbers)) => (letter, numbers.words().list().filter_map(word => word.to_float()))
  )
}

// The points at which a path's commands end.
pub fn path_points(tab: BrowserTab, target: Str) -> List<Point> {
  path_commands(tab, target)
    .filter_map(((_, numbers)) => if numbers is [.., x, y] { xy(x, y) } else { none })
}

// The pen is seen every so many centimeters. A quick stroke cuts its corners, and so makes a circle
// that's a centimeter narrower.
pub table Hand | step: F64 {
  quick        | 25.0
  steady       | 12.0
}

pub fn draw(tab: BrowserTab, shapes: [Shape], hand: Hand = :quick) {
  for shape in shapes { sketch(tab, shape.outline().points(hand.step)) }
}

pub fn open_with(shapes: [Shape], hand: Hand = :quick) -> BrowserTab {
  tab = open_empty_floor()
  draw(tab, shapes, hand: hand)
  tab
}

pub fn open_on_phone(shapes: [Shape]) -> BrowserTab {
  tab = open_blank_tab()
  tab.add_touch_screen()
  tab.resize(390, 800)
  tab.set_frame_rate(4)
  tab.visit("/")
  press(tab, "New window")
  for shape in shapes { touch(tab, shape.outline().points(Hand.quick.step)) }
  tab
}

pub fn give(tab: BrowserTab, width: Str) {
  tab.type("Width", width)
  tab.press("enter")
  wait(2s)
}

pub fn repeat(tab: BrowserTab, count: Int) {
  tab.type("Repeat", "{count}")
  wait(2s)
}

pub fn press(tab: BrowserTab, label: Str) {
  tab.click(label)
  wait(2s)
}

pub fn tap(tab: BrowserTab, x: F64, y: F64) { sketch(tab, [xy(x, y)]) }

pub fn line_of(at: Int, part: Str = "line") -> Text { ".mark:nth-child({at + 1} of .mark) .{part}" }

// The marks from one on, each as the points at which the parts of its line end.
pub fn lines(tab: BrowserTab, from: Int) -> List<List<Point>> {
  List.filled_by(mark_count(tab) - from, i => path_points(tab, line_of(from + i)))
}

// A circle is drawn in four quarters.
pub fn circles(tab: BrowserTab, from: Int) -> List<Ring> {
  lines(tab, from).filter(points => points.size == 5).map(points => Ring {
    center: points[0].toward(points[2], 0.5),
    radius: points[0].distance(points[2]) / 2.0,
  })
}

// What each mark is called, without its number.
pub fn names(tab: BrowserTab) -> List<Text> {
  tab.texts(css(".inspector > select option"))[1..].map(name => name.cut(' ').1 else "")
}

// What the stepper says of each mark in turn.
pub fn lobe_counts(tab: BrowserTab) -> List<Int> {
  List.filled_by(mark_count(tab), at => {
    tab.type("Chosen mark", tab.texts(css(".inspector > select option"))[at + 1])
    tab.texts(css(".stepper output")).join("").cut(' ').0.to_int() else 0
  })
}

// The middle of each joint that's drawn in the stone.
pub fn joint_middles(tab: BrowserTab, molding: Str) -> List<Point> {
  ends = path_points(tab, ".window .carving-{molding} .joints")
  List.filled_by(ends.size / 2, i => ends[2 * i].toward(ends[2 * i + 1], 0.5))
}

pub fn dots(tab: BrowserTab) -> Int { tab.count(css(".touch")) }

fn expect_even(points: [Point], count: Int, center: Point, distance: F64) {
  expect points.size == count and points.all(point => point.distance(center).is_near(distance, 2.0))
  for point in points {
    expect points.any(next => next.distance(point.swung(center, tau / F64(count))) < 0.2)
  }
}

pub fn expect_circles(
  found: [Ring],
  count: Int,
  radius: F64,
  distance: F64,
  center: Point = rose_center,
) {
  expect found.all(
    ring => ring.radius.is_near(radius, 2.0) and ring.radius.is_near(found[0].radius, 0.02)
  )
  expect_even(found.map(ring => ring.center), count, center, distance)
}

// Each side of an equilateral arch is struck from where the other springs.
pub fn expect_in_head(tab: BrowserTab, ring: Ring, window: Int) {
  [_, left, tip, right, ..] = lines(tab, window)[0] else panic("it isn't an arch")
  for side in [left, right] {
    expect (side.distance(ring.center) + ring.radius).is_near(side.distance(tip), 0.05)
  }
}

// The spokes run from the hub to `springing`, and each petal's tip is midway between two of them.
pub fn expect_petals(
  tab: BrowserTab,
  count: Int,
  springing: F64,
  span: F64,
  tip: F64,
  hub: F64 = 70.0,
) {
  all = lines(tab, 2)
  (spokes, petals) =
    (all.filter(points => points.size == 2), all.filter(points => points.size == 3))
  expect_even(spokes.map(ends => ends[0]), count, rose_center, hub)
  expect_even(spokes.map(ends => ends[1]), count, rose_center, springing)
  expect_even(petals.map(points => points[1]), count, rose_center, tip)
  for points in petals {
    expect points[0].distance(points[2]).is_near(span, 2.0)
    expect points[1].distance(points[0]).is_near(points[1].distance(points[2]), 0.05)
    expect [0, 2].all(foot => spokes.any(ends => ends[1].distance(points[foot]) < 0.05))
  }
}

pub fn touch(tab: BrowserTab, points: [Point]) {
  floor = css(".floor")
  tab.finger_down(floor, points[0].x, points[0].y)
  for point in points[1..] { tab.finger_move(floor, point.x, point.y) }
  tab.finger_up()
  wait(2s)
}
