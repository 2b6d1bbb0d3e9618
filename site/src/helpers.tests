// Ways to draw on the page, and to read back what it drew.
import math { pi, tau }
import test_tabs { BrowserTab, css, open_blank_tab, wait }
import ./geometry/point { Point, polar, xy }

pub fn open_empty_floor() -> BrowserTab {
  tab = open_blank_tab()
  tab.set_frame_rate(4)
  tab.store(:local, "design", "\{}")
  tab.visit("/")
  tab
}

pub fn open_lone_ring() -> BrowserTab {
  tab = open_empty_floor()
  sketch(tab, rough_circle(320.0, 300.0, 100.0))
  tab
}

pub fn start_stroke(tab: BrowserTab, points: [Point]) {
  for i, point in points {
    tab.point_at(css(".floor"), point.x, point.y)
    if i == 0 { tab.pointer_down() }
  }
}

// Draws a stroke, and waits for the compass to finish.
pub fn sketch(tab: BrowserTab, points: [Point]) {
  start_stroke(tab, points)
  tab.pointer_up()
  wait(2s)
}

// Near to an equilateral window from 120 to 520, which springs at 400 and has its sill at 740.
pub const rough_window: List<Point> = [
  xy(118.0, 740.0), xy(122.0, 560.0), xy(120.0, 400.0), xy(133.0, 296.0), xy(174.0, 200.0),
  xy(236.0, 118.0), xy(320.0, 53.0), xy(404.0, 116.0), xy(466.0, 201.0), xy(507.0, 297.0),
  xy(520.0, 400.0), xy(518.0, 560.0), xy(522.0, 740.0),
]

pub fn rough_circle(x: F64, y: F64, radius: F64) -> List<Point> {
  List.filled_by(
    19,
    i => xy(x, y) + polar(tau * F64(i) / 18.0, radius + 2.0 * (F64(i) * 1.3).sin()),
  )
}

pub fn rough_scallops(x: F64, y: F64, radius: F64, count: Int) -> List<Point> {
  List.filled_by(4 * count + 1, i => {
    along = F64(i) / 4.0
    xy(x, y) + polar(tau * along / F64(count), radius * (0.55 + 0.35 * (pi * along).sin().abs()))
  })
}

pub fn note(tab: BrowserTab) -> Text { tab.texts(css(".note")).join("") }

pub fn mark_count(tab: BrowserTab) -> Int { tab.count(css(".floor .mark")) }

// The numbers in each command of a path, with the command's letter.
pub fn path_commands(tab: BrowserTab, target: Str) -> List<(Char, List<F64>)> {
  var commands = List<(Char, Text)>()
  for letter in (tab.attribute(css(target), "d") else panic("{target} has no path")).chars {
    if letter is 'A'..='Z' | 'a'..='z' {
      commands.push((letter, ""))
    } else {
      commands[commands.size - 1].1.push_char(letter)
    }
  }

  commands.map(
    ((letter, numbers)) => (letter, numbers.words().list().filter_map(word => word.to_float()))
  )
}

// The points at which a path's commands end.
pub fn path_points(tab: BrowserTab, target: Str) -> List<Point> {
  path_commands(tab, target)
    .filter_map(((_, numbers)) => if numbers is [.., x, y] { xy(x, y) } else { none })
}
