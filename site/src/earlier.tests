// Page tests of the list of earlier windows.
import json
import random
import test_tabs { BrowserTab, css, open_tab, role, wait }
import ./design/design { Design }
import ./design/helpers as sketches { lone_circle, steadily, three_circles }
import ./geometry/point { xy }
import ./geometry/samples { circle, tall_window }
import ./helpers { mark_count, note, open_empty_floor, sketch }

with test_tabs

fn picture_count(tab: BrowserTab) -> Int { tab.count(css(".earlier button")) }

fn press_picture(tab: BrowserTab, at: Int) {
  tab.click(css(".earlier li:nth-child({at + 1}) button"))
}

fn paths(tab: BrowserTab, within: Str, path: Str) -> List<Text> {
  List.filled_by(
    tab.count(css(within)),
    i => tab.attribute(css("{within}:nth-child({i + 1} of {within}) {path}"), "d") else "",
  )
}

// The lines of each picture in the list, and of the floor in the same form.
fn pictures(tab: BrowserTab) -> List<Text> { paths(tab, ".earlier li", ".lines") }
fn floor_lines(tab: BrowserTab) -> Text { paths(tab, ".floor .mark", ".line").join("") }

// An arch and a circle that's corrected to five lobes.
fn open_my_window() -> BrowserTab {
  tab = open_tab("/")
  tab.set_frame_rate(4)
  tab.click("New window")
  for shape in [tall_window, circle(320.0, 200.0, 85.0)] {
    sketch(tab, shape.outline().points(30.0))
  }

  for _ in 0..5 { tab.click("More lobes") }
  tab
}

test "a window outlasts a look at two patterns and a reload, and comes back exactly" {
  set_time_limit(2m)
  tab = open_my_window()
  (saved, lines, chalk) =
    (tab.stored(:local, "design"), floor_lines(tab), paths(tab, ".sketch", ""))
  expect not tab.is_visible("Earlier windows")
  tab.click("Rose")
  tab.click("Two lights")
  tab.reload()
  expect mark_count(tab) == 5 and tab.is_visible("Earlier windows") and pictures(tab) == [lines]

  press_picture(tab, 0)
  expect tab.stored(:local, "design") == saved and picture_count(tab) == 1
  expect floor_lines(tab) == lines and paths(tab, ".sketch", "") == chalk
  tab.type("Chosen mark", "2. Cinquefoil")
  expect tab.texts(css(".stepper output")) == ["5 lobes"]

  tab.click("Undo")
  expect mark_count(tab) == 5 and picture_count(tab) == 1 and tab.is_disabled("Undo")
}

fn saved_design(tab: BrowserTab) -> Design {
  json.decode<Design>(tab.stored(:local, "design") else "")
}

fn lines_of(design: Design) -> Text { design.shapes().map(shape => shape.outline().svg()).join("") }

test "whatever is pressed in two tabs, each window that was replaced is listed and comes back" {
  set_time_limit(3m)
  var dice = random.new(each(0..4))
  tabs = [open_empty_floor(), open_tab("/")]
  tabs[1].set_frame_rate(4)
  var model = List<Design>(), unlisted: List<Design> = [Design()]
  for _ in 0..30 {
    (tab, deed) = (tabs[dice.below(2)], dice.below(12))
    before = saved_design(tab)
    match deed {
      0..=3 => {
        x = 40.0 + 280.0 * F64(dice.below(3))
        sketch(tab, [xy(x, 30.0), xy(x, 200.0)])
      }
      4 | 5 => if not before.marks.is_empty() { tab.click("New window") }
      6 => {
        tab.click("Two lights")
        unlisted.push(saved_design(tab))
      }
      7 | 8 => if not model.is_empty() {
        at = dice.below(model.size)
        press_picture(tab, at)
        expect saved_design(tab) == model[at]
      }
      9 => tab.press("ctrl+z")
      10 => tab.press("ctrl+y")
      else => tab.reload()
    }

    wait(600ms)
    if 4 <= deed <= 8 and saved_design(tab) != before and not unlisted.has(before) {
      model = [before] + model.filter(design => design != before)
    }

    for each_tab in tabs { expect pictures(each_tab) == model.map(lines_of) }
  }
}

test "a window that's replaced again moves to the front, and a changed one is listed beside it" {
  set_time_limit(2m)
  tab = open_my_window()
  window = floor_lines(tab)
  tab.click("New window")
  sketch(tab, circle(200.0, 400.0, 60.0).outline().points(10.0))
  ring = floor_lines(tab)
  press_picture(tab, 0)
  expect pictures(tab) == [ring, window]
  tab.click("New window")
  expect pictures(tab) == [window, ring]

  press_picture(tab, 1)
  tab.type("Chosen mark", "1. Roundel")
  for _ in 0..3 { tab.click("More lobes") }
  tab.click("Rose")
  expect pictures(tab) == [ring, window, ring]
  expect paths(tab, ".earlier li", ".lobes").map(path => path.is_empty()) == [false, false, true]
  expect tab.attribute(css(".earlier li:first-child button"), "aria-label")
    == "Earlier window 1: Trefoil, 1.20 m across"
}

// It's quicker than drawing, and looks to the page like another tab's work.
fn put_on_floor(tab: BrowserTab, design: Design) {
  tab.store(:local, "design", json.encode(design))
}

// Circles with radii of 50, 60 and so on have each been replaced by a new window.
fn open_with_circles(count: Int) -> BrowserTab {
  tab = open_empty_floor()
  for i in 0..count {
    put_on_floor(tab, lone_circle(50 + 10 * i))
    tab.click("New window")
  }

  tab
}

test "the list has the newest twenty, also after a reload and in a second tab" {
  set_time_limit(2m)
  tab = open_with_circles(21)
  newest = List.filled_by(20, i => lines_of(lone_circle(250 - 10 * i)))
  expect pictures(tab) == newest
  tab.reload()
  expect pictures(tab) == newest and pictures(open_tab("/")) == newest
}

test "the oldest of twenty can be brought back, though what it replaces takes its place" {
  set_time_limit(2m)
  tab = open_with_circles(20)
  put_on_floor(tab, lone_circle(250))
  press_picture(tab, 19)
  expect saved_design(tab) == lone_circle(50)
  expect pictures(tab) == List.filled_by(20, i => lines_of(lone_circle(250 - 10 * i)))
  tab.click("New window")
  expect pictures(tab)[0] == lines_of(lone_circle(50)) and picture_count(tab) == 20
}

test "an earlier window that can't be read doesn't cost the others" {
  tab = open_with_circles(2)
  damaged = `{"id":"a","replaced_at":1,"design":{"marks":[{"shape":{"ring":{"radius":-5}}}]}}`
  tab.store_file("earlier/a", each("nonsense", damaged).bytes)
  tab.reload()
  put_on_floor(tab, lone_circle(70))
  tab.click("New window")
  tab.reload()
  expect pictures(tab) == [70, 60, 50].map(radius => lines_of(lone_circle(radius)))
}

test "in a window that's brought back, circles that were drawn apart still stay apart" {
  tab = open_empty_floor()
  put_on_floor(tab, steadily(three_circles(225.0, 335.0)))
  tab.click("New window")
  tab.reload()
  press_picture(tab, 0)
  tab.click("Arch the lights")
  shapes = saved_design(tab).shapes()
  expect shapes.size == 9 and shapes[4].gap(shapes[5]) > 13.0
}

test "a full list works by keyboard, and fits a laptop and a phone" {
  set_time_limit(2m)
  tab = open_with_circles(20)
  expect tab.bounding_box(css(".page")).height <= 800.0
  tab.focus(css(".earlier li:first-child button"))
  for key in ["tab", "enter"] { tab.press(key) }
  expect saved_design(tab) == lone_circle(230)
  expect tab.is_focused(css(".earlier li:nth-child(2) button"))

  tab.resize(360, 740)
  expect not tab.overflows_horizontally(css("html"))
  last = css(".earlier li:last-child button")
  expect tab.bounding_box(last).width >= 44.0
  tab.tap(last)
  expect saved_design(tab) == lone_circle(50)
}

const unstored = "The browser won't store the window that was replaced"

test "a window that the browser won't list isn't overwritten, and the page says so" {
  tab = open_with_circles(1)
  put_on_floor(tab, lone_circle(60))
  tab.set_storage_full(true)
  tab.click(each("New window", "Rose", css(".earlier button")))
  expect tab.has_text(role(:alert), unstored) and picture_count(tab) == 2
  sketch(tab, [xy(20.0, 30.0), xy(20.0, 200.0)])
  expect saved_design(tab) == lone_circle(60)

  // Once there's room, the next change saves both.
  tab.set_storage_full(false)
  sketch(tab, [xy(620.0, 30.0), xy(620.0, 200.0)])
  expect not tab.has_text(css("body"), unstored)
  floor = floor_lines(tab)
  tab.reload()
  expect floor_lines(tab) == floor and pictures(tab) == [60, 50].map(r => lines_of(lone_circle(r)))
}

test "a window that was replaced while storage was full isn't lost to the next stroke" {
  tab = open_empty_floor()
  put_on_floor(tab, lone_circle(60))
  tab.set_storage_full(true)
  tab.click("New window")
  tab.set_storage_full(false)
  sketch(tab, [xy(20.0, 30.0), xy(20.0, 200.0)])
  tab.reload()
  expect mark_count(tab) == 1 and pictures(tab) == [lines_of(lone_circle(60))]
}

test "if the saved design can't be read, the note says so, and an earlier window still opens" {
  set_time_limit(2m)
  tab = open_my_window()
  window = saved_design(tab)
  tab.click("Rose")
  tab.click("Two lights")
  tab.reload()
  tab.store(:local, "design", "nonsense")
  tab.reload()
  expect mark_count(tab) == 13 and note(tab).starts_with("The saved design couldn't be read")

  press_picture(tab, 0)
  expect saved_design(tab) == window and picture_count(tab) == 1
  tab.click("New window")
  expect note(tab).starts_with("Draw a tall pointed arch")
}
