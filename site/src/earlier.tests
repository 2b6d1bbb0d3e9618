// Page tests of the list of earlier windows.
import json
import random
import test_tabs { BrowserTab, css, open_tab, wait }
import ./design/design { Design }
import ./design/helpers as sketches { circle, tall_window }
import ./geometry/point { xy }
import ./helpers { mark_count, note, open_empty_floor, sketch }

with test_tabs

fn picture_count(tab: BrowserTab) -> Int { tab.count(css(".earlier button")) }

fn press_picture(tab: BrowserTab, at: Int) {
  tab.click(css(".earlier li:nth-child({at + 1}) button"))
}

fn paths(tab: BrowserTab, within: Str, path: Str) -> List<Text> {
  List.filled_by(
    tab.count(css(within)),
    i => tab.attribute(css("{within}:nth-child({i + 1} of {within}) {path}"), "d") else "",
  )
}

// The lines of each picture in the list, and of the floor in the same form.
fn pictures(tab: BrowserTab) -> List<Text> { paths(tab, ".earlier li", ".lines") }
fn floor_lines(tab: BrowserTab) -> Text { paths(tab, ".floor .mark", ".line").join("") }

// An arch and a circle that's corrected to five lobes.
fn open_my_window() -> BrowserTab {
  tab = open_tab("/")
  tab.set_frame_rate(4)
  tab.click("New window")
  for shape in [tall_window, circle(320.0, 200.0, 85.0)] {
    sketch(tab, shape.outline().points(30.0))
  }

  for _ in 0..5 { tab.click("More lobes") }
  tab
}

test "a window outlasts a look at two patterns and a reload, and comes back exactly" {
  set_time_limit(2m)
  tab = open_my_window()
  (saved, lines, chalk) =
    (tab.stored(:local, "design"), floor_lines(tab), paths(tab, ".sketch", ""))
  expect not tab.is_visible("Earlier windows")
  tab.click("Rose")
  tab.click("Two lights")
  tab.reload()
  expect mark_count(tab) == 5 and tab.is_visible("Earlier windows") and pictures(tab) == [lines]

  press_picture(tab, 0)
  expect tab.stored(:local, "design") == saved and picture_count(tab) == 1
  expect floor_lines(tab) == lines and paths(tab, ".sketch", "") == chalk
  tab.type("Chosen mark", "2. Cinquefoil")
  expect tab.texts(css(".stepper output")) == ["5 lobes"]

  tab.click("Undo")
  expect mark_count(tab) == 5 and picture_count(tab) == 1 and tab.is_disabled("Undo")
}

fn saved_design(tab: BrowserTab) -> Design {
  json.decode<Design>(tab.stored(:local, "design") else "")
}

fn lines_of(design: Design) -> Text { design.shapes().map(shape => shape.outline().svg()).join("") }

test "whatever is pressed in two tabs, each window that was replaced is listed and comes back" {
  set_time_limit(3m)
  var dice = random.new(each(0..4))
  tabs = [open_empty_floor(), open_tab("/")]
  tabs[1].set_frame_rate(4)
  var model = List<Design>(), unlisted: List<Design> = [Design()]
  for _ in 0..30 {
    (tab, deed) = (tabs[dice.below(2)], dice.below(12))
    before = saved_design(tab)
    match deed {
      0..=3 => {
        x = 40.0 + 280.0 * F64(dice.below(3))
        sketch(tab, [xy(x, 30.0), xy(x, 200.0)])
      }
      4 | 5 => if not before.marks.is_empty() { tab.click("New window") }
      6 => {
        tab.click("Two lights")
        unlisted.push(saved_design(tab))
      }
      7 | 8 => if not model.is_empty() {
        at = dice.below(model.size)
        press_picture(tab, at)
        expect saved_design(tab) == model[at]
      }
      9 => tab.press("ctrl+z")
      10 => tab.press("ctrl+y")
      else => tab.reload()
    }

    wait(600ms)
    if 4 <= deed <= 8 and saved_design(tab) != before and not unlisted.has(before) {
      model = [before] + model.filter(design => design != before)
    }

    for each_tab in tabs { expect pictures(each_tab) == model.map(lines_of) }
  }
}
