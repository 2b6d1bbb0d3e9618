// Page tests of sets and petals. The numbered ones are the ticket's cases.
import test_tabs { BrowserTab, css, wait }
import ./design/helpers as sketches { circle, hub, rim }
import ./geometry/shape { Shape }
import ./helpers { mark_count, note, open_empty_floor, sketch }

with test_tabs

fn draw(tab: BrowserTab, shapes: [Shape]) {
  for shape in shapes { sketch(tab, shape.outline().points(25.0)) }
}

fn open_with(shapes: [Shape]) -> BrowserTab {
  tab = open_empty_floor()
  draw(tab, shapes)
  tab
}

fn repeat(tab: BrowserTab, count: Int) {
  tab.type("Repeat", "{count}")
  wait(2s)
}

test "Repeat works by the keyboard, and goes on showing the count after a refusal" {
  set_time_limit(2m)
  tab = open_with([rim, hub])
  expect not tab.is_visible("Repeat")
  draw(tab, [circle(320.0, 600.0, 40.0), circle(320.0, 200.0, 40.0)])
  expect tab.value("Repeat") == "1"
  repeat(tab, 2)
  expect note(tab) == "A copy would lie along another mark."
  expect tab.value("Repeat") == "1" and mark_count(tab) == 4

  tab.type("Chosen mark", "3. Roundel")
  tab.click("Remove")
  tab.type("Chosen mark", "3. Roundel")
  tab.focus("Repeat")
  for _ in 0..3 { tab.press("down") }
  wait(2s)
  expect tab.value("Repeat") == "4" and mark_count(tab) == 6 and tab.is_focused("Repeat")
  tab.click("Undo")
  expect mark_count(tab) == 5 and tab.count(css(".repeat")) == 0
}
