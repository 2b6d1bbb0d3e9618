// Page tests of the stone, the glass and the crane.
import test_tabs { BrowserTab, css, open_tab, wait }
import ./design/patterns { Pattern }
import ./geometry/point { xy }
import ./geometry/samples { circle, mullion, tall_window }
import ./helpers {
  circles, dots, joint_middles, mark_count, names, note, open_empty_floor, open_lone_ring,
  open_with, path_commands, path_points, press, rough_circle, rough_scallops, rough_window, sketch,
}
import ./masonry/course { Molding, courses_of }
import ./masonry/joints { joints_of }

with test_tabs

test "the README's first window is drawn and built just as it says" {
  set_time_limit(3m)
  tab = open_with([tall_window, mullion(320.0, 470.0), circle(320.0, 210.0, 115.0)], hand: :steady)
  ring = circles(tab, 2)[0]
  sketch(tab, rough_scallops(ring.center.x, ring.center.y, ring.radius, 6))
  expect note(tab) == "Sexfoil: 6 scallops counted. If that's wrong, press − or +."
  press(tab, "Arch the lights")
  expect names(tab)
    == ["Equilateral arch", "Mullion", "Sexfoil", "Equilateral arch", "Equilateral arch"]
  expect dots(tab) == 6

  tab.click("Build it")
  expect tally(tab).starts_with("0 of ") and tab.count(css(".glass")) == 0
  tab.press_in("Stones set", "end")
  expect tab.count(css(".glass")) == 1
}

test "the stone follows the lines, and has no joint at the tip of the arch or of a cusp" {
  tab = open_empty_floor()
  sketch(tab, rough_window)
  sketch(tab, rough_circle(320.0, 520.0, 140.0))
  sketch(tab, rough_scallops(320.0, 520.0, 140.0, 4))

  tip = path_points(tab, ".mark:not(.chosen) .line")[2]
  expect path_points(tab, ".window .carving-bar .stones").has(tip)
  expect joint_middles(tab, "bar").size > 10
    and joint_middles(tab, "bar").all(joint => joint.distance(tip) > 26.9)
  expect joint_middles(tab, "surround").all(joint => joint.distance(tip) > 41.9)

  // A quatrefoil's cusps are on its diagonals, so its joints should be straight up, down and
  // across.
  // Each is drawn twice, once for the stone on either side.
  expect joint_middles(tab, "cusp").size == 8
  for joint in joint_middles(tab, "cusp") {
    out = joint - xy(320.0, 520.0)
    expect min(out.x.abs(), out.y.abs()) < 3.0
  }
}

test "the joints that are drawn are the ones that were chosen, each once for either side" {
  set_time_limit(2m)
  pattern = each(Pattern.great_window, :interlace, :rose)
  tab = open_tab("/")
  tab.click(pattern.title)
  tab.reload()

  design = pattern.design()
  chosen = joints_of(courses_of(design), design.marks)
  for molding in Molding.all {
    centers = chosen.filter(joint => joint.molding == molding).map(joint => joint.center)
    is_carved = tab.count(css(".window .carving-{molding.name}")) > 0
    drawn = if is_carved { joint_middles(tab, molding.name) } else { [] }
    expect drawn.size == 2 * centers.size
    expect centers.all(center => drawn.count(middle => middle.distance(center) < 0.02) == 2)
  }
}

test "the choice of glass colors the window, and is remembered" {
  tab = open_tab("/")
  expect tab.count(css(".glass [fill='#2559c9']")) == 4
  tab.type("Glass", "Ruby")
  tab.reload()
  expect tab.count(css(".glass [fill='#2559c9']")) == 0
  expect tab.count(css(".glass [fill='#c22a2c']")) == 4
}

fn tally(tab: BrowserTab) -> Text { tab.texts(css(".tally")).join("") }

// A ring of radius 100 is 628 round, and its surround 745. That's nearest to 4 blocks of 130 and 8
// of 95, if each has an even number.
test "the crane sets the stones one by one, and then the glass goes in" {
  tab = open_lone_ring()
  expect tally(tab) == "12 of 12 stones set" and tab.count(css(".glass")) == 1
  tab.click("Build it")
  expect tally(tab) == "0 of 12 stones set"
  expect tab.count(css(".glass, .window .stones")) == 0 and tab.count(css(".load")) == 1

  wheel = tab.attribute(css(".treadwheel"), "transform")
  wait(3500ms)
  expect tally(tab) == "1 of 12 stones set"
    and path_commands(tab, ".window .stones").count(command => command.0 == 'M') == 1
  expect tab.attribute(css(".treadwheel"), "transform") != wheel

  wait(25s)
  expect tally(tab) == "12 of 12 stones set" and tab.is_visible("Build it")
  expect tab.count(css(".glass")) == 1 and tab.count(css(".load")) == 0
}

test "the work can be paused, wound to any stone, and hurried" {
  tab = open_lone_ring()
  tab.click("Build it")
  wait(3500ms)
  tab.click("Pause")
  wait(10s)
  expect tally(tab) == "1 of 12 stones set"

  // From the eighth stone on, the crane sets 1.2 a second, or 3.6 in a hurry.
  tab.type("Stones set", "8")
  tab.click("Hurry")
  tab.set_frame_rate(30)
  tab.click("Carry on")
  wait(1s)
  expect tally(tab) == "11 of 12 stones set"
}

test "drawing stops the crane, and shows the new window finished" {
  tab = open_lone_ring()
  tab.click("Build it")
  wait(3s)
  sketch(tab, rough_scallops(320.0, 300.0, 100.0, 5))
  expect tab.is_visible("Build it") and tab.count(css(".glass")) == 1
  tab.click("New window")
  expect tab.is_disabled("Build it") and tally(tab) == "The wall is waiting for a window."
}

test "the crane can be started while a pattern is still being sketched" {
  tab = open_empty_floor()
  tab.click("Two lights")
  wait(2s)
  tab.click("Build it")
  wait(1s)
  expect mark_count(tab) == 5 and tab.is_visible("Pause")
}

test "the picture is saved as an SVG file that has the stone in it" {
  tab = open_lone_ring()
  tab.click("Save the picture")
  [file] = tab.downloads() else panic("there isn't one download")
  expect file.name == "window.svg" and file.text().contains(`xmlns="http://www.w3.org/2000/svg"`)
  expect file.text()
    .contains(tab.attribute(css(".carving-bar .stones"), "d") else panic("there's no stone"))
}

test "zooming the picture by its keys leaves the lobes alone" {
  tab = open_tab("/")
  tab.type("Chosen mark", "5. Octofoil")
  tab.press_in(css(".zoomable-frame"), "-")
  expect tab.texts(css(".stepper output")) == ["8 lobes"]
}

test "a ring's joints run toward its center, right across the stone" {
  tab = open_lone_ring()
  center = path_points(tab, ".construction path:not(.swept)")[0]
  radius = path_points(tab, ".line")[0].distance(center)
  reaches = path_points(tab, ".carving-bar .joints").map(end => end.distance(center) - radius)
  expect reaches.size == 16 and reaches.all(reach => reach.abs().is_near(6.5, 0.05))
}

test "a stone waits in the yard, and the one that's lifted is the one that's set" {
  tab = open_lone_ring()
  tab.type("Stones set", "5")
  (picture, waiting) = (tab.bounding_box(css(".site")), tab.bounding_box(css(".load")))
  yard = picture.x + picture.width * 318.0 / 1060.0
  expect (waiting.x + waiting.width / 2.0).is_near(yard, 8.0)

  lifted = tab.attribute(css(".load .stones"), "d") else panic("there's no stone")
  selector = css(".window .stones[d*='{lifted}']")
  expect tab.count(selector) == 0
  tab.type("Stones set", "6")
  expect tab.count(selector) == 1
}

test "a window of any shape fits between the buttresses, and the wall rises with it" {
  tab = open_empty_floor()
  wall_top = css("#built rect")
  for pattern in ["Rose", "Two lights"] {
    tab.click(pattern)
    tab.click("Build it")
    expect (tab.attribute(wall_top, "y")?.to_float() else 0.0) > 750.0
    tab.press_in("Stones set", "end")
    expect tab.attribute(wall_top, "y") == "0"

    (picture, window) = (tab.bounding_box(css(".site")), tab.bounding_box(css(".carving-surround")))
    scale = 1060.0 / picture.width
    expect (window.x - picture.x) * scale > 438.0
      and (window.x + window.width - picture.x) * scale < 982.0
    expect (window.y - picture.y) * scale > 130.0 and window.width * scale > 400.0
  }
}
