import test_tabs { BrowserTab, css, open_tab, wait }
import ./geometry/point { Point, xy }
import ./helpers {
  mark_count, note, open_empty_floor, path_commands, path_points, rough_circle, rough_scallops,
  rough_window, sketch, start_stroke,
}

with test_tabs

test "a rough window becomes two legs, two arcs as wide as its span, and a sill" {
  tab = open_empty_floor()
  expect tab.count(css(".guide")) == 1
  sketch(tab, rough_window)

  // Low down, the legs stray about 1 cm inward each.
  expect note(tab) == "Equilateral arch, 3.98 m wide."
  expect tab.count(css(".guide")) == 0

  commands = path_commands(tab, ".mark .line")
  expect commands.map(command => command.0) == ['M', 'L', 'A', 'A', 'L', 'L', 'Z']
  expect commands[2].1[0].is_near(398.0, 1.0)
  meant = [xy(120.0, 740.0), xy(120.0, 400.0), xy(320.0, 54.0), xy(520.0, 400.0), xy(520.0, 740.0)]
  for i, point in meant {
    expect path_points(tab, ".mark .line")[i].distance(point) < 4.0
  }
}

test "a circle that's near another is made to touch it, and one that's far is left alone" {
  tab = open_empty_floor()
  sketch(tab, rough_circle(150.0, 200.0, 70.0))
  sketch(tab, rough_circle(150.0, 560.0, 70.0))
  expect tab.count(css(".touch")) == 0 and note(tab).starts_with("Roundel, 1.3")

  // This is 20 below the first circle, and 60 above the second.
  sketch(tab, rough_circle(150.0, 360.0, 70.0))
  expect note(tab) == "Roundel, fitted to touch at 1 point."
  expect (tab.attribute(css(".touch"), "cy")?.to_float() else 0.0).is_near(270.0, 3.0)
}

test "a scribble is refused kindly, and changes nothing" {
  tab = open_empty_floor()
  sketch(tab, List.filled_by(9, i => xy(100.0 + F64(i % 2) * 300.0, 100.0 + F64(i) * 20.0)))
  expect note(tab).starts_with("The mason couldn't read that.")
  expect mark_count(tab) == 0
}

test "strokes and a new window can be undone and redone" {
  tab = open_empty_floor()
  sketch(tab, rough_window)
  sketch(tab, [xy(320.0, 420.0), xy(322.0, 730.0)])
  tab.click("New window")
  expect mark_count(tab) == 0 and tab.is_disabled("Redo")
  tab.click("Undo")
  expect mark_count(tab) == 2
  tab.press("ctrl+z")
  expect mark_count(tab) == 1
  tab.click("Redo")
  expect mark_count(tab) == 2
}

test "a design outlasts a reload" {
  tab = open_empty_floor()
  sketch(tab, rough_circle(320.0, 300.0, 100.0))
  sketch(tab, rough_scallops(320.0, 300.0, 100.0, 5))
  tab.reload()
  expect mark_count(tab) == 1 and tab.count(css(".mark .foil")) == 1
}

test "two tabs share a design, and neither can undo the other's work" {
  first = open_empty_floor()
  sketch(first, rough_window)
  second = open_tab("/")
  start_stroke(first, [xy(320.0, 420.0), xy(322.0, 730.0)])
  sketch(second, rough_circle(320.0, 250.0, 60.0))
  expect first.is_disabled("Undo")
  first.pointer_up()
  expect mark_count(first) == 3 and mark_count(second) == 3
}

test "Escape abandons a stroke" {
  tab = open_empty_floor()
  start_stroke(tab, rough_window)
  expect tab.count(css(".chalk")) == 1
  tab.press("escape")
  tab.pointer_up()
  expect tab.count(css(".chalk")) == 0 and mark_count(tab) == 0
}

test "a second finger doesn't spoil a stroke, and an interrupted one leaves no mark" {
  tab = open_empty_floor()
  floor = css(".floor")
  tab.finger_down(floor, 200.0, 100.0)
  tab.finger_down(floor, 500.0, 500.0, finger: 2)
  tab.finger_move(floor, 200.0, 400.0)
  tab.finger_up(finger: 2)
  tab.finger_up()
  expect note(tab) == "Mullion, 3.00 m long."

  tab.finger_down(floor, 400.0, 100.0)
  tab.finger_move(floor, 400.0, 400.0)
  tab.cancel_touch()
  expect tab.count(css(".chalk")) == 0 and mark_count(tab) == 1
}

test "drawing goes on when nothing more can be saved" {
  tab = open_empty_floor()
  tab.set_storage_full(true)
  sketch(tab, rough_window)
  sketch(tab, rough_circle(320.0, 250.0, 60.0))
  expect mark_count(tab) == 2
}

test "the first visit shows a finished window, which comes back if clearing it is undone" {
  tab = open_tab("/")
  expect mark_count(tab) == 13 and tab.count(css(".foil")) == 7
  tab.click("New window")
  expect mark_count(tab) == 0
  tab.click("Undo")
  expect mark_count(tab) == 13
}

test "a pattern is sketched a stroke at a time, and is one step to undo" {
  tab = open_empty_floor()
  tab.set_frame_rate(20)
  tab.click("Two lights")
  wait(700ms)
  expect mark_count(tab) == 1 and tab.count(css(".compass, .rule")) == 1
  wait(12s)
  expect mark_count(tab) == 5 and tab.count(css(".foil")) == 3
  expect tab.count(css(".compass, .rule, .chalk")) == 0
  tab.click("Undo")
  expect mark_count(tab) == 0
}

test "a pattern that's interrupted is all there, or all gone" {
  tab = open_empty_floor()
  tab.click("Rose")
  wait(1s)
  tab.click("Undo")
  wait(5s)
  expect mark_count(tab) == 0

  tab.click("Rose")
  wait(1s)
  tab.click("Two lights")
  wait(1s)
  start_stroke(tab, [xy(30.0, 30.0)])
  expect mark_count(tab) == 5
}

// The middle of each joint that's drawn in the stone.
fn joints(tab: BrowserTab, molding: Str) -> List<Point> {
  ends = path_points(tab, ".window .carving-{molding} .joints")
  List.filled_by(ends.size / 2, i => ends[2 * i].toward(ends[2 * i + 1], 0.5))
}

test "the stone follows the lines, and has no joint at the tip of the arch or of a cusp" {
  tab = open_empty_floor()
  sketch(tab, rough_window)
  sketch(tab, rough_circle(320.0, 520.0, 140.0))
  sketch(tab, rough_scallops(320.0, 520.0, 140.0, 4))

  tip = path_points(tab, ".mark:not(.chosen) .line")[2]
  expect path_points(tab, ".window .carving-bar .stones").has(tip)
  expect joints(tab, "bar").size > 10
    and joints(tab, "bar").all(joint => joint.distance(tip) > 26.9)
  expect joints(tab, "surround").all(joint => joint.distance(tip) > 41.9)

  // A quatrefoil's cusps are on its diagonals, so its joints should be straight up, down and
  // across.
  // Each is drawn twice, once for the stone on either side.
  expect joints(tab, "cusp").size == 8
  for joint in joints(tab, "cusp") {
    out = joint - xy(320.0, 520.0)
    expect min(out.x.abs(), out.y.abs()) < 3.0
  }
}

test "the choice of glass colors the window, and is remembered" {
  tab = open_tab("/")
  expect tab.count(css(".glass [fill='#2559c9']")) == 4
  tab.type("Glass", "Ruby")
  tab.reload()
  expect tab.count(css(".glass [fill='#2559c9']")) == 0
  expect tab.count(css(".glass [fill='#c22a2c']")) == 4
}

fn tally(tab: BrowserTab) -> Text { tab.texts(css(".tally")).join("") }

// A ring of radius 100 is 628 round, and its surround 745. That's nearest to 4 blocks of 130 and 8
// of 95, if each has an even number.
fn open_lone_ring() -> BrowserTab {
  tab = open_empty_floor()
  sketch(tab, rough_circle(320.0, 300.0, 100.0))
  tab
}

test "the crane sets the stones one by one, and then the glass goes in" {
  tab = open_lone_ring()
  expect tally(tab) == "12 of 12 stones set" and tab.count(css(".glass")) == 1
  tab.click("Build it")
  expect tally(tab) == "0 of 12 stones set"
  expect tab.count(css(".glass, .window .stones")) == 0 and tab.count(css(".load")) == 1

  wheel = tab.attribute(css(".treadwheel"), "transform")
  wait(3500ms)
  expect tally(tab) == "1 of 12 stones set"
    and path_commands(tab, ".window .stones").count(command => command.0 == 'M') == 1
  expect tab.attribute(css(".treadwheel"), "transform") != wheel

  wait(25s)
  expect tally(tab) == "12 of 12 stones set" and tab.is_visible("Build it")
  expect tab.count(css(".glass")) == 1 and tab.count(css(".load")) == 0
}

test "the work can be paused, wound to any stone, and hurried" {
  tab = open_lone_ring()
  tab.click("Build it")
  wait(3500ms)
  tab.click("Pause")
  wait(10s)
  expect tally(tab) == "1 of 12 stones set"

  // From the eighth stone on, the crane sets 1.2 a second, or 3.6 in a hurry.
  tab.type("Stones set", "8")
  tab.click("Hurry")
  tab.set_frame_rate(30)
  tab.click("Carry on")
  wait(1s)
  expect tally(tab) == "11 of 12 stones set"
}

test "drawing stops the crane, and shows the new window finished" {
  tab = open_lone_ring()
  tab.click("Build it")
  wait(3s)
  sketch(tab, rough_scallops(320.0, 300.0, 100.0, 5))
  expect tab.is_visible("Build it") and tab.count(css(".glass")) == 1
  tab.click("New window")
  expect tab.is_disabled("Build it") and tally(tab) == "The wall is waiting for a window."
}

test "the crane can be started while a pattern is still being sketched" {
  tab = open_empty_floor()
  tab.click("Two lights")
  wait(2s)
  tab.click("Build it")
  wait(1s)
  expect mark_count(tab) == 5 and tab.is_visible("Pause")
}

// The chosen mark's cusps, which are the points of its foil that are nearest to its center.
fn cusp_count(tab: BrowserTab, target: Str, center: Point) -> Int {
  distances = path_points(tab, target)[1..].map(point => point.distance(center))
  distances.count(distance => distance < (distances.min() else 0.0) + 3.0)
}

test "an ornament has as many lobes as there were scallops, on the floor and in the stone" {
  tab = open_empty_floor()
  sketch(tab, rough_circle(320.0, 300.0, 60.0))
  for count in [3, 7] {
    sketch(tab, rough_scallops(320.0, 300.0, 60.0, count))
    expect note(tab).contains(": {count} scallops counted.")
    expect tab.texts(css(".stepper output")) == ["{count} lobes"]
    expect tab.texts(css(".count")) == List.filled_by(count, i => "{i + 1}")
    expect cusp_count(tab, ".foil", xy(320.0, 300.0)) == count
    expect cusp_count(tab, ".window > g > [class*=cusp] .stones", xy(320.0, 300.0)) == count
  }
}

test "the count can be corrected, and the correction undone" {
  tab = open_lone_ring()
  expect tab.is_disabled("Fewer lobes")
  sketch(tab, rough_scallops(320.0, 300.0, 100.0, 5))
  tab.click("More lobes")
  expect note(tab) == "Sexfoil: 5 scallops counted, corrected to 6."
  expect cusp_count(tab, ".foil", xy(320.0, 300.0)) == 6

  tab.click("Fewer lobes")
  tab.click("Fewer lobes")
  expect note(tab) == "Quatrefoil: 5 scallops counted, corrected to 4."
  tab.reload()
  expect cusp_count(tab, ".foil", xy(320.0, 300.0)) == 4

  tab.type("Chosen mark", "1. Quatrefoil")
  tab.click("Fewer lobes")
  tab.click("Undo")
  expect cusp_count(tab, ".foil", xy(320.0, 300.0)) == 4
}

test "a tap chooses the mark that's under it, and only that one is removed" {
  tab = open_empty_floor()
  sketch(tab, rough_window)
  sketch(tab, rough_circle(320.0, 250.0, 60.0))
  sketch(tab, [xy(320.0, 420.0), xy(322.0, 730.0)])
  expect not tab.is_visible("More lobes")

  sketch(tab, [xy(330.0, 260.0)])
  expect note(tab).starts_with("Roundel, 1.") and tab.is_visible("More lobes")
  tab.click("Remove")
  tab.press("delete")
  expect tab.texts(css(".inspector option"))[1..] == ["1. Equilateral arch", "2. Mullion"]

  sketch(tab, [xy(325.0, 600.0)])
  expect tab.value("Chosen mark") == "1"
  sketch(tab, [xy(610.0, 30.0)])
  expect not tab.is_visible("Remove") and mark_count(tab) == 2
}

test "a mark can be moved, and a move that's abandoned changes nothing" {
  tab = open_lone_ring()
  before = path_points(tab, ".line")[0]
  tab.click("Move")
  start_stroke(tab, [xy(320.0, 300.0), xy(200.0, 500.0)])
  expect path_points(tab, ".line")[0].distance(before + xy(-120.0, 200.0)) < 2.0
  tab.press("escape")
  tab.pointer_up()
  expect path_points(tab, ".line")[0] == before

  // A drag that starts on bare floor neither moves nor draws.
  sketch(tab, [xy(50.0, 50.0), xy(50.0, 600.0)])
  sketch(tab, [xy(320.0, 300.0), xy(200.0, 500.0)])
  expect mark_count(tab) == 1
  expect path_points(tab, ".line")[0].distance(before + xy(-120.0, 200.0)) < 2.0
}

test "a mark can be mirrored once" {
  tab = open_empty_floor()
  sketch(tab, rough_circle(150.0, 300.0, 60.0))
  tab.click("Mirror")
  wait(2s)
  expect path_points(tab, ".chosen .line")[0].distance(xy(550.0, 300.0)) < 3.0
  tab.click("Mirror")
  expect note(tab) == "That line is already there." and mark_count(tab) == 2
}

test "the lights between uprights can be arched in one step" {
  tab = open_empty_floor()
  sketch(tab, rough_window)
  expect not tab.is_visible("Arch the lights")
  sketch(tab, [xy(250.0, 450.0), xy(256.0, 730.0)])
  sketch(tab, [xy(390.0, 460.0), xy(384.0, 735.0)])
  tab.click("Arch the lights")
  expect mark_count(tab) == 6 and not tab.is_visible("Arch the lights")
  tab.click("Undo")
  expect mark_count(tab) == 3
}

test "the picture is saved as an SVG file that has the stone in it" {
  tab = open_lone_ring()
  tab.click("Save the picture")
  [file] = tab.downloads() else panic("there isn't one download")
  expect file.name == "window.svg" and file.text().contains(`xmlns="http://www.w3.org/2000/svg"`)
  expect file.text()
    .contains(tab.attribute(css(".carving-bar .stones"), "d") else panic("there's no stone"))
}

test "the page fits a phone, and a laptop without scrolling" {
  tab = open_tab("/")
  tab.type("Chosen mark", "5. Octofoil")
  expect tab.bounding_box(css(".page")).height <= 800.0
  tab.resize(360, 740)
  expect not tab.overflows_horizontally(css("html"))
}

test "a saved design that's damaged gives way to the sample" {
  tab = open_empty_floor()
  tab.store(:local, "design", `{"marks":[{"shape":{"ring":{"center":{"x":1,"y":1},"radius":-5}}}]}`)
  tab.reload()
  expect mark_count(tab) == 13
}

test "nothing breaks when the controls are pressed at random" {
  set_time_limit(3m)
  tab = open_lone_ring()
  tab.run_random_steps(40)
}

test "zooming the picture by its keys leaves the lobes alone" {
  tab = open_tab("/")
  tab.type("Chosen mark", "5. Octofoil")
  tab.press_in(css(".zoomable-frame"), "-")
  expect tab.texts(css(".stepper output")) == ["8 lobes"]
}
