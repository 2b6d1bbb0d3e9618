// Page tests of lobes, and of changing marks that are already drawn.
import json
import test_tabs { BrowserTab, css, wait }
import ./design/helpers as sketches { steadily, three_circles }
import ./geometry/foil { foil }
import ./geometry/point { Point, xy }
import ./geometry/samples { circle, mullion, tall_window, transom }
import ./helpers {
  lines, mark_count, names, note, open_empty_floor, open_lone_ring, open_with, path_points,
  rough_circle, rough_scallops, rough_window, sketch, start_stroke, tap,
}

with test_tabs

// The chosen mark's cusps, which are the points of its foil that are nearest to its center.
fn cusp_count(tab: BrowserTab, target: Str, center: Point) -> Int {
  distances = path_points(tab, target)[1..].map(point => point.distance(center))
  distances.count(distance => distance < (distances.min() else 0.0) + 3.0)
}

test "an ornament has as many lobes as there were scallops, on the floor and in the stone" {
  tab = open_empty_floor()
  sketch(tab, rough_circle(320.0, 300.0, 60.0))
  for count in [3, 7] {
    sketch(tab, rough_scallops(320.0, 300.0, 60.0, count))
    expect note(tab).contains(": {count} scallops counted.")
    expect tab.texts(css(".stepper output")) == ["{count} lobes"]
    expect tab.texts(css(".count")) == List.filled_by(count, i => "{i + 1}")
    expect cusp_count(tab, ".foil", xy(320.0, 300.0)) == count
    expect cusp_count(tab, ".window > g > [class*=cusp] .stones", xy(320.0, 300.0)) == count
  }
}

test "the count can be corrected, and the correction undone" {
  tab = open_lone_ring()
  expect tab.is_disabled("Fewer lobes")
  sketch(tab, rough_scallops(320.0, 300.0, 100.0, 5))
  tab.click("More lobes")
  expect note(tab) == "Sexfoil: 5 scallops counted, corrected to 6."
  expect cusp_count(tab, ".foil", xy(320.0, 300.0)) == 6

  tab.click("Fewer lobes")
  tab.click("Fewer lobes")
  expect note(tab) == "Quatrefoil: 5 scallops counted, corrected to 4."
  tab.reload()
  expect cusp_count(tab, ".foil", xy(320.0, 300.0)) == 4

  tab.type("Chosen mark", "1. Quatrefoil")
  tab.click("Fewer lobes")
  tab.click("Undo")
  expect cusp_count(tab, ".foil", xy(320.0, 300.0)) == 4
}

test "a circle is named by its lobes, and has room for 24" {
  set_time_limit(3m)
  round = circle(320.0, 400.0, 100.0)
  tab = open_with([round], hand: :steady)
  expect names(tab) == ["Roundel"]
  few: List<Text> = [
    "Lobed roundel", "Lobed roundel", "Trefoil", "Quatrefoil", "Cinquefoil", "Sexfoil", "Septfoil",
    "Octofoil",
  ]
  for name in few + List.filled(16, Text("Multifoil")) {
    tab.click("More lobes")
    expect names(tab) == [name]
  }

  expect tab.is_disabled("More lobes")
  scallop = foil(round, 6).curves[0]
  sketch(tab, List.filled_by(13, i => scallop.at(F64(i) / 12.0)))
  expect note(tab) == "An opening has room for 24 lobes, and that would make more."
  expect tab.texts(css(".stepper output")) == ["24 lobes"]
}

test "Backspace removes the chosen mark, and the keys undo and redo that" {
  set_time_limit(3m)
  tab = open_with([tall_window, mullion(320.0, 420.0), transom(560.0)], hand: :steady)
  tap(tab, 320.0, 660.0)
  tab.press("backspace")
  expect note(tab) == "Mullion removed." and names(tab) == ["Equilateral arch", "Transom"]
  tab.press("ctrl+z")
  expect names(tab) == ["Equilateral arch", "Mullion", "Transom"]
  tab.press("ctrl+shift+z")
  expect names(tab) == ["Equilateral arch", "Transom"]
}

test "a tap chooses the mark that's under it, and only that one is removed" {
  tab = open_empty_floor()
  sketch(tab, rough_window)
  sketch(tab, rough_circle(320.0, 250.0, 60.0))
  sketch(tab, [xy(320.0, 420.0), xy(322.0, 730.0)])
  expect not tab.is_visible("More lobes")

  sketch(tab, [xy(330.0, 260.0)])
  expect note(tab).starts_with("Roundel, 1.") and tab.is_visible("More lobes")
  tab.click("Remove")
  tab.press("delete")
  expect tab.texts(css(".inspector option"))[1..] == ["1. Equilateral arch", "2. Mullion"]

  sketch(tab, [xy(325.0, 600.0)])
  expect tab.value("Chosen mark") == "1"
  sketch(tab, [xy(610.0, 30.0)])
  expect not tab.is_visible("Remove") and mark_count(tab) == 2
}

test "a mark can be moved, and a move that's abandoned changes nothing" {
  tab = open_lone_ring()
  before = path_points(tab, ".line")[0]
  tab.click("Move")
  start_stroke(tab, [xy(320.0, 300.0), xy(200.0, 500.0)])
  expect path_points(tab, ".line")[0].distance(before + xy(-120.0, 200.0)) < 2.0
  tab.press("escape")
  tab.pointer_up()
  expect path_points(tab, ".line")[0] == before

  // A drag that starts on bare floor neither moves nor draws.
  sketch(tab, [xy(50.0, 50.0), xy(50.0, 600.0)])
  sketch(tab, [xy(320.0, 300.0), xy(200.0, 500.0)])
  expect mark_count(tab) == 1
  expect path_points(tab, ".line")[0].distance(before + xy(-120.0, 200.0)) < 2.0
}

test "a mark can be mirrored once" {
  tab = open_empty_floor()
  sketch(tab, rough_circle(150.0, 300.0, 60.0))
  tab.click("Mirror")
  wait(2s)
  expect path_points(tab, ".chosen .line")[0].distance(xy(550.0, 300.0)) < 3.0
  tab.click("Mirror")
  expect note(tab) == "That line is already there." and mark_count(tab) == 2
}

test "the note says why a mirror copy off the floor is refused" {
  tab = open_empty_floor()
  design = steadily([circle(145.0, 400.0, 190.0), circle(310.0, 400.0, 20.0)])
  tab.store(:local, "design", json.encode(design))
  tab.type("Chosen mark", "2. Roundel")
  tab.click("Mirror")
  expect note(tab) == "That would be off the floor, where you couldn't see it."
  expect mark_count(tab) == 2
}

test "the lights between uprights can be arched in one step" {
  tab = open_empty_floor()
  sketch(tab, rough_window)
  expect not tab.is_visible("Arch the lights")
  sketch(tab, [xy(250.0, 450.0), xy(256.0, 730.0)])
  sketch(tab, [xy(390.0, 460.0), xy(384.0, 735.0)])
  tab.click("Arch the lights")
  expect mark_count(tab) == 6 and not tab.is_visible("Arch the lights")
  tab.click("Undo")
  expect mark_count(tab) == 3
}

fn arched(tab: BrowserTab) -> List<List<Point>> {
  tab.click("Arch the lights")
  wait(2s)
  lines(tab, 0)
}

test "circles that were drawn apart stay apart, after undo, redo and a reload too" {
  set_time_limit(2m)
  tab = open_empty_floor()
  shapes = three_circles(225.0, 335.0)
  tab.store(:local, "design", json.encode(steadily(shapes[..5])))
  tab.reload()
  sketch(tab, shapes[5].outline().points(15.0))
  window = arched(tab)
  expect window.size == 9

  // A circle's line starts at its right, and has its left among its points.
  expect (window[5].map(point => point.x).min() else 0.0) - window[4][0].x > 13.0

  for button in ["Undo", "Undo", "Redo"] { tab.click(button) }
  expect arched(tab) == window
  tab.click("Undo")
  tab.reload()
  expect arched(tab) == window
}
