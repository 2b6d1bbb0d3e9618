// Page tests of drawing, saving and the pattern book.
import test_tabs { css, open_tab, wait }
import ./geometry/point { xy }
import ./helpers {
  mark_count, note, open_empty_floor, open_lone_ring, path_commands, path_points, rough_circle,
  rough_scallops, rough_window, sketch, start_stroke,
}

with test_tabs

test "a rough window becomes two legs, two arcs as wide as its span, and a sill" {
  tab = open_empty_floor()
  expect tab.count(css(".guide")) == 1
  sketch(tab, rough_window)

  // Low down, the legs stray about 1 cm inward each.
  expect note(tab) == "Equilateral arch, 3.98 m wide."
  expect tab.count(css(".guide")) == 0

  commands = path_commands(tab, ".mark .line")
  expect commands.map(command => command.0) == ['M', 'L', 'A', 'A', 'L', 'L', 'Z']
  expect commands[2].1[0].is_near(398.0, 1.0)
  meant = [xy(120.0, 740.0), xy(120.0, 400.0), xy(320.0, 54.0), xy(520.0, 400.0), xy(520.0, 740.0)]
  for i, point in meant {
    expect path_points(tab, ".mark .line")[i].distance(point) < 4.0
  }
}

test "a circle that's near another is made to touch it, and one that's far is left alone" {
  tab = open_empty_floor()
  sketch(tab, rough_circle(150.0, 200.0, 70.0))
  sketch(tab, rough_circle(150.0, 560.0, 70.0))
  expect tab.count(css(".touch")) == 0 and note(tab).starts_with("Roundel, 1.3")

  // This is 20 below the first circle, and 60 above the second.
  sketch(tab, rough_circle(150.0, 360.0, 70.0))
  expect note(tab) == "Roundel, fitted to touch at 1 point."
  expect (tab.attribute(css(".touch"), "cy")?.to_float() else 0.0).is_near(270.0, 3.0)
}

test "a scribble is refused kindly, and changes nothing" {
  tab = open_empty_floor()
  sketch(tab, List.filled_by(9, i => xy(100.0 + F64(i % 2) * 300.0, 100.0 + F64(i) * 20.0)))
  expect note(tab).starts_with("The mason couldn't read that.")
  expect mark_count(tab) == 0
}

test "strokes and a new window can be undone and redone" {
  tab = open_empty_floor()
  sketch(tab, rough_window)
  sketch(tab, [xy(320.0, 420.0), xy(322.0, 730.0)])
  tab.click("New window")
  expect mark_count(tab) == 0 and tab.is_disabled("Redo")
  tab.click("Undo")
  expect mark_count(tab) == 2
  tab.press("ctrl+z")
  expect mark_count(tab) == 1
  tab.click("Redo")
  expect mark_count(tab) == 2
}

test "a design outlasts a reload" {
  tab = open_empty_floor()
  sketch(tab, rough_circle(320.0, 300.0, 100.0))
  sketch(tab, rough_scallops(320.0, 300.0, 100.0, 5))
  tab.reload()
  expect mark_count(tab) == 1 and tab.count(css(".mark .foil")) == 1
}

test "two tabs share a design, and neither can undo the other's work" {
  first = open_empty_floor()
  sketch(first, rough_window)
  second = open_tab("/")
  start_stroke(first, [xy(320.0, 420.0), xy(322.0, 730.0)])
  sketch(second, rough_circle(320.0, 250.0, 60.0))
  expect first.is_disabled("Undo")
  first.pointer_up()
  expect mark_count(first) == 3 and mark_count(second) == 3
}

test "Escape abandons a stroke" {
  tab = open_empty_floor()
  start_stroke(tab, rough_window)
  expect tab.count(css(".chalk")) == 1
  tab.press("escape")
  tab.pointer_up()
  expect tab.count(css(".chalk")) == 0 and mark_count(tab) == 0
}

test "a second finger doesn't spoil a stroke, and an interrupted one leaves no mark" {
  tab = open_empty_floor()
  floor = css(".floor")
  tab.finger_down(floor, 200.0, 100.0)
  tab.finger_down(floor, 500.0, 500.0, finger: 2)
  tab.finger_move(floor, 200.0, 400.0)
  tab.finger_up(finger: 2)
  tab.finger_up()
  expect note(tab) == "Mullion, 3.00 m long."

  tab.finger_down(floor, 400.0, 100.0)
  tab.finger_move(floor, 400.0, 400.0)
  tab.cancel_touch()
  expect tab.count(css(".chalk")) == 0 and mark_count(tab) == 1
}

test "drawing goes on when nothing more can be saved, and the page says so" {
  tab = open_empty_floor()
  tab.set_storage_full(true)
  sketch(tab, rough_window)
  sketch(tab, rough_circle(320.0, 250.0, 60.0))
  expect mark_count(tab) == 2 and tab.is_visible("Your changes couldn't be saved on this device.")
}

test "the first visit shows a finished window, which comes back if clearing it is undone" {
  tab = open_tab("/")
  expect mark_count(tab) == 13 and tab.count(css(".foil")) == 7
  expect note(tab).starts_with("The red chalk is the sketch.")
  tab.click("New window")
  expect mark_count(tab) == 0
  tab.click("Undo")
  expect mark_count(tab) == 13
}

test "a pattern is sketched a stroke at a time, and is one step to undo" {
  tab = open_empty_floor()
  tab.set_frame_rate(20)
  tab.click("Two lights")
  wait(700ms)
  expect mark_count(tab) == 1 and tab.count(css(".compass, .rule")) == 1
  wait(12s)
  expect mark_count(tab) == 5 and tab.count(css(".foil")) == 3
  expect tab.count(css(".compass, .rule, .chalk")) == 0
  tab.click("Undo")
  expect mark_count(tab) == 0
}

test "a pattern that's interrupted is all there, or all gone" {
  tab = open_empty_floor()
  tab.click("Rose")
  wait(1s)
  tab.click("Undo")
  wait(5s)
  expect mark_count(tab) == 0

  tab.click("Rose")
  wait(1s)
  tab.click("Two lights")
  wait(1s)
  start_stroke(tab, [xy(30.0, 30.0)])
  expect mark_count(tab) == 5
}

test "the page fits a phone, and a laptop without scrolling" {
  tab = open_tab("/")
  tab.type("Chosen mark", "5. Octofoil")
  expect tab.bounding_box(css(".page")).height <= 800.0
  tab.resize(360, 740)
  expect not tab.overflows_horizontally(css("html"))
}

test "however a saved design is damaged, it gives way to the sample, and the note says why" {
  tab = open_empty_floor()
  unsound = `{"marks":[{"shape":{"ring":{"center":{"x":1,"y":1},"radius":-5}}}]}`
  tab.store(:local, "design", each(unsound, unsound[..30], "", "[]", `{"marks":3}`))

  // A tab that's open goes on with the design that it had.
  expect mark_count(tab) == 0 and note(tab).starts_with("Draw a tall pointed arch")
  tab.reload()
  expect mark_count(tab) == 13 and note(tab).starts_with("The saved design couldn't be read")

  // The note is only about the sample, even if nothing can be saved in the damaged design's place.
  tab.set_storage_full(each(true, false))
  tab.click("New window")
  expect note(tab).starts_with("Draw a tall pointed arch")
}

test "nothing breaks when the controls are pressed at random" {
  set_time_limit(3m)
  tab = open_lone_ring()
  tab.run_random_steps(40)
}
