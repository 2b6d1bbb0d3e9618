import ../geometry/samples { circle, textbook_window, upright }
import ./helpers { fitted_in_turn }
import ./lights { add_heads, missing_heads }

test "a ring that's dropped near a leg is fitted to it, and keeps its lobes" {
  var design = fitted_in_turn([textbook_window, circle(320.0, 550.0, 60.0)])
  design.correct(1, 5)
  moved = move_mark(design, 1, xy(-125.0, 0.0)).design
  expect moved.marks[1].shape.difference(circle(187.5, 550.0, 67.5)) < 0.01
  expect moved.marks[1].ornament.lobes == 5
}

test "a window takes its tracery with it, and stops at the edge of the floor" {
  design =
    fitted_in_turn([textbook_window, upright(320.0, 400.0, 740.0), circle(580.0, 60.0, 30.0)])
  [frame, mullion, outside] =
    move_mark(design, 0, xy(-500.0, 0.0)).design.shapes() else panic("a mark was lost")
  expect (frame.bounds().left, mullion.bounds().left) == (0.0, 200.0)
  expect outside == design.marks[2].shape
}

test "a mirror image has its twin's lobes, and a mark on the axis has no other image" {
  var design =
    fitted_in_turn([textbook_window, circle(220.0, 550.0, 50.0), upright(320.0, 400.0, 740.0)])
  design.correct(1, 7)
  image = mirror_mark(design, 1).design.marks[3]
  expect image.shape == circle(420.0, 550.0, 50.0) and image.ornament.lobes == 7
  expect mirror_mark(design, 2) fails Refusal.already_there
}

test "each light gets one head, which comes to touch the ring above it" {
  design =
    fitted_in_turn([textbook_window, upright(320.0, 400.0, 740.0), circle(320.0, 230.0, 125.0)])
  arched = add_heads(design).design
  [_, mullion, roundel, left, right] = arched.shapes() else panic("there aren't two heads")
  expect (left.bounds().left, left.bounds().right, right.bounds().right) == (120.0, 320.0, 520.0)
  expect left.gap(roundel) < 1e-3 and right.gap(roundel) < 1e-3
  expect not roundel.holds(xy(220.0, left.bounds().top), margin: -0.1)
  expect mullion.bounds().top.is_near(left.bounds().bottom, 0.01)
  expect missing_heads(arched).is_empty()
}

expect missing_heads(fitted_in_turn([textbook_window])).is_empty()

fn with_two_scallops() -> Design {
  var design = fitted_in_turn([textbook_window, circle(220.0, 550.0, 50.0)])
  scallops = [xy(200.0, 520.0), xy(250.0, 560.0)]
  expect design.count_in(1, scallops, scallops, is_whole: true)
  design
}

test "the scallops that were counted go with their mark when it's moved, carried or mirrored" {
  for at in [0, 1] {
    moved = move_mark(with_two_scallops(), at, xy(10.0, 20.0)).design.marks[1].ornament
    expect moved.scallops == [xy(210.0, 540.0), xy(260.0, 580.0)]
      and moved.strokes == [moved.scallops]
  }

  image = mirror_mark(with_two_scallops(), 1).design.marks[2].ornament
  expect image.scallops == [xy(440.0, 520.0), xy(390.0, 560.0)]
    and image.strokes == [image.scallops]
}

test "a mark can't be dropped right on top of another" {
  design = fitted_in_turn([circle(200.0, 400.0, 50.0), circle(400.0, 400.0, 50.0)])
  expect move_mark(design, 1, xy(-197.0, 0.0)) fails Refusal.already_there
}

test "a window that's dropped a little off center keeps its upright in the middle" {
  design = fitted_in_turn([textbook_window, upright(320.0, 400.0, 740.0)])
  [frame, mullion] = move_mark(design, 0, xy(15.0, 0.0)).design.shapes() else panic("one was lost")
  expect mullion.bounds().left == frame.bounds().middle().x
}

test "a short upright that's dropped beside another isn't tidied onto it" {
  design =
    fitted_in_turn([textbook_window, upright(320.0, 640.0, 740.0), upright(420.0, 640.0, 740.0)])
  expect move_mark(design, 2, xy(-82.0, 0.0)) fails Refusal.already_there
}
