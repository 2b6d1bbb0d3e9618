import random
import ../geometry/helpers as ruler { ruled_distance }
import ../geometry/samples { circle, mullion, tall_window }
import ./helpers { exactly, steadily, three_circles }

fn top_of(shape: Shape) -> F64 { shape.bounds().top }

test "an upright that ends on a circle is cut down along with its twin" {
  design = steadily(three_circles(240.0, 340.0))
  expect design.marks[1].shape.gap(design.marks[4].shape) < 0.01

  shapes = add_heads(design).design.shapes()
  for head in shapes[6..] {
    expect shapes[1..3].all(upright => top_of(upright).is_near(head.bounds().bottom, 0.01))
  }
}

type End = midair | on_circle | on_transom

// An upright whose top is at y = 440, and what it ends on.
fn ending(end: End, x: F64) -> List<Shape> {
  match end {
    :midair => [mullion(x, 440.0)]
    :on_circle => [mullion(x, 440.0), circle(x, 400.0, 40.0)]
    :on_transom => [
      mullion(x, 440.0),
      :bar(Bar { from: xy(x - 30.0, 440.0), to: xy(x + 30.0, 440.0) }),
    ]
  }
}

test "an upright is cut if it ends in midair, or on a circle while its twin is cut" {
  (left, right) = (End.all[each(0..3)], End.all[each(0..3)])
  (are_twins, offset) = (each(true, false), xy(each(0.0, -70.0), 0.0))

  // The third upright is on the window's axis, and is short so that the heads spring from its top.
  places = [215.0, if are_twins { 425.0 } else { 460.0 }]
  shapes = [tall_window, mullion(320.0, 560.0)] + ending(left, places[0]) + ending(right, places[1])
  design = exactly(shapes.map(shape => shape.moved(offset)))

  arched = uprights(add_heads(design).design.shapes())
  for i, (end, other) in [(left, right), (right, left)] {
    is_cut = end == :midair or (end == :on_circle and other == :midair and are_twins)
    expect arched[i + 1].from.y.is_near(if is_cut { 560.0 } else { 440.0 }, 0.01)
  }
}

test "an upright counts as a twin if it's within 20 cm of the mirror position" {
  aside = each(-21.0, -19.0, 19.0, 21.0)
  shapes = [tall_window, mullion(320.0, 560.0)]
    + ending(:midair, 215.0)
    + ending(:on_circle, 425.0 + aside)
  design = exactly(shapes)
  twin = uprights(add_heads(design).design.shapes())[2]
  expect twin.from.y.is_near(if aside.abs() < 20.0 { 560.0 } else { 440.0 }, 0.01)
}

const drop_window =
  Shape.arch(Arch { left: 110.0, right: 530.0, apex: 170.0, spring: 420.0, foot: 750.0 })

test "the head of a wide light stays under a low window's arch" {
  design = steadily([drop_window, mullion(each(425.0, 499.0), 415.0)])
  shapes = add_heads(design).design.shapes()
  expect shapes is [:arch(_), :bar(_), :arch(_), :arch(_)] and shapes[0] == design.marks[0].shape
  expect top_of(shapes[2]) > top_of(shapes[0])
}

// A low or a tall window, with up to four uprights and two circles anywhere in it.
fn bare_window(seed: Int) -> Design {
  var dice = random.new(u64.wrap(seed))
  var design = steadily([if seed % 2 == 0 { drop_window } else { tall_window }])
  bars = List.filled_by(
    1 + dice.below(4),
    _ => mullion(130.0 + 380.0 * dice.float(), 300.0 + 250.0 * dice.float()),
  )
  rings = List.filled_by(
    dice.below(3),
    _ => circle(
      220.0 + 200.0 * dice.float(),
      200.0 + 200.0 * dice.float(),
      40.0 + 50.0 * dice.float(),
    ),
  )
  for shape in bars + rings {
    design = steadily([shape], on: design) catch _ { continue }
  }

  design
}

test "in any window, a press only adds heads, and they're inside it" {
  set_time_limit(3m)
  design = bare_window(each(0..300))
  if missing_heads(design).is_empty() { return }
  change = add_heads(design)
  shapes = change.design.shapes()
  expect change.kept == design.positions()
  for head in shapes[design.marks.size..] {
    // Its line may be lost in the window's stone.
    expect head.outline().points(10.0).all(point => shapes[0].holds(point, margin: 6.5))
    expect not head.has_sill()
  }
}

test "a head isn't taken off the window's leg to mirror a narrower one" {
  design = steadily([tall_window, mullion(134.0, 424.0), mullion(320.0, 424.0)])
  arched = add_heads(design).design
  expect arched.marks[4].shape.bounds().right.is_near(530.0, 0.01)
  expect missing_heads(arched).is_empty()
}

test "a head isn't stretched past its upright to mirror a wider one" {
  design = steadily([tall_window, mullion(320.0, 530.0), mullion(each(345.0, 351.0), 470.0)])
  shapes = add_heads(design).design.shapes()
  expect shapes[shapes.size - 1].bounds().left == shapes[2].bounds().left
}

test "in any window, each head stands on two lines, and one press is enough" {
  set_time_limit(3m)
  design = bare_window(each(0..300))
  if missing_heads(design).is_empty() { return }
  arched = add_heads(design).design
  expect missing_heads(arched).is_empty()

  (older, heads) = (arched.shapes()[..design.marks.size], arched.shapes()[design.marks.size..])
  for box in heads.map(head => head.bounds()) {
    for x in [box.left, box.right] {
      expect older.any(other => ruled_distance(other, xy(x, box.bottom)) < 1.0)
    }
  }
}

// A small window with an upright that stops in midair above the springing.
fn small_window(x: F64, y: F64) -> List<Shape> {
  [
    Shape.arch(Arch { left: 0.0, right: 240.0, apex: 0.0, spring: 208.0, foot: 350.0 }),
    Shape.bar(Bar { from: xy(120.0, 150.0), to: xy(120.0, 350.0) }),
  ].map(shape => shape.moved(xy(x, y)))
}

test "a window under one that has its heads can still have its own" {
  upper = add_heads(steadily(small_window(40.0, 20.0))).design
  expect missing_heads(steadily(small_window(40.0, 430.0), on: upper)).size == 2
}

test "a window is arched the same wherever another stands, and whichever is arched first" {
  (x, y) = each((40.0, 430.0), (50.0, 430.0), (160.0, 430.0), (360.0, 430.0), (360.0, 20.0))
  (first, second) = each(
    (small_window(40.0, 20.0), small_window(x, y)),
    (small_window(x, y), small_window(40.0, 20.0)),
  )
  var design = steadily(first)
  if each(true, false) { design = add_heads(design).design }
  together = add_heads(steadily(second, on: design)).design.shapes()
  expect together.size == 8
  for window in [first, second] {
    for alone in add_heads(steadily(window)).design.shapes() {
      expect together.any(shape => shape.difference(alone) < 1.0)
    }
  }
}

fn spring_of(shape: Shape) -> F64 {
  :arch(arch) = shape else panic("it isn't an arch")
  arch.spring
}

test "the four heads of a symmetrical window spring from one level" {
  bars = [215.0, 320.0, 425.0].map(x => mullion(x, 150.0))
  design = steadily([tall_window, circle(320.0, 265.0, 95.0)] + bars)
  heads = add_heads(design).design.shapes()[5..]
  expect heads.size == 4 and heads.all(head => spring_of(head) == spring_of(heads[0]))
  expect heads[0].mirrored(320.0).difference(heads[3]) < 0.01
}

// Uprights that run up past the springing to the window's arch leave the heads free to slide.
fn window_with_tall_uprights(seed: Int) -> Design {
  var dice = random.new(u64.wrap(seed))
  count = 2 + dice.below(3)
  bars = List.filled_by(count, i => mullion(110.0 + 420.0 * F64(i + 1) / F64(count + 1), 150.0))
  ring =
    circle(290.0 + 60.0 * dice.float(), 230.0 + 70.0 * dice.float(), 70.0 + 30.0 * dice.float())
  steadily([tall_window, ring] + bars)
}

test "in any window, the heads from one press spring from one level" {
  set_time_limit(3m)
  seed = each(0..150)
  for design in [window_with_tall_uprights(seed), bare_window(seed)] {
    if missing_heads(design).is_empty() { continue }
    heads = add_heads(design).design.shapes()[design.marks.size..]
    expect heads.all(head => spring_of(head) == spring_of(heads[0]))
  }
}

test "heads are still brought level with one that was drawn by hand, if they all can be" {
  drawn = Shape.arch(Arch { left: 110.0, right: 250.0, apex: 349.0, spring: 470.0, foot: 470.0 })
  bars = [250.0, 390.0].map(x => mullion(x, 445.0))
  shapes = [tall_window, drawn] + bars
  design = exactly(shapes)
  expect add_heads(design).design.shapes()[4..].map(spring_of) == [470.0, 470.0]
}
