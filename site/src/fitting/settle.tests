import ../geometry/point { xy }
import ../geometry/samples { circle, upright }
import ../geometry/shape { Arch, Bar }
import ./cause { Load }
import ./closeness { bar_width }

fn head(left: F64, right: F64, apex: F64, spring: F64) -> Shape {
  :arch(Arch { left, right, apex, spring, foot: spring })
}

// An equilateral window, 400 wide, in the middle of the floor.
const window = Shape.arch(Arch {
  left: 120.0,
  right: 520.0,
  apex: 53.589838486,
  spring: 400.0,
  foot: 740.0,
  has_sill: true,
})

fn drawn_in_turn(marks: [Shape]) -> List<Shape> {
  var shapes = List<Shape>()
  for i, mark in marks { shapes = settle(shapes + [mark], :drawn(i)) }
  shapes
}

fn two_lights() -> List<Shape> {
  [
    window,
    upright(331.0, 412.0, 725.0),
    head(130.0, 309.0, 232.0, 409.0),
    head(333.0, 512.0, 219.0, 390.0),
  ]
}

test "a rough two-light window becomes the one in the textbooks" {
  shapes = drawn_in_turn(two_lights() + [circle(326.0, 182.0, 88.0)])
  expect shapes[1].outline().svg() == "M320 400L320 740"
  expect shapes[2].difference(head(120.0, 320.0, 226.795, 400.0)) < 0.1
  expect shapes[3].difference(head(320.0, 520.0, 226.795, 400.0)) < 0.1

  // Its ring's radius is a quarter of the span, and its center is 300 from each springing point.
  expect shapes[4].difference(circle(320.0, 400.0 - 50000.0.sqrt(), 100.0)) < 0.1
}

test "a ring that's close to another is made to touch it, and one that isn't is left alone" {
  near = drawn_in_turn([circle(100.0, 200.0, 60.0), circle(100.0, 351.0, 60.0)])
  expect near[0].gap(near[1]) < 1e-3

  apart = [circle(100.0, 200.0, 60.0), circle(100.0, 353.0, 60.0)]
  expect drawn_in_turn(apart) == apart
}

test "rings that overlap a little are eased apart until they just touch" {
  [:ring(a), :ring(b)] = drawn_in_turn([circle(100.0, 200.0, 60.0), circle(100.0, 300.0, 60.0)])
    else panic("they aren't rings")
  expect a.center.distance(b.center).is_near(a.radius + b.radius, 1e-3)
}

test "a ring isn't grown to touch one side if that would bring it against another that was far" {
  // The ring is 30 from the left upright, the top and the bottom, and 34 from the right upright.
  rails = [80.0, 240.0].map(y => Shape.bar(Bar { from: xy(0.0, y), to: xy(230.0, y) }))
  drawn =
    [upright(40.0, 0.0, 400.0), upright(204.0, 0.0, 400.0)] + rails + [circle(120.0, 160.0, 50.0)]
  shapes = settle(drawn, :drawn(4))
  expect shapes[4].gap(shapes[0]) < 1e-3
  expect shapes[4].gap(shapes[1]) > bar_width
}

test "a ring that's grown to reach an upright stops where it touches its neighbor" {
  drawn = [circle(200.0, 200.0, 50.0), circle(200.0, 305.0, 50.0), upright(270.0, 280.0, 500.0)]
  [:ring(above), :ring(grown), _] = settle(drawn, :drawn(2)) else panic("they aren't rings")
  expect (grown.center.x + grown.radius).is_near(270.0, 1e-3)
  expect above.center.distance(grown.center).is_near(above.radius + grown.radius, 1e-3)
}

test "three rough rings in a window's head all come to touch, and stay symmetrical" {
  shapes = drawn_in_turn([
    window,
    circle(316.0, 175.0, 78.0),
    circle(226.0, 322.0, 82.0),
    circle(408.0, 330.0, 88.0),
  ])
  for i in 0..4 {
    for j in 0..i { expect shapes[i].gap(shapes[j]) < 1e-3 }
  }

  expect shapes[2].mirrored(320.0).difference(shapes[3]) < 1e-3
  expect shapes[1].bounds().middle().x.is_near(320.0, 1e-3)
}

test "uprights are spaced evenly if they nearly were" {
  shapes = drawn_in_turn([window, upright(260.0, 470.0, 730.0), upright(378.0, 481.0, 752.0)])
  expect shapes[1..].map(shape => shape.outline().svg())
    == ["M253.33 470L253.33 740", "M386.67 470L386.67 740"]
}

type Step = Int where 0 <= it <= 20
type Sample = ring(Step, Step, Step) | upright(Step, Step) | head(Step, Step, Step)

fn Sample.shape(self) -> Shape {
  match self {
    :ring(x, y, size) => circle(130.0 + 19.0 * F64(x), 90.0 + 21.0 * F64(y), 20.0 + 4.0 * F64(size))
    :upright(x, top) => upright(130.0 + 19.0 * F64(x), 90.0 + 21.0 * F64(top), 730.0)
    :head(x, y, size) => {
      (left, spring, span) = (110.0 + 15.0 * F64(x), 300.0 + 9.0 * F64(y), 60.0 + 7.0 * F64(size))
      head(left, left + span, spring - 0.8 * span, spring)
    }
  }
}

test "whatever is added, rings that touched still do" (samples: [Sample; 5]) {
  before = drawn_in_turn([window] + samples[1..].map(sample => sample.shape()))
  after = settle(before + [samples[0].shape()], :drawn(before.size))
  for tie in contacts(before).filter(tie => tie is :tangent(_, _, _) and tie.miss(before) < 1e-3) {
    expect tie.miss(after) < exact
  }
}

test "an upright that's drawn through a ring's edge doesn't pull the ring off what it touched" {
  before = drawn_in_turn([window, circle(130.0, 111.0, 56.0)])
  after = settle(before + [upright(168.0, 90.0, 730.0)], :drawn(2))
  expect before[0].gap(before[1]) < exact and after[0].gap(after[1]) < exact
}

test "two rough ribs grow smoothly out of their upright, as mirror images, and land on the arch" {
  shapes = drawn_in_turn([
    window,
    upright(320.0, 400.0, 740.0),
    :bar(Bar { from: xy(328.0, 409.0), to: xy(411.0, 150.0), bow: 34.0 }),
    :bar(Bar { from: xy(315.0, 392.0), to: xy(232.0, 141.0), bow: -19.0 }),
  ])
  rib = shapes[2].outline().curves[0]
  expect rib.heading(0.0).distance(xy(0.0, -1.0)) < 1e-3
  expect shapes[1].outline().distance(rib.at(0.0)) < 1e-3
  expect window.outline().distance(rib.at(1.0)) < 1e-3
  expect shapes[2].mirrored(320.0).difference(shapes[3]) < 1e-3
}

test "a bar that's close to two uprights, and can end on only one, ends on the nearer" {
  (end, nearer) = each((208.0, 200.0), (227.0, 235.0))
  uprights = [200.0, 235.0].map(x => upright(x, 100.0, 500.0))
  bar = Shape.bar(Bar { from: xy(60.0, 300.0), to: xy(end, 300.0) })
  expect settle(uprights + [bar], :drawn(2))[2].bounds().right.is_near(nearer, 0.01)
}

test "a ring that's given a width is shifted to touch a window, with what it carries, and neither is resized" {
  drawn = [window, circle(200.0, 600.0, 60.0), circle(170.0, 580.0, 15.0)]
  shapes = settle(drawn, :given_a_width(Load { at: 1, marks: [1, 2] }))
  expect shapes[0] == window
  for i in 1..3 {
    expect shapes[i].difference(drawn[i].moved(xy(-20.0, 0.0))) < 1e-3
  }
}

test "a ring that's given a width doesn't grow to fill a window, or to match its twin" {
  (others, drawn) = each(
    ([window].list(), circle(320.0, 500.0, 180.0)),
    ([circle(120.0, 400.0, 60.0)].list(), circle(520.0, 400.0, 50.0)),
  )
  load = Load { at: 1, marks: [1] }
  expect settle(others + [drawn], :dropped(load))[1].bounds().width()
    > drawn.bounds().width() + 19.0
  expect settle(others + [drawn], :given_a_width(load))[1]
    .bounds()
    .width()
    .is_near(drawn.bounds().width(), 1e-9)
}
