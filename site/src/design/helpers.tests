// Marks to draw, and ways to draw them.
import json
import math { tau }
import random { Rng }
import ../geometry/foil { LobeCount, foil }
import ../geometry/helpers as ruler { bearing, overlap, span }
import ../geometry/outline { Outline }
import ../geometry/point { Point, xy }
import ../geometry/samples { circle, mullion, tall_window }
import ../geometry/shape { Arch, Bar, Ring, Shape }
import ../sketch/hand { trace_by_hand }
import ./arching { arch_the_lights }
import ./copies { Count }
import ./design { Design, Mark }
import ./edits { mirror_mark, move_mark }
import ./lights { add_heads }
import ./pen { add_mark, draw }
import ./repeat { repeat_mark }

// The parts of a rose.
pub const rose_center = xy(320.0, 400.0)
pub const rim = circle(320.0, 400.0, 280.0)
pub const hub = circle(320.0, 400.0, 70.0)
pub const spoke = Shape.bar(Bar { from: xy(320.0, 330.0), to: xy(320.0, 120.0) })

// Repeats the last mark, unless another is named.
pub fn repeated(design: Design, count: Count, at: Int? = none) -> Design {
  repeat_mark(design, at else (design.marks.size - 1), count).design
}

pub fn lone_circle(radius: Int) -> Design { steadily([circle(320.0, 400.0, F64(radius))]) }

pub fn five_circles() -> Design { repeated(steadily([rim, circle(320.0, 200.0, 40.0)]), 5) }

pub fn wheel(count: Count) -> Design { repeated(steadily([rim, hub, spoke]), count) }

// Twelve spokes, with a circle in the outer end of each gap.
pub fn ringed_wheel() -> Design {
  repeated(steadily([circle(376.0, 189.0, 48.0)], on: wheel(12)), 12)
}

pub fn with_petals_of(lobes: LobeCount, bare: Design) -> Design {
  var design = arch_the_lights(bare).design
  design.correct(design.marks.size - 1, lobes)
  design
}

pub fn mark_near(design: Design, x: F64, y: F64) -> Int {
  design.mark_at(xy(x, y)) else panic("there's no mark there")
}

pub fn rings(shapes: [Shape]) -> List<Ring> {
  shapes.filter_map(shape => if shape is :ring(ring) { ring } else { none })
}

// Points that fix a mark's place and size, and a ring's radius.
fn landmarks(shape: Shape) -> (List<Point>, F64) {
  match shape {
    :ring(ring) => ([ring.center], ring.radius)
    :bar(bar) => ([bar.from, bar.to], 0.0)
    :petal(petal) => ([petal.from, petal.to], 0.0)
    :arch(_) => panic("an arch is in a set")
  }
}

// Measures the marks of a set by their distances and bearings, and not as the program does.
pub fn expect_set(design: Design, fellows: [Int], center: Point) {
  first = design.marks[fellows[0]]
  (points, radius) = landmarks(first.shape)
  for place, at in fellows {
    (mine, my_radius) = landmarks(design.marks[at].shape)
    expect my_radius.is_near(radius, 1e-6)
      and design.marks[at].ornament.lobes == first.ornament.lobes
    for i, point in mine {
      distance = span(center, point)
      turn =
        bearing(center, point) - bearing(center, points[i]) - tau * F64(place) / F64(fellows.size)
      expect distance.is_near(span(center, points[i]), 1e-6)
        and distance * (turn / 2.0).sin().abs() < 1e-6
    }
  }
}

pub fn expect_sets(design: Design) {
  for set in design.sets {
    center = design.marks[set.circle].shape.middle()
    expect_set(design, set.members, center)
    if not set.petals.is_empty() { expect_set(design, set.petals, center) }
  }
}

// A window, two uprights, a top circle and two lower circles, the first of which is at (x, y).
pub fn three_circles(x: F64, y: F64) -> List<Shape> {
  [
    tall_window,
    mullion(250.0, 425.0),
    mullion(390.0, 455.0),
    circle(320.0, 200.0, 85.0),
    circle(x, y, 65.0),
    circle(640.0 - x, y, 65.0),
  ]
}

pub fn three_heads() -> List<Shape> {
  [110.0, 390.0, 250.0].map(left => Shape.arch(Arch {
    left,
    right: left + 140.0,
    apex: 412.0,
    spring: 533.0,
    foot: 533.0,
  }))
}

// Draws each shape in one steady stroke.
pub fn steadily(shapes: [Shape], on: Design = Design()) -> Design {
  var design = on
  for shape in shapes { design = draw(design, shape.outline().points(6.0)).design }
  design
}

pub fn marks_of(shapes: [Shape]) -> List<Mark> { shapes.map(shape => Mark { shape }) }

// Adds the shapes in turn, with no stroke to read. Each is fitted as a stroke's would be.
pub fn fitted_in_turn(shapes: [Shape]) -> Design {
  var design = Design()
  for mark in marks_of(shapes) { design = add_mark(design, mark).design }
  design
}

// The shapes just as they are, with no stroke to read and no fitting.
pub fn exactly(shapes: [Shape]) -> Design {
  Design().redrawn(marks_of(shapes)) else panic("they're all new")
}

// The marks as an early version saved them, with no record of which were close.
pub fn saved_earlier(marks: [Mark]) -> Design {
  json.decode<Design>("\{\"marks\":{json.encode(marks.list())}}")
}

pub fn deepest_overlap(shapes: [Shape]) -> F64 {
  var deepest = 0.0
  for i, shape in shapes {
    for other in shapes[..i] { deepest = max(deepest, overlap(shape, other)) }
  }

  deepest
}

// Whatever comes of a doodler who tries everything, all over the floor. Some draw on a grid and
// with a steady hand, so that their lines meet and run together exactly.
pub fn doodle(seed: Int, turns: Int = 16) -> Design {
  var dice = random.new(u64.wrap(seed))
  var design = steadily([if seed % 4 == 0 { circle(320.0, 400.0, 250.0) } else { tall_window }])
  for _ in 0..turns {
    (at, by) = (dice.below(design.marks.size), xy(dice.float(), dice.float()) * 200.0 - 100.0)
    deed = dice.below(12)
    lines = doodled_lines(design.marks[at].shape, [1.0, 20.0][seed / 2 % 2], edit dice)
    design = match deed {
      0 | 1 => move_mark(design, at, by).design
      2 => mirror_mark(design, at).design
      3 => add_heads(design).design
      else => sketched_on(design, lines, wobble: 2.0 * F64(seed % 2))
    } catch _ {
      continue
    }
  }

  design
}

fn sketched_on(take design: Design, lines: [Outline], wobble: F64) -> Design {
  var drawn = design
  for i, line in lines { drawn = draw(drawn, trace_by_hand(line, wobble, i)).design }
  drawn
}

// The strokes for one mark, which may have to do with the mark `near`.
fn doodled_lines(near: Shape, grid: F64, edit dice: Rng) -> List<Outline> {
  [x, y, size, leg] = [(40.0, 560.0), (140.0, 600.0), (40.0, 200.0), (0.0, 200.0)].map(
    ((least, range)) => ((least + range * dice.float()) / grid).round() * grid
  ) else never
  head = Arch {
    left: x,
    right: x + size,
    apex: y - size * (0.6 + 0.5 * dice.float()),
    spring: y,
    foot: y,
  }

  corner = xy(near.bounds().left, near.bounds().bottom)
  match dice.below(10) {
    0 | 1 => [circle(x, y, size / 2.0).outline()]
    2 => [Shape.arch(Arch { ..head, foot: y + leg }).outline()]
    3 => head.sides()
    4 => [
      Outline {
        curves: head.head().curves + Shape.arch(head).moved(xy(size, 0.0)).outline().curves,
      },
    ]
    5 => [mullion(x, y - 40.0).outline()]
    6 => [Shape.bar(Bar { from: corner, to: corner + xy(0.0, size) }).outline()]
    7 => [
      Shape.bar(Bar { from: xy(x, y), to: xy(x + leg - 100.0, y - size), bow: 0.1 * size })
        .outline(),
    ]
    else => if near is :bar(_) { [] } else { [foil(near, 2 + dice.below(8))] }
  }
}
