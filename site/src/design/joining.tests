// Which strokes are joined into one mark, and what becomes of the marks that they start from.
import math { tau }
import random { Rng }
import ../geometry/helpers as ruler { ruled_distance }
import ../geometry/outline { Outline }
import ../geometry/point { Point, polar, xy }
import ../geometry/samples { circle, mullion, tall_window, transom }
import ../geometry/shape { Arch, Bar, Shape }
import ../sketch/fit { fit_straight }
import ../sketch/hand { trace_by_hand }
import ../sketch/stroke
import ./change { Change }
import ./design { Design }
import ./helpers { steadily }
import ./pen { draw }

fn line(from: Point, to: Point, bow: F64 = 0.0) -> Shape { :bar(Bar { from, to, bow }) }

fn traced(lines: [Outline], on: Design = Design()) -> Design {
  var design = on
  for one in lines { design = draw(design, one.points(6.0)).design }
  design
}

fn is_near(shape: Shape, meant: Shape) -> Bool { shape.difference(meant) < 2.0 }

test "a head that's drawn in halves on a transom leaves the transom" {
  head = Arch { left: 110.0, right: 320.0, apex: 378.0, spring: 560.0, foot: 560.0 }
  half = traced(head.sides()[..1], on: steadily([tall_window, transom(560.0)]))
  expect half.shapes() is [:arch(_), bar, :bar(_)] and is_near(bar, transom(560.0))
  expect traced(head.sides()[1..], on: half).shapes() is [:arch(_), bar, arch]
    and is_near(bar, transom(560.0))
    and is_near(arch, :arch(head))
}

test "a transom and a slanted bar don't make an arch" {
  design = steadily([tall_window, transom(420.0), line(xy(110.0, 420.0), xy(320.0, 200.0))])
  expect design.shapes() is [:arch(_), bar, :bar(_)] and is_near(bar, transom(420.0))
}

test "an upright and a rib don't make a circle" {
  rib = line(xy(320.0, 420.0), xy(110.0, 690.0), bow: -66.4)
  expect rib.outline().distance(xy(162.0, 515.0)) < 1.0
  before = steadily([tall_window, mullion(320.0, 420.0)])
  expect steadily([rib], on: before).shapes() is [:arch(_), bar, :bar(_)]
    and is_near(bar, before.marks[1].shape)
}

test "a window that's drawn in halves on a sill has no stray rib" {
  expect traced(tall_window.sides(), on: steadily([transom(750.0)])).shapes() is [sill, :arch(arch)]
    and is_near(sill, transom(750.0))
    and arch.left.is_near(110.0, 2.0)
    and arch.right.is_near(530.0, 2.0)
}

test "an upright that stands well above a head isn't taken for its leg" {
  head = Shape.arch(Arch { left: 290.0, right: 350.0, apex: 448.0, spring: 500.0, foot: 500.0 })
  upright = mullion(285.0, 440.0)
  shapes = steadily(each([head, upright], [upright, head])).shapes()
  expect shapes.size == 2 and shapes.any(shape => shape is :bar(bar) and bar.from.y < 442.0)
}

test "a window or a circle that's drawn in several strokes is one mark" {
  [left_leg, left_arc, right_arc, right_leg] =
    tall_window.outline().curves.map(curve => Outline { curves: [curve] }) else panic("no legs")
  head = Outline { curves: left_arc.curves + right_arc.curves }
  ways: List<List<Outline>> = [
    tall_window.sides(),
    [head, left_leg, right_leg],
    [left_leg, right_leg, left_arc, right_arc],
  ]
  for way in ways {
    // The second leg is already there once the first has been joined.
    var design = Design()
    for one in way {
      design = traced([one], on: design) catch _ { continue }
    }

    // A head with no legs is read a little narrower than it was drawn.
    expect design.shapes() is [window]
      and tall_window.outline().points(20.0).all(point => window.outline().distance(point) < 16.0)
  }

  round = circle(320.0, 400.0, 100.0)
  quarter = round.outline().length() / 4.0
  halves = [1.0, 3.0].map(start => round.outline().part(start * quarter, (start + 2.0) * quarter))
  expect traced(halves).shapes() is [ring] and is_near(ring, round)
}

// A level, an upright, a slanted or a curved line, or a whole head, which starts near a point.
fn line_from(near: Point, edit dice: Rng) -> Outline {
  from = near + polar(tau * dice.float(), 30.0 * dice.float() * dice.float())
  size = 40.0 + 380.0 * dice.float() * dice.float()
  shape: Shape = match dice.below(6) {
    0 | 1 => line(from, from + polar(tau * F64(dice.below(4)) / 4.0, size))
    2 => line(from, from + polar(tau * dice.float(), size))
    3 | 4 => {
      bow = size * (0.1 + 0.8 * dice.float() * dice.float()) * [-1.0, 1.0][dice.below(2)]
      line(from, from + polar(tau * dice.float(), size), bow: bow)
    }
    else => {
      (left, spring) = (from.x - size * F64(dice.below(2)), from.y + 60.0 * dice.float())
      :arch(Arch { left, right: left + size, apex: spring - 0.87 * size, spring, foot: spring })
    }
  }

  shape.outline()
}

fn furthest(points: [Point], shape: Shape) -> F64 {
  points.map(point => ruled_distance(shape, point)).max() else panic("there's no line")
}

// Measures by the ruler, with the README's limits. Chalk is rounded to a millimeter.
fn expect_no_line_lost(before: Design, rough: [Point], change: Change) {
  made = change.as_drawn[change.at]
  for was, mark in before.marks {
    if change.kept.has(was) or mark.shape is not :bar(_) { continue }
    is_leg = mark.shape is :bar(bar)
      and bar.is_upright()
      and made is :arch(arch)
      and furthest([bar.from, bar.to], made) <= min(32.0, arch.span() / 5.0) + 1e-6
    if is_leg { continue }

    for drawn in [mark.stroke, rough.list()] {
      parts = if fit_straight(drawn) is none { 6.0 } else { 8.0 }
      expect furthest(drawn, made) <= (stroke.length(drawn) / parts).clamp(13.0, 48.0) + 0.5
    }
  }
}

test "whatever is drawn from the end of a line, a mark that takes its place runs along it" {
  set_time_limit(3m)
  var dice = random.new(u64.wrap(each(0..20)))
  for _ in 0..40 {
    var design = steadily(if dice.below(2) == 0 { [tall_window].list() } else { [] })
    var pen = xy(200.0 + 240.0 * dice.float(), 350.0 + 300.0 * dice.float())
    for _ in 0..4 {
      rough = trace_by_hand(line_from(pen, edit dice), 3.0 * dice.float(), dice.below(100))
      pen = rough[(rough.size - 1) * dice.below(2)]
      change = draw(design, rough) catch _ { continue }
      expect_no_line_lost(design, rough, change)
      design = change.design
    }
  }
}

test "a transom and half of a head that spans it don't make an arch, whatever their size" {
  (span, rise) = (each(40.0, 60.0, 100.0, 210.0, 400.0), each(0.6, 0.87, 1.5))
  head = Arch {
    left: 120.0,
    right: 120.0 + span,
    apex: 700.0 - rise * span,
    spring: 700.0,
    foot: 700.0,
  }

  sill = line(xy(head.left, 700.0), xy(head.right, 700.0)).outline()
  half = head.sides()[each(0, 1)]

  // The smallest half is close to the transom at both ends, so it's fitted onto that and refused.
  design = traced(each([sill, half], [half, sill])) catch :already_there {
    expect rise * span < 32.0
    return
  }

  expect design.shapes() is [:bar(_), :bar(_)]
}

test "a chord doesn't close a circle, however much of that is drawn" {
  (radius, share) = (each(80.0, 200.0), each(0.55, 0.6, 0.65, 0.7))
  round = circle(320.0, 400.0, radius).outline()
  arc = round.part((1.0 - share) * round.length() / 2.0, (1.0 + share) * round.length() / 2.0)
  chord = traced([line(arc.at(0.0), arc.at(arc.length())).outline()])
  expect (traced([arc], on: chord) catch :unreadable { chord }).shapes()[0] is :bar(_)
}

test "a head that's drawn roughly in halves is one arch, even if it's round" {
  (span, rise, seed) = (each(100.0, 210.0, 420.0), each(0.5, 0.87, 1.2), each(0..12))
  head = Arch {
    left: 110.0,
    right: 110.0 + span,
    apex: 700.0 - rise * span,
    spring: 700.0,
    foot: 700.0,
  }

  var design = Design()
  for i, half in head.sides() {
    design = draw(design, trace_by_hand(half, min(7.0, 0.03 * span), 2 * seed + i)).design
  }

  expect design.shapes() is [:arch(_)]
}

test "a transom isn't lost as the sill of a head that goes on down its legs" {
  head = Arch { left: 220.0, right: 420.0, apex: 227.0, spring: 400.0, foot: 440.0 }
  (bar, over) = (line(xy(220.0, 440.0), xy(420.0, 440.0)), Shape.arch(head).outline())
  before =
    steadily(each([bar].list(), [mullion(420.0, 440.0), bar].list(), [tall_window, bar].list()))
  after = traced([over.part(0.0, 0.7 * over.length())], on: before) catch :unreadable { before }
  expect after.shapes().any(shape => furthest(bar.outline().points(20.0), shape) < 13.0)
}

test "a transom that's drawn last isn't lost as such a sill either" {
  rib = line(xy(283.0, 464.0), xy(113.0, 415.0), bow: -67.0)
  bar = line(xy(284.0, 459.0), xy(78.0, 460.0))
  shapes = steadily([rib, line(xy(283.0, 464.0), xy(283.0, 526.0)), bar]).shapes()
  expect shapes is [:bar(_), :bar(_), last] and furthest(bar.outline().points(20.0), last) < 13.0
}

test "a quick stroke is followed all along, and not only where the pen was seen" {
  round = circle(320.0, 400.0, 200.0).outline()
  arc = round.part(0.18 * round.length(), 0.82 * round.length())
  chord = [arc.at(0.0), arc.at(arc.length())]
  expect draw(traced([arc]), chord).design.shapes() is [:bar(_), :bar(_)]
}
