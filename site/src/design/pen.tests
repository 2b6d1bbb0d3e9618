import json
import ../geometry/foil { foil }
import ../geometry/outline { Outline }
import ../geometry/samples { circle }
import ../geometry/shape { Arch, Bar, Shape }
import ../sketch/hand { trace_by_hand }
import ./helpers { exactly }

const frame = Arch { left: 120.0, right: 520.0, apex: 60.0, spring: 400.0, foot: 740.0 }
const roundel = circle(320.0, 250.0, 80.0)

fn sketched(outlines: [Outline]) -> Design {
  var design = Design()
  for seed, outline in outlines {
    design = draw(design, trace_by_hand(outline, 4.0, seed)).design
  }

  design
}

fn only_window(design: Design) -> Arch {
  [:arch(arch)] = design.shapes() else panic("there isn't just one arch")
  arch
}

test "a window is the same whether it's drawn in one stroke or in several, in any order" {
  [left_leg, left_arc, right_arc, right_leg] = Shape.arch(frame)
      .outline().curves
      .map(curve => Outline { curves: [curve] })
    else panic("no legs")
  ways: List<List<Outline>> = [
    [Shape.arch(frame).outline()],
    frame.sides(),
    [left_leg, right_leg, frame.head()],
    [frame.head(), right_leg],
    [left_leg, right_leg, left_arc, right_arc],
    [left_leg, left_arc, right_arc],
  ]
  arch = only_window(sketched(ways[each(0..6)]))

  // A leg runs smoothly into its arc, so the line is compared, and not the level where they meet.
  meant = Shape.arch(Arch { ..frame, has_sill: true }).outline()
  expect arch.has_sill and arch.tip().distance(frame.tip()) < 16.0
  expect Shape.arch(arch).outline().points(20.0).all(point => meant.distance(point) < 16.0)
}

test "a circle can be drawn in two halves" {
  round = roundel.outline()
  quarter = round.length() / 4.0
  design = sketched([round.part(quarter, 3.0 * quarter), round.part(3.0 * quarter, 5.0 * quarter)])
  expect design.marks.size == 1 and design.marks[0].shape.difference(roundel) < 8.0
}

test "a line that's drawn over again isn't added twice" {
  design = sketched([Shape.arch(frame).outline(), roundel.outline()])
  expect draw(design, trace_by_hand(roundel.outline(), 4.0, 9)) fails Refusal.already_there
  expect draw(design, [xy(130.0, 745.0), xy(515.0, 738.0)]) fails Refusal.already_there
}

test "closing the gap in a circle doesn't give it a lobe" {
  round = roundel.outline()
  design = sketched([round.part(0.0, 0.8 * round.length())])
  rest = round.part(0.8 * round.length(), round.length())
  expect draw(design, rest.points(5.0)) fails Refusal.already_there
}

test "a circle in a circle that's too small to carve isn't a lobe" {
  dot = circle(320.0, 230.0, 11.0)
  expect draw(sketched([roundel.outline()]), dot.outline().points(3.0)) fails Refusal.unreadable
}

test "a window that's drawn over again a little smaller isn't laid twice" {
  design = sketched([Shape.arch(frame).outline()])
  again = Shape.arch(frame.grown(-21.0)).outline().points(10.0)
  expect draw(design, again) fails Refusal.already_there
}

test "of several marks, only the one that tidying lays on another is left out" {
  design = sketched([Shape.arch(frame).outline()])
  marks = [Mark { shape: :arch(frame.grown(-25.0)) }, Mark { shape: roundel }]
  expect add_marks(design, marks).design.shapes() is [:arch(_), :ring(_)]
}

test "two uprights that lean together stay two uprights" {
  first = draw(Design(), [xy(280.0, 500.0), xy(305.0, 300.0)]).design
  expect draw(first, [xy(335.0, 302.0), xy(360.0, 500.0)]).design.shapes() is [:bar(_), :bar(_)]
}

test "a window loses its own sill when another is drawn round it" {
  light = Arch { left: 220.0, right: 420.0, apex: 300.0, spring: 480.0, foot: 650.0 }
  design = sketched([Shape.arch(light).outline(), Shape.arch(frame).outline()])
  expect design.shapes().map(shape => shape.outline().is_closed) == [false, true]
}

test "an arch that stands alone has a sill, though it mirrors a light that has none" {
  window = Arch { left: 20.0, right: 300.0, apex: 100.0, spring: 340.0, foot: 740.0 }
  light = Shape.arch(Arch { left: 60.0, right: 150.0, apex: 420.0, spring: 500.0, foot: 650.0 })
  design = sketched([Shape.arch(window).outline(), light.outline()])
  alone = draw(design, design.marks[1].shape.mirrored(320.0).outline().points(5.0)).design
  expect alone.shapes().map(shape => shape.outline().is_closed) == [true, false, true]
}

test "scallops that are drawn one at a time give the ring a lobe each" {
  lobes = foil(circle(320.0, 250.0, 70.0), 5).curves
  drawn = each(1..=5)
  design = sketched([roundel.outline()] + lobes[..drawn].map(lobe => Outline { curves: [lobe] }))
  expect design.marks.size == 1 and design.marks[0].foil().curves.size == drawn
}

test "a scallop too many is refused" {
  var design = sketched([roundel.outline()])
  design.correct(0, 24)
  lobe = foil(roundel, 6).curves[0]
  expect draw(
    design,
    trace_by_hand(Outline { curves: [lobe] }, 1.0, 1),
  ) fails Refusal.too_many_lobes
}

test "the floor holds sixty marks" {
  rings = List.filled_by(61, i => circle(40.0 + 75.0 * F64(i % 8), 40.0 + 75.0 * F64(i / 8), 15.0))
  full = add_mark(exactly(rings[..59]), Mark { shape: rings[59] }).design
  expect full.marks.size == 60
  expect add_mark(full, Mark { shape: rings[60] }) fails Refusal.too_many_marks
}

type Scribble = List<(u8, u8)> where it.size <= 12
type Scribbles = List<Scribble> where it.size <= 5

test "any strokes at all leave a design that can be saved and read back" (strokes: Scribbles) {
  set_time_limit(2m)
  var design = sketched([Shape.arch(frame).outline(), roundel.outline()])
  for steps in strokes {
    rough = steps.map(((x, y)) => xy(F64(x) * 2.5, F64(y) * 3.0))
    design = draw(design, rough).design catch _ { continue }
  }

  expect json.decode<Design>(json.encode(design)) == design
}

test "a head and its leg that are added at one moment stay two marks" {
  leg = Bar { from: xy(120.0, 400.0), to: xy(120.0, 740.0) }
  marks = [Mark { shape: :arch(Arch { ..frame, foot: 400.0 }) }, Mark { shape: :bar(leg) }]
  expect add_marks(Design(), marks).design.shapes() is [:arch(_), :bar(_)]
}

test "a head that's drawn on two legs goes down as far as the longer" {
  (left, right) = each((740.0, 660.0), (660.0, 740.0))
  legs = [(120.0, left), (520.0, right)].map(((x, foot)) => Outline {
    curves: [:straight(xy(x, 400.0), xy(x, foot))],
  })

  expect only_window(sketched(legs + [frame.head()])).foot.is_near(740.0, 5.0)
}

test "a head that's given a leg keeps its lobes, and so do the marks that come after it" {
  aside = circle(570.0, 60.0, 40.0)
  var design = sketched([frame.head(), aside.outline()])
  design.correct(0, 5)
  design.correct(1, 3)
  change = draw(design, [xy(120.0, 400.0), xy(120.0, 740.0)])
  expect change.kept == [1] and change.design.shapes() is [:ring(_), :arch(_)]
  expect change.design.marks.map(mark => mark.ornament.lobes) == [3, 5]
}
