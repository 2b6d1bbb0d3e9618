// Page tests of arches: their names, the strokes that they're drawn in, and their lobes.
import test_tabs { BrowserTab }
import ./geometry/gap { other_side }
import ./geometry/outline { Outline }
import ./geometry/point { Point, xy }
import ./geometry/samples { circle, mullion, tall_window, transom }
import ./geometry/shape { Arch, Bar, Shape }
import ./helpers {
  Hand, circles, draw, joint_middles, lines, mark_count, names, open_empty_floor, open_with,
  path_commands, path_points, press, sketch,
}

with test_tabs

fn trace_each(tab: BrowserTab, strokes: [Outline]) {
  for line in strokes { sketch(tab, line.points(Hand.steady.step)) }
}

fn expect_through(found: [Point], meant: [Point]) {
  expect found.size == meant.size
  for i, point in meant { expect found[i].distance(point) < 2.0 }
}

test "an arch is named by how steep it is, and by whether it has lobes" {
  set_time_limit(3m)
  tab = open_empty_floor()
  for (apex, name) in [(390.0, "Drop arch"), (347.0, "Equilateral arch"), (250.0, "Lancet arch")] {
    if mark_count(tab) > 0 { press(tab, "New window") }
    arch = Arch { left: 220.0, right: 420.0, apex, spring: 520.0, foot: 700.0 }
    draw(tab, [:arch(arch)], hand: :steady)
    expect names(tab) == [name]
  }

  tab.click("More lobes")
  expect names(tab) == ["Cusped lancet arch"]
}

test "one stroke like the letter m makes two heads, and is one step to undo" {
  set_time_limit(3m)
  tab = open_with([tall_window], hand: :steady)
  left = Shape.arch(Arch { left: 110.0, right: 320.0, apex: 378.0, spring: 560.0, foot: 560.0 })
  both = Outline { curves: left.outline().curves + left.moved(xy(210.0, 0.0)).outline().curves }
  trace_each(tab, [both])
  expect names(tab) == List.filled(3, "Equilateral arch")
  expect_through(lines(tab, 1)[0], [xy(110.0, 560.0), xy(215.0, 378.0), xy(320.0, 560.0)])
  expect_through(lines(tab, 1)[1], [xy(320.0, 560.0), xy(425.0, 378.0), xy(530.0, 560.0)])
  press(tab, "Undo")
  expect mark_count(tab) == 1
}

test "a head that's drawn in halves stands on its transom" {
  set_time_limit(3m)
  tab = open_with([tall_window, transom(560.0)], hand: :steady)
  for half in (Arch {
    left: 110.0,
    right: 320.0,
    apex: 378.0,
    spring: 560.0,
    foot: 560.0,
  }).sides() {
    trace_each(tab, [half])
    expect mark_count(tab) == 3
    expect_through(lines(tab, 1)[0], [xy(110.0, 560.0), xy(530.0, 560.0)])
  }

  expect_through(lines(tab, 2)[0], [xy(110.0, 560.0), xy(215.0, 378.0), xy(320.0, 560.0)])
}

test "a transom and a slanted bar, or an upright and a rib, stay two marks" {
  set_time_limit(3m)
  slant = Shape.bar(Bar { from: xy(110.0, 420.0), to: xy(320.0, 200.0) })
  tab = open_with([tall_window, transom(420.0), slant], hand: :steady)
  expect names(tab) == ["Equilateral arch", "Transom", "Bar"]

  press(tab, "New window")
  rib = Shape.bar(Bar { from: xy(320.0, 420.0), to: xy(110.0, 690.0), bow: -66.4 })
  trace_each(tab, [tall_window, mullion(320.0, 420.0), rib].map(shape => shape.outline()))
  expect names(tab) == ["Equilateral arch", "Mullion", "Rib"]
}

test "a window in halves has no stray rib, and strokes that were joined still are" {
  set_time_limit(3m)
  tab = open_with([transom(750.0)], hand: :steady)
  trace_each(tab, tall_window.sides())
  expect names(tab) == ["Transom", "Equilateral arch"]
  expect_through([lines(tab, 1)[0][0], lines(tab, 1)[0][4]], [xy(110.0, 750.0), xy(530.0, 750.0)])

  [left_leg, left_arc, right_arc, right_leg] =
    tall_window.outline().curves.map(curve => Outline { curves: [curve] }) else panic("no legs")
  head = Outline { curves: left_arc.curves + right_arc.curves }
  ways: List<List<Outline>> = [
    tall_window.sides(),
    [head, left_leg, right_leg],
    [left_leg, right_leg, left_arc, right_arc],
  ]
  for way in ways {
    press(tab, "New window")
    trace_each(tab, way)
    expect names(tab) is [name]
      and name.ends_with(" arch")
      and lines(tab, 0)[0][0].y.is_near(750.0, 2.0)
  }

  press(tab, "New window")
  round = circle(320.0, 400.0, 100.0).outline()
  trace_each(
    tab,
    [0.25, 0.75].map(from => round.part(from * round.length(), (from + 0.5) * round.length())),
  )
  expect names(tab) == ["Roundel"] and circles(tab, 0)[0].radius.is_near(100.0, 2.0)
}

data DrawnArc { center: Point, radius: F64, end: Point }

// The arcs of the ornament on the floor, which all run clockwise and are under half a turn.
fn lobe_arcs(tab: BrowserTab) -> List<DrawnArc> {
  (points, commands) = (path_points(tab, ".foil"), path_commands(tab, ".foil"))
  List.filled_by(points.size - 1, i => {
    (from, end, radius) = (points[i], points[i + 1], commands[i + 1].1[0])
    inward = (end - from).unit().turned() * other_side(radius, from.distance(end) / 2.0)
    DrawnArc { center: from.toward(end, 0.5) + inward, radius, end }
  })
}

test "a lancet shows an even count of lobes on the floor, in stone and in glass" {
  set_time_limit(3m)
  lancet = Arch { left: 240.0, right: 400.0, apex: 200.0, spring: 520.0, foot: 700.0 }
  tab = open_with([:arch(lancet)], hand: :steady)
  for count in 1..=8 {
    tab.click("More lobes")
    if count is not 4 | 6 | 8 { continue }

    // A long lobe is drawn in two halves, so a cusp is where the compass has moved.
    arcs = lobe_arcs(tab)
    moves = List
      .filled_by(arcs.size - 1, i => i)
      .filter(i => arcs[i].center.distance(arcs[i + 1].center) > 1.0)
    cusps = moves.map(i => arcs[i].end)
    depths = moves.map(
      i => arcs[i].radius - arcs[i].end.distance(arcs[i].center.toward(arcs[i + 1].center, 0.5))
    )
    expect cusps.size == count - 1 and cusps[count / 2 - 1].x.is_near(320.0, 0.5)
    expect depths.all(depth => depth > 13.0 and depths.all(other => 2.0 * depth >= other))

    (stone, glass) = (
      path_points(tab, ".window .carving-cusp .stones"),
      path_points(tab, ".glass > path[fill='#1f9068']:nth-of-type(3)"),
    )
    for cusp in cusps {
      expect [stone, glass].all(line => line.any(point => point.distance(cusp) < 0.05))
      expect ["cusp", "bar"]
        .flat_map(molding => joint_middles(tab, molding))
        .all(joint => joint.distance(cusp) > 21.9)
    }
  }
}
