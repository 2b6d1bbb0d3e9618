// Which strokes are joined into one mark, and what becomes of the marks that they start from.
import ../geometry/outline { Outline }
import ../geometry/point { Point, xy }
import ../geometry/shape { Arch, Bar, Shape }
import ./design { Design }
import ./helpers { circle, mullion, steadily, tall_window }
import ./pen { draw }

fn line(from: Point, to: Point, bow: F64 = 0.0) -> Shape { :bar(Bar { from, to, bow }) }
fn transom(y: F64) -> Shape { line(xy(110.0, y), xy(530.0, y)) }

fn traced(lines: [Outline], on: Design = Design()) -> Design {
  var design = on
  for one in lines { design = draw(design, one.points(6.0)).design }
  design
}

fn is_near(shape: Shape, meant: Shape) -> Bool { shape.difference(meant) < 2.0 }

test "a head that's drawn in halves on a transom leaves the transom" {
  head = Arch { left: 110.0, right: 320.0, apex: 378.0, spring: 560.0, foot: 560.0 }
  half = traced(head.sides()[..1], on: steadily([tall_window, transom(560.0)]))
  expect half.shapes() is [:arch(_), bar, :bar(_)] and is_near(bar, transom(560.0))
  expect traced(head.sides()[1..], on: half).shapes() is [:arch(_), bar, arch]
    and is_near(bar, transom(560.0))
    and is_near(arch, :arch(head))
}

test "a transom and a slanted bar don't make an arch" {
  design = steadily([tall_window, transom(420.0), line(xy(110.0, 420.0), xy(320.0, 200.0))])
  expect design.shapes() is [:arch(_), bar, :bar(_)] and is_near(bar, transom(420.0))
}

test "an upright and a rib don't make a circle" {
  rib = line(xy(320.0, 420.0), xy(110.0, 690.0), bow: -66.4)
  expect rib.outline().distance(xy(162.0, 515.0)) < 1.0
  design = steadily([tall_window, mullion(320.0, 420.0), rib])
  expect design.shapes() is [:arch(_), bar, :bar(_)] and is_near(bar, mullion(320.0, 420.0))
}

test "a window that's drawn in halves on a sill has no stray rib" {
  expect traced(tall_window.sides(), on: steadily([transom(750.0)])).shapes() is [sill, :arch(arch)]
    and is_near(sill, transom(750.0))
    and arch.left.is_near(110.0, 2.0)
    and arch.right.is_near(530.0, 2.0)
}

test "an upright that stands well above a head isn't taken for its leg" {
  head = Shape.arch(Arch { left: 290.0, right: 350.0, apex: 448.0, spring: 500.0, foot: 500.0 })
  upright = mullion(285.0, 440.0)
  shapes = steadily(each([head, upright], [upright, head])).shapes()
  expect shapes.size == 2 and shapes.any(shape => shape is :bar(bar) and bar.from.y < 442.0)
}

test "a window or a circle that's drawn in several strokes is one mark" {
  [left_leg, left_arc, right_arc, right_leg] =
    tall_window.outline().curves.map(curve => Outline { curves: [curve] }) else panic("no legs")
  head = Outline { curves: left_arc.curves + right_arc.curves }
  ways: List<List<Outline>> = [
    tall_window.sides(),
    [head, left_leg, right_leg],
    [left_leg, right_leg, left_arc, right_arc],
  ]
  for way in ways {
    // The second leg is already there once the first has been joined.
    var design = Design()
    for one in way {
      design = traced([one], on: design) catch _ { continue }
    }

    // A head with no legs is read a little narrower than it was drawn.
    expect design.shapes() is [window]
      and tall_window.outline().points(20.0).all(point => window.outline().distance(point) < 16.0)
  }

  round = circle(320.0, 400.0, 100.0)
  quarter = round.outline().length() / 4.0
  halves = [1.0, 3.0].map(start => round.outline().part(start * quarter, (start + 2.0) * quarter))
  expect traced(halves).shapes() is [ring] and is_near(ring, round)
}
