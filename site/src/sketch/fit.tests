import ../geometry/outline { Outline }
import ../geometry/point { polar }
import ./hand { trace_by_hand }

fn read(points: [Point]) -> Shape? { fit_shape(stroke.steadied(points)) }

// A mouse reports whole pixels, and people draw in either direction.
fn sketch(outline: Outline, wobble: F64, seed: Int) -> List<Point> {
  points = trace_by_hand(outline, wobble, seed).map(point => xy(point.x.round(), point.y.round()))
  if seed % 2 == 0 { points } else { points.reversed() }
}

type Span = Int where 60 <= it <= 500
type Percent = Int where 0 <= it <= 100

test "a rough arch is read as that arch" (
  span: Span,
  steep: Percent,
  leg: Percent,
  has_sill: Bool,
  seed: u8,
) {
  expect_arch_is_read(span, steep, leg, has_sill, seed)
}

test "a small arch is read as that arch, though its sill wobbles or its legs are short" {
  (span, steep, leg, has_sill, seed) = each((60, 1, 0, true, 8), (70, 3, 6, false, 64))
  expect_arch_is_read(span, steep, leg, has_sill, seed)
}

fn expect_arch_is_read(span: Int, steep: Int, leg: Int, has_sill: Bool, seed: Int) {
  width = F64(span)
  spring = 40.0 + width * (0.6 + F64(steep) / 200.0)
  meant = Arch {
    left: 50.0,
    right: 50.0 + width,
    apex: 40.0,
    spring,
    foot: spring + F64(leg) * 3.0,
    has_sill,
  }

  some(:arch(arch)) = read(sketch(Shape.arch(meant).outline(), 0.025 * width, seed))
    else panic("it wasn't read as an arch")
  expect Shape.arch(arch)
    .outline()
    .points(20.0)
    .all(point => Shape.arch(meant).outline().distance(point) < 0.09 * width)
}

test "a blob is read as a ring, wherever it starts and even if it overlaps itself" (
  span: Span,
  squash: Percent,
  start: Percent,
  laps: Percent,
  seed: u8,
) {
  radius = F64(span) / 2.0
  stretch = 0.8 + F64(squash) / 250.0
  turn = tau * (0.9 + F64(laps) / 250.0)
  points = List.filled_by(60, i => {
    out = polar(tau * F64(start) / 100.0 + turn * F64(i) / 59.0, radius)
    xy(300.0 + out.x * stretch, 300.0 + out.y / stretch)
  })

  blob = Outline {
    curves: List.filled_by(59, i => Bar { from: points[i], to: points[i + 1] }.curve()),
  }

  some(:ring(ring)) = read(sketch(blob, 0.06 * radius, seed)) else panic("it wasn't read as a ring")
  expect ring.center.distance(xy(300.0, 300.0)) < 0.2 * radius
  expect ring.radius.is_near(radius, 0.15 * radius)
}

test "a leaning line is stood upright, and a sagging one is made level" {
  expect read([xy(210.0, 600.0), xy(190.0, 300.0)])?.outline().svg() == "M200 300L200 600"
  expect read([xy(400.0, 310.0), xy(100.0, 290.0)])?.outline().svg() == "M100 300L400 300"
  expect read([xy(100.0, 100.0), xy(200.0, 220.0)])?.outline().svg() == "M200 220L100 100"
}

test "half of an arch is a rib" (seed: u8) {
  meant = Shape.bar(Bar { from: xy(100.0, 400.0), to: xy(250.0, 150.0), bow: 40.0 })
  some(:bar(rib)) = read(sketch(meant.outline(), 4.0, seed)) else panic("it wasn't read as a bar")
  expect rib.curve().at(0.5).distance(meant.outline().curves[0].at(0.5)) < 12.0
}

test "a round arch is given a point" {
  points = List.filled_by(30, i => xy(300.0, 400.0) + polar(pi + pi * F64(i) / 29.0, 100.0))
  some(:arch(arch)) = read(points) else panic("it wasn't read as an arch")
  expect Shape.arch(arch).outline().corners().size == 1
}

test "a scribble, a dot and an empty stroke are nothing" {
  expect read(List.filled_by(12, i => xy(100.0 + F64(i % 2) * 200.0, 100.0 + F64(i) * 15.0)))
    is none
  expect read([xy(5.0, 5.0), xy(5.0, 5.0)]) is none
  expect read([]) is none
}

test "whatever is read from any stroke can be carved" (steps: List<(u8, u8)>) {
  if read(steps.map(((x, y)) => xy(F64(x) * 2.5, F64(y) * 3.0))) is some(found) {
    expect found.is_sound() and found.outline().length().is_finite()
  }
}
