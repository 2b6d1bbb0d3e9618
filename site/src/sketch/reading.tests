import math { pi }
import random
import ../geometry/foil { foil }
import ../geometry/outline { Outline }
import ../geometry/point { polar, xy }
import ../geometry/samples { circle }
import ../geometry/shape { Petal }
import ./hand { trace_by_hand }

const middle = xy(300.0, 300.0)
const roundel = circle(middle.x, middle.y, 90.0)
const light = Arch { left: 200.0, right: 400.0, apex: 130.0, spring: 300.0, foot: 600.0 }

// `count` bumps that would fill a circle, of which the stroke has those from `from` to `to`. They
// stand out from a circle of radius `base`, or in from it if `height` is negative.
fn bumps(count: Int, from: F64, to: F64, base: F64 = 55.0, height: F64 = 28.0) -> List<Point> {
  List.filled_by(241, i => {
    along = from + (to - from) * F64(i) / 240.0
    point = middle + polar(tau * along / F64(count), base + height * (pi * along).sin().abs())
    xy(point.x.round(), point.y.round())
  })
}

fn counted(rough: [Point], host: Shape) -> (Int, Bool)? {
  :scallops(0, found, is_whole) = read_stroke(rough, [host]) else return none
  (found.size, is_whole)
}

fn shapes_read(rough: [Point], shapes: [Shape]) -> List<Shape> {
  :figures(figures) = read_stroke(rough, shapes) else return []
  figures.map(figure => figure.shape)
}

test "scallops all round a ring are counted once each, wherever the pen starts and stops" {
  count = each(3..=16)
  start = each(0.0, 0.3, 0.5)
  overlap = each(-0.1, 0.0, 0.6)
  rough = bumps(count, start, start + F64(count) + overlap)
  expect counted(rough, roundel) == (count, true)
  expect counted(rough.reversed(), roundel) == (count, true)
}

test "a run of scallops is counted, whether they bulge out or in" {
  drawn = each(1..=6)
  expect counted(bumps(8, 0.0, F64(drawn)), roundel) == (drawn, false)
  expect counted(bumps(8, 0.0, F64(drawn), base: 88.0, height: -25.0), roundel) == (drawn, false)
}

test "scallops that hang in from all round the rim are counted" {
  count = each(3..=12)

  // A bump that didn't reach past the chord between its ends would just be the side of a blob.
  to_chord = 88.0 * (1.0 - (pi / F64(count)).cos())
  rough = bumps(count, 0.0, F64(count), base: 88.0, height: -to_chord - 18.0)
  expect counted(rough, roundel) == (count, true)
}

test "a shaky hand's foil is counted, in a small ring or a large one" (seed: u8) {
  count = 3 + Int(seed) % 8
  radius = [35.0, 60.0, 180.0][Int(seed) % 3]
  lobes = foil(:ring(Ring { center: middle, radius: 0.88 * radius }), count)
  ring = Shape.ring(Ring { center: middle, radius })
  expect counted(trace_by_hand(lobes, 0.05 * radius, seed), ring) == (count, true)
  expect counted(trace_by_hand(Outline { curves: [lobes.curves[1]] }, 1.0, seed), ring)
    == (1, false)
}

test "a wobbly circle in a ring is a ring, and a line is a spoke" (seed: u8) {
  inner = Shape.ring(Ring { center: middle + xy(10.0, 0.0), radius: 50.0 })
  expect shapes_read(trace_by_hand(inner.outline(), 6.0, seed), [roundel]) is [:ring(_)]
  expect shapes_read([middle, middle + xy(60.0, 60.0)], [roundel]) is [:bar(_)]
}

test "going over any part of a ring's own line makes no scallop" {
  (radius, share) = (each(40.0, 90.0, 200.0, 280.0), each(0.2, 0.35, 0.5, 0.8, 1.0))
  ring = Shape.ring(Ring { center: middle, radius })
  line = ring.outline()
  for seed in 0..10 {
    start = 0.1 * F64(seed) * line.length()
    part = line.part(start, start + share * line.length())
    expect counted(trace_by_hand(part, min(0.04 * radius, 6.0), seed), ring) is none
  }
}

test "a plain circle of any size makes no scallop, wherever it is in a ring" {
  (radius, aside) = (each(6.0, 9.0, 11.5, 14.0, 30.0), each(0.0, 25.0, 55.0))
  inner = Shape.ring(Ring { center: middle + xy(aside, 0.0), radius })
  expect counted(inner.outline().points(2.0), roundel) is none
}

test "scallops that keep close to the rim are counted, one or several" {
  (radius, count, drawn) = (each(60.0, 100.0, 200.0), each(8, 12, 16, 24), each(1, 2, 5))
  lobes = foil(:ring(Ring { center: middle, radius }), count).curves[..drawn]
  ring = Shape.ring(Ring { center: middle, radius })
  expect counted(Outline { curves: lobes }.points(2.0), ring) == (drawn, false)
}

test "a flower by itself is a ring that has lobes" {
  count = each(3..=10)
  :figures([figure]) = read_stroke(bumps(count, 0.0, F64(count)), []) else panic("no figure")
  expect figure.scallops.size == count
  expect figure.shape.difference(:ring(Ring { center: middle, radius: 83.0 })) < 4.0
}

test "scallops across the head of an arch are its lobes" (seed: u8) {
  count = [3, 4, 5, 7][Int(seed) % 4]
  rough = trace_by_hand(foil(:arch(light.grown(-8.0)), count), 4.0, seed)
  expect counted(rough, :arch(light)) == (count, true)
  expect counted(rough.reversed(), :arch(light)) == (count, true)
}

const great_arch = Arch { left: 110.0, right: 530.0, apex: 56.0, spring: 420.0, foot: 750.0 }

test "thirteen scallops across a large arch are thirteen lobes" {
  rough = foil(:arch(great_arch.grown(-8.0)), 13).points(3.0)
  expect counted(rough, :arch(great_arch)) == (13, true)
}

test "six small scallops in a large ring are six lobes" {
  rough = bumps(20, 0.0, 6.0, base: 264.0, height: 12.0)
  expect counted(rough, :ring(Ring { center: middle, radius: 280.0 })) == (6, false)
}

// With an even number over 14, the cusp under the tip is too blunt to find.
test "scallops across an arch are counted up to the most that it can have" {
  count = each(3, 4, 5, 6, 7, 8, 9, 10, 11, 12, 13, 14, 15, 17, 19, 21, 23)
  rough = trace_by_hand(foil(:arch(great_arch.grown(-8.0)), count), each(0.0, 3.0), count)
  expect counted(rough, :arch(great_arch)) == (count, true)
  expect counted(rough.reversed(), :arch(great_arch)) == (count, true)
}

test "a hook where the pen lands or lifts isn't a scallop" {
  (count, hook) = (each(0, 3, 5, 9), each(12.0, 25.0))
  inner = great_arch.grown(-30.0)
  line = (if count == 0 { inner.head() } else { foil(:arch(inner), count) }).points(3.0)
  (first, last) = (line[0], line[line.size - 1])
  rough = [first + xy(-0.7, -0.7) * hook] + line + [last + xy(0.7, -0.7) * hook]
  expect (counted(rough, :arch(great_arch))?.0 else 0) == count
}

test "a run of scallops is counted the same in a ring of any size" {
  (radius, depth, drawn) = (each(90.0, 150.0, 280.0), each(10.0, 12.0, 20.0), each(1..=8))

  // They're 45 to 55 cm wide.
  rough = bumps(
    (radius / 8.0).to_int_clamped(),
    0.0,
    F64(drawn),
    base: radius - depth - 4.0,
    height: depth,
  )
  expect counted(rough, :ring(Ring { center: middle, radius })) == (drawn, false)
}

test "a plain arch in an arch isn't taken for scallops" (seed: u8) {
  rough = trace_by_hand(Shape.arch(light.grown(-35.0)).outline(), 6.0, seed)
  expect shapes_read(rough, [:arch(light)]) is [:arch(_)]
}

test "arches drawn in a row without lifting the pen are read one by one" {
  left = Arch { left: 200.0, right: 300.0, apex: 220.0, spring: 300.0, foot: 300.0 }
  right = Arch { ..left, left: 300.0, right: 400.0 }
  rough = trace_by_hand(Outline { curves: left.head().curves + right.head().curves }, 3.0, 1)
  [first, second] = shapes_read(rough, [:arch(light)]) else panic("there aren't two")
  expect first.difference(:arch(left)) < 22.0 and second.difference(:arch(right)) < 22.0
}

test "scallops belong to the smallest opening that they're in" {
  expect read_stroke(bumps(8, 0.0, 2.0), [:arch(light), roundel]) is :scallops(1, [_, _], false)
}

test "a blunt trefoil in a ring is three scallops, and not a lumpy circle" {
  rough = List.filled_by(
    61,
    i => middle + polar(tau * F64(i) / 60.0, 66.0 - 11.0 * (tau * F64(i) / 20.0).cos()),
  )
  expect counted(rough, roundel) == (3, true)
}

// A slow mouse trembles by a pixel or so from one point to the next.
fn jittered(points: [Point], seed: u8) -> List<Point> {
  var dice = random.new(seed)
  stroke.resampled(points, 2.0).map(point => point + (xy(dice.float(), dice.float()) - 0.5) * 3.0)
}

test "a trembling circle isn't given lobes, by itself or in a ring" (seed: u8) {
  radius = [16.0, 24.0, 40.0, 60.0][Int(seed) % 4]
  rough = jittered(
    trace_by_hand(Shape.ring(Ring { center: middle, radius }).outline(), 0.1 * radius, seed),
    seed,
  )
  expect read_stroke(rough, []) is :figures([Figure { shape: :ring(_), scallops: [], .. }])
  expect read_stroke(rough, [roundel]) is :figures([Figure { shape: :ring(_), scallops: [], .. }])
}

test "trembling scallops are counted, one or many" (seed: u8) {
  count = 3 + Int(seed) % 9
  expect counted(jittered(bumps(count, 0.0, F64(count)), seed), roundel) == (count, true)
  expect counted(jittered(bumps(count, 0.0, 1.0), seed), roundel) == (1, false)
  lobes = foil(:arch(light.grown(-8.0)), 3)
  expect counted(jittered(lobes.points(4.0), seed), :arch(light)) == (3, true)
}

test "scallops with a little loop at each cusp are counted" {
  count = each(3..=8)
  rough = List.filled_by(240, i => {
    angle = tau * F64(i) / 239.0
    middle + polar(angle, 62.0) - polar(F64(count + 1) * angle, 22.0)
  })

  expect counted(rough, roundel) == (count, true)
}

test "scallops across a petal are counted as an arch's are, whichever way it points" {
  count = each(2..=5)
  up = Shape.petal(Petal { from: xy(240.0, 130.0), to: xy(360.0, 130.0) })
  arch = Shape.arch(Arch { left: 240.0, right: 360.0, apex: 26.08, spring: 130.0, foot: 130.0 })
  (rough, angle) = (trace_by_hand(foil(arch, count), 1.0, count), F64(each(0..7)))
  found = counted(rough.map(point => point.swung(middle, angle)), up.swung(middle, angle))
  expect found == counted(rough, arch)

  // Two lobes stay low in the head, where scallops aren't counted in an arch either.
  if count > 2 { expect found == (count, true) }
}

test "any other curve in a petal is a scallop of the circle that it's in" {
  rim = Shape.ring(Ring { center: middle, radius: 280.0 })
  petal = Shape.petal(Petal { from: xy(240.0, 130.0), to: xy(360.0, 130.0) })
  curve = List.filled_by(21, i => xy(300.0, 120.0) + polar(pi * F64(i) / 20.0, -30.0))
  expect read_stroke(curve, [rim, petal]) is :scallops(0, [_], false)
}
