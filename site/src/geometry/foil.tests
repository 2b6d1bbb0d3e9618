import ./shape { Petal }

fn expect_lobes_touch(shape: Shape, count: Int) {
  lobes = foil(shape, count)
  expect lobes.points(4.0).all(point => shape.holds(point, margin: 1e-3))
  for i, lobe in lobes.curves {
    expect shape.outline().gap(Outline { curves: [lobe] }) < 1e-3
    expect lobe.length() > 1.0
    if i > 0 {
      expect lobes.curves[i - 1].at(1.0).distance(lobe.at(0.0)) < 1e-3
    }
  }
}

test "a ring's lobes are alike, touch it from inside and have a cusp between each two" {
  count = each(2..=max_lobes)
  ring = Shape.ring(Ring { center: xy(300.0, 200.0), radius: 80.0 })
  expect_lobes_touch(ring, count)

  lobes = foil(ring, count)
  expect lobes.corners().size == count
  expect lobes.curves.all(lobe => lobe.length().is_near(lobes.curves[0].length(), 1e-6))
  expect lobes.curves[0].at(0.5).distance(xy(300.0, 120.0)) < 1e-6
}

test "an arch's lobes touch it from inside, however steep it is" {
  count = each(1..=max_lobes)
  apex = each(284.0, 227.0, 100.0)
  arch = Shape.arch(Arch { left: 100.0, right: 300.0, apex, spring: 400.0, foot: 600.0 })
  expect_lobes_touch(arch, count)
  expect foil(arch, count).corners().size == count - 1
}

test "a single lobe is a smaller ring that touches the top" {
  expect_lobes_touch(:ring(Ring { center: xy(300.0, 200.0), radius: 80.0 }), 1)
}

test "a ring's lobes turn with it" {
  count = each(1, 2, 5)
  ring = Shape.ring(Ring { center: xy(300.0, 200.0), radius: 80.0 })
  swung = ring.swung(xy(300.0, 400.0), pi / 2.0)
  expect_lobes_touch(swung, count)
  expect foil(swung, count).curves[0].distance(xy(580.0, 400.0)) < 1e-6
  expect foil(swung.mirrored(300.0), count).curves[0].distance(xy(20.0, 400.0)) < 1e-6
}

test "a petal's lobes touch it from inside, whichever way it points" {
  count = each(1, 3, 8, 24)
  up = Shape.petal(Petal { from: xy(250.0, 200.0), to: xy(350.0, 200.0) })
  petal = up.swung(xy(300.0, 400.0), F64(each(0..7)))
  expect_lobes_touch(petal, count)
  expect foil(petal, count).corners().size == count - 1
}

// How far each cusp is from the line that touches the lobes on both sides of it. They're of one
// size, so that runs the way that their centers do.
fn cusp_depths(lobes: Outline) -> List<F64> {
  List.filled_by(lobes.curves.size - 1, i => {
    [:arc(one), :arc(next)] = lobes.curves[i..i + 2] else panic("a lobe isn't an arc")
    expect one.radius.is_near(next.radius, 1e-3)
    outward = (one.center - next.center).unit().turned()
    heights = [one, next].map(lobe => {
      points = Outline { curves: [:arc(lobe)] }.points(lobe.radius / 50.0)
      points.map(point => (point - one.at(1.0)).dot(outward)).max() else never
    })

    min(heights[0], heights[1])
  })
}

fn expect_cusps_show(lobes: Outline) {
  depths = cusp_depths(lobes)
  expect depths.all(depth => depth > 0.0 and depths.all(other => 2.0 * depth >= other))
}

const lancet =
  Shape.arch(Arch { left: 240.0, right: 400.0, apex: 200.0, spring: 520.0, foot: 700.0 })

test "a lancet with an even count of lobes has a cusp under its tip" {
  expect_cusps_show(foil(lancet, each(4, 6, 8)))
}

test "a lancet's three lobes are 39 cm deep, and its five are 30" {
  (count, deep) = each((3, 39.0), (5, 30.0))
  expect cusp_depths(foil(lancet, count)).all(depth => depth.is_near(deep, 1.0))
}

test "in any arch or petal, every count of lobes has cusps at least half as deep as the deepest" {
  set_time_limit(2m)
  (span, rise) = (each(30.0, 160.0, 640.0), each(0.58, 0.7, 0.866, 1.2, 2.0, 4.0, 8.0, 20.0))
  arch = Arch { left: 0.0, right: span, apex: 700.0 - rise * span, spring: 700.0, foot: 750.0 }
  petal = Petal { from: xy(300.0, 300.0), to: xy(300.0, 300.0) + polar(rise, span) }
  for shape in [Shape.arch(arch), :petal(petal)] {
    for count in 2..=max_lobes {
      expect_cusps_show(foil(shape, count))
      expect_lobes_touch(shape, count)
    }
  }
}
