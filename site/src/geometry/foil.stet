// A foil is the ornament in an opening: a chain of equal lobes, which meet at pointed cusps.
import math { pi, tau }
import ./curve { Arc, Curve }
import ./gap { other_side }
import ./outline { Outline }
import ./point { Point, polar, xy }
import ./shape { Arch, Ring, Shape }

pub const max_lobes = 24
pub type LobeCount = Int where 0 <= it <= max_lobes

// Neighboring lobes' centers are this many radii apart. At two they would only graze each other,
// and a little less gives each cusp a point.
const spacing = 1.82

// Each lobe is one arc. They go evenly round a ring, or along the head of an arch.
pub fn foil(shape: Shape, count: LobeCount) -> Outline {
  claim result.curves.size == (if shape is :bar(_) { 0 } else { count })
  claim every lobe in result.curves { lobe is :arc(_) }

  match shape {
    :ring(ring) => Outline {
      curves: List.filled_by(count, i => Curve.arc(lobe_in_ring(ring, i, count))),
      is_closed: true,
    }
    :arch(arch) => foil_in_arch(arch, count)
    :bar(_) => Outline { curves: [] }
    :petal(petal) => petal.laid_back(foil_in_arch(petal.upright(), count))
  }
}

fn foil_in_arch(arch: Arch, count: LobeCount) -> Outline {
  radius = lobe_radius_in_arch(arch, count)
  Outline { curves: List.filled_by(count, i => Curve.arc(lobe_in_arch(arch, radius, i, count))) }
}

// The first lobe points straight up, unless the ring has been turned.
fn lobe_in_ring(ring: Ring, index: Int, count: Int) -> Arc {
  if count == 1 {
    up = xy(0.0, -0.4 * ring.radius).swung(Point {}, ring.turn)
    return Arc { center: ring.center + up, radius: 0.6 * ring.radius, start: ring.turn }
  }

  sine = (pi / F64(count)).sin()
  radius = ring.radius * sine / (sine + spacing / 2.0)
  centers = [index - 1, index, index + 1].map(
    i => ring.center + polar(tau * F64(i) / F64(count) - pi / 2.0 + ring.turn, ring.radius - radius)
  )
  Arc.clockwise(
    centers[1],
    cusp(centers[0], centers[1], radius),
    cusp(centers[1], centers[2], radius),
  )
}

// The first lobe starts where the arch springs, and the last ends there.
fn lobe_in_arch(arch: Arch, radius: F64, index: Int, count: Int) -> Arc {
  center = center_in_arch(arch, radius, index, count)
  from = if index == 0 {
    xy(arch.left, arch.spring)
  } else {
    cusp(center_in_arch(arch, radius, index - 1, count), center, radius)
  }

  to = if index == count - 1 {
    xy(arch.right, arch.spring)
  } else {
    cusp(center, center_in_arch(arch, radius, index + 1, count), radius)
  }

  Arc.clockwise(center, from, to)
}

// A lobe touches the arch if its center is on a smaller arch, one radius further in.
fn center_in_arch(arch: Arch, radius: F64, index: Int, count: Int) -> Point {
  if count == 1 { return xy(arch.axis(), arch.spring) }
  track = arch.grown(-radius).head()
  if count == 2 or count % 2 == 1 {
    return track.at(track.length() * F64(index) / F64(count - 1))
  }

  // With no lobe in the tip, the top two face each other across it. They stop as far apart as any
  // other neighbors, or they'd run into one lobe.
  (compass, to_axis) = (arch.radius() - radius, arch.radius() - arch.span() / 2.0)
  climb = compass * min((to_axis + spacing * radius / 2.0) / compass, 1.0).acos()
  along = climb * F64(min(index, count - 1 - index)) / F64(count / 2 - 1)
  track.at(if index < count / 2 { along } else { track.length() - along })
}

// Larger lobes have their centers closer together, so halving finds the size at which they fit.
fn lobe_radius_in_arch(arch: Arch, count: Int) -> F64 {
  var small = 0.0, large = arch.span() / 2.0
  if count <= 1 { return large }
  for _ in 0..24 {
    radius = (small + large) / 2.0
    apart = center_in_arch(arch, radius, 0, count).distance(center_in_arch(arch, radius, 1, count))
    if apart > spacing * radius { small = radius } else { large = radius }
  }

  small
}

// Where two lobes cross on the outer side, if the second is clockwise from the first.
fn cusp(first: Point, second: Point, radius: F64) -> Point {
  outward = -(second - first).unit().turned()
  first.toward(second, 0.5) + outward * other_side(radius, first.distance(second) / 2.0)
}
