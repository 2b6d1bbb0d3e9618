// A mason's eye for order: a new mark is centered, leveled or paired with a twin if it nearly was.
// These are only suggestions, which `settle` checks.
import ../geometry/point { Point, xy }
import ../geometry/shape { Arch, Bar, Ring, Shape, equilateral_rise, least_rise }
import ./closeness { reach }
import ./contacts { axis_of }
import ./tie { ends, exact }

// How far a mark may be from an axis or a division, and still have been meant to be on it.
pub const stray = 20.0

// The tidier forms of a shape that's drawn among `others`, the best first.
pub fn tidied(shape: Shape, others: [Shape]) -> List<Shape> {
  twins = twin(shape, others).map(found => [found].list()) else []
  match shape {
    :ring(ring) => twins + [Shape.ring(tidy_ring(ring, others))]
    :arch(arch) => (twins + [Shape.arch(tidy_arch(arch, others))]).filter(
      form => keeps_footing(shape, form, others)
    )
    :bar(bar) if bar.is_upright() => {
      placed = placed_upright(bar, others)
      [:bar(leveled_upright(placed, others)), :bar(placed)]
    }
    :bar(_) | :petal(_) => twins
  }
}

// The same for a mark that carries others, which keeps its shape so that they still fit in it. Each
// is a shift for all of them.
pub fn tidy_shifts(shape: Shape, others: [Shape]) -> List<Point> {
  was = shape.bounds()
  tidied(shape, others).map(form => {
    box = form.bounds()
    if shape is not :arch(_) { return box.middle() - was.middle() }

    // It may be that only one of its legs has found a line to stand on.
    aside = if box.left != was.left { box.left - was.left } else { box.right - was.right }
    xy(aside, box.bottom - was.bottom)
  })
}

// The mirror image of a mark that has no twin yet, if the shape is much like it. An arch keeps
// its own sill, or lack of one.
fn twin(shape: Shape, others: [Shape]) -> Shape? {
  axis = axis_of(shape, others)
  tolerance = min(reach, 0.25 * shape.bounds().longer_side())
  images = others
    .filter(other => other.mirrored(axis).difference(other) > 2.0 * tolerance)
    .map(other => other.mirrored(axis))
    .filter(image => others.all(other => other.difference(image) > 1.0))
  nearest = try images.min_by(image => image.difference(shape))
  if nearest.difference(shape) <= tolerance {
    shape.with_measures(nearest.measures())
  } else {
    none
  }
}

// The smallest opening that the shape is in.
fn parent_of(shape: Shape, others: [Shape]) -> Shape? {
  others.filter(other => other.encloses(shape)).min_by(other => other.area())
}

fn snapped(value: F64, guides: [F64], tolerance: F64) -> F64? {
  nearest = try guides.min_by(guide => (guide - value).abs())
  if (nearest - value).abs() <= tolerance { nearest } else { none }
}

fn tidy_ring(ring: Ring, others: [Shape]) -> Ring {
  tolerance = min(stray, 0.4 * ring.radius)
  parent = parent_of(:ring(ring), others)
  if parent is some(:ring(outer)) and outer.center.distance(ring.center) <= tolerance {
    return Ring { ..ring, center: outer.center }
  }

  axis = axis_of(:ring(ring), others)
  x = snapped(ring.center.x, [axis, parent?.bounds().middle().x else axis], tolerance)
  Ring { ..ring, center: xy(x else ring.center.x, ring.center.y) }
}

fn arches(shapes: [Shape]) -> List<Arch> {
  shapes.filter_map(shape => if shape is :arch(arch) { arch } else { none })
}

pub fn uprights(shapes: [Shape]) -> List<Bar> {
  shapes.filter_map(shape => if shape is :bar(bar) and bar.is_upright() { bar } else { none })
}

fn neighbors(shape: Shape, others: [Shape]) -> List<Shape> {
  others.filter(other => other.gap(shape) <= reach)
}

// Where the legs of the shape's neighbors stand, and any uprights among them.
fn verticals(shape: Shape, others: [Shape]) -> List<F64> {
  near = neighbors(shape, others)
  arches(near).flat_map(arch => [arch.left, arch.right].list())
    + uprights(near).map(bar => bar.from.x)
}

// The lines that would divide the shape's opening into two, three or four equal lights.
fn divisions(shape: Shape, others: [Shape]) -> List<F64> {
  box = parent_of(shape, others)?.bounds() else return []
  [3.0, 4.0, 6.0, 8.0, 9.0].map(twelfths => box.left + box.width() * twelfths / 12.0)
}

fn placed_upright(bar: Bar, others: [Shape]) -> Bar {
  axis = axis_of(:bar(bar), others)
  guides = divisions(:bar(bar), others) + uprights(others).map(other => 2.0 * axis - other.from.x)
  x = snapped(bar.from.x, verticals(:bar(bar), others), stray)
    else (snapped(bar.from.x, guides, stray) else bar.from.x)
  Bar { from: xy(x, bar.from.y), to: xy(x, bar.to.y) }
}

fn leveled_upright(bar: Bar, others: [Shape]) -> Bar {
  levels = uprights(others).map(other => other.from.y) + arches(others).map(arch => arch.spring)
  Bar { ..bar, from: xy(bar.from.x, snapped(bar.from.y, levels, stray) else bar.from.y) }
}

// Whether each foot that's already on another mark's line would still be on that line.
fn keeps_footing(arch: Shape, form: Shape, others: [Shape]) -> Bool {
  others
    .map(other => other.outline())
    .all(
      line => [1, 2].all(
        foot => line.distance(ends(arch)[foot]) >= exact or line.distance(ends(form)[foot]) < exact
      )
    )
}

fn tidy_arch(drawn: Arch, others: [Shape]) -> Arch {
  arch = leveled_arch(placed_arch(drawn, others), others)
  alike = arches(others)
    .filter(other => (other.span() - arch.span()).abs() < 1.0 and other.spring == arch.spring)
  equilateral = arch.spring - equilateral_rise * arch.span()
  apex = snapped(arch.apex, alike.map(other => other.apex), reach)
    else snapped(arch.apex, [equilateral], min(stray, 0.07 * arch.span()))
    else arch.apex
  Arch { ..arch, apex: min(apex, arch.spring - least_rise * arch.span()) }
}

// Stands an arch's legs on its neighbors' lines, or else centers it.
fn placed_arch(arch: Arch, others: [Shape]) -> Arch {
  tolerance = min(reach, 0.3 * arch.span())
  (lines, even) = (verticals(:arch(arch), others), divisions(:arch(arch), others))
  left = snapped(arch.left, lines, tolerance) else snapped(arch.left, even, tolerance / 2.0)
  right = snapped(arch.right, lines, tolerance) else snapped(arch.right, even, tolerance / 2.0)
  if left is not none or right is not none {
    return Arch { ..arch, left: left else arch.left, right: right else arch.right }
  }

  shift =
    (snapped(arch.axis(), [axis_of(:arch(arch), others)], stray) else arch.axis()) - arch.axis()
  Arch { ..arch, left: arch.left + shift, right: arch.right + shift }
}

// Springs an arch from the same level as its neighbors, and stands it on what's under its feet.
fn leveled_arch(arch: Arch, others: [Shape]) -> Arch {
  near = neighbors(:arch(arch), others)
  tops = uprights(near).map(bar => bar.from.y)
  siblings = arches(others).filter(other => other.span().is_near(arch.span(), reach))
  spring = snapped(arch.spring, siblings.map(other => other.spring), reach)
    else snapped(arch.spring, tops + arches(near).map(other => other.spring), reach)

  if arch.foot == arch.spring {
    return Arch { ..arch, spring: spring else arch.spring, foot: spring else arch.spring }
  }

  // It's hard to see just where a leg becomes an arc, so that level gives way before the tip does.
  equilateral = arch.apex + equilateral_rise * arch.span()
  level = spring else snapped(arch.spring, [equilateral], 0.1 * arch.span()) else arch.spring
  footings = tops
    + near
      .filter(shape => shape is :arch(_) or (shape is :bar(bar) and bar.is_level()))
      .map(shape => shape.bounds().bottom)
  Arch {
    ..arch,
    spring: level,
    foot: max(snapped(arch.foot, footings, reach) else arch.foot, level),
  }
}
