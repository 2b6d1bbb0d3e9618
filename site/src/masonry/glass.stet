// Fills the openings with stained glass.
import json { Json }
import math { pi, tau }
import ../design/design { Design, Mark }
import ../fitting/sets { MarkSet }
import ../geometry/curve { Arc, Curve }
import ../geometry/foil { foil }
import ../geometry/outline { Outline }
import ../geometry/point { Point, polar, xy }
import ../geometry/shape { Arch, Bar, Petal, Ring, Shape }
import ./course { edge }

// A tint is a part to play. A glazing says which color plays it.
pub type Tint = field | light | rich | bright | cool | pale

pub table Glazing | title: Str {
  sapphire        | "Sapphire"
  ruby            | "Ruby"
  grisaille       | "Grisaille"
}

pub Glazing is Json

pub table color(glazing: Glazing, tint: Tint) -> Literal {
  :sapphire  | :field  => "#17307f"
  :sapphire  | :light  => "#2559c9"
  :sapphire  | :rich   => "#bd1f35"
  :sapphire  | :bright => "#f5bb3a"
  :sapphire  | :cool   => "#1f9068"
  :sapphire  | :pale   => "#cfe4f5"
  :ruby      | :field  => "#6e1230"
  :ruby      | :light  => "#c22a2c"
  :ruby      | :rich   => "#27429f"
  :ruby      | :bright => "#f8c646"
  :ruby      | :cool   => "#e57a26"
  :ruby      | :pale   => "#fbe9c0"
  :grisaille | :field  => "#6f958c"
  :grisaille | :light  => "#b9d3c2"
  :grisaille | :rich   => "#2f6385"
  :grisaille | :bright => "#e9c65e"
  :grisaille | :cool   => "#8bb377"
  :grisaille | :pale   => "#f2f3df"
}

// A pane that's quarried is leaded into small diamonds.
pub data Pane { outline: Outline, tint: Tint, is_quarried: Bool = false }

// The panes come from the back to the front, so that a small opening covers the one that it's in.
pub fn panes_of(design: Design) -> List<Pane> {
  shapes = design.shapes()
  marks = design.marks.sorted_by(mark => -mark.shape.area())

  // A rose's petals go right on top of its circle, and so under its hub, however small they are.
  openings = design.positions().sorted_by(at => -shapes[at].area())
  marks.flat_map(mark => arch_panes(mark, shapes)) + openings.flat_map(at => match shapes[at] {
    :ring(ring) => {
      petals = design.sets.filter(set => set.circle == at).flat_map(set => rose_panes(design, set))
      ring_panes(ring, design.marks[at], has_petals: not petals.is_empty()) + petals
    }
    :petal(petal) if not design.is_in_set(at) =>
      petal_panes(design.marks[at], petal, edge(shapes[at]))
    else => []
  })
}

// Each petal's light goes on down between its two spokes.
fn rose_panes(design: Design, set: MarkSet) -> List<Pane> {
  center = set.ring(design.shapes()).center
  var panes = List<Pane>()
  for place, at in set.petals {
    spokes = [place, (place + 1) % set.members.size].map(i => design.marks[set.members[i]].shape)
    (:petal(petal), :bar(before), :bar(after)) =
      (design.marks[at].shape, spokes[0], spokes[1]) else continue

    // Spokes that run through the center share it.
    is_past_center = (before.from - center).dot(before.to - center) <= 0.0
    (start, end) = if is_past_center { (center, center) } else { (before.from, after.from) }
    sides =
      [Curve.straight(start, petal.from)] + petal.head().curves + [Curve.straight(petal.to, end)]
    foot = Curve.arc(Arc.clockwise(center, start, end)).part(1.0, 0.0)
    panes.append(petal_panes(design.marks[at], petal, Outline {
      curves: sides + [foot],
      is_closed: true,
    }))
  }

  panes
}

fn petal_panes(mark: Mark, petal: Petal, light: Outline) -> List<Pane> {
  var panes: List<Pane> = [Pane { outline: light, tint: :light, is_quarried: true }]
  if mark.ornament.lobes > 0 {
    panes.push(Pane { outline: spandrels(petal.head(), mark.foil()), tint: :cool })
  }

  medallion = Ring {
    center: petal.base().toward(petal.tip(), 0.3),
    radius: 0.19 * petal.span(),
    turn: petal.turn(),
  }

  panes + medallion_panes(medallion, :rich)
}

fn arch_panes(mark: Mark, shapes: [Shape]) -> List<Pane> {
  :arch(head) = mark.shape else return []
  light = down_to_sill(head, shapes)
  is_divided = shapes.any(other => divides(other, light))
  tint: Tint = if is_divided { :field } else { :light }

  var panes: List<Pane> = [Pane { outline: edge(:arch(light)), tint, is_quarried: true }]
  if mark.ornament.lobes > 0 {
    panes.push(Pane { outline: spandrels(head.head(), mark.foil()), tint: :cool })
  }

  if is_divided { panes } else { panes + medallions(light, shapes) }
}

// The glass under an arch's head goes on down to the sill of the window that it's in.
fn down_to_sill(head: Arch, shapes: [Shape]) -> Arch {
  window = shapes.filter(other => other.encloses(:arch(head))).max_by(other => other.area())
  if window is some(:arch(outer)) {
    Arch { ..head, foot: max(head.foot, outer.foot) }
  } else {
    head
  }
}

// Whether a shape is a smaller arch or a bar that stands inside the arch.
fn divides(shape: Shape, arch: Arch) -> Bool {
  opening = Shape.arch(arch)
  match shape {
    :arch(inner) => inner.span() < arch.span() - 10.0 and opening.holds(inner.tip(), margin: 1.0)
    :ring(_) | :petal(_) => false
    :bar(bar) => not bar.is_level() and opening.holds(bar.curve().at(0.5), margin: -10.0)
  }
}

// The slivers between a head and its lobes.
fn spandrels(head: Outline, lobes: Outline) -> Outline {
  back = lobes.curves.reversed().map(lobe => lobe.part(1.0, 0.0))
  Outline { curves: head.curves + back, is_closed: true }
}

// A column of medallions runs down a light, and skips any place that a ring has taken.
fn medallions(arch: Arch, shapes: [Shape]) -> List<Pane> {
  radius = 0.29 * arch.span()
  (top, bottom) = (arch.spring - 0.2 * arch.span(), arch.foot - 8.0)
  count = ((bottom - top) / (2.5 * radius)).floor().to_int_clamped(0, 12)
  var panes = List<Pane>()
  for i in 0..count {
    center = xy(arch.axis(), top + (bottom - top) * (F64(i) + 0.5) / F64(count))
    if shapes.any(other => other is :ring(_) and other.holds(center, margin: radius)) { continue }
    panes.append(medallion_panes(Ring { center, radius }, if i % 2 == 0 { :rich } else { :cool }))
  }

  panes
}

fn medallion_panes(ring: Ring, tint: Tint) -> List<Pane> {
  [Pane { outline: foil(:ring(ring), 4), tint }]
    + flower(Ring { ..ring, radius: 0.8 * ring.radius }, 4)
}

// A foil has a petal for each lobe. A plain ring has bands, so that it can't be taken for one,
// unless it's the ground for the lights of a rose.
fn ring_panes(ring: Ring, mark: Mark, has_petals: Bool) -> List<Pane> {
  lobes = mark.ornament.lobes
  if lobes == 0 {
    ground = Pane { outline: edge(mark.shape), tint: :field, is_quarried: true }
    if has_petals { return [ground] }
    return [
      ground,
      disc(ring, 0.62, :bright),
      Pane { ..disc(ring, 0.54, :rich), is_quarried: true },
      disc(ring, 0.2, :pale),
    ]
  }

  ornament = Pane { outline: mark.foil(), tint: if lobes % 2 == 0 { :rich } else { :light } }
  [disc(ring, 1.0, :cool), ornament].list()
    + flower(Ring { ..ring, radius: 0.82 * ring.radius }, lobes)
}

fn disc(ring: Ring, share: F64, tint: Tint) -> Pane {
  Pane { outline: edge(:ring(Ring { ..ring, radius: share * ring.radius })), tint }
}

// Pointed petals round an eye. The first points the way that the ring's first lobe does.
fn flower(ring: Ring, count: Int) -> List<Pane> {
  fullness = ring.radius * min(0.19, 0.85 / F64(count))
  petals = List.filled_by(count, i => {
    out = polar(tau * F64(i) / F64(count) - pi / 2.0 + ring.turn, ring.radius)
    Pane { outline: petal(ring.center + out * 0.15, ring.center + out, fullness), tint: :bright }
  })

  petals + [disc(ring, 0.22, :pale)]
}

fn petal(from: Point, to: Point, bow: F64) -> Outline {
  Outline {
    curves: [Bar { from, to, bow }.curve(), Bar { from: to, to: from, bow }.curve()],
    is_closed: true,
  }
}
