// The pattern book. Its windows aren't stored ready-made: each is sketched by an unsteady hand, and
// read and fitted just as a person's strokes are.
import math { tau }
import ../geometry/foil { LobeCount, foil }
import ../geometry/outline { Outline }
import ../geometry/point { Point, polar, xy }
import ../geometry/shape { Arch, Bar, Ring, Shape }
import ../sketch/hand { trace_by_hand }
import ./change { Change }
import ./design { Design }
import ./pen { draw }

pub table Pattern | title: Str {
  two_lights      | "Two lights"
  three_circles   | "Three circles"
  great_window    | "Great window"
  interlace       | "Interlace"
  rose            | "Rose"
}

data Part { shape: Shape, lobes: LobeCount = 0 }

// A stroke, and what it did to the design.
pub data Step { stroke: List<Point>, change: Change }

pub fn Pattern.steps(self) -> List<Step> {
  var steps = List<Step>(), design = Design()
  for seed, outline in @outlines(inset: 5.0) {
    stroke = trace_by_hand(outline, min(7.0, 0.03 * outline.bounds().longer_side()), seed)
    change = draw(design, stroke) catch _ { panic("a pattern's stroke was refused") }
    design = change.design
    steps.push(Step { stroke, change })
  }

  steps
}

pub fn Pattern.design(self) -> Design { @steps().last()?.change.design else Design() }

// Whether a design is one of the patterns, unchanged. Sketching one takes a while, so their lobes
// are compared first.
pub fn is_a_pattern(design: Design) -> Bool {
  lobes = design.marks.map(mark => mark.ornament.lobes)
  Pattern.all.any(
    pattern => parts_of(pattern).map(part => part.lobes) == lobes and pattern.design() == design
  )
}

// The lines to sketch: first the shapes, and then their scallops. With an `inset`, each circle
// falls a little short of its neighbors, and the scallops short of their opening.
pub fn Pattern.outlines(self, inset: F64 = 0.0) -> List<Outline> {
  parts = parts_of(self)
  lines = parts.map(
    part => (if part.shape is :ring(_) { shrunk(part.shape, inset) } else { part.shape }).outline()
  )
  scallops = parts
    .filter(part => part.lobes > 0)
    .map(part => foil(shrunk(part.shape, 1.5 * inset), part.lobes))
  lines + scallops
}

fn shrunk(shape: Shape, by: F64) -> Shape {
  match shape {
    :arch(arch) => :arch(arch.grown(-by))
    :ring(ring) => :ring(Ring { ..ring, radius: ring.radius - by })
    :bar(_) | :petal(_) => shape
  }
}

fn parts_of(pattern: Pattern) -> List<Part> {
  match pattern {
    :two_lights => [
      frame(),
      upright(320.0, top: 470.0),
      head(110.0, 320.0, spring: 470.0, lobes: 3),
      head(320.0, 530.0, spring: 470.0, lobes: 3),
      circle(xy(320.0, 206.0), 127.0, lobes: 6),
    ]
    :three_circles => [
      frame(),
      upright(250.0, top: 578.0),
      upright(390.0, top: 578.0),
      head(110.0, 250.0, spring: 578.0, lobes: 3),
      head(390.0, 530.0, spring: 578.0, lobes: 3),
      head(250.0, 390.0, spring: 578.0, rise: 1.2, lobes: 3),
      circle(xy(218.0, 362.0), 102.0, lobes: 4),
      circle(xy(422.0, 362.0), 102.0, lobes: 4),
      circle(xy(320.0, 178.0), 107.0, lobes: 5),
    ]
    :great_window => great_window()
    :interlace => interlace()
    :rose => rose()
  }
}

fn great_window() -> List<Part> {
  halves: List<Part> = [
    frame(),
    upright(320.0, top: 470.0),
    head(110.0, 320.0, spring: 470.0),
    head(320.0, 530.0, spring: 470.0),
    circle(xy(320.0, 206.0), 127.0, lobes: 8),
    upright(215.0, top: 520.0),
    upright(425.0, top: 520.0),
  ]
  lights =
    [110.0, 215.0, 320.0, 425.0].map(left => head(left, left + 105.0, spring: 520.0, lobes: 3))
  halves + lights + [215.0, 425.0].map(x => circle(xy(x, 378.0), 68.0, lobes: 4))
}

// Every rib is struck with the compass at the same opening as for the window's own arch.
fn interlace() -> List<Part> {
  ribs = [
    Bar { from: xy(250.0, 410.0), to: xy(390.0, 97.0), bow: 36.6 },
    Bar { from: xy(250.0, 410.0), to: xy(180.0, 178.0), bow: -17.9 },
  ].flat_map(rib => [Shape.bar(rib), Shape.bar(rib).mirrored(320.0)].list())
  mullions: List<Part> = [frame(), upright(250.0, top: 410.0), upright(390.0, top: 410.0)]
  lights = [110.0, 250.0, 390.0].map(left => head(left, left + 140.0, spring: 470.0, lobes: 3))
  mullions + ribs.map(shape => Part { shape }) + lights
}

fn rose() -> List<Part> {
  middle = xy(320.0, 400.0)
  petals = [0, 4, 2, 6, 1, 7, 3, 5].map(
    i => circle(
      middle + polar(tau * F64(i - 2) / 8.0, 202.5),
      77.5,
      lobes: if i % 2 == 0 { 4 } else { 3 },
    )
  )
  [circle(middle, 285.0), circle(middle, 130.0, lobes: 8)].list() + petals
}

fn frame() -> Part {
  Part { shape: :arch(Arch { left: 110.0, right: 530.0, apex: 46.0, spring: 410.0, foot: 750.0 }) }
}

fn upright(x: F64, top: F64) -> Part {
  Part { shape: :bar(Bar { from: xy(x, top), to: xy(x, 738.0) }) }
}

fn head(left: F64, right: F64, spring: F64, rise: F64 = 0.866, lobes: LobeCount = 0) -> Part {
  apex = spring - rise * (right - left)
  Part { shape: :arch(Arch { left, right, apex, spring, foot: spring }), lobes }
}

fn circle(center: Point, radius: F64, lobes: LobeCount = 0) -> Part {
  Part { shape: :ring(Ring { center, radius }), lobes }
}
