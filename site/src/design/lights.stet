// Puts pointed heads over the lights of a window, which are the spaces between its uprights.
import ../fitting/rules { has_same_levels }
import ../fitting/sight { retraces }
import ../fitting/tidy { stray, uprights }
import ../geometry/point { xy }
import ../geometry/shape { Arch, Bar, Shape, equilateral_rise, least_span }
import ../masonry/course { windows }
import ./change { Change }
import ./design { Design, Mark, SoundShape }
import ./pen { add_marks }

// An arch for each light that lacks one.
pub fn missing_heads(design: Design) -> List<Mark> {
  claim every head in result { head.shape is :arch(_) and head.ornament.lobes == 0 }

  rows_of_heads(without_spokes(design))
    .flat_map(row => row.filter_map(head => SoundShape.of(:arch(head))))
    .filter(shape => shape.is_on_floor())
    .map(shape => Mark { shape })
}

// A bar that's in a set doesn't divide a window into lights, even if it's upright.
fn without_spokes(design: Design) -> List<Shape> {
  design.positions()
    .filter(at => not (design.marks[at].shape is :bar(_) and design.is_in_set(at)))
    .map(at => design.marks[at].shape)
}

// The heads that each window lacks.
fn rows_of_heads(shapes: [Shape]) -> List<List<Arch>> {
  claim every row in result { is_set_out_level(row) }

  windows(shapes)
    .filter_map(shape => if shape is :arch(window) { heads_for(window, shapes) } else { none })
}

// Adds the missing heads. An upright that stopped in midair above them is cut down to meet them,
// and so is its twin if that ends on a ring.
pub fn add_heads(design: Design) -> Change {
  claim if succeeds { result.adds_to(design) }

  // The older marks go into the fitting where they stood, but that an upright may be shorter.
  claim if succeeds {
    every i, was in result.kept {
      shape = design.marks[was].shape
      result.as_drawn[i].is_still(shape) or is_cut_from(result.as_drawn[i], shape)
    }
  }

  claim if succeeds {
    every i in result.kept.size..result.design.marks.size {
      result.as_drawn[i] is :arch(_) and result.design.marks[i].ornament.lobes == 0
    }
  }

  claim if succeeds { has_level_heads(result, design) }

  // No head ends up hidden under an earlier mark.
  claim if succeeds {
    every i in result.kept.size..result.design.marks.size {
      every j in 0..i {
        not retraces(result.design.marks[i].shape, result.design.marks[j].shape)
      }
    }
  }

  (heads, shapes) = (missing_heads(design), design.shapes())
  stumps = uprights(without_spokes(design)).filter_map(bar => cut_from_midair(bar, heads, shapes))
  marks = List.filled_by(design.marks.size, at => {
    mark = design.marks[at]
    :bar(bar) = mark.shape else return mark
    if design.is_in_set(at) { return mark }
    cut = cut_from_midair(bar, heads, shapes) else cut_like_twin(bar, stumps, shapes)

    // allow(slow-guard): a shape has only five measures to check.
    Mark { ..mark, shape: :bar(cut else bar) }
  })

  // Only rounding could bring a shorter upright nearer to a mark, and then nothing is cut.
  ready = design.redrawn(marks) else design

  // Only uprights are cut, and none is taken off the floor. Saying so here keeps the proof quick.
  prove every i, mark in design.marks {
    shape = ready.marks[i].shape
    (identical(shape, mark.shape) or is_cut_from(shape, mark.shape))
      and not shape.has_left_floor(mark.shape)
  }

  // Each head is tidied by itself, and may find a level that the rest of its row can't follow.
  change = add_marks(ready, heads)
  if has_level_heads(change, design) { return change }
  level = add_marks(ready, heads, proviso: :same_levels)
  prove every row in rows_of_heads(without_spokes(design)) { is_level(row, level) } by {
    stays_level(row, level)
  }

  level
}

// Whether the heads that a press has added to each window of the design spring from one level.
fn has_level_heads(change: Change, design: Design) -> Bool {
  rows_of_heads(without_spokes(design)).all(row => is_level(row, change))
}

fn is_level(row: [Arch], change: Change) -> Bool {
  every i in change.kept.size..change.as_drawn.size {
    every j in change.kept.size..i {
      not (is_in_row(change.as_drawn[i], row) and is_in_row(change.as_drawn[j], row))
        or change.design.marks[i].shape.springing() == change.design.marks[j].shape.springing()
    }
  }
}

fn is_in_row(shape: Shape, row: [Arch]) -> Bool {
  shape is :arch(arch) and row.any(head => head.left == arch.left and head.spring == arch.spring)
}

proof fn stays_level(row: [Arch], change: Change) {
  require is_set_out_level(row), has_same_levels(change.as_drawn, change.design.shapes())

  claim is_level(row, change)
}

spec fn is_cut_from(shape: Shape, whole: Shape) -> Bool {
  (shape, whole) is (:bar(cut), :bar(bar))
    and bar.is_upright()
    and bar.from.y < cut.from.y < bar.to.y
    and identical(cut, Bar { ..bar, from: xy(bar.from.x, cut.from.y) })
}

fn cut_from_midair(bar: Bar, heads: [Mark], shapes: [Shape]) -> Bar? {
  if shapes.count(other => ends_on(bar, other)) != 1 { return none }
  heads
    .map(mark => mark.shape.bounds())
    .filter(box => bar.from.x == box.left or bar.from.x == box.right)
    .filter_map(box => cut_down(bar, box.bottom))
    .first()
}

// `stumps` are the uprights that were in midair, as they've been cut.
fn cut_like_twin(bar: Bar, stumps: [Bar], shapes: [Shape]) -> Bar? {
  if not shapes.any(other => other is :ring(_) and ends_on(bar, other)) { return none }
  for window in windows(shapes) {
    image = bar.from.mirrored(window.bounds().middle().x)
    twin =
      stumps.first_where(stump => window.holds(stump.from) and stump.from.x.is_near(image.x, stray))
    if twin is some(stump) and cut_down(bar, stump.from.y) is some(cut) { return cut }
  }

  none
}

fn ends_on(bar: Bar, other: Shape) -> Bool { other.outline().distance(bar.from) < 1.0 }

// It's none unless the bar is an upright that runs through that level, with enough left to carve
// and to see.
fn cut_down(bar: Bar, level: F64) -> Bar? {
  if not (bar.is_upright() and bar.from.y < level < bar.to.y) { return none }
  cut = Bar { ..bar, from: xy(bar.from.x, level) }
  if Shape.bar(cut).is_sound() and not Shape.bar(cut).has_left_floor(:bar(bar)) {
    cut
  } else {
    none
  }
}

spec fn is_set_out_level(row: [Arch]) -> Bool {
  every one in row {
    every other in row { identical(one.spring, other.spring) }
  }
}

fn heads_for(window: Arch, shapes: [Shape]) -> List<Arch> {
  claim is_set_out_level(result)

  mullions = uprights(shapes).filter(
    bar => window.left + 10.0 < bar.from.x < window.right - 10.0
      and (bar.to.y - window.foot).abs() < 40.0
  )
  lowest_top = mullions.map(bar => bar.from.y).max() else return []
  lines = ([window.left, window.right] + mullions.map(bar => bar.from.x)).sorted()
  lights = List
    .filled_by(lines.size - 1, i => (lines[i], lines[i + 1]))
    .filter(((left, right)) => right - left >= least_span)
    .filter(((left, right)) => not shapes.any(shape => spans(shape, window, left, right)))

  // The heads spring from one level, which is lowered until they're under the window's own arch and
  // clear the rings above them. If the window is too short for that, a wide light goes without.
  highest = max(lowest_top, window.spring)
  steps = ((window.foot - highest) / 6.0).to_int_clamped(1, 100)
  rows = List.filled_by(
    steps,
    step => lights.map(((left, right)) => head(left, right, highest + 6.0 * F64(step))),
  )
  inside = rows.filter(row => row.all(arch => is_under(window, arch)))
  inside.first_where(row => row.all(arch => is_clear_of_rings(arch, shapes)))
    else inside.first()
    else rows[0].filter(arch => is_under(window, arch))
}

fn is_under(window: Arch, arch: Arch) -> Bool { Shape.arch(window).holds(arch.tip(), margin: 1.0) }

fn head(left: F64, right: F64, spring: F64) -> Arch {
  Arch { left, right, apex: spring - equilateral_rise * (right - left), spring, foot: spring }
}

fn spans(shape: Shape, window: Arch, left: F64, right: F64) -> Bool {
  shape is :arch(arch)
    and arch.left.is_near(left, 20.0)
    and arch.right.is_near(right, 20.0)
    and arch.apex < window.foot
    and arch.foot > window.apex
}

fn is_clear_of_rings(arch: Arch, shapes: [Shape]) -> Bool {
  shapes.all(
    shape => shape is not :ring(_) or (shape.gap(:arch(arch)) > 0.5 and not shape.holds(arch.tip()))
  )
}
