// What the page says about marks, in a mason's words.
import ../fitting/contacts { touch_points }
import ../fitting/tie { exact }
import ../geometry/foil { max_lobes }
import ../geometry/shape { Shape }
import ./change { Change }
import ./design { Design, Mark, max_marks }
import ./refusal { Refusal }
import ./width { least_width, most_width }

pub fn name(mark: Mark) -> Text {
  lobes = mark.ornament.lobes
  match mark.shape {
    :arch(arch) => {
      kind = arch_name(arch.radius() / arch.span())
      if lobes == 0 { kind } else { "Cusped {kind.lower_ascii()}" }
    }
    :ring(_) => ring_name(lobes)
    :bar(bar) if bar.is_upright() => "Mullion"
    :bar(bar) if bar.is_level() => "Transom"
    :bar(bar) => if bar.bow == 0.0 { "Bar" } else { "Rib" }
    :petal(_) => if lobes == 0 { "Petal" } else { "Cusped petal" }
  }
}

// A spoke has that name whichever way it points.
pub fn name_at(design: Design, at: Int) -> Text {
  mark = design.marks[at]
  set = design.set_with(at) else return name(mark)
  :bar(bar) = mark.shape else return name(mark)
  if bar.curve().offset(design.marks[set.circle].shape.middle()).abs() < exact {
    "Spoke"
  } else {
    "Bar"
  }
}

// Arches are named by how wide the compass is opened, as a share of the span.
fn arch_name(opening: F64) -> Text {
  if opening < 0.98 {
    "Drop arch"
  } else if opening <= 1.02 {
    "Equilateral arch"
  } else {
    "Lancet arch"
  }
}

table ring_name(lobes: Int) -> Str {
  0      => "Roundel"
  1 or 2 => "Lobed roundel"
  3      => "Trefoil"
  4      => "Quatrefoil"
  5      => "Cinquefoil"
  6      => "Sexfoil"
  7      => "Septfoil"
  8      => "Octofoil"
  else   => "Multifoil"
}

fn size(shape: Shape) -> Text {
  match shape {
    :arch(arch) => "{meters(arch.span())} wide"
    :ring(ring) => "{meters(2.0 * ring.radius)} across"
    :bar(bar) => "{meters(bar.curve().length())} long"
    :petal(petal) => "{meters(petal.span())} wide"
  }
}

fn meters(length: F64) -> Text { "{(length / 100.0).to_fixed(2)} m" }

pub fn summary(design: Design, at: Int) -> Text {
  mark = design.marks[at]
  if mark.ornament.scallops.is_empty() {
    "{name_at(design, at)}, {size(mark.shape)}.{set_news(design, at)}"
  } else {
    lobe_news(mark) + set_news(design, at)
  }
}

fn set_news(design: Design, at: Int) -> Text {
  if design.is_in_set(at) { " It's one of a set of {design.fellows(at).size}." } else { "" }
}

fn lobe_news(mark: Mark) -> Text {
  counted = mark.ornament.scallops.size.with_noun("scallop", "scallops")
  if mark.ornament.is_corrected {
    "{name(mark)}: {counted} counted, corrected to {mark.ornament.lobes}."
  } else {
    "{name(mark)}: {counted} counted. If that's wrong, press − or +."
  }
}

// Enough to tell one design from another without seeing them.
pub fn contents(design: Design) -> Text {
  first = design.marks.first() else return "No marks"
  others = (design.marks.size - 1).with_noun("other mark", "other marks")
  "{name(first)}, {size(first.shape)}{if design.marks.size > 1 { ", and {others}" } else { "" }}"
}

pub fn news(change: Change) -> Text {
  mark = change.design.marks[change.at]
  if change.is_ornament { return summary(change.design, change.at) }

  outline = mark.shape.outline()
  touches = touch_points(change.design.shapes()).count(point => outline.distance(point) < 0.1)
  if touches == 0 { return summary(change.design, change.at) }
  "{name_at(change.design, change.at)}, fitted to touch at {touches.with_noun("point", "points")}."
    + set_news(change.design, change.at)
}

// Spokes that are counted again or dragged may lose their petals.
pub fn news_since(before: Design, change: Change) -> Text {
  if arched_count(change.design) < arched_count(before) {
    "{news(change)} There's no room for the petals."
  } else {
    news(change)
  }
}

fn arched_count(design: Design) -> Int { design.sets.count(set => not set.petals.is_empty()) }

pub fn removal(design: Design, at: Int) -> Text {
  if design.is_in_set(at) {
    "The set of {design.fellows(at).size} was removed."
  } else {
    "{name_at(design, at)} removed."
  }
}

pub fn excuse(refusal: Refusal) -> Text {
  match refusal {
    :unreadable => "The mason couldn't read that. Try an arch, a line or a circle, a little larger."
    :already_there => "That line is already there."
    :off_the_floor => "That would be off the floor, where you couldn't see it."
    :would_touch => "Two marks that were drawn apart would touch there. Try a little to one side."
    :too_many_lobes => "An opening has room for {max_lobes} lobes, and that would make more."
    :too_many_marks => "The floor has room for {max_marks} marks. Remove one to draw another."
    :too_many_copies(total) =>
      "That would make {total} marks, and the floor has room for {max_marks}."
    :out_of_its_circle => "A set stays in its circle. To take one out, set Repeat to 1."
    :not_a_width => "A width is a whole number from {least_width} to {most_width}."
    :too_small => "At that width, a mark would be too small to carve."
    :no_room_for_petals => "At that width, the petals would have no room."
    :copy_too_small => "The copies would be too small to carve."
    :copy_hidden => "A copy would lie along another mark."
    :copy_off_the_floor => "A copy would be off the floor, where you couldn't see it."
  }
}

// A width is refused for some of the same reasons as a move, but nothing was drawn or dragged.
pub fn width_excuse(refusal: Refusal) -> Text {
  match refusal {
    :already_there => "At that width, a mark would lie along another."
    :off_the_floor => "At that width, a mark would be off the floor, where you couldn't see it."
    :would_touch => "At that width, two marks that were drawn apart would touch."
    else => excuse(refusal)
  }
}
