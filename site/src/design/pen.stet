// What a stroke of the pen does to a design.
import ../fitting/closeness { reach }
import ../geometry/point { Point, xy }
import ../geometry/shape { Arch, Bar, Shape }
import ../sketch/fit { fit_shape, fit_straight }
import ../sketch/reading { Figure, host_of, read_stroke }
import ../sketch/stroke
import ./change { Change }
import ./design { Design, Mark, max_marks }
import ./ornament { Ornament }

pub type Refusal =
  | unreadable
  | already_there
  | too_many_lobes
  | too_many_marks
  | off_the_floor
  | would_touch

pub fn draw(design: Design, rough: [Point]) -> Change {
  match read_stroke(rough, design.shapes()) {
    :scallops(host, found, is_whole) => {
      var changed = design
      if not changed.count_in(host, rounded(found), kept(rough), is_whole) {
        fail Refusal.too_many_lobes
      }

      Change.of_ornament(changed, host)
    }
    :figures([figure]) if figure.shape is :bar(_) =>
      joined(design, rough) else add_mark(design, mark_of(figure))
    :figures(figures) => add_marks(design, figures.map(mark_of))
    :unreadable => joined(design, rough) else fail Refusal.unreadable
  }
}

fn mark_of(figure: Figure) -> Mark {
  var ornament = Ornament()
  if not ornament.count_in(rounded(figure.scallops), [], is_whole: true) {
    fail Refusal.too_many_lobes
  }

  Mark { shape: figure.shape, stroke: kept(figure.stroke), ornament }
}

// A stroke is saved with its mark, so it's kept short.
fn kept(rough: [Point]) -> List<Point> {
  rounded(stroke.resampled(rough, max(4.0, stroke.length(rough) / 120.0)))
}

fn rounded(points: [Point]) -> List<Point> {
  points.map(point => xy(point.x.round_to(1), point.y.round_to(1)))
}

pub fn add_mark(design: Design, mark: Mark) -> Change { add_marks(design, [mark]) }

// Adds each of the marks that isn't there already. They're drawn at one moment, so all of them are
// put on the floor before any is fitted.
pub fn add_marks(design: Design, marks: [Mark]) -> Change {
  var drawn = copy design, added = List<Mark>()
  for mark in marks {
    if drawn.marks.any(other => retraces(mark.shape, other.shape)) { continue }
    drawn = with_mark(drawn, mark)
    if with_legs(drawn, mark.shape) is some(fewer) { drawn = fewer }
    if drawn.marks.size > max_marks { fail Refusal.too_many_marks }
    added.push(mark)
  }

  if added.is_empty() { fail Refusal.already_there }
  first = drawn.marks.size - added.size
  change = Change.fitting(drawn, first, count: added.size)

  // Tidying may put a line that was only near another right on top of it.
  shapes = change.design.shapes()
  for at in first..shapes.size {
    if shapes[..at].any(other => retraces(shapes[at], other)) {
      _ = added.remove(at - first)
      return add_marks(design, added)
    }
  }

  change
}

fn with_mark(take design: Design, mark: Mark) -> Design {
  design.redrawn(with_sills(design.marks + [mark], design.marks.size))
    else panic("losing a sill brought two marks together")
}

pub fn retraces(shape: Shape, existing: Shape) -> Bool {
  tolerance = min(20.0, 0.15 * shape.bounds().longer_side())
  outline = existing.outline()
  shape.outline().points(15.0).all(point => outline.distance(point) <= tolerance)
}

// An arch that stands by itself is a whole window, and has a sill. It loses that if it's framed.
pub fn with_sills(marks: [Mark], newest: Int) -> List<Mark> {
  claim result.size == marks.size
  claim every i, mark in marks {
    identical(result[i].ornament, mark.ornament)
      and identical(result[i].shape.without_sill(), mark.shape.without_sill())
      and (i == newest or result[i].shape.is_still(mark.shape))
  }

  var drawn = marks.list()
  for at, mark in marks {
    :arch(arch) = mark.shape else continue
    has_sill = (at == newest or arch.has_sill) and not is_framed(mark.shape, marks)

    // allow(slow-guard): a shape has only five measures to check.
    drawn[at] = Mark { ..mark, shape: :arch(Arch { ..arch, has_sill }) }
  }

  drawn
}

fn is_framed(shape: Shape, marks: [Mark]) -> Bool { marks.any(mark => mark.shape.encloses(shape)) }

// Many people draw an arch or a circle in two halves. If this stroke carries on from one that was
// read as a bar, and the two make such a shape, that takes the bar's place.
fn joined(design: Design, rough: [Point]) -> Change? {
  shapes = design.shapes()
  if host_of(rough, shapes) is some(host) and shapes[host] is :ring(_) { return none }
  is_upright = fit_straight(stroke.steadied(rough))?.is_upright() else false
  for at, mark in reverse design.marks {
    :bar(bar) = mark.shape else continue
    if is_upright and bar.is_upright() { continue }
    whole = end_to_end(mark.stroke, rough) else continue
    shape = fit_shape(stroke.steadied(whole)) else continue
    if shape is :bar(_) { continue }
    var rest = copy design
    rest.remove(at)
    return add_mark(rest, Mark { shape, stroke: kept(whole) })
  }

  none
}

fn end_to_end(first: [Point], second: [Point]) -> List<Point>? {
  if first.is_empty() or second.is_empty() { return none }
  ways = [first.list(), first.reversed()].flat_map(
    before => [(before, second.list()), (before, second.reversed())].list()
  )
  (before, after) = try ways.min_by(((before, after)) => before[before.size - 1].distance(after[0]))
  if before[before.size - 1].distance(after[0]) <= 1.5 * reach { before + after } else { none }
}

// Others draw a window's head and its legs separately, in either order. If the new shape is one of
// those, this gives the design with the legs made part of the window, which comes last.
fn with_legs(design: Design, new: Shape) -> Design? {
  marks = design.marks
  for at, mark in marks {
    :arch(arch) = mark.shape else continue
    legs = marks.filter(other => is_leg(other.shape, arch))
    is_affected = at == marks.size - 1 or is_leg(new, arch)
    if legs.is_empty() or not is_affected or is_framed(mark.shape, marks) { continue }

    foot = legs.map(leg => leg.shape.bounds().bottom).max() else arch.foot
    var rest = copy design
    for i, other in reverse marks {
      if i == at or is_leg(other.shape, arch) { rest.remove(i) }
    }

    // allow(slow-guard): a shape has only five measures to check.
    return with_mark(rest, Mark { ..mark, shape: :arch(Arch { ..arch, foot }) })
  }

  none
}

fn is_leg(shape: Shape, arch: Arch) -> Bool {
  :bar(bar) = shape else return false
  aside = min((bar.from.x - arch.left).abs(), (bar.from.x - arch.right).abs())
  bar.is_upright()
    and aside <= min(reach, 0.2 * arch.span())
    and bar.to.y > arch.foot + reach
    and arch.spring - 2.0 * reach <= bar.from.y <= arch.foot + reach
}
