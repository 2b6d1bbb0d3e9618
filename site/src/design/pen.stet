// What a stroke of the pen does to a design.
import ../fitting/closeness { reach }
import ../fitting/rules { Proviso, has_same_levels }
import ../fitting/sight { lies_along_any, retraces, stays_on_floor }
import ../geometry/point { Point, xy }
import ../sketch/fit { fit_shape, fit_straight }
import ../sketch/joining { follows, is_mostly_drawn }
import ../sketch/reading { Figure, host_of, read_stroke }
import ../sketch/stroke
import ./change { Change }
import ./design { Design, Mark, max_marks }
import ./layout { Layout, silled }
import ./ornament { Ornament }
import ./refusal { Refusal }

pub fn draw(design: Design, rough: [Point]) -> Change {
  spec reading = read_stroke(rough, design.shapes())

  // Scallops add a lobe each and do nothing else. They're refused only if that's too many.
  claim if reading is :scallops(host, found, is_whole) {
    wanted = found.size + (if is_whole { 0 } else { design.marks[host].ornament.lobes })
    succeeds == (wanted <= 24)
      and if succeeds {
        result.at == host
          and result.design.marks[host].ornament.lobes == wanted
          and result.design.differs_only_in_ornament(design, host)
      }
  }

  claim if succeeds and reading is not :scallops(_, _, _) {
    result.adds_to(design) and result.starts_from(design)
  }

  // No stroke takes away a line that was drawn, unless the mark that replaces it runs along it.
  claim if succeeds { result.loses_no_bar_of(design) }

  // A new opening has a lobe for each scallop that it was drawn with.
  claim if succeeds
      and reading is :figures(figures)
      and (every figure in figures { figure.shape is not :bar(_) }) {
    every i in result.kept.size..result.design.marks.size {
      any figure in figures {
        identical(result.as_drawn[i].without_legs(), figure.shape.without_legs())
          and result.design.marks[i].ornament.lobes == figure.scallops.size
      }
    }
  }

  // No other stroke makes a lobe, though it may give legs to a window that has some.
  claim if succeeds
      and reading is :unreadable | :figures([Figure { shape: :bar(_), scallops: [], .. }]) {
    every i in result.kept.size..result.design.marks.size {
      result.design.marks[i].ornament.lobes == 0 or result.rejoins(i, design)
    }
  }

  match read_stroke(rough, design.shapes()) {
    :scallops(host, found, is_whole) => {
      var changed = design
      if not changed.count_in(host, rounded(found), shortened(rough), is_whole) {
        fail Refusal.too_many_lobes
      }

      Change.of_ornament(changed, host)
    }
    :figures([figure]) if figure.shape is :bar(_) =>
      joined(design, rough) else add_mark(design, mark_of(figure))
    :figures(figures) => add_marks(design, figures.map(mark_of))
    :unreadable => joined(design, rough) else fail Refusal.unreadable
  }
}

fn mark_of(figure: Figure) -> Mark {
  claim succeeds == (figure.scallops.size <= 24)
  claim if succeeds {
    identical(result.shape, figure.shape) and result.ornament.lobes == figure.scallops.size
  }

  var ornament = Ornament()
  if not ornament.count_in(rounded(figure.scallops), [], is_whole: true) {
    fail Refusal.too_many_lobes
  }

  Mark { shape: figure.shape, stroke: shortened(figure.stroke), ornament }
}

// A stroke is saved with its mark, so it's kept short.
fn shortened(rough: [Point]) -> List<Point> {
  rounded(stroke.resampled(rough, max(4.0, stroke.length(rough) / 120.0)))
}

fn rounded(points: [Point]) -> List<Point> {
  points.map(point => xy(point.x.round_to(1), point.y.round_to(1)))
}

pub fn add_mark(design: Design, mark: Mark) -> Change { add_marks(design, [mark]) }

// Adds each of the marks that isn't there already, in place of the bar at `replaced` if there's
// one. They're drawn at one moment, so all of them are put on the floor before any is fitted.
pub fn add_marks(
  design: Design,
  marks: [Mark],
  replaced: Int? = none,
  proviso: Proviso? = none,
) -> Change {
  claim if succeeds { result.adds_to(design) and result.starts_from(design) }
  claim if succeeds { result.design.marks.size <= result.kept.size + marks.size }
  claim if succeeds { result.loses_no_bar_but(replaced, design) }
  claim if succeeds and proviso == :same_levels {
    has_same_levels(result.as_drawn, result.design.shapes())
  }

  // No new mark ends up hidden under an earlier one.
  claim if succeeds {
    every i in result.kept.size..result.design.marks.size {
      every j in 0..i {
        not retraces(result.design.marks[i].shape, result.design.marks[j].shape)
      }
    }
  }

  // Nothing is refused because it can't be fitted, or while the floor has room for all of it.
  claim if fails refusal {
    refusal is :already_there | :off_the_floor
      or (refusal is :too_many_marks and design.marks.size + marks.size > 60)
  }

  // Each new mark is one of these with its own ornament, or a window that one is a leg of.
  claim if succeeds {
    every i in result.kept.size..result.design.marks.size {
      any mark in marks {
        result.makes(i, mark) or (mark.shape is :bar(_) and result.rejoins(i, design))
      }
    }
  }

  var layout = Layout.of(design, replaced)
  for i, mark in marks {
    invariant identical(layout.design, design) and layout.drawn.size <= i
    invariant layout.older.size <= design.marks.size and layout.replaced == replaced
    invariant layout.new.is_empty() or layout.older.size + layout.new.size <= 60
    invariant every drawn in layout.drawn {
      any given in marks { identical(drawn, given) }
    }

    if lies_along_any(mark.shape, layout.shapes()) { continue }
    layout.add(mark)
    if layout.older.size + layout.new.size > max_marks { fail Refusal.too_many_marks }
  }

  if layout.new.is_empty() { fail Refusal.already_there }
  kept = layout.kept()
  if not stays_on_floor(design.shapes_at(kept), layout.shapes()) { fail Refusal.off_the_floor }
  first = layout.older.size
  change = Change.fitting(layout.judged(), kept, :drawn(first), proviso: proviso)

  // Tidying may put a line that was only near another right on top of it.
  shapes = change.design.shapes()
  for at in first..shapes.size {
    invariant every i in first..at {
      every j in 0..i {
        not retraces(change.design.marks[i].shape, change.design.marks[j].shape)
      }
    }

    if lies_along_any(shapes[at], shapes[..at]) {
      var rest = copy layout.drawn
      _ = rest.remove(at - first)
      return add_marks(design, rest, replaced: replaced, proviso: proviso)
    }
  }

  change
}

// Many people draw an arch or a circle in two halves. If this stroke carries on from one that was
// read as a bar, and the two drew such a shape, that takes the bar's place.
fn joined(design: Design, rough: [Point]) -> Change? {
  claim if succeeds and result is some(change) {
    change.adds_to(design)
      and change.starts_from(design)
      and change.loses_no_bar_of(design)
      and every i in change.kept.size..change.design.marks.size {
        change.design.marks[i].ornament.lobes == 0
      }
  }

  shapes = design.shapes()
  if host_of(rough, shapes) is some(host) and shapes[host] is :ring(_) | :petal(_) { return none }
  is_upright = fit_straight(stroke.steadied(rough))?.is_upright() else false
  chalk = shortened(rough)
  for at, mark in reverse design.marks {
    :bar(bar) = mark.shape else continue
    if design.is_in_set(at) or (is_upright and bar.is_upright()) { continue }
    whole = end_to_end(mark.stroke, rough) else continue
    shape = fit_shape(stroke.steadied(whole)) else continue
    if shape is :bar(_) { continue }
    made = Mark { shape, stroke: shortened(whole) }
    laid = silled(made, shapes, is_newest: true).shape
    if not (follows(laid, mark.stroke) and follows(laid, chalk)) { continue }
    if not is_mostly_drawn(shape, mark.stroke, chalk) { continue }

    // If it's given legs too, its sill goes down with them, and may leave a stroke behind.
    change = add_marks(design, [made], replaced: at)
    on_legs = change.as_drawn[change.at]
    if follows(on_legs, mark.stroke) and follows(on_legs, chalk) { return change }
  }

  none
}

fn end_to_end(first: [Point], second: [Point]) -> List<Point>? {
  if first.is_empty() or second.is_empty() { return none }
  ways = [first.list(), first.reversed()].flat_map(
    before => [(before, second.list()), (before, second.reversed())].list()
  )
  (before, after) = try ways.min_by(((before, after)) => before[before.size - 1].distance(after[0]))
  if before[before.size - 1].distance(after[0]) <= 1.5 * reach { before + after } else { none }
}
