// Changes to a design that aren't strokes of the pen. They're fitted just as strokes are.
import ../fitting/alike { keeps_alike }
import ../fitting/cause { Cause, Load }
import ../fitting/closeness { come_within }
import ../fitting/contacts { axis_of }
import ../fitting/sets { circles_round }
import ../fitting/sight { hides_no_mark, lies_along_any, retraces, stays_on_floor }
import ../geometry/point { Point, xy }
import ../geometry/shape { Shape, floor_height, floor_width }
import ./change { Change }
import ./design { Design, Mark, SoundShape }
import ./layout { silled }
import ./pen { add_mark }
import ./refusal { Refusal }

// Where each shape is while the one at `at` is dragged. It takes along whatever is inside it, and
// stops at the edge of the floor.
pub fn dragged(design: Design, at: Int, by: Point) -> List<Shape> {
  claim result.size == design.marks.size
  claim every i, mark in design.marks {
    is_carried(design, at, i) or identical(result[i], mark.shape)
  }

  shapes = design.shapes()
  offset = kept_on_floor(shapes[at], by)
  List.filled_by(shapes.size, i => if is_carried(design, at, i) {
    shapes[i].moved(offset)
  } else {
    shapes[i]
  })
}

// A set goes wherever its circle does, and nowhere else.
pub fn is_carried(design: Design, at: Int, other: Int) -> Bool {
  outermost = circles_round(design.sets, other).last() else other
  other == at or outermost == at or design.marks[at].shape.encloses(design.marks[outermost].shape)
}

pub fn carried_with(design: Design, at: Int) -> List<Int> {
  claim every i in 0..design.marks.size { result.has(i) == is_carried(design, at, i) }

  design.positions().filter(i => is_carried(design, at, i))
}

pub fn load_of(design: Design, at: Int) -> Load { Load { at, marks: carried_with(design, at) } }

fn kept_on_floor(shape: Shape, by: Point) -> Point {
  box = shape.bounds()
  xy(
    by.x.clamp(min(-box.left, 0.0), max(floor_width - box.right, 0.0)),
    by.y.clamp(min(-box.top, 0.0), max(floor_height - box.bottom, 0.0)),
  )
}

// The README's rules for a change that drops the mark at `at`, with all that it carries, so that
// the marks of the design `before` stand as `shown`.
pub spec fn is_drop(change: Change, before: Design, at: Int, shown: [Shape]) -> Bool {
  carried = carried_with(before, at)
  change.at == at
    and change.design.marks.size == before.marks.size == shown.size
    and identical(change.design.sets, before.sets)
    and keeps_counts(change.design, before)
    and keeps_in_sight(change.design, before, at, carried)
    and starts_as_shown(change, at, shown)
    and judges_what_is_carried(change, before, carried)
}

spec fn keeps_counts(after: Design, before: Design) -> Bool {
  every i, mark in before.marks { after.marks[i].ornament.has_count_of(mark.ornament) }
}

// The mark doesn't end up under one that was left behind. Nor does any mark, carried or not, come
// to lie along another, or leave the floor.
spec fn keeps_in_sight(after: Design, before: Design, at: Int, carried: [Int]) -> Bool {
  every i, mark in after.marks {
    (carried.has(i) or not retraces(after.marks[at].shape, mark.shape))
      and not mark.shape.has_left_floor(before.marks[i].shape)
      and every j, other in after.marks {
        i == j
          or not retraces(mark.shape, other.shape)
          or retraces(before.marks[i].shape, before.marks[j].shape)
      }
  }
}

// Each mark goes into the fitting where it was shown. Only sills come and go.
spec fn starts_as_shown(change: Change, at: Int, shown: [Shape]) -> Bool {
  every i, shape in shown {
    identical(change.as_drawn[i].without_sill(), shape.without_sill())
      and (i == at or change.as_drawn[i].is_still(shape))
  }
}

// What's carried is judged afresh against what's left behind, and no other pair's record changes.
spec fn judges_what_is_carried(change: Change, before: Design, carried: [Int]) -> Bool {
  every i in 0..before.marks.size {
    every j in 0..i {
      change.design.were_apart(i, j)
        == if carried.has(i) == carried.has(j) {
          before.were_apart(i, j)
        } else {
          not come_within(32.0, change.as_drawn[i], change.as_drawn[j])
        }
    }
  }
}

// Moves a mark that isn't in a set.
pub fn move_mark(design: Design, at: Int, by: Point) -> Change {
  require 0 <= at < design.marks.size, not design.is_in_set(at)

  claim if succeeds { is_drop(result, design, at, dragged(design, at, by)) }

  (shapes, offset) = (dragged(design, at, by), kept_on_floor(design.marks[at].shape, by))
  marks = List.filled_by(design.marks.size, i => {
    mark = design.marks[i]
    if not is_carried(design, at, i) { return mark }
    relaid(mark, shapes[i], point => point + offset)
  })

  prove identical(marks.map(mark => mark.shape), shapes)
  put_down(design, :dropped(load_of(design, at)), marks)
}

// Fits a mark in where it has been dropped or given its width, with all that it carries. `marks`
// are the design's own, as they now stand.
pub fn put_down(design: Design, cause: Cause, marks: [Mark]) -> Change {
  proved require cause is :dropped(load) | :given_a_width(load)
    and 0 <= load.at < design.marks.size == marks.size
    and load.marks == carried_with(design, load.at)
  proved require every i, mark in design.marks { marks[i].ornament.has_count_of(mark.ornament) }

  claim if succeeds {
    is_drop(result, design, cause.first(), marks.map(mark => mark.shape))
  }

  claim if succeeds and cause is :given_a_width(load) {
    keeps_alike(result.as_drawn, result.design.shapes(), load.at)
  }

  :dropped(load) | :given_a_width(load) = cause else never
  (at, carried) = (load.at, load.marks)
  (shapes, places) = (design.shapes(), marks.map(mark => mark.shape))
  if lies_along_any(places[at], places, except: carried) { fail Refusal.already_there }

  // An arch that's taken out of its window goes without a sill if that would touch something that
  // it carries, and that it wasn't close to, or would hide a mark.
  var put = List.filled_by(marks.size, i => silled(marks[i], places, is_newest: i == at))
  is_sill_in_the_way = design.redrawn(put, carried: carried) is none
    or places.any(other => retraces(other, put[at].shape) and not retraces(other, places[at]))
  if is_sill_in_the_way { put[at] = marks[at] }

  // Two marks that are carried keep their gap only to within rounding, so they too could touch.
  dropped = design.redrawn(put, carried: carried) else fail Refusal.would_touch
  var change = Change.fitting(dropped, design.positions(), cause)
  var fitted = change.design.shapes()

  // Tidying may put a line that was only near another right on top of it, and that's refused. But
  // where closing a gap would hide any other mark, the gap is left.
  if lies_along_any(fitted[at], fitted, except: carried) { fail Refusal.already_there }
  if not hides_no_mark(shapes, fitted) {
    change = Change.fitting(dropped, design.positions(), cause, proviso: :nothing_hidden)
    fitted = change.design.shapes()
    if lies_along_any(fitted[at], fitted, except: carried) or not hides_no_mark(shapes, fitted) {
      fail Refusal.already_there
    }
  }

  if not stays_on_floor(shapes, fitted) { fail Refusal.off_the_floor }

  // These four are the parts of `is_drop`.
  prove keeps_in_sight(change.design, design, at, carried_with(design, at))
  prove keeps_counts(change.design, design)
  prove starts_as_shown(change, at, places)
  prove judges_what_is_carried(change, design, carried_with(design, at))
  change
}

// Adds a copy of a mark, with its lobes, on the other side of its window.
pub fn mirror_mark(design: Design, at: Int) -> Change {
  require 0 <= at < design.marks.size

  claim if succeeds { result.adds_to(design) and result.starts_from(design) }
  claim if succeeds { result.at == result.kept.size }
  claim if succeeds and design.marks[at].shape is not :bar(_) {
    result.design.marks[result.at].ornament.has_count_of(design.marks[at].ornament)
  }

  mark = design.marks[at]
  axis = axis_of(mark.shape, design.shapes())
  add_mark(design, relaid(mark, mark.shape.mirrored(axis), point => point.mirrored(axis)))
}

// The mark with another shape, and with each point of its chalk at its new `place`.
pub fn relaid(mark: Mark, shape: Shape, place: fn(Point) -> Point) -> Mark {
  claim if succeeds {
    identical(result.shape, shape) and result.ornament.has_count_of(mark.ornament)
  }

  Mark {
    shape: SoundShape.of(shape) else fail Refusal.off_the_floor,
    stroke: mark.stroke.map(place),
    ornament: mark.ornament.with_sketch_moved(place),
  }
}
