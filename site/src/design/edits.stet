// Changes to a design that aren't strokes of the pen. They're fitted just as strokes are.
import ../fitting/closeness { come_within }
import ../fitting/contacts { axis_of }
import ../fitting/hiding { hides_no_mark, retraces }
import ../fitting/rules { stays_on_floor }
import ../fitting/sets { circles_round }
import ../geometry/point { Point, xy }
import ../geometry/shape { Shape, floor_height, floor_width }
import ./change { Change }
import ./design { Design, Mark, SoundShape }
import ./layout { silled }
import ./pen { Refusal, add_mark }

// Where each shape is while the one at `at` is dragged. It takes along whatever is inside it, and
// stops at the edge of the floor.
pub fn dragged(design: Design, at: Int, by: Point) -> List<Shape> {
  shapes = design.shapes()
  offset = kept_on_floor(shapes[at], by)
  List.filled_by(shapes.size, i => if is_carried(design, at, i) {
    shapes[i].moved(offset)
  } else {
    shapes[i]
  })
}

// A set goes wherever its circle does, and nowhere else.
fn is_carried(design: Design, at: Int, other: Int) -> Bool {
  outermost = circles_round(design.sets, other).last() else other
  other == at or outermost == at or design.marks[at].shape.encloses(design.marks[outermost].shape)
}

fn kept_on_floor(shape: Shape, by: Point) -> Point {
  box = shape.bounds()
  xy(
    by.x.clamp(min(-box.left, 0.0), max(floor_width - box.right, 0.0)),
    by.y.clamp(min(-box.top, 0.0), max(floor_height - box.bottom, 0.0)),
  )
}

// Moves a mark that isn't in a set.
pub fn move_mark(design: Design, at: Int, by: Point) -> Change {
  require 0 <= at < design.marks.size, not design.is_in_set(at)

  claim if succeeds {
    result.at == at
      and result.design.marks.size == design.marks.size
      and identical(result.design.sets, design.sets)
  }

  // Moving changes no count.
  claim if succeeds {
    every i, mark in design.marks { result.design.marks[i].ornament.has_count_of(mark.ornament) }
  }

  // It doesn't end up hidden under a mark that was left behind.
  claim if succeeds {
    every i in 0..design.marks.size {
      is_carried(design, at, i)
        or not retraces(result.design.marks[at].shape, result.design.marks[i].shape)
    }
  }

  // Nor does any mark, carried or not, come to lie along another.
  claim if succeeds {
    every i, mark in result.design.marks {
      every j, other in result.design.marks {
        i == j
          or not retraces(mark.shape, other.shape)
          or retraces(design.marks[i].shape, design.marks[j].shape)
      }
    }
  }

  claim if succeeds {
    every i, mark in design.marks { not result.design.marks[i].shape.has_left_floor(mark.shape) }
  }

  // Each mark is dropped where it was shown while it was dragged. Only sills come and go.
  claim if succeeds {
    every i, shown in dragged(design, at, by) {
      identical(result.as_drawn[i].without_sill(), shown.without_sill())
        and (i == at or result.as_drawn[i].is_still(shown))
    }
  }

  // What's carried is judged afresh against what's left behind, and no other pair's record changes.
  claim if succeeds {
    every i in 0..design.marks.size {
      every j in 0..i {
        result.design.were_apart(i, j)
          == if is_carried(design, at, i) == is_carried(design, at, j) {
            design.were_apart(i, j)
          } else {
            not come_within(32.0, result.as_drawn[i], result.as_drawn[j])
          }
      }
    }
  }

  shapes = design.shapes()
  offset = kept_on_floor(shapes[at], by)
  var marks = List<Mark>(), carried = List<Int>()
  for i, mark in design.marks {
    invariant marks.size == i
    invariant every done in 0..i {
      marks[done].ornament.has_count_of(design.marks[done].ornament)
        and identical(
          marks[done].shape,
          if is_carried(design, at, done) { shapes[done].moved(offset) } else { shapes[done] },
        )
    }

    invariant every k in 0..shapes.size { carried.has(k) == (k < i and is_carried(design, at, k)) }

    if is_carried(design, at, i) {
      marks.push(redrawn(mark, mark.shape.moved(offset), point => point + offset))
      carried.push(i)
    } else if retraces(shapes[at].moved(offset), mark.shape) {
      fail Refusal.already_there
    } else {
      marks.push(mark)
    }
  }

  // An arch that's taken out of its window goes without a sill if that would touch something that
  // it carries, and that it wasn't close to, or would hide a mark.
  places = marks.map(mark => mark.shape)
  var put = List.filled_by(marks.size, i => silled(marks[i], places, is_newest: i == at))
  is_sill_in_the_way = design.redrawn(put, carried: carried) is none
    or places.any(other => retraces(other, put[at].shape) and not retraces(other, places[at]))
  if is_sill_in_the_way { put[at] = marks[at] }

  // Two marks that are carried keep their gap only to within rounding, so they too could touch.
  dropped = design.redrawn(put, carried: carried) else fail Refusal.would_touch
  var change = Change.fitting(dropped, design.positions(), at, carried: carried)

  // Where closing a gap would hide a mark, the gap is left.
  if not lies_on_one_left(change, carried) and not hides_no_mark(shapes, change.design.shapes()) {
    change =
      Change.fitting(dropped, design.positions(), at, carried: carried, proviso: :nothing_hidden)
  }

  fitted = change.design.shapes()
  if lies_on_one_left(change, carried) or not hides_no_mark(shapes, fitted) {
    fail Refusal.already_there
  }

  if not stays_on_floor(shapes, fitted) { fail Refusal.off_the_floor }
  change
}

// Tidying may put a line that was only near another right on top of it.
fn lies_on_one_left(change: Change, carried: [Int]) -> Bool {
  marks = change.design.marks
  any i in 0..marks.size {
    not carried.has(i) and retraces(marks[change.at].shape, marks[i].shape)
  }
}

// Adds a copy of a mark, with its lobes, on the other side of its window.
pub fn mirror_mark(design: Design, at: Int) -> Change {
  require 0 <= at < design.marks.size

  claim if succeeds { result.adds_to(design) and result.starts_from(design) }
  claim if succeeds { result.at == result.kept.size }
  claim if succeeds and design.marks[at].shape is not :bar(_) {
    result.design.marks[result.at].ornament.has_count_of(design.marks[at].ornament)
  }

  mark = design.marks[at]
  axis = axis_of(mark.shape, design.shapes())
  add_mark(design, redrawn(mark, mark.shape.mirrored(axis), point => point.mirrored(axis)))
}

pub fn redrawn(mark: Mark, shape: Shape, place: fn(Point) -> Point) -> Mark {
  claim if succeeds {
    identical(result.shape, shape) and result.ornament.has_count_of(mark.ornament)
  }

  Mark {
    shape: SoundShape.of(shape) else fail Refusal.off_the_floor,
    stroke: mark.stroke.map(place),
    ornament: mark.ornament.redrawn(place),
  }
}
