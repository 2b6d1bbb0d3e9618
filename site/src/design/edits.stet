// Changes to a design that aren't strokes of the pen. They're fitted just as strokes are.
import ../fitting/contacts { axis_of }
import ../geometry/point { Point, xy }
import ../geometry/shape { Shape, floor_height, floor_width }
import ./design { Design, Mark, SoundShape }
import ./pen { Change, Refusal, add_mark, retraces, with_sills }

// Where each shape is while the one at `at` is dragged. It takes along whatever is inside it, and
// stops at the edge of the floor.
pub fn dragged(shapes: [Shape], at: Int, by: Point) -> List<Shape> {
  offset = kept_on_floor(shapes[at], by)
  List.filled_by(shapes.size, i => if is_carried(shapes, at, i) {
    shapes[i].moved(offset)
  } else {
    shapes[i]
  })
}

fn is_carried(shapes: [Shape], at: Int, other: Int) -> Bool {
  other == at or shapes[at].encloses(shapes[other])
}

fn kept_on_floor(shape: Shape, by: Point) -> Point {
  box = shape.bounds()
  xy(
    by.x.clamp(min(-box.left, 0.0), max(floor_width - box.right, 0.0)),
    by.y.clamp(min(-box.top, 0.0), max(floor_height - box.bottom, 0.0)),
  )
}

pub fn move_mark(design: Design, at: Int, by: Point) -> Change {
  shapes = design.shapes()
  offset = kept_on_floor(shapes[at], by)
  var marks = List<Mark>(), carried = List<Int>()
  for i, mark in design.marks {
    if is_carried(shapes, at, i) {
      marks.push(redrawn(mark, mark.shape.moved(offset), point => point + offset))
      carried.push(i)
    } else if retraces(shapes[at].moved(offset), mark.shape) {
      fail Refusal.already_there
    } else {
      marks.push(mark)
    }
  }

  // An arch that's taken out of its window goes without a sill if that would touch something that
  // it carries, and that it wasn't close to.
  var silled = with_sills(marks, at)
  if design.redrawn(silled, carried: carried) is none { silled[at] = marks[at] }

  // Two marks that are carried keep their gap only to within rounding, so they too could touch.
  dropped = design.redrawn(silled, carried: carried) else fail Refusal.would_touch
  Change { as_drawn: dropped.shapes(), design: dropped.fitted(at), at }
}

// Adds a copy of a mark, with its lobes, on the other side of its window.
pub fn mirror_mark(design: Design, at: Int) -> Change {
  mark = design.marks[at]
  axis = axis_of(mark.shape, design.shapes())
  add_mark(design, redrawn(mark, mark.shape.mirrored(axis), point => point.mirrored(axis)))
}

fn redrawn(mark: Mark, shape: Shape, place: fn(Point) -> Point) -> Mark {
  Mark {
    shape: SoundShape.of(shape) else fail Refusal.off_the_floor,
    stroke: mark.stroke.map(place),
    ornament: mark.ornament.redrawn(place),
  }
}
