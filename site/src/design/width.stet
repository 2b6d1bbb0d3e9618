// Gives a circle a width. All that it would carry grows or shrinks with it.
import ../geometry/shape { Ring, Shape }
import ./change { Change }
import ./design { Design }
import ./edits { is_carried, put_down, redrawn }
import ./pen { Refusal }

pub const least_width = 24
pub const most_width = 640
pub type Width = Int where least_width <= it <= most_width

// How far across a circle is, to the nearest centimeter. One that's in a set has no width to give.
pub fn width_of(design: Design, at: Int) -> Int? {
  :ring(ring) = design.marks[at].shape else return none
  if design.is_in_set(at) { none } else { (2.0 * ring.radius).round().to_int() }
}

pub fn give_width(design: Design, at: Int, width: Width) -> Change {
  require 0 <= at < design.marks.size, width_of(design, at) is not none

  if width_of(design, at) == width { return Change.unfitted(design, at) }
  :ring(ring) = design.marks[at].shape else never
  radius = F64(width) / 2.0
  share = radius / ring.radius
  marks = List.filled_by(design.marks.size, i => {
    mark = design.marks[i]
    if not is_carried(design, at, i) { return mark }
    shape = if i == at {
      Shape.ring(Ring { ..ring, radius })
    } else {
      mark.shape.scaled(ring.center, share)
    }

    if share < 1.0 and not shape.is_sound() { fail Refusal.too_small }
    redrawn(mark, shape, point => ring.center.toward(point, share))
  })

  put_down(design, at, marks, is_rigid: true)
}
