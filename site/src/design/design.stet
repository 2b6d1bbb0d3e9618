// A design is the marks on the floor. Only this file can change one.
import json { Json }
import ../fitting/closeness { are_close, would_touch }
import ../fitting/crossing { cross }
import ../fitting/settle { settle }
import ../geometry/foil { LobeCount, foil }
import ../geometry/outline { Outline }
import ../geometry/point { Point }
import ../geometry/shape { Shape }
import ./ornament { Ornament }

pub const max_marks = 60

pub type SoundShape = Shape where it.is_sound()

// `stroke` is the rough line that the shape was read from.
pub data Mark { shape: SoundShape, stroke: List<Point> = [], ornament: Ornament = Ornament() }

pub type Design { pub readonly marks: List<Mark> = [] }

pub Mark is Json
pub Design is Json

// The lobes that are carved in stone, with one arc for each.
pub fn Mark.foil(self) -> Outline {
  claim @shape is :bar(_) or result.curves.size == @ornament.lobes

  foil(@shape, @ornament.lobes)
}

pub fn Design.new() -> Design { Design {} }

pub fn Design.shapes(self) -> List<Shape> { @marks.map(mark => mark.shape) }

// The mark that a tap at this point means: a line that's near it, or else the smallest opening.
pub fn Design.mark_at(self, point: Point) -> Int? {
  shapes = @shapes()
  all = List.filled_by(shapes.size, i => i)
  nearest = try all.min_by(i => shapes[i].outline().distance(point))
  if shapes[nearest].outline().distance(point) <= 12.0 { return nearest }
  all.filter(i => shapes[i].holds(point)).min_by(i => shapes[i].area())
}

// Takes `marks` as they were drawn, and fits the one at `newest` in among the rest, or the last
// `count`, which start there. No other function gives a mark a shape.
pub fn Design.fitted(take marks: List<Mark>, newest: Int, count: Int = 1) -> Design {
  require 0 <= newest < newest + count <= marks.size

  claim result.marks.size == marks.size
  claim every i in 0..marks.size { identical(result.marks[i].ornament, marks[i].ornament) }
  claim every i in 0..marks.size {
    every j in 0..i {
      if would_touch(result.marks[i].shape, result.marks[j].shape) {
        are_close(marks[i].shape, marks[j].shape)
      }
    }
  }

  claim every i in 0..marks.size {
    every j in 0..i {
      if cross(result.marks[i].shape, result.marks[j].shape) {
        cross(marks[i].shape, marks[j].shape)
      }
    }
  }

  shapes = settle(marks.map(mark => mark.shape), newest, count: count)
  Design { marks: List.filled_by(marks.size, i => Mark { ..marks[i], shape: shapes[i] }) }
}

pub fn Design.remove(edit self, at: Int) { _ = @marks.remove(at) }

pub fn Design.count_in(
  edit self,
  at: Int,
  found: [Point],
  stroke: [Point],
  is_whole: Bool,
) -> Bool {
  @marks[at].ornament.count_in(found, stroke, is_whole)
}

pub fn Design.correct(edit self, at: Int, lobes: LobeCount) {
  require 0 <= at < @marks.size

  claim @marks.size == old @marks.size and @marks[at].ornament.lobes == lobes

  @marks[at].ornament.correct(lobes)
}
