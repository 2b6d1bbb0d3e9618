// A design is the marks on the floor. Only this file can change one.
import json { Json }
import ../fitting/closeness {
  Apartness, are_close, come_within, keeps_apart, no_nearer_without_sills, were_apart,
}
import ../fitting/rules { Proviso, has_same_levels, is_fair_fitting }
import ../fitting/settle { settle }
import ../geometry/foil { LobeCount, foil }
import ../geometry/outline { Outline }
import ../geometry/point { Point }
import ../geometry/shape { Shape }
import ./ornament { Ornament }

pub const max_marks = 60

pub type SoundShape = Shape where it.is_sound()

// `stroke` is the rough line that the shape was read from.
pub data Mark { shape: SoundShape, stroke: List<Point> = [], ornament: Ornament = Ornament() }

// A design that was saved by an earlier version has nothing in `apart`.
pub type Design { pub readonly marks: List<Mark> = [], apart: Apartness = [] }
  // Two marks that weren't close when they were drawn or dropped don't touch.
  claim keeps_apart(@apart, @marks.map(mark => mark.shape))

pub Mark is Json
pub Design is Json

// Whether it's just as it was, but that an arch may have lost its sill.
pub spec fn Mark.is_still(self, was: Mark) -> Bool {
  @shape.is_still(was.shape) and identical(@ornament, was.ornament)
}

// The same, but an arch may also have gained a sill, or legs.
pub spec fn Mark.is_made_from(self, was: Mark) -> Bool {
  identical(@shape.without_legs(), was.shape.without_legs()) and identical(@ornament, was.ornament)
}

// The lobes that are carved in stone, with one arc for each.
pub fn Mark.foil(self) -> Outline {
  claim @shape is :bar(_) or result.curves.size == @ornament.lobes
  claim every lobe in result.curves { lobe is :arc(_) }

  foil(@shape, @ornament.lobes)
}

pub fn Design.new() -> Design { Design {} }

pub fn Design.shapes(self) -> List<Shape> { @marks.map(mark => mark.shape) }

pub fn Design.positions(self) -> List<Int> { List.filled_by(@marks.size, i => i) }

// The mark that a tap at this point means: a line that's near it, or else the smallest opening.
pub fn Design.mark_at(self, point: Point) -> Int? {
  shapes = @shapes()
  all = @positions()
  nearest = try all.min_by(i => shapes[i].outline().distance(point))
  if shapes[nearest].outline().distance(point) <= 12.0 { return nearest }
  all.filter(i => shapes[i].holds(point)).min_by(i => shapes[i].area())
}

// Whether two marks weren't close when the later was drawn, or when one was last dropped.
pub spec fn Design.were_apart(self, later: Int, earlier: Int) -> Bool {
  were_apart(@apart, @shapes(), later, earlier)
}

// The harm that the record is kept to prevent. It holds of every design, however that was made.
pub proof fn apart_marks_never_touch(design: Design, later: Int, earlier: Int) {
  require 0 <= earlier < later < design.marks.size, design.were_apart(later, earlier)

  claim not come_within(13.0, design.marks[later].shape, design.marks[earlier].shape)
}

// The design with its marks as they've just been drawn, dropped or cut, before any fitting. New
// marks come last, and are judged as they stand. So are the `carried` marks, against those that
// were left behind. It's none if that would bring together two others that were apart.
pub fn Design.redrawn(self, take marks: List<Mark>, carried: [Int] = []) -> Design? {
  claim never panics

  // Adding marks and taking away sills is never refused.
  claim if every i in 0..min(marks.size, @marks.size) { marks[i].shape.is_still(@marks[i].shape) } {
    result is not none
  }

  claim if result is some(next) {
    identical(next.marks, marks) and every i in 0..marks.size {
      every j in 0..i {
        if i >= @marks.size or carried.has(i) != carried.has(j) {
          next.were_apart(i, j) == not come_within(32.0, marks[i].shape, marks[j].shape)
        } else {
          next.were_apart(i, j) == @were_apart(i, j)
        }
      }
    }
  }

  (before, after) = (@shapes(), marks.map(mark => mark.shape))
  apart = for_each_pair(marks.size, (i, j) => {
    is_afresh = i >= before.size or carried.has(i) != carried.has(j)
    if is_afresh { not are_close(after[i], after[j]) } else { were_apart(@apart, before, i, j) }
  })

  prove every i in 0..min(before.size, after.size) {
    every j in 0..i {
      apart[i][j] == false
        or carried.has(i) != carried.has(j)
        or not come_within(13.0, before[i], before[j])
    }
  }

  proof no_nearer_without_sills(before, after)
  if keeps_apart(apart, after) { Design { marks, apart } } else { none }
}

// Fits the mark at `newest` in among the rest, or the last `count` marks, which start there.
pub fn Design.fitted(
  self,
  newest: Int,
  count: Int = 1,
  carried: [Int] = [],
  proviso: Proviso? = none,
) -> Design {
  require 0 <= newest < newest + count <= @marks.size

  claim result.marks.size == @marks.size
  claim is_fair_fitting(@shapes(), result.shapes())
  claim if proviso == :same_levels { has_same_levels(@shapes(), result.shapes()) }
  claim every i in 0..@marks.size { identical(result.marks[i].ornament, @marks[i].ornament) }
  claim every i in 0..@marks.size {
    every j in 0..i { result.were_apart(i, j) == @were_apart(i, j) }
  }

  // The harm that the record is kept to prevent.
  claim every i in 0..@marks.size {
    every j in 0..i {
      if @were_apart(i, j) {
        not come_within(13.0, result.marks[i].shape, result.marks[j].shape)
      }
    }
  }

  drawn = @shapes()
  apart = for_each_pair(drawn.size, (i, j) => were_apart(@apart, drawn, i, j))
  shapes = settle(drawn, newest, count: count, apart: apart, carried: carried, proviso: proviso)

  // The record still holds. Saying so here keeps the proof quick.
  prove keeps_apart(apart, shapes)
  Design { marks: List.filled_by(@marks.size, i => Mark { ..@marks[i], shape: shapes[i] }), apart }
}

// The design with only the marks at some positions, which are in order.
pub fn Design.keeping(self, kept: [Int]) -> Design {
  proved require every i, was in kept {
    0 <= was < @marks.size and every j in 0..i { kept[j] < was }
  }

  claim never panics
  claim result.marks.size == kept.size
  claim every i, was in kept {
    identical(result.marks[i], @marks[was])
      and every j in 0..i { result.were_apart(i, j) == @were_apart(was, kept[j]) }
  }

  shapes = @shapes()
  Design {
    marks: kept.map(was => @marks[was]),
    apart: for_each_pair(kept.size, (i, j) => were_apart(@apart, shapes, kept[i], kept[j])),
  }
}

pub fn Design.remove(edit self, at: Int) {
  require 0 <= at < @marks.size

  claim @marks.size == old @marks.size - 1
  claim every i in 0..@marks.size { identical(@marks[i], old @marks[skipping(at, i)]) }
  claim every i in 0..@marks.size {
    every j in 0..i {
      @were_apart(i, j) == (old self).were_apart(skipping(at, i), skipping(at, j))
    }
  }

  shapes = @shapes()
  @apart = for_each_pair(
    shapes.size - 1,
    (i, j) => were_apart(@apart, shapes, skipping(at, i), skipping(at, j)),
  )
  _ = @marks.remove(at)
}

// Where a mark was before the one at `removed` went.
fn skipping(removed: Int, at: Int) -> Int {
  if at < removed { at } else { at + 1 }
}

fn for_each_pair(size: Int, judge: fn(Int, Int) -> Bool) -> Apartness {
  List.filled_by(size, later => List.filled_by(later, earlier => judge(later, earlier)))
}

// Whether the shapes, the record and every ornament but the one at `at` are as they were.
pub spec fn Design.differs_only_in_ornament(self, was: Design, at: Int) -> Bool {
  @marks.size == was.marks.size and identical(@apart, was.apart) and every i, mark in was.marks {
    identical(@marks[i].shape, mark.shape) and (i == at or identical(@marks[i], mark))
  }
}

pub fn Design.count_in(
  edit self,
  at: Int,
  found: [Point],
  stroke: [Point],
  is_whole: Bool,
) -> Bool {
  require 0 <= at < @marks.size

  spec was = old @marks[at].ornament
  spec wanted = found.size + (if is_whole { 0 } else { was.lobes })
  claim result == (wanted <= 24)
  claim if result { @marks[at].ornament.lobes == wanted } else { identical(self, old self) }
  claim if result and (is_whole or not was.is_corrected) { not @marks[at].ornament.is_corrected }
  claim @differs_only_in_ornament(old self, at)

  @marks[at].ornament.count_in(found, stroke, is_whole)
}

pub fn Design.correct(edit self, at: Int, lobes: LobeCount) {
  require 0 <= at < @marks.size

  claim @marks.size == old @marks.size and @marks[at].ornament.lobes == lobes
  claim identical(@marks[at].ornament.scallops, old @marks[at].ornament.scallops)
  claim @differs_only_in_ornament(old self, at)

  @marks[at].ornament.correct(lobes)
}
