// A design is the marks on the floor. Only this file can change one.
import json { Json }
import ../fitting/alike { keeps_alike }
import ../fitting/cause { Cause, Fit }
import ../fitting/centers { keeps_centers }
import ../fitting/closeness {
  Apartness, are_close, come_within, keeps_apart, no_nearer_without_sills, were_apart,
}
import ../fitting/rules { Proviso, has_same_levels, is_fair_fitting }
import ../fitting/sets {
  MarkSet, all_stay_whole, are_regular, are_separate, is_renumbered, regular_without_sills,
  set_with, sets_keeping,
}
import ../fitting/settle { settle }
import ../fitting/together { settle_set }
import ../geometry/foil { LobeCount, foil }
import ../geometry/outline { Outline }
import ../geometry/point { Point }
import ../geometry/shape { Shape }
import ../geometry/track { Extent }
import ./ornament { Ornament }

pub const max_marks = 60

pub type SoundShape = Shape where it.is_sound()

// `stroke` is the rough line that the shape was read from.
pub data Mark { shape: SoundShape, stroke: List<Point> = [], ornament: Ornament = Ornament() }

// What a set remembers while its counts are tried, even at a count of 1, from the mark that's now
// at `at`. Any other change to the lines ends the trial.
pub data Trial {
  at: Int,
  circle: Int,
  sketched: Extent,
  // How it stood at each count that it has left, in radii of its circle.
  stood: Map<Int, Extent> = Map(),
  // One of the petals that it had, which a count with no room for them mustn't lose.
  petal: Mark? = none,
}

// A design that was saved by an earlier version has nothing in `apart`.
pub type Design {
  pub readonly marks: List<Mark> = [],
  apart: Apartness = [],
  pub readonly sets: List<MarkSet> = [],
  pub readonly trial: Trial? = none,
}
  // Two marks that weren't close when they were drawn or dropped don't touch.
  claim keeps_apart(@apart, @marks.map(mark => mark.shape))
  // A set's marks are at equal angles round its circle's center, and alike in size, distance and
  // lobes.
  claim are_whole(@sets, @marks)

pub Mark is Json
pub Trial is Json
pub Design is Json

fn are_whole(sets: [MarkSet], marks: [Mark]) -> Bool {
  are_regular(sets, marks.map(mark => mark.shape))
    and are_separate(sets)
    and sets.all(set => have_one_count(set.members, marks) and have_one_count(set.petals, marks))
}

fn have_one_count(fellows: [Int], marks: [Mark]) -> Bool {
  fellows.all(at => 0 <= at < marks.size)
    and fellows.all(at => marks[at].ornament.lobes == marks[fellows[0]].ornament.lobes)
}

// Whether it's just as it was, but that an arch may have lost its sill.
pub spec fn Mark.is_still(self, was: Mark) -> Bool {
  @shape.is_still(was.shape) and identical(@ornament, was.ornament)
}

// The same, but an arch may also have gained a sill, or legs.
pub spec fn Mark.is_made_from(self, was: Mark) -> Bool {
  identical(@shape.without_legs(), was.shape.without_legs()) and identical(@ornament, was.ornament)
}

// Whether a shape could take a bar's place. It follows the stroke that the bar was read from, or
// else the bar is its leg. These are the loosest that the README's limits get.
pub spec fn Mark.is_followed_by(self, shape: Shape) -> Bool {
  (@stroke.size > 0 and shape.runs_along(@stroke, 48.0)) or @is_leg_of(shape.without_sill())
}

pub spec fn Mark.is_leg_of(self, window: Shape) -> Bool {
  @shape is :bar(bar) and bar.is_upright() and window.runs_along([bar.from, bar.to], 32.0)
}

// The lobes that are carved in stone, with one arc for each.
pub fn Mark.foil(self) -> Outline {
  claim @shape is :bar(_) or result.curves.size == @ornament.lobes
  claim every lobe in result.curves { lobe is :arc(_) }

  foil(@shape, @ornament.lobes)
}

pub fn Design.new() -> Design { Design {} }

pub fn Design.shapes(self) -> List<Shape> { @marks.map(mark => mark.shape) }

pub fn Design.shapes_at(self, positions: [Int]) -> List<Shape> {
  positions.map(at => @marks[at].shape)
}

pub fn Design.positions(self) -> List<Int> { List.filled_by(@marks.size, i => i) }

pub fn Design.set_with(self, at: Int) -> MarkSet? { set_with(@sets, at) }

pub fn Design.is_in_set(self, at: Int) -> Bool { @sets.any(set => set.has(at)) }

// Whether two are the same mark, or in the same set.
pub fn Design.are_fellows(self, one: Int, other: Int) -> Bool {
  one == other
    or @sets.any(
      set => (set.members.has(one) and set.members.has(other))
        or (set.petals.has(one) and set.petals.has(other))
    )
}

// The marks of a set in clockwise order from this one, or just this one if it's in no set.
pub fn Design.fellows(self, at: Int) -> List<Int> {
  claim if @set_with(at) is some(set) and set.members.has(at) {
    result.size == set.members.size
      and result[0] == at
      and every i: Int { result.has(i) == set.members.has(i) }
  }

  set = @set_with(at) else return [at]
  members = if set.members.has(at) { set.members } else { set.petals }
  start = members.find(at) else never
  members[start..] + members[..start]
}

// The mark that a tap at this point means: a line that's near it, or else the smallest opening.
pub fn Design.mark_at(self, point: Point) -> Int? {
  shapes = @shapes()
  all = @positions()
  nearest = try all.min_by(i => shapes[i].outline().distance(point))
  if shapes[nearest].outline().distance(point) <= 12.0 { return nearest }
  all.filter(i => shapes[i].holds(point)).min_by(i => shapes[i].area())
}

// Whether two marks weren't close when the later was drawn, or when one was last dropped.
pub spec fn Design.were_apart(self, later: Int, earlier: Int) -> Bool {
  were_apart(@apart, @shapes(), later, earlier)
}

// The harm that the record is kept to prevent. It holds of every design, however that was made.
pub proof fn apart_marks_never_touch(design: Design, later: Int, earlier: Int) {
  require 0 <= earlier < later < design.marks.size, design.were_apart(later, earlier)

  claim not come_within(13.0, design.marks[later].shape, design.marks[earlier].shape)
}

// What an edit has done with a mark. Two marks of one party keep their record, and two of different
// parties are judged afresh.
pub type Party =
  | stayed
  // It's the mark that was dropped, or was carried by that.
  | carried
  // It's one of a set's copies or old petals, at this position, and so a party by itself.
  | alone(at: Int)
  // It's in the copy or the petal at this position, and went along with that.
  | inside(at: Int)

// The design with other marks and sets, before any fitting. New marks come last, and are judged as
// they stand. It's none if that would bring together two of one party that were apart, or if a set
// isn't whole.
pub fn Design.rearranged(
  self,
  take marks: List<Mark>,
  take sets: List<MarkSet>,
  parties: [Party],
) -> Design? {
  proved require parties.size == marks.size

  claim never panics

  // Adding marks and taking away sills is never refused.
  claim if identical(sets, @sets) and @is_start_of(marks) { result is not none }

  claim if result is some(next) {
    identical(next.marks, marks) and identical(next.sets, sets) and every i in 0..marks.size {
      every j in 0..i {
        next.records(i, j, self, is_afresh: parties[i] != parties[j])
      }
    }
  }

  (before, after) = (@shapes(), marks.map(mark => mark.shape))
  apart = for_each_pair(marks.size, (i, j) => {
    is_afresh = i >= before.size or parties[i] != parties[j]
    if is_afresh { not are_close(after[i], after[j]) } else { were_apart(@apart, before, i, j) }
  })

  prove every i in 0..min(before.size, after.size) {
    every j in 0..i {
      apart[i][j] == false
        or parties[i] != parties[j]
        or not come_within(13.0, before[i], before[j])
    }
  }

  proof no_nearer_without_sills(before, after)
  prove if @is_start_of(marks) { are_whole(@sets, marks) } by { whole_without_sills(self, marks) }

  if not (keeps_apart(apart, after) and are_whole(sets, marks)) { return none }
  Design { marks, apart, sets }
}

// The same for an edit that leaves the sets as they are, and has just drawn, dropped or cut marks.
pub fn Design.redrawn(self, take marks: List<Mark>, carried: [Int] = []) -> Design? {
  claim never panics
  claim if @is_start_of(marks) { result is not none }
  claim if result is some(next) {
    identical(next.marks, marks) and identical(next.sets, @sets) and every i in 0..marks.size {
      every j in 0..i {
        next.records(i, j, self, is_afresh: carried.has(i) != carried.has(j))
      }
    }
  }

  parties = List.filled_by(marks.size, i => if carried.has(i) { Party.carried } else { :stayed })
  @rearranged(marks, @sets, parties)
}

// Whether two marks are on record as they stand, if they're judged afresh or the later is new, and
// otherwise as they were `before`.
spec fn Design.records(self, later: Int, earlier: Int, before: Design, is_afresh: Bool) -> Bool {
  if is_afresh or later >= before.marks.size {
    @were_apart(later, earlier) == not come_within(32.0, @marks[later].shape, @marks[earlier].shape)
  } else {
    @were_apart(later, earlier) == before.were_apart(later, earlier)
  }
}

// Whether some marks begin with its own, as they are but for any sills that they've lost.
spec fn Design.is_start_of(self, marks: [Mark]) -> Bool {
  marks.size >= @marks.size and every i, mark in @marks { marks[i].is_still(mark) }
}

// No arch is in a set, so adding marks and taking away sills leaves the sets whole.
proof fn whole_without_sills(design: Design, marks: [Mark]) {
  require design.is_start_of(marks)

  claim are_whole(design.sets, marks)

  prove every set in design.sets { set.is_regular(marks.map(mark => mark.shape)) } by {
    regular_without_sills(set, design.shapes(), marks.map(mark => mark.shape))
  }
}

// Fits the marks that have just been drawn, dropped or given a width in among the rest.
pub fn Design.fitted(self, cause: Cause, proviso: Proviso? = none) -> Design {
  require cause is not :copied(_, _), 0 <= cause.first() < @marks.size

  claim result.marks.size == @marks.size and identical(result.sets, @sets)
  claim is_fair_fitting(@shapes(), result.shapes())
  claim keeps_centers(@shapes(), result.shapes(), cause.first_new(@marks.size))
  claim if cause is :given_a_width(load) { keeps_alike(@shapes(), result.shapes(), load.at) }
  claim if proviso == :same_levels { has_same_levels(@shapes(), result.shapes()) }
  claim every i in 0..@marks.size { identical(result.marks[i].ornament, @marks[i].ornament) }
  claim every i in 0..@marks.size {
    every j in 0..i { result.were_apart(i, j) == @were_apart(i, j) }
  }

  // The harm that the record is kept to prevent.
  claim every i in 0..@marks.size {
    every j in 0..i {
      if @were_apart(i, j) {
        not come_within(13.0, result.marks[i].shape, result.marks[j].shape)
      }
    }
  }

  drawn = @shapes()
  apart = for_each_pair(drawn.size, (i, j) => were_apart(@apart, drawn, i, j))
  @reshaped(settle(drawn, cause, apart: apart, proviso: proviso, sets: @sets), apart)
}

// Fits the copies in a set together.
pub fn Design.fitted_together(self, set: MarkSet, fit: Fit) -> Design {
  claim result.marks.size == @marks.size and identical(result.sets, @sets)
  claim is_fair_fitting(@shapes(), result.shapes())
  claim keeps_centers(@shapes(), result.shapes(), @marks.size)
  claim every i in 0..@marks.size { identical(result.marks[i].ornament, @marks[i].ornament) }
  claim every i in 0..@marks.size {
    every j in 0..i { result.were_apart(i, j) == @were_apart(i, j) }
  }

  drawn = @shapes()
  apart = for_each_pair(drawn.size, (i, j) => were_apart(@apart, drawn, i, j))
  @reshaped(settle_set(drawn, set, @sets, apart, fit), apart)
}

fn Design.reshaped(self, shapes: [Shape], take apart: Apartness) -> Design {
  proved require shapes.size == @marks.size, keeps_apart(apart, shapes), are_regular(@sets, shapes)

  marks = List.filled_by(@marks.size, i => Mark { ..@marks[i], shape: shapes[i] })
  Design { ..self, marks, apart }
}

pub fn Design.on_trial(self, trial: Trial?) -> Design { Design { ..self, trial } }

// The design with only the marks at some positions, which are in order.
pub fn Design.keeping(self, kept: [Int]) -> Design {
  proved require every i, was in kept {
    0 <= was < @marks.size and every j in 0..i { kept[j] < was }
  }

  claim never panics
  claim result.marks.size == kept.size
  claim every i, was in kept {
    identical(result.marks[i], @marks[was])
      and every j in 0..i { result.were_apart(i, j) == @were_apart(was, kept[j]) }
  }

  // A set is only broken up by losing a member or its circle.
  claim every was in @sets {
    not (kept.has(was.circle) and was.members.all(at => kept.has(at)))
      or any left in result.sets { left.is_left_of(was, kept) }
  }

  (shapes, marks, sets) = (@shapes(), kept.map(was => @marks[was]), sets_keeping(@sets, kept))
  proof all_stay_whole(@sets, sets, kept, shapes, marks.map(mark => mark.shape))
  prove every was in @sets {
    every left in sets {
      if left.is_left_of(was, kept) {
        have_one_count(left.members, marks) and have_one_count(left.petals, marks)
      }
    }
  } by {
    keep_one_count(left.members, was.members, kept, @marks, marks)
    if not left.petals.is_empty() { keep_one_count(left.petals, was.petals, kept, @marks, marks) }
  }

  Design {
    marks,
    apart: for_each_pair(kept.size, (i, j) => were_apart(@apart, shapes, kept[i], kept[j])),
    sets,
  }
}

proof fn keep_one_count(now: [Int], were: [Int], kept: [Int], before: [Mark], after: [Mark]) {
  require is_renumbered(now, were, kept), after.size == kept.size
  require every i, was in kept { 0 <= was < before.size and identical(after[i], before[was]) }
  require have_one_count(were, before)

  claim have_one_count(now, after)
}

// Removes a mark, along with the rest of its set. Spokes take their petals too.
pub fn Design.remove(edit self, at: Int) {
  require 0 <= at < @marks.size

  spec kept = (old self).left_by_removing(at)
  claim @marks.size == kept.size
  claim every i, was in kept {
    identical(@marks[i], old @marks[was]) and every j in 0..i {
      kept[j] < was and @were_apart(i, j) == (old self).were_apart(was, kept[j])
    }
  }

  self = @keeping(@left_by_removing(at))
}

fn Design.left_by_removing(self, at: Int) -> List<Int> {
  claim every i in 0..@marks.size { result.has(i) == not @goes_with(at, i) }

  @positions().filter(i => not @goes_with(at, i))
}

fn Design.goes_with(self, at: Int, other: Int) -> Bool {
  @are_fellows(at, other) or @sets.any(set => set.members.has(at) and set.petals.has(other))
}

fn for_each_pair(size: Int, judge: fn(Int, Int) -> Bool) -> Apartness {
  List.filled_by(size, later => List.filled_by(later, earlier => judge(later, earlier)))
}

// Whether all is as it was, but for the ornaments of the mark at `at` and the rest of its set.
pub spec fn Design.differs_only_in_ornament(self, was: Design, at: Int) -> Bool {
  @marks.size == was.marks.size
    and identical(@apart, was.apart)
    and identical(@sets, was.sets)
    and every i, mark in was.marks {
      identical(@marks[i].shape, mark.shape)
        and (was.are_fellows(at, i) or identical(@marks[i], mark))
    }
}

// A mark's fellows have its count, and take in all of a set or none of it.
proof fn fellows_are_whole_sets(design: Design, at: Int) {
  require 0 <= at < design.marks.size

  claim every i, mark in design.marks {
    not design.are_fellows(at, i) or mark.ornament.lobes == design.marks[at].ornament.lobes
  }

  claim every set in design.sets {
    (every i in set.members { design.are_fellows(at, i) == set.members.has(at) })
      and every i in set.petals { design.are_fellows(at, i) == set.petals.has(at) }
  }
}

// Counts scallops into a mark and the rest of its set. The chalk is only where it was drawn.
pub fn Design.count_in(
  edit self,
  at: Int,
  found: [Point],
  stroke: [Point],
  is_whole: Bool,
) -> Bool {
  require 0 <= at < @marks.size

  spec was = old @marks[at].ornament
  spec wanted = found.size + (if is_whole { 0 } else { was.lobes })
  claim result == (wanted <= 24)
  claim if result { @marks[at].ornament.lobes == wanted } else { identical(self, old self) }
  claim if result and (is_whole or not was.is_corrected) { not @marks[at].ornament.is_corrected }
  claim @differs_only_in_ornament(old self, at)

  var counted = copy @marks[at].ornament
  if not counted.count_in(found, stroke, is_whole) { return false }
  proof fellows_are_whole_sets(self, at)
  @marks = List.filled_by(@marks.size, i => {
    var mark = copy @marks[i]
    if i == at {
      mark.ornament = counted
    } else if @are_fellows(at, i) {
      _ = mark.ornament.count_in(found.map(point => @in_fellow(point, at, i)), [], is_whole)
    }

    mark
  })

  true
}

// Where a point of one mark is in another of its set.
fn Design.in_fellow(self, point: Point, at: Int, fellow: Int) -> Point {
  set = @set_with(at) else panic("it has no fellows")
  center = @marks[set.circle].shape.middle()
  (from, to) = (@marks[at].shape.middle(), @marks[fellow].shape.middle())
  point.swung(center, (to - center).angle() - (from - center).angle())
}

pub fn Design.correct(edit self, at: Int, lobes: LobeCount) {
  require 0 <= at < @marks.size

  claim @marks.size == old @marks.size and @marks[at].ornament.lobes == lobes
  claim identical(@marks[at].ornament.scallops, old @marks[at].ornament.scallops)
  claim @differs_only_in_ornament(old self, at)

  proof fellows_are_whole_sets(self, at)
  @marks = List.filled_by(@marks.size, i => {
    var mark = copy @marks[i]
    if @are_fellows(at, i) { mark.ornament.correct(lobes) }
    mark
  })
}
