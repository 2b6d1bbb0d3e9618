// Which marks are judged afresh for closeness, when a set's copies are set out.
import ../fitting/closeness { come_within }
import ../fitting/sets { circles_round }
import ../geometry/shape { Shape }
import ./change { Change }
import ./design { Design, Mark, Party }

// Each copy counts as drawn now. What has gone along with one is judged afresh against the rest.
pub fn parties_of(design: Design, marks: [Mark], members: [Int], old_marks: [Int]) -> List<Party> {
  claim result.size == marks.size
  claim every i, party in result {
    if members.has(i) or old_marks.has(i) {
      party == :alone(i)
    } else if marks[i].shape == design.marks[i].shape {
      party == :stayed
    } else {
      party is :inside(_)
    }
  }

  List.filled_by(marks.size, i => {
    if members.has(i) or old_marks.has(i) { return Party.alone(i) }
    if marks[i].shape == design.marks[i].shape { return :stayed }
    :inside(carrier_of(design, old_marks, i) else panic("it moved by itself"))
  })
}

// Which of some copies another mark goes along with.
pub fn carrier_of(design: Design, copies: [Int], at: Int) -> Int? {
  claim if result is some(carrier) { copies.has(carrier) }

  circles = circles_round(design.sets, at)
  if circles.first_where(circle => copies.has(circle)) is some(circle) { return circle }
  outermost = design.marks[circles.last() else at].shape
  copies.first_where(one => design.marks[one].shape.encloses(outermost))
}

// The README's rule for the record, once a set has been dropped.
pub spec fn are_all_judged(change: Change, before: Design, copies: [Int]) -> Bool {
  every i, was in change.kept {
    every j in 0..i {
      one = Dropped { was, shape: change.as_drawn[i] }
      other = Dropped { was: change.kept[j], shape: change.as_drawn[j] }
      is_judged(change.design.were_apart(i, j), one, other, before, copies)
    }
  }
}

// The same, while the old petals are still among the marks.
pub spec fn are_judged_in_place(drawn: Design, before: Design, copies: [Int]) -> Bool {
  every i, mark in drawn.marks {
    every j in 0..i {
      (one, other) =
        (Dropped { was: i, shape: mark.shape }, Dropped { was: j, shape: drawn.marks[j].shape })
      is_judged(drawn.were_apart(i, j), one, other, before, copies)
    }
  }
}

// A mark by its position in the design, and its shape as it was dropped.
spec data Dropped { was: Int, shape: Shape }

// Each of the `copies` is judged afresh against every mark, and so is whatever has gone along with
// one against whatever hasn't. Two that have both stayed keep their record.
spec fn is_judged(
  are_apart: Bool,
  one: Dropped,
  other: Dropped,
  before: Design,
  copies: [Int],
) -> Bool {
  one_stays = one.shape == before.marks[one.was].shape
  other_stays = other.shape == before.marks[other.was].shape
  is_afresh = are_apart == not come_within(32.0, one.shape, other.shape)
  if copies.has(one.was) or copies.has(other.was) or one_stays != other_stays {
    is_afresh
  } else {
    are_apart == before.were_apart(one.was, other.was) or (is_afresh and not one_stays)
  }
}

pub proof fn judged_when_renumbered(change: Change, drawn: Design, before: Design, copies: [Int]) {
  require drawn.marks.size == before.marks.size, change.design.marks.size == change.kept.size
  require every i, was in change.kept {
    0 <= was < drawn.marks.size
      and identical(change.as_drawn[i], drawn.marks[was].shape)
      and every j in 0..i {
        change.kept[j] < was
          and change.design.were_apart(i, j) == drawn.were_apart(was, change.kept[j])
      }
  }

  require are_judged_in_place(drawn, before, copies)

  claim are_all_judged(change, before, copies)
}
