// Why some marks are being fitted. The rules and the solver both go by this.
import ./sets { MarkSet }

pub type Cause =
  // The marks from `first` on have just been drawn, at one moment. Only these marks are new.
  | drawn(first: Int)
  // A mark has been dragged. It may be resized to close a gap, and what it carries may give way.
  | dropped(Load)
  // A circle has been given a width. It and what it carries can only be shifted, and all alike.
  | given_a_width(Load)
  // A set has been counted or dragged. It's one of the design's sets, unless it has one member.
  | copied(MarkSet, Fit)

// The mark at `at`, and those that go along with it. It's one of the `marks` itself.
pub data Load { at: Int, marks: List<Int> }

// Whether a set stays just as it's set out, keeps its direction, or may turn to close a gap.
pub type Fit = as_it_is | in_line | turning

// The first and the last of the marks that are fitted in among the rest, of so many in all.
pub fn Cause.first(self) -> Int {
  match self {
    :drawn(first) => first
    :dropped(load) | :given_a_width(load) => load.at
    :copied(set, _) => set.members[0]
  }
}

pub fn Cause.last(self, size: Int) -> Int {
  if self is :drawn(_) { size - 1 } else { @first() }
}

// Where the new marks begin, which is at the end if there are none.
pub fn Cause.first_new(self, size: Int) -> Int {
  if self is :drawn(first) { first } else { size }
}

pub fn Cause.carries(self, mark: Int) -> Bool {
  self is :dropped(load) | :given_a_width(load) and load.marks.has(mark)
}

// Whether tidying may only shift the mark, since it has to keep its width or hold what it carries.
pub fn Cause.keeps_shape(self) -> Bool {
  self is :given_a_width(_) or (self is :dropped(load) and load.marks.size > 1)
}
