// What the page is given when a mark is drawn, moved or mirrored. Only this file can make one.
import ../fitting/rules { is_fair_fitting }
import ../geometry/shape { Shape }
import ./design { Design }

// A design that has had a mark added or changed. `as_drawn` has its shapes before they were fitted.
pub type Change {
  pub readonly design: Design,
  pub readonly at: Int,
  pub readonly as_drawn: List<Shape>,
  pub readonly is_ornament: Bool = false,
}
  claim 0 <= @at < @design.marks.size
  // Whatever made the change, its marks were fitted by the rules.
  claim is_fair_fitting(@as_drawn, @design.shapes())

// Fits the mark at `first`, or the last `count` marks, which start there.
pub fn Change.fitting(drawn: Design, first: Int, count: Int = 1) -> Change {
  require 0 <= first < first + count <= drawn.marks.size

  claim result.at == first + count - 1 and result.design.marks.size == drawn.marks.size
  claim result.as_drawn.size == drawn.marks.size
  claim every i, mark in drawn.marks {
    identical(result.as_drawn[i], mark.shape)
      and identical(result.design.marks[i].ornament, mark.ornament)
  }

  claim every i in 0..drawn.marks.size {
    every j in 0..i { result.design.were_apart(i, j) == drawn.were_apart(i, j) }
  }

  Change {
    design: drawn.fitted(first, count: count),
    at: first + count - 1,
    as_drawn: drawn.shapes(),
  }
}

pub fn Change.of_ornament(design: Design, at: Int) -> Change {
  require 0 <= at < design.marks.size

  claim identical(result.design, design) and result.at == at

  Change { design, at, as_drawn: design.shapes(), is_ornament: true }
}
