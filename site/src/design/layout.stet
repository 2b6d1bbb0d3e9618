// The marks on the floor while new ones are put down, before any is judged or fitted. This is where
// sills come and go, and where a window is joined to its legs.
import ../fitting/closeness { come_within, reach }
import ../geometry/shape { Arch, Bar, Shape }
import ./design { Design, Mark, SoundShape }

// `was` is the mark's position in the design.
pub data Older { was: Int, mark: Mark }

// `new` has a mark for each of those that were `drawn` on the design, in place of the bar at
// `replaced` if there's one.
pub type Layout {
  pub readonly design: Design,
  pub readonly replaced: Int?,
  pub readonly older: List<Older>,
  pub readonly drawn: List<Mark> = [],
  pub readonly new: List<Mark> = [],
}
  claim every i in 0..@older.size {
    every j in 0..i { @older[j].was < @older[i].was }
  }
  claim every old_one in @older {
    0 <= old_one.was < @design.marks.size and old_one.mark.is_still(@design.marks[old_one.was])
  }
  claim @new.size == @drawn.size and every i, mark in @new { comes_from(mark, @drawn[i], @design) }

  // Only a bar that's in no set is ever used up. An arch that's joined to its legs is among the new
  // marks.
  claim every was, mark in @design.marks {
    (mark.shape is :bar(_) and not @design.is_in_set(was))
      or (any old_one in @older { old_one.was == was })
      or (mark.shape is :arch(_) and any window in @new { window.is_made_from(mark) })
  }
  claim are_bars_kept(@design, @replaced, @older, @new)

// Any other bar that's used up is a leg of one of the `new` marks.
spec fn are_bars_kept(design: Design, replaced: Int?, older: [Older], new: [Mark]) -> Bool {
  every was, mark in design.marks {
    mark.shape is not :bar(_)
      or was == replaced
      or (any old_one in older { old_one.was == was })
      or any window in new { mark.is_leg_of(window.shape.without_sill()) }
  }
}

// A new mark is the one that was drawn, or else that was a leg, and this is its window.
spec fn comes_from(new: Mark, drawn: Mark, design: Design) -> Bool {
  new.is_made_from(drawn)
    or (drawn.shape is :bar(_)
      and any window in design.marks { window.shape is :arch(_) and new.is_made_from(window) })
}

// A design's marks, without the bar at `replaced` if there's one.
pub fn Layout.of(design: Design, replaced: Int?) -> Layout {
  require design.marks.get(replaced else -1)?.shape is none | some(:bar(_))
  require not design.is_in_set(replaced else -1)

  claim identical(result.design, design) and result.replaced == replaced and result.drawn.is_empty()

  all = List.filled_by(design.marks.size, was => Older { was, mark: design.marks[was] })
  Layout { design, replaced, older: all.filter(old_one => old_one.was != replaced) }
}

pub fn Layout.shapes(self) -> List<Shape> {
  @older.map(old_one => old_one.mark.shape) + @new.map(mark => mark.shape)
}

pub fn Layout.kept(self) -> List<Int> { @older.map(old_one => old_one.was) }

pub fn Layout.add(edit self, mark: Mark) {
  claim identical(@design, old @design) and identical(@drawn, old @drawn + [mark])
  claim @older.size <= old @older.size and @replaced == old @replaced

  @drawn.push(mark)
  @new.push(mark)
  @set_sills()
  if @join_legs() { @set_sills() }
}

fn Layout.set_sills(edit self) {
  claim identical(@design, old @design) and identical(@drawn, old @drawn)
  claim @replaced == old @replaced and @kept() == old @kept()
  claim every i, mark in old @new {
    identical(@new[i].shape.without_sill(), mark.shape.without_sill())
  }

  shapes = @shapes()
  @older = @older.map(old_one => Older { ..old_one, mark: silled(old_one.mark, shapes) })
  @new = List.filled_by(@new.size, i => silled(@new[i], shapes, is_newest: i == @new.size - 1))
}

// An arch that stands by itself is a whole window, and has a sill. It loses that if it's framed.
pub fn silled(mark: Mark, shapes: [Shape], is_newest: Bool = false) -> Mark {
  claim identical(result.ornament, mark.ornament)
  claim identical(result.shape.without_sill(), mark.shape.without_sill())
  claim is_newest or result.is_still(mark)

  :arch(arch) = mark.shape else return mark
  has_sill = (is_newest or arch.has_sill) and not is_framed(mark.shape, shapes)

  // allow(slow-guard): a shape has only five measures to check.
  Mark { ..mark, shape: :arch(Arch { ..arch, has_sill }) }
}

fn is_framed(shape: Shape, shapes: [Shape]) -> Bool { shapes.any(other => other.encloses(shape)) }

// Some people draw a window's head and its legs separately, in either order. If the newest mark is
// one of those, the whole window takes its place, and this returns true.
fn Layout.join_legs(edit self) -> Bool {
  proved require @new.size > 0 and are_bars_kept(@design, @replaced, @older, @new[..@new.size - 1])

  claim identical(@design, old @design) and identical(@drawn, old @drawn)
  claim @replaced == old @replaced

  newest = @new.last() else return false
  shapes = @shapes()
  loose =
    @older.filter(old_one => not @design.is_in_set(old_one.was)).map(old_one => old_one.mark.shape)
  if newest.shape is :arch(arch) {
    window = on_legs(newest, loose, shapes) else return false
    @older = @older.filter(old_one => not is_used_up(old_one, arch, window.shape, @design))
    @new[@new.size - 1] = window
    return true
  }

  for head in copy @older {
    :arch(arch) = head.mark.shape else continue
    if not is_leg(newest.shape, arch) { continue }
    window = on_legs(head.mark, loose + [newest.shape], shapes) else continue
    @older = @older.filter(
      old_one => old_one.was != head.was and not is_used_up(old_one, arch, window.shape, @design)
    )
    @new[@new.size - 1] = window
    return true
  }

  false
}

fn is_used_up(old_one: Older, head: Arch, window: Shape, design: Design) -> Bool {
  claim if result { old_one.mark.is_leg_of(window.without_sill()) }

  (:bar(bar), :arch(arch)) = (old_one.mark.shape, window) else return false
  hangs_from(bar, head) and is_along(bar, arch) and not design.is_in_set(old_one.was)
}

// The arch, carried down to the foot of its legs among `bars`, unless it has none or is framed.
fn on_legs(head: Mark, bars: [Shape], shapes: [Shape]) -> Mark? {
  claim if result is some(window) { window.is_made_from(head) }

  :arch(arch) = head.shape else return none
  foot = try bars.filter(bar => is_leg(bar, arch)).map(leg => leg.bounds().bottom).max()
  if is_framed(head.shape, shapes) { return none }
  Mark { ..head, shape: try SoundShape.of(:arch(Arch { ..arch, foot })) }
}

fn is_leg(shape: Shape, arch: Arch) -> Bool {
  shape is :bar(bar) and hangs_from(bar, arch) and is_along(bar, Arch { ..arch, foot: bar.to.y })
}

fn hangs_from(bar: Bar, arch: Arch) -> Bool {
  bar.is_upright()
    and bar.to.y > arch.foot + reach
    and arch.spring - 2.0 * reach <= bar.from.y <= arch.foot + reach
}

// Its top counts too, since a small head curves away from an upright that stands above it.
fn is_along(bar: Bar, window: Arch) -> Bool {
  Shape.arch(Arch { ..window, has_sill: false })
    .runs_along([bar.from, bar.to], min(reach, 0.2 * window.span()))
}

// The design with these marks, of which the new ones are judged as they stand.
pub fn Layout.judged(self) -> Design {
  claim never panics
  claim identical(result.marks, @older.map(old_one => old_one.mark) + @new)
  claim every was in @design.sets {
    was.petals.all(at => @kept().has(at))
      and any set in result.sets { set.is_left_of(was, @kept()) }
  }

  claim every i in 0..result.marks.size {
    every j in 0..i {
      result.were_apart(i, j)
        == if i < @older.size {
          @design.were_apart(@older[i].was, @older[j].was)
        } else {
          not come_within(32.0, result.marks[i].shape, result.marks[j].shape)
        }
    }
  }

  // Only a bar that's in no set is used up, and only an arch is joined to its legs.
  prove every was, mark in @design.marks {
    @kept().has(was)
      or mark.shape is :arch(_)
      or (mark.shape is :bar(_) and not @design.is_in_set(was))
  }

  prove every set in @design.sets {
    @kept().has(set.circle) and set.members.all(at => @kept().has(at))
  }

  @design.keeping(@kept()).redrawn(@older.map(old_one => old_one.mark) + @new)
    else panic("losing a sill brought two marks together")
}
