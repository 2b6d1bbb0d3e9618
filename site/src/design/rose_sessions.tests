// Whole sittings at a rose, made up from a seed, with the rules checked after every turn.
import json
import math { tau }
import random { Rng }
import ../fitting/contacts { contacts }
import ../geometry/foil { LobeCount, foil }
import ../geometry/helpers as ruler { distance_off_floor, overlap, ruled_distance, ruler_error }
import ../geometry/point { Point, polar, xy }
import ../geometry/samples { circle, tall_window }
import ../geometry/shape { Bar, Ring }
import ../masonry/glass { panes_of }
import ../masonry/stones { stones_of }
import ../sketch/hand { trace_by_hand }
import ./arching { arch_the_lights }
import ./change { Change }
import ./copies { Count }
import ./design { Design }
import ./drag { Drag }
import ./edits { carried_with, mirror_mark }
import ./helpers { doodle, expect_sets, hub, rim, rings, steadily }
import ./pen { draw }
import ./repeat { circle_of, repeat_mark }
import ./width { Width, give_width, width_of }

fn sitting(seed: Int, turns: Int = 14) -> Design {
  var dice = random.new(u64.wrap(seed))
  var design = steadily(match seed % 3 {
    0 => [rim].list()
    1 => [rim, hub].list()
    else => [tall_window, circle(320.0, 440.0, 195.0)].list()
  })

  for _ in 0..turns {
    if design.marks.is_empty() { break }
    design = after_a_turn(design, edit dice) catch _ { continue }
    expect_sets(design)
    expect design.marks.size <= 60
  }

  design
}

fn after_a_turn(design: Design, edit dice: Rng) -> Design {
  // Most turns are about the mark that was added last.
  at = if dice.below(2) == 0 { design.marks.size - 1 } else { dice.below(design.marks.size) }
  var next = copy design
  match dice.below(16) {
    0..=4 => {
      next = added(design, draw(design, stroke_in(design, edit dice)))
      if dice.below(3) > 0 {
        next = counted(next, next.marks.size - 1, edit dice) catch _ { next }
      }
    }
    5..=7 => next = counted(design, at, edit dice)
    8..=10 => {
      grip = design.marks[at].shape.outline().curves[0].at(0.5)
      by = polar(tau * dice.float(), 70.0 * dice.float())
      change = Drag { at, grip, by }.dropped(design)
      next = checked(change)
      expect set_sizes(next) == set_sizes(design)
    }
    11 | 12 => next = added(design, arch_the_lights(design))
    13 => next = added(design, mirror_mark(design, at))
    14 => if design.marks[at].shape is not :bar(_) {
      lobes = LobeCount.of(3 + dice.below(3)) else never
      next = added(design, draw(design, foil(design.marks[at].shape, lobes).points(4.0)))
    }
    else => next.remove(at)
  }

  next
}

// A rough circle, spoke or other bar, in one of the design's larger circles.
fn stroke_in(design: Design, edit dice: Rng) -> List<Point> {
  holders = rings(design.shapes()).filter(ring => ring.radius > 55.0)
  holder = holders.get(if dice.below(4) > 0 { 0 } else { dice.below(holders.size + 1) })
    else Ring { center: xy(320.0, 400.0), radius: 250.0 }
  out = polar(tau * dice.float(), holder.radius)
  shape = match dice.below(5) {
    0 | 1 => {
      share = 0.1 + 0.2 * dice.float()
      center = holder.center + out * (1.0 - share) * (1.0 - 0.5 * dice.float() * dice.float())
      circle(center.x, center.y, share * holder.radius)
    }
    2 | 3 =>
      :bar(Bar { from: holder.center + out * 0.35 * dice.float(), to: holder.center + out * 0.96 })
    else =>
      :bar(Bar { from: holder.center + out * 0.8, to: holder.center + out.turned() * dice.float() })
  }

  trace_by_hand(shape.outline(), 1.0, dice.below(100))
}

fn set_sizes(design: Design) -> List<Int> { design.sets.map(set => set.members.size).sorted() }

// Adding marks breaks up no set.
fn added(before: Design, change: Change) -> Design {
  expect set_sizes(change.design) == set_sizes(before)
  checked(change)
}

// Tries a count, and also goes back from it.
fn counted(design: Design, at: Int, edit dice: Rng) -> Design {
  if circle_of(design, at) is none { return design }
  count = Count.of(1 + dice.below(if dice.below(3) == 0 { 24 } else { 8 })) else never
  change = repeat_mark(design, at, count)
  expect change.design.fellows(change.at).size == count
  shapes = change.design.shapes()
  for one in change.design.fellows(change.at).filter(one => one != change.at) {
    expect distance_off_floor(shapes[one]) <= ruler_error
  }

  fellows = design.fellows(at)
  if fellows.size > 1 {
    back = repeat_mark(change.design, change.at, Count.of(fellows.size) else never).design catch _ {
      panic("going back was refused")
    }

    if (design.set_with(at) else never).petals.is_empty() {
      for one in fellows {
        expect back.shapes().any(shape => shape.difference(design.marks[one].shape) < 1e-3)
      }
    }
  }

  checked(change)
}

// The rules for a fitting, measured by the ruler.
fn checked(change: Change) -> Design {
  (drawn, fitted) = (change.as_drawn, change.design.shapes())
  for i in change.design.fellows(change.at) {
    for j in 0..fitted.size {
      if i == j { continue }
      if overlap(fitted[i], fitted[j]) > 1.0 { expect overlap(drawn[i], drawn[j]) > 0.95 }
      if fitted[i].gap(fitted[j]) <= 13.0 { expect drawn[i].gap(drawn[j]) <= 32.0 }
    }
  }

  change.design
}

test "whatever is done to a rose, its sets stay whole, and it can be saved, carved and glazed" {
  set_time_limit(3m)
  design = sitting(seed: each(0..80))
  expect json.decode<Design>(json.encode(design)) == design
  expect stones_of(design).is_empty() == design.marks.is_empty()
  expect panes_of(design).size >= design.sets.sum(set => set.petals.size)

  // The touches that the rose has to keep don't stop two marks in a corner from being fitted.
  if design.marks.size <= 58 {
    shapes = steadily([circle(30.0, 25.0, 20.0), circle(80.0, 25.0, 20.0)], on: design).shapes()
    expect shapes[shapes.size - 1].gap(shapes[shapes.size - 2]) < 0.01
  }
}

// Measures a new width by the ruler, from the README's words.
fn expect_width(before: Design, after: Design, at: Int, width: Int) {
  [was, now] =
    rings([before.marks[at].shape, after.marks[at].shape]) else panic("they aren't rings")
  expect 2.0 * now.radius == F64(width) and after.sets == before.sets
  expect after.marks.map(mark => mark.ornament.lobes)
    == before.marks.map(mark => mark.ornament.lobes)
  expect_sets(after)

  (carried, share) = (carried_with(before, at), now.radius / was.radius)
  for i in carried {
    // An arch that had drifted into the circle loses its sill, as it does when that's moved.
    var shape = before.marks[i].shape
    if edit shape is :arch(arch) { arch.has_sill = false }
    for point in shape.outline().points(40.0) {
      image = now.center + (point - was.center) * share
      expect ruled_distance(after.marks[i].shape, image) < 0.3
    }
  }

  for tie in contacts(before.shapes()).filter(tie => tie.miss(before.shapes()) < 0.01) {
    (a, b) = tie.marks()
    if carried.has(a) and carried.has(b) {
      expect after.marks[a].shape.gap(after.marks[b].shape) < max(0.01 * share, 0.01)
    }
  }
}

test "any circle in a rose or a doodle gets the width that's given, with all that's in it" {
  set_time_limit(3m)
  seed = if each(false, true) { 953 } else { each(0..60) }
  design = if seed % 2 == 0 { sitting(seed) } else { doodle(seed / 2) }
  var dice = random.new(u64.wrap(seed))
  for at in design.positions() {
    was = width_of(design, at) else continue
    width = Width.of(was / 2 + dice.below(was)) else continue
    if width == was { continue }
    change = give_width(design, at, width) catch _ { continue }
    expect_width(design, checked(change), at, width)
  }
}
