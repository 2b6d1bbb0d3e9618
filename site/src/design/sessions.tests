// Whole sittings at the page, made up from a seed, with the rules checked after every turn.
import json
import random
import ../geometry/helpers as ruler { overlap, ruled_gap, ruler_error }
import ../geometry/point { xy }
import ../geometry/samples { circle, mullion, tall_window }
import ../geometry/shape { Shape }
import ../sketch/hand { trace_by_hand }
import ./change { Change }
import ./design { Design }
import ./edits { mirror_mark, move_mark }
import ./helpers { doodle }
import ./lights { add_heads, missing_heads }
import ./pen { draw }

type Deed = added(count: Int) | dropped(carried: List<Int>) | removed(at: Int)

// `drawn` has the marks as they stood, with any that were just drawn or dropped, before fitting.
data Turn { deed: Deed, drawn: List<Shape>, fitted: List<Shape> }

type Sitting { seed: Int, design: Design = Design(), turns: List<Turn> = [] }

// An ordinary window with its lights arched, and then a few changes of any kind.
fn sitting(seed: Int) -> List<Turn> {
  var dice = random.new(u64.wrap(seed)), it = Sitting { seed }
  it.sketch(tall_window)
  lights = 2 + dice.below(3)
  for i in 1..lights {
    it.sketch(mullion(110.0 + 420.0 * F64(i) / F64(lights), 410.0 + 70.0 * dice.float()))
  }

  it.sketch(circle(320.0, 185.0 + 30.0 * dice.float(), 70.0 + 25.0 * dice.float()))
  (aside, y) = (75.0 + 30.0 * dice.float(), 325.0 + 25.0 * dice.float())
  for x in [320.0 - aside, 320.0 + aside] { it.sketch(circle(x, y, 58.0 + 14.0 * dice.float())) }
  it.arch()

  for _ in 0..8 {
    at = dice.below(it.design.marks.size)
    (x, down) = (dice.float(), dice.float())
    match dice.below(8) {
      0..=2 =>
        it.sketch(circle(130.0 + 380.0 * x, 250.0 + 450.0 * down, 25.0 + 45.0 * dice.float()))
      3 | 4 => it.move(at, 120.0 * x - 60.0, 120.0 * down - 60.0)
      5 => it.mirror(at)
      6 => it.remove(at)
      else => it.design = json.decode<Design>(json.encode(it.design))
    }
  }

  it.turns
}

fn Sitting.sketch(edit self, shape: Shape) {
  rough = trace_by_hand(shape.outline(), 2.0, 100 * @seed + @turns.size)
  change = draw(@design, rough) catch _ { return }
  @add(change.as_drawn[change.as_drawn.size - 1..], change)
}

fn Sitting.mirror(edit self, at: Int) {
  change = mirror_mark(@design, at) catch _ { return }
  @add(change.as_drawn[change.as_drawn.size - 1..], change)
}

fn Sitting.arch(edit self) {
  heads = missing_heads(@design).map(mark => mark.shape)
  @add(heads, add_heads(@design))
}

// Marks are followed by their positions, so a change that joins some together is passed over.
fn Sitting.add(edit self, new: [Shape], change: Change) {
  drawn = @design.shapes() + new
  if change.design.marks.size == drawn.size { @keep(:added(new.size), drawn, change.design) }
}

fn Sitting.move(edit self, at: Int, x: F64, y: F64) {
  shapes = @design.shapes()
  carried =
    List.filled_by(shapes.size, i => i).filter(i => i == at or shapes[at].encloses(shapes[i]))
  change = move_mark(@design, at, xy(x, y)) catch _ { return }
  @keep(:dropped(carried), change.as_drawn, change.design)
}

fn Sitting.remove(edit self, at: Int) {
  if @design.marks.size == 1 { return }
  var rest = copy @design
  rest.remove(at)
  @keep(:removed(at), rest.shapes(), rest)
}

fn Sitting.keep(edit self, deed: Deed, drawn: [Shape], design: Design) {
  @turns.push(Turn { deed, drawn, fitted: design.shapes() })
  @design = design
}

test "in any sitting, a circle only crosses a mark that it crossed before the fitting" {
  set_time_limit(3m)
  for turn in sitting(seed: each(0..60)) {
    for i, shape in turn.fitted {
      for j in 0..i {
        // Walking along a line can fall a hair short of the deepest place.
        if overlap(shape, turn.fitted[j]) > 1.0 {
          expect overlap(turn.drawn[i], turn.drawn[j]) > 0.95
        }
      }
    }
  }
}

test "in any sitting, marks that weren't close when they were drawn or dropped never touch" {
  set_time_limit(3m)

  // Each mark is named by a number, and `apart` has the pairs of names that weren't close.
  var names = List<Int>(), next_name = 0, apart = Set<(Int, Int)>()
  for turn in sitting(seed: each(0..60)) {
    if turn.deed is :removed(at) { _ = names.remove(at) }
    while names.size < turn.drawn.size {
      names.push(next_name)
      next_name += 1
    }

    for i, shape in turn.drawn {
      for j in 0..i {
        is_judged = match turn.deed {
          :added(count) => i >= names.size - count
          :dropped(carried) => carried.has(i) != carried.has(j)
          :removed(_) => false
        }

        pair = (names[i], names[j])
        if is_judged { _ = apart.swap_remove(pair) }
        if is_judged and shape.gap(turn.drawn[j]) > 32.0 { _ = apart.add(pair) }
        if apart.has(pair) { expect turn.fitted[i].gap(turn.fitted[j]) > 13.0 }
      }
    }
  }
}

// Fitting leaves marks tangent and end to end, which is where a gap is hardest to measure.
test "in any sitting, the gaps that the rules go by are what a ruler finds" {
  set_time_limit(3m)
  shapes = sitting(seed: each(0..20)).last()?.fitted else panic("nothing was drawn")
  for i, shape in shapes {
    for other in shapes[..i] {
      ruled = ruled_gap(shape, other)
      expect ruled - ruler_error - 1e-6 <= shape.gap(other) <= ruled + 1e-6
    }
  }
}

test "whatever is doodled, nothing panics, and the design can be saved and read back" (seed: u32) {
  set_time_limit(3m)
  design = doodle(seed)
  expect json.decode<Design>(json.encode(design)) == design
}
