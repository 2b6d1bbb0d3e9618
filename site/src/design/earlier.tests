import ../geometry/point { xy }
import ./edits { move_mark }
import ./helpers { lone_circle }
import ./patterns { Pattern }

fn kept_in_turn(radii: [Int]) -> List<Earlier> {
  var kept = List<Earlier>()
  for i, radius in radii {
    // The clock runs backward.
    replaced_at = time_after(kept, now: 1000 - i)
    kept = listed(kept + [Earlier { id: "{i}", design: lone_circle(radius), replaced_at }])
  }

  kept
}

fn designs(list: [Earlier]) -> List<Design> { list.map(window => window.design) }

test "the list has the newest twenty, with the newest first" {
  list = kept_in_turn(List.filled_by(21, i => 50 + 10 * i))
  expect designs(list) == List.filled_by(20, i => lone_circle(250 - 10 * i))
}

test "a design that's kept again moves to the front, and pushes no other out of a full list" {
  expect designs(kept_in_turn([50, 60, 70, 60])) == [60, 70, 50].map(lone_circle)

  list = kept_in_turn(List.filled_by(20, i => 50 + 10 * i) + [100])
  expect list.size == 20
    and (list[0].design, list[19].design) == (lone_circle(100), lone_circle(50))
}

expect not is_worth_keeping(Design()) and is_worth_keeping(lone_circle(60))

test "a pattern is only worth keeping once it's changed, also after it has been saved" {
  var design = json.decode<Design>(json.encode(Pattern.all[each(0..Pattern.all.size)].design()))
  expect not is_worth_keeping(design)
  expect is_worth_keeping(move_mark(design, 0, xy(30.0, 0.0)).design)
  design.correct(0, 1)
  expect is_worth_keeping(design)
}
