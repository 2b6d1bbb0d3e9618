// What a press of Arch the lights does: it adds heads to windows, and petals to roses.
import ./change { Change }
import ./design { Design, max_marks }
import ./lights { add_heads, missing_heads }
import ./petals { adds_petals, with_petals }
import ./refusal { Refusal }

// Whether a press of Arch the lights has anything to add, to a window or to a rose.
pub fn has_bare_lights(design: Design) -> Bool {
  not missing_heads(design).is_empty()
    or design.sets.any(set => with_petals(design, set) is not none)
}

// The windows' heads come first, since fitting those may shift a rose.
pub fn arch_the_lights(design: Design) -> Change {
  // It adds any heads, with all that's claimed of that, and then nothing but petals.
  spec heads = add_heads(design)
  claim if succeeds and heads succeeds {
    result.kept == heads.kept and adds_petals(result.design, heads.design, lobes: 0)
  }

  claim if succeeds and heads fails _ {
    result.kept == design.positions() and adds_petals(result.design, design, lobes: 0)
  }

  // So every opening keeps its lobes, every pair keeps its record, and no mark leaves the floor.
  claim if succeeds {
    result.keeps_ornaments_of(design)
      and result.keeps_record_of(design)
      and result.keeps_to_floor(design)
  }

  claim if succeeds { result.design.marks.size <= 60 }

  headed: Change? = some(add_heads(design)) catch refusal {
    if refusal != :already_there { fail refusal }
    none
  }

  bare = headed?.design else design
  arched = with_all_petals(bare)
  if arched.marks.size == bare.marks.size { return headed else fail Refusal.already_there }
  Change.unfitted(arched, headed?.kept else design.positions(), arched.marks.size - 1)
}

fn with_all_petals(design: Design) -> Design {
  claim if succeeds { adds_petals(result, design, lobes: 0) }
  claim if succeeds { result.marks.size <= max(design.marks.size, 60) }

  var so_far = copy design
  for i in 0..design.sets.size {
    // The prover finds this by itself, but it's why any number of roses keep the rules for one.
    invariant adds_petals(so_far, design, lobes: 0)

    arched = with_petals(so_far, so_far.sets[i]) else continue
    if arched.marks.size > max_marks { fail Refusal.too_many_copies(arched.marks.size) }
    proof adds_petals_twice(design, so_far, arched)
    so_far = arched
  }

  so_far
}

proof fn adds_petals_twice(first: Design, second: Design, third: Design) {
  require adds_petals(second, first, lobes: 0), adds_petals(third, second, lobes: 0)

  claim adds_petals(third, first, lobes: 0)
}
