// Which of the designs that have been replaced are listed as earlier windows, and in what order.
import json { Json }
import ../lists { is_among }
import ./design { Design }
import ./patterns { is_a_pattern }

const max_listed = 20

// `replaced_at` is in milliseconds, and only serves to put windows in order.
pub data Earlier { key id: Text, design: Design, replaced_at: Int }
pub Earlier is Json

pub fn is_worth_keeping(design: Design) -> Bool {
  not design.marks.is_empty() and not is_a_pattern(design)
}

// A time that puts a window in front of all these, even if the clock has been set back.
pub fn time_after(kept: [Earlier], now: Int) -> Int {
  claim result >= now and every window in kept { window.replaced_at < result }

  var time = now
  for window in kept { time = max(time, window.replaced_at + 1) }
  time
}

// The newest windows, with the newest first. A design that was kept twice has its later place.
pub fn listed(kept: [Earlier]) -> List<Earlier> {
  claim result.size <= 20 and every window in result { is_among(window, kept) }
  claim is_in_order_without_repeats(result)

  // No window is lost until twenty newer ones are listed.
  claim every window in kept { is_accounted_for(window, result) }

  newest_first = kept.sorted_by(window => -window.replaced_at)
  var list = List<Earlier>()
  for at, window in newest_first {
    invariant list.size <= 20 and is_in_order_without_repeats(list)
    invariant every newer in list { is_among(newer, newest_first[..at]) }
    invariant every done in 0..at { is_accounted_for(newest_first[done], list) }

    if list.size < max_listed and list.all(newer => newer.design != window.design) {
      list.push(window)
    }
  }

  list
}

spec fn is_in_order_without_repeats(list: [Earlier]) -> Bool {
  every i, window in list {
    every j in 0..i {
      list[j].replaced_at >= window.replaced_at and list[j].design != window.design
    }
  }
}

spec fn is_accounted_for(window: Earlier, list: [Earlier]) -> Bool {
  is_among(window, list)
    or (any again in list {
      again.design == window.design and again.replaced_at >= window.replaced_at
    })
    or (list.size == 20 and every newer in list { newer.replaced_at >= window.replaced_at })
}
