// The treadwheel crane. All that it's doing follows from one number, its progress, of which the
// whole part counts the stones that are set, and the rest is how far it has got with the next one.
import ../geometry/point { Bounds, Point, xy }
import ./site { ground }

pub const mast_x = 190.0
pub const jib_y = 48.0

// Where a stone waits to be hooked, and the height at which the hook rests when there's no work.
pub const yard = xy(318.0, ground - 22.0)
const resting = xy(yard.x, 420.0)

// The hook rides this far above the top of its stone.
const sling = 34.0

// `offset` is how far the stone is from its place in the window.
pub data Load { stone: Int, offset: Point, is_hooked: Bool }
pub data Pose { hook: Point, set_count: Int, load: Load? }

// `places` has the box that each stone fills when it's set, in the order that they're set.
pub fn pose_at(progress: F64, places: [Bounds]) -> Pose {
  // The stone on the hook is the first that isn't set, and there's one until they all are.
  claim 0 <= result.set_count <= places.size
  claim result.load?.stone
    == (if result.set_count < places.size { some(result.set_count) } else { none })

  set_count = progress.floor().to_int_clamped(0, places.size)
  share = (progress - F64(set_count)).clamp(0.0, 1.0)
  start = if set_count == 0 { resting } else { hook_over(places[set_count - 1]) }
  if set_count == places.size {
    return Pose { hook: start.toward(resting, eased(share)), set_count, load: none }
  }

  place = places[set_count]
  (pickup, target) = (yard - xy(0.0, place.height() + sling), hook_over(place))
  is_hooked = share >= fetching
  hook = if is_hooked {
    carried(pickup, target, (share - fetching) / (1.0 - fetching))
  } else {
    start.toward(pickup, eased(share / fetching))
  }

  offset = (if is_hooked { hook } else { pickup }) - target
  Pose { hook, set_count, load: Load { stone: set_count, offset, is_hooked } }
}

// The share of each lift that's spent on going back for the stone.
const fetching = 0.3

fn hook_over(place: Bounds) -> Point { xy(place.middle().x, place.top - sling) }

// The stone is wound up, swung over and let down. The three overlap a little.
fn carried(from: Point, to: Point, share: F64) -> Point {
  highest = max(min(from.y, to.y) - 45.0, jib_y + 30.0)
  rise = (highest - from.y) * eased(share / 0.55)
  drop = (to.y - highest) * eased((share - 0.7) / 0.3)
  xy(from.x + (to.x - from.x) * eased((share - 0.25) / 0.55), from.y + rise + drop)
}

fn eased(share: F64) -> F64 {
  limited = share.clamp(0.0, 1.0)
  limited * limited * (3.0 - 2.0 * limited)
}

// The wheel winds the rope, so its angle in degrees follows the hook's height.
pub fn Pose.wheel_angle(self) -> F64 { (resting.y - @hook.y) * 0.22 }

// How many stones a second go up. The first few go slowly enough to follow, and then work quickens.
pub fn pace_at(progress: F64) -> F64 { min(0.4 + 0.1 * progress, 1.2) }
