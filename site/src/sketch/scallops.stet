// Counts the scallops in a stroke. Each count is a list with one point on each scallop, so that the
// page can number them, and show just what it counted. The strokes have to be steadied.
import math { tau }
import ../geometry/curve { Curve }
import ../geometry/point { Point, turn_between }
import ../geometry/shape { Ring }
import ./stroke

// A stroke that turns back by this many radians has a cusp there, unless the dent is so shallow
// that it's only a tremble.
const least_dent = 0.85
const least_depth = 2.0

// The positions of the highs and lows among some values, which alternate. The ends are included,
// and a swing that's smaller than `least` is ignored.
pub fn extremes(values: [F64], least: F64) -> List<Int> {
  var found = List<Int>(), low = 0, high = 0
  var is_rising: Bool? = none
  for i, value in values {
    if value < values[low] { low = i }
    if value > values[high] { high = i }
    if is_rising != true and value - values[low] >= least {
      found.push(low)
      (is_rising, high) = (true, i)
    } else if is_rising != false and values[high] - value >= least {
      found.push(high)
      (is_rising, low) = (false, i)
    }
  }

  if is_rising is some(ends_high) {
    found.push(if ends_high { high } else { low })
  }

  found
}

// Whether the stroke goes all the way round a point, or very nearly.
pub fn goes_round(points: [Point], center: Point) -> Bool {
  stroke.winding(points, center).abs() >= 0.92 * tau
}

// The scallops of a stroke that goes all the way round. What overlaps its start isn't counted
// again.
pub fn all_round(points: [Point], ring: Ring) -> List<Point> {
  windings = stroke.windings(points, ring.center)
  lap = points[..windings.find_where(angle => angle.abs() > tau) else points.size]

  // Starting and ending at the deepest cusp leaves every scallop whole.
  distances = lap.map(point => point.distance(ring.center))
  deepest = distances.find(distances.min() else 0.0) else return []
  swings(lap[deepest..] + lap[..deepest + 1], ring)
}

// The scallops of a stroke that goes part of the way round. A lone curve is one scallop.
pub fn part_way_round(points: [Point], ring: Ring) -> List<Point> {
  found = swings(points, ring)
  if found.is_empty() and not points.is_empty() { [points[points.size / 2]] } else { found }
}

// A scallop swings away from the ring's center and back. Some people draw them the other way, in
// from the rim and out again, so either will do.
fn swings(points: [Point], ring: Ring) -> List<Point> {
  distances = points.map(point => point.distance(ring.center))
  range = (distances.max() else 0.0) - (distances.min() else 0.0)

  // A hand trembles no more in a large ring than in a middling one.
  tremble = (0.04 * ring.radius).clamp(2.5, 4.0)
  turns = extremes(distances, max(tremble, 0.2 * range))
  List.filled_by(max(turns.size - 1, 0) / 2, i => points[turns[2 * i + 1]])
}

// The positions of the cusps in a stroke that runs clockwise. Hooks at its ends are cut off first,
// since a hook and the cusp beside it would be taken for one turn.
pub fn dents(points: [Point]) -> List<Int> {
  found = sharp_turns(points)
  start = hook_size(found, points.size)
  end = points.size - hook_size(found.reversed().map(at => points.size - 1 - at), points.size)
  sharp_turns(points[start..end]).map(at => start + at)
}

// A pen often makes a hook as it lands or lifts. That's short beside both the whole stroke and the
// scallop that comes next.
fn hook_size(turns: [Int], size: Int) -> Int {
  var hook = 0
  for i, at in turns {
    next = turns.get(i + 1) else size
    if at * 20 <= size and at * 3 < next - at { hook = at + 1 }
  }

  hook
}

// The positions at which a stroke that runs clockwise turns sharply the other way.
fn sharp_turns(points: [Point]) -> List<Int> {
  var headings: List<F64> = [0.0]
  for i in 2..points.size {
    before = (points[i - 1] - points[i - 2]).angle()
    turn = turn_between(before, (points[i] - points[i - 1]).angle())

    // A hairpin could be measured either way round, but it's always a cusp.
    headings.push(headings[i - 2] + (if turn > 2.4 { turn - tau } else { turn }))
  }

  turns = extremes(headings, least_dent)
  var found = List<Int>()
  for i in 1..turns.size {
    (from, to) = (turns[i - 1], turns[i])
    if headings[to] > headings[from] { continue }
    sharpest = List.filled_by(to - from + 1, step => from + step).max_by(at => depth_at(points, at))
      else from
    if depth_at(points, sharpest) >= least_depth { found.push(sharpest) }
  }

  found
}

// How far a point stands out from the line between the points a little before and after it.
fn depth_at(points: [Point], at: Int) -> F64 {
  chord = Curve.straight(points[max(at - 4, 0)], points[min(at + 4, points.size - 1)])
  chord.distance(points[at])
}

// The scallops of a stroke that runs along the head of an arch, from one side to the other.
pub fn along_head(points: [Point]) -> List<Point> {
  last = points.last() else return []
  clockwise = if points[0].x < last.x { points.list() } else { points.reversed() }
  ends = [0] + dents(clockwise) + [points.size - 1]
  List.filled_by(ends.size - 1, i => clockwise[(ends[i] + ends[i + 1]) / 2])
}
