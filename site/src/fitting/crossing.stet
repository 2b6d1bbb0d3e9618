// A rule that limits all fitting: it never pushes a ring through another mark, or hops a line over
// one.
import ../geometry/shape { Ring, Shape }
import ./closeness { bar_width }

// A line that cuts no further than this through another only touches it.
const graze = 1.0

// Whether no two marks are pushed through each other in going from `before` to `after`.
pub fn adds_no_crossing(before: [Shape], after: [Shape]) -> Bool {
  require before.size == after.size

  claim if result {
    every i in 0..after.size {
      every j in 0..i { keep_their_sides(before, after, i, j) }
    }
  }

  for i in 0..after.size {
    for j in 0..i {
      if are_pushed_through(before, after, i, j) { return false }
    }
  }

  true
}

pub fn are_pushed_through(before: [Shape], after: [Shape], i: Int, j: Int) -> Bool {
  claim result == not keep_their_sides(before, after, i, j)

  have_hopped(before, after, i, j)
    or [graze, bar_width].any(
      depth => cross(after[i], after[j], depth: depth)
        and not cross(before[i], before[j], depth: depth)
    )
}

// Only a ring can be crossed, since ribs and arches are free to interlace.
fn cross(a: Shape, b: Shape, depth: F64 = graze) -> Bool {
  claim never panics
  claim result == cut_each_other(depth, a, b)

  match (a, b) {
    (:ring(ring), other) | (other, :ring(ring)) => runs_through(other, ring, depth)
    else => false
  }
}

// A line runs through a ring if it's inside it at one place and outside it at another.
fn runs_through(shape: Shape, ring: Ring, depth: F64) -> Bool {
  gets_inside(shape, ring, depth) and gets_outside(shape, ring, depth)
}

fn gets_inside(shape: Shape, ring: Ring, depth: F64 = graze) -> Bool {
  shape.outline().curves.any(curve => curve.distance(ring.center) < ring.radius - depth)
}

fn gets_outside(shape: Shape, ring: Ring, depth: F64 = graze) -> Bool {
  shape.outline().curves.any(curve => curve.furthest(ring.center) > ring.radius + depth)
}

// Whether the marks at `i` and `j` are a ring and a line that has hopped over it.
pub fn have_hopped(before: [Shape], after: [Shape], i: Int, j: Int) -> Bool {
  hops_over(before[i], after[i], before[j], after[j])
    or hops_over(before[j], after[j], before[i], after[i])
}

// A line that was clear of a ring has hopped if it ends on the other side of the ring's rim, or if
// it cuts well into the ring while both go straight to their new places. A line that only slides
// round a ring cuts the corner too, but by less than a quarter of the radius.
fn hops_over(line: Shape, new_line: Shape, ring: Shape, new_ring: Shape) -> Bool {
  (:ring(start), :ring(end)) = (ring, new_ring) else return false
  travel = line.difference(new_line) + ring.difference(new_ring)
  if travel == 0.0 { return false }

  // A line that's on both sides crosses the ring, and one that's on neither lies along its rim.
  was_inside = gets_inside(line, start)
  if was_inside == gets_outside(line, start) { return false }
  if was_inside { return gets_outside(new_line, end) }
  if gets_inside(new_line, end) { return true }

  steps = (travel / 2.0).ceil().to_int_clamped(1, 100)
  for step in 1..steps {
    share = F64(step) / F64(steps)
    :ring(midway) = ring.toward(new_ring, share) else panic("it isn't a ring")
    if gets_inside(line.toward(new_line, share), midway, depth: midway.radius / 4.0) { return true }
  }

  false
}

spec fn keep_their_sides(before: [Shape], after: [Shape], i: Int, j: Int) -> Bool {
  cross_no_further(before, after, i, j) and not have_hopped(before, after, i, j)
}

// The rule for two marks, with its own numbers, and apart from the code that it judges. They don't
// come to cross, and an overlap that their stones would hide doesn't grow into one that shows.
pub spec fn cross_no_further(before: [Shape], after: [Shape], i: Int, j: Int) -> Bool {
  (not cut_each_other(1.0, after[i], after[j]) or cut_each_other(1.0, before[i], before[j]))
    and (not cut_each_other(13.0, after[i], after[j]) or cut_each_other(13.0, before[i], before[j]))
}

spec fn cut_each_other(depth: F64, a: Shape, b: Shape) -> Bool {
  if a is :ring(ring) {
    cuts_through(depth, b, ring)
  } else {
    b is :ring(ring) and cuts_through(depth, a, ring)
  }
}

spec fn cuts_through(depth: F64, shape: Shape, ring: Ring) -> Bool {
  (any line in shape.lines() { line.distance(ring.center) < ring.radius - depth })
    and (any line in shape.lines() { line.furthest(ring.center) > ring.radius + depth })
}
