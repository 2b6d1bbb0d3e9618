// Finds the arch, ring or bar that a rough stroke was meant to be.
import math { pi, tau }
import ../geometry/point { Bounds, Point, xy }
import ../geometry/shape { Arch, Bar, Ring, Shape, least_rise }
import ./stroke

// A line that leans less than this, as a slope, was meant to be upright or level.
const most_lean = 0.22

// The stroke has to be steadied. It's none for a scribble, and for a mark too small to carve.
pub fn fit_shape(points: [Point]) -> Shape? {
  found: Shape = if fit_straight(points) is some(bar) {
    :bar(bar)
  } else if fit_arch(points) is some(arch) {
    :arch(arch)
  } else if fit_ring(points) is some(ring) {
    :ring(ring)
  } else {
    :bar(try fit_rib(points))
  }

  if found.is_sound() { found } else { none }
}

pub fn fit_straight(points: [Point]) -> Bar? {
  (from, to) = try upward_ends(points)
  chord = Bar { from, to }.curve()
  if points.any(point => chord.distance(point) > max(3.0, 0.075 * chord.length())) { return none }

  (run, middle) = (to - from, stroke.centroid(points))
  if run.x.abs() <= most_lean * run.y.abs() {
    Bar { from: xy(middle.x, min(from.y, to.y)), to: xy(middle.x, max(from.y, to.y)) }
  } else if run.y.abs() <= most_lean * run.x.abs() {
    Bar { from: xy(min(from.x, to.x), middle.y), to: xy(max(from.x, to.x), middle.y) }
  } else {
    Bar { from, to }
  }
}

// The stroke's ends, the lower first, so that it doesn't matter which way a bar was drawn.
fn upward_ends(points: [Point]) -> (Point, Point)? {
  (first, last) = (try points.first(), try points.last())
  if first.y >= last.y { (first, last) } else { (last, first) }
}

// A rib is a single arc, through the stroke's ends.
fn fit_rib(points: [Point]) -> Bar? {
  (from, to) = try upward_ends(points)
  chord = Bar { from, to }.curve()
  furthest = try points.max_by(point => chord.offset(point).abs())
  rib = Bar { from, to, bow: -chord.offset(furthest) }
  curve = rib.curve()
  is_near = stroke.error(points, point => curve.distance(point)) < 0.08 * chord.length()
  is_direct = stroke.length(points) < 1.25 * curve.length()
  if is_near and is_direct and rib.bow.abs() < chord.length() { rib } else { none }
}

// The circle that's nearest to the points, by least squares. It's none if they're in a line.
pub fn fit_circle(points: [Point]) -> Ring? {
  middle = stroke.centroid(points)
  var xx = 0.0, yy = 0.0, cross = 0.0, pull = Point {}
  for point in points {
    out = point - middle
    xx += out.x * out.x
    yy += out.y * out.y
    cross += out.x * out.y
    pull += out * out.dot(out) / 2.0
  }

  determinant = xx * yy - cross * cross
  if determinant < 1e-6 { return none }
  center = middle + xy(pull.x * yy - pull.y * cross, pull.y * xx - pull.x * cross) / determinant
  Ring { center, radius: points.sum(point => point.distance(center)) / F64(points.size) }
}

// Any blob will do, if it goes most of the way round without doubling back.
pub fn fit_ring(points: [Point], least_turn: F64 = 0.77 * tau) -> Ring? {
  ring = try fit_circle(points)
  turn = stroke.winding(points, ring.center).abs()
  error = stroke.error(points, point => point.distance(ring.center) - ring.radius)
  is_direct = stroke.length(points) < 1.3 * turn * ring.radius
  if turn >= least_turn and is_direct and error < 0.25 * ring.radius { ring } else { none }
}

pub fn fit_arch(points: [Point]) -> Arch? {
  box = Bounds.around(points)
  top = try points.min_by(point => point.y)
  is_peaked = (top.x - box.middle().x).abs() < 0.3 * box.width()
  if not is_peaked or box.height() < 0.33 * box.width() { return none }
  if not stands_on_two_feet(points, box) and not has_square_foot(points, box) { return none }

  (left, right) = legs(points, box)
  if right - left < 1.0 { return none }
  flattest = least_rise * (right - left)
  apex = min(box.top, box.bottom - flattest)
  arches = List.filled_by(25, step => {
    leg = max(box.bottom - apex - flattest, 0.0) * F64(step) / 24.0
    Arch { left, right, apex, spring: box.bottom - leg, foot: box.bottom, has_sill: true }
  })

  few = stroke.resampled(points, stroke.length(points) / 40.0)
  closest = try arches.min_by(arch => misfit(few, arch))

  // The foot of an arc is so nearly upright that a wobble can make it look like a short leg.
  best = if closest.foot - closest.spring < 0.21 * closest.span() { arches[0] } else { closest }
  if misfit(few, best) < 0.13 * best.span() { Arch { ..best, has_sill: false } } else { none }
}

fn misfit(points: [Point], arch: Arch) -> F64 {
  outline = Shape.arch(arch).outline()
  stroke.error(points, point => outline.distance(point))
}

// Whether the stroke goes up one side and down the other, and stops there.
fn stands_on_two_feet(points: [Point], box: Bounds) -> Bool {
  (first, last) = (points[0], points[points.size - 1])
  are_low = min(first.y, last.y) > box.top + 0.55 * box.height()
  are_apart = (first.x - last.x).abs() > 0.7 * box.width()
  are_low and are_apart and stroke.winding(points, stroke.centroid(points)).abs() < 1.95 * pi
}

// A window that's closed along its sill reaches into the bottom corners of its box, and keeps well
// away from the top ones. A blob treats all four much the same.
fn has_square_foot(points: [Point], box: Bounds) -> Bool {
  [low_left, low_right, high_left, high_right] = [
    xy(box.left, box.bottom),
    xy(box.right, box.bottom),
    xy(box.left, box.top),
    xy(box.right, box.top),
  ].map(corner => points.map(point => point.distance(corner)).min() else 0.0) else return false

  max(low_left, low_right) < 0.17 * box.width()
    and low_left + low_right < 0.5 * (high_left + high_right)
}

// How far across the two legs are, judged low down but above any sill.
fn legs(points: [Point], box: Bounds) -> (F64, F64) {
  low = climbing(points).filter(point => 0.08 < (box.bottom - point.y) / box.height() < 0.35)
  on_left = low.filter(point => point.x < box.left + 0.3 * box.width())
  on_right = low.filter(point => point.x > box.right - 0.3 * box.width())
  (
    if on_left.is_empty() { box.left } else { stroke.centroid(on_left).x },
    if on_right.is_empty() { box.right } else { stroke.centroid(on_right).x },
  )
}

// The points at which a stroke runs more up or down than across, as no sill does, however it
// wobbles.
fn climbing(points: [Point]) -> List<Point> {
  List.filled_by(points.size, i => i).filter_map(i => {
    run = points[min(i + 1, points.size - 1)] - points[max(i - 1, 0)]
    if run.y.abs() > run.x.abs() { points[i] } else { none }
  })
}
