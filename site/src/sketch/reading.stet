// Decides what a stroke means, which depends on the opening that it's drawn in.
import math { tau }
import ../geometry/point { Bounds, Point }
import ../geometry/shape { Arch, Ring, Shape, least_radius }
import ./fit
import ./scallops
import ./stroke

// A shape, the part of the stroke that it was read from, and any scallops that it was drawn with.
pub data Figure { shape: Shape, stroke: List<Point>, scallops: List<Point> = [] }

pub type Reading =
  | figures(List<Figure>)
  // `host` is a position among the shapes. A whole set of scallops replaces any that were there.
  | scallops(host: Int, found: List<Point>, is_whole: Bool)
  | unreadable

pub fn read_stroke(rough: [Point], shapes: [Shape]) -> Reading {
  claim if result is :scallops(host, _, _) {
    0 <= host < shapes.size and shapes[host] is not :bar(_)
  }

  // A bar comes alone and has no scallops, so the claims about drawing cover every reading.
  claim if result is :figures(figures) {
    figures is [Figure { shape: :bar(_), scallops: [], .. }]
      or every figure in figures { figure.shape is not :bar(_) }
  }

  points = stroke.steadied(rough)
  if points.size < 4 { return :unreadable }
  if host_of(points, shapes) is some(host) {
    match shapes[host] {
      :ring(ring) => return read_in_ring(points, ring, host)
      :arch(arch) => if cusping(points, arch) is some(found) {
        return :scallops(host, found, is_whole: true)
      }
      :bar(_) => {}
      :petal(petal) => {
        if cusping(points.map(point => petal.stood_up(point)), petal.upright()) is some(found) {
          laid_back = found.map(point => point.swung(petal.base(), petal.turn()))
          return :scallops(host, laid_back, is_whole: true)
        }

        // Any other stroke is still one that's drawn in the rose's circle.
        if circle_round(points, shapes) is some(at) and shapes[at] is :ring(ring) {
          return read_in_ring(points, ring, at)
        }
      }
    }
  }

  if flower(points) is some(figure) { return :figures([figure]) }
  if arcade(points) is some(figures) { return :figures(figures) }
  one_figure(points)
}

fn one_figure(points: [Point]) -> Reading {
  shape = fit.fit_shape(points) else return :unreadable
  :figures([Figure { shape, stroke: points }])
}

// The smallest opening that holds most of the stroke.
pub fn host_of(points: [Point], shapes: [Shape]) -> Int? {
  holders_of(points, shapes).min_by(i => shapes[i].area())
}

fn circle_round(points: [Point], shapes: [Shape]) -> Int? {
  holders_of(points, shapes).filter(i => shapes[i] is :ring(_)).min_by(i => shapes[i].area())
}

fn holders_of(points: [Point], shapes: [Shape]) -> List<Int> {
  List
    .filled_by(shapes.size, i => i)
    .filter(i => points.count(point => shapes[i].holds(point, margin: 8.0)) * 10 >= points.size * 8)
}

// Whatever is drawn in a ring is scallops, unless it's a spoke, a plain smaller ring or the rim.
fn read_in_ring(points: [Point], ring: Ring, host: Int) -> Reading {
  if fit.fit_straight(points) is not none { return one_figure(points) }
  own = fit.fit_circle(points) else ring
  if fit.fit_ring(points, least_turn: 0.88 * tau) is not none {
    if not is_scalloped(points, own) and not is_lobed(points, own) {
      if own.radius < least_radius { return :unreadable }
      return :figures([Figure { shape: :ring(own), stroke: points }])
    }

    if own.radius < 0.45 * ring.radius and flower(points) is some(figure) {
      return :figures([figure])
    }
  }

  if scallops.goes_round(points, ring.center) {
    found = scallops.all_round(points, if own.radius < ring.radius { own } else { ring })
    if not found.is_empty() { return :scallops(host, found, is_whole: true) }
  }

  if follows_rim(points, ring) {
    return :figures([Figure { shape: :ring(ring), stroke: points }])
  }

  :scallops(host, scallops.part_way_round(points, ring), is_whole: false)
}

// Going over a ring's line swings in and out too, but far less steeply than scallops do.
fn follows_rim(points: [Point], ring: Ring) -> Bool {
  offsets = points.map(point => point.distance(ring.center) - ring.radius)
  turns = scallops.extremes(offsets, 2.5).map(at => offsets[at])
  var swung = 0.0
  for i in 1..turns.size { swung += (turns[i] - turns[i - 1]).abs() }
  offsets.all(offset => offset.abs() <= min(20.0, 0.3 * ring.radius))
    and swung < 0.2 * stroke.length(points)
}

// A lumpy circle swings in and out too, but only scallops have dents between them.
fn is_scalloped(points: [Point], ring: Ring) -> Bool {
  is_clockwise = stroke.winding(points, ring.center) > 0.0
  scallops.dents(if is_clockwise { points.list() } else { points.reversed() }).size >= 2
}

// In a ring, three or more deep swings are scallops even if their cusps are blunt.
fn is_lobed(points: [Point], ring: Ring) -> Bool {
  distances = points.map(point => point.distance(ring.center))
  scallops.extremes(distances, 0.22 * ring.radius).size >= 6
}

// Scallops that close on themselves, with no ring round them, are given one.
fn flower(points: [Point]) -> Figure? {
  middle = try fit.fit_circle(points)
  if not scallops.goes_round(points, middle.center) or not is_scalloped(points, middle) {
    return none
  }

  found = scallops.all_round(points, middle)
  if found.size < 3 { return none }

  radius = found.sum(crown => crown.distance(middle.center)) / F64(found.size)
  shape = Shape.ring(Ring { ..middle, radius })
  if shape.is_sound() { Figure { shape, stroke: points, scallops: found } } else { none }
}

// Scallops that cross the head of an arch, and climb toward its tip.
fn cusping(points: [Point], arch: Arch) -> List<Point>? {
  box = Bounds.around(points)
  is_across = (points[0].x - points[points.size - 1].x).abs() > 0.55 * arch.span()
  is_high = box.top < arch.apex + 0.6 * arch.rise()
  if not is_across or not is_high or arcade(points) is not none { return none }
  found = scallops.along_head(points)
  if found.size >= 2 { found } else { none }
}

// A row of arches that was drawn without lifting the pen, like the letter m.
fn arcade(points: [Point]) -> List<Figure>? {
  depths = points.map(point => point.y)
  turns = scallops.extremes(depths, 0.55 * Bounds.around(points).height())
  if turns.size < 5 or turns.size % 2 == 0 { return none }

  var figures = List<Figure>()
  for i in 0..turns.size - 2 by 2 {
    part = points[turns[i]..turns[i + 2] + 1]
    shape = try fit.fit_shape(part)
    if shape is not :arch(_) { return none }
    figures.push(Figure { shape, stroke: part })
  }

  figures
}
