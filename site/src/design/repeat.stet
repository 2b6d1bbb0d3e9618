// Repeats a mark round the center of the circle that it's in.
import math { pi }
import ../fitting/hubs { is_centered }
import ../fitting/sets { can_repeat }
import ../geometry/point { Point }
import ../geometry/shape { Bar, Ring, Shape }
import ../geometry/track { Extent, Track }
import ./change { Change }
import ./design { Design, Mark, Trial }
import ./copies { Count, Plan, heads_a_set, set_out }

// A bar that points within this angle of the center was meant to be a spoke.
const most_aside = 10.0 * pi / 180.0

// The position of the circle that a mark is repeated round. It's none if it can't be repeated.
pub fn circle_of(design: Design, at: Int) -> Int? {
  shapes = design.shapes()
  if not can_repeat(shapes[at]) { return none }
  if design.set_with(at) is some(set) { return set.circle }
  if design.trial is some(trial) and trial.at == at and shapes.get(trial.circle) is some(:ring(_)) {
    return trial.circle
  }

  circle = try design.positions()
    .filter(i => shapes[i] is :ring(_) and shapes[i].encloses(shapes[at]))
    .min_by(i => shapes[i].area())
  if shapes[circle] is :ring(ring) and not is_centered(shapes[at], ring) { circle } else { none }
}

pub fn repeat_mark(design: Design, at: Int, count: Count) -> Change {
  require 0 <= at < design.marks.size

  claim if succeeds { result.design.marks.size <= 60 }
  claim if succeeds and count > 1 { heads_a_set(result.design, result.at, count) }

  circle = circle_of(design, at) else panic("that mark can't be repeated")
  :ring(ring) = design.marks[circle].shape else panic("it isn't a ring")
  shape = if design.is_in_set(at) {
    uncut(design, at)
  } else {
    aimed(design.marks[at].shape, ring.center)
  }

  track = Track.of(shape, ring.center)
  extent = track.extent(shape) / ring.radius
  var trial = Trial { at, circle, sketched: design.set_with(at)?.sketched else extent }
  if design.trial is some(begun) and design.are_fellows(begun.at, at) {
    trial = if begun.at == at { begun } else { Trial { ..trial, petal: begun.petal } }
  }

  trial.petal = model_petal(design, at) else trial.petal
  if design.is_in_set(at) { trial.stood[design.fellows(at).size] = extent }

  // Fitting a set afresh needn't end just where it stood, so going back to a count isn't fitted.
  stood = trial.stood.get(count)
  set_out(design, Plan {
    at,
    circle,
    first: track.laid(shape, (stood else trial.sketched) * ring.radius),
    count,
    sketched: trial.sketched,
    marks: design.marks,
    fit: if stood is none { :in_line } else { :as_it_is },
    petal: trial.petal,
    trial,
  })
}

// A mark's shape, with whatever was cut off it for its petals.
pub fn uncut(design: Design, at: Int) -> Shape {
  shape = design.marks[at].shape
  set = design.set_with(at) else return shape
  if set.petals.is_empty() { return shape }
  ring = set.ring(design.shapes())
  track = Track.of(shape, ring.center)
  cut = track.extent(shape)
  track.laid(shape, Extent { ..cut, to: max(cut.to, set.sketched.to * ring.radius) })
}

// Of the petals that a spoke's set has, the one that was sketched in most.
pub fn model_petal(design: Design, at: Int) -> Mark? {
  claim if design.set_with(at) is some(set) {
    every petal in set.petals { result?.ornament.lobes == design.marks[petal].ornament.lobes }
  }

  (try design.set_with(at)).petals
    .map(petal => design.marks[petal])
    .max_by(mark => mark.ornament.strokes.size)
}

// A ring's first lobe points outward, and so does a spoke, whose ends keep their distances. Any
// other bar runs clockwise.
pub fn aimed(shape: Shape, center: Point) -> Shape {
  out = (shape.middle() - center).unit()
  match shape {
    :ring(ring) => :ring(Ring { ..ring, turn: out.turned().angle() })
    :bar(bar) => {
      along = (bar.to - bar.from).unit().dot(out)
      if along.abs() < most_aside.cos() {
        return if out.cross(bar.to - bar.from) > 0.0 {
          shape
        } else {
          :bar(Bar { from: bar.to, to: bar.from })
        }
      }

      (inner, outer) = if along > 0.0 { (bar.from, bar.to) } else { (bar.to, bar.from) }
      from = center + out * inner.distance(center) * (inner - center).dot(out).sign()
      :bar(Bar { from, to: center + out * outer.distance(center) })
    }
    else => shape
  }
}
