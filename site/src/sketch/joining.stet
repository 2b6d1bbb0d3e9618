// Whether two strokes together drew a shape. A shape can be fitted to almost any two strokes that
// meet, so this is asked before they're joined into one mark.
import ../geometry/point { Point }
import ../geometry/shape { Arch, Shape }
import ./fit { fit_straight }
import ./stroke

// A sill and one side of an arch are only half of it.
const least_percent = 55

// A hand strays further on a long stroke than on a short one. A curve is allowed more than a
// straight line, since a round arch is given a tip.
pub fn follows(shape: Shape, drawn: [Point]) -> Bool {
  claim if result { drawn.size > 0 and shape.runs_along(drawn, 48.0) }

  share = if fit_straight(drawn) is none { 1.0 / 6.0 } else { 1.0 / 8.0 }
  not drawn.is_empty() and shape.runs_along(drawn, (share * stroke.length(drawn)).clamp(13.0, 48.0))
}

// Each point of a stroke only draws the place that it's nearest to, so a sill draws none of a leg.
pub fn is_mostly_drawn(shape: Shape, first: [Point], second: [Point]) -> Bool {
  (line, whole) = match shape {
    :arch(arch) => (
      Shape.arch(Arch { ..arch, has_sill: false }).outline(),
      Shape.arch(Arch { ..arch, has_sill: true }).outline(),
    )
    else => (shape.outline(), shape.outline())
  }

  step = line.length() / 100.0
  drawn = [first, second]
    .flat_map(one => stroke.resampled(one, step / 3.0))
    .map(point => whole.nearest(point))
  places = List.filled_by(100, i => line.at(step * (F64(i) + 0.5)))
  places.count(place => drawn.any(point => point.distance(place) <= step / 2.0)) >= least_percent
}
