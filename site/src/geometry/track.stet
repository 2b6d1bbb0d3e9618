// A ring or a straight bar in a circle can slide and stretch along a line, and keep its direction.
import json { Json }
import ./point { Point }
import ./shape { Bar, Ring, Shape }

// How far along its track a bar's two ends are, or a ring's nearest and furthest points.
pub data Extent { from: F64, to: F64 }
pub Extent is vector
pub Extent is Json

// Distances are from `foot`, which is where the track is nearest to the circle's center.
pub data Track { foot: Point, heading: Point }

// A ring's track runs out from the center, and a bar's is its own line.
pub fn Track.of(shape: Shape, center: Point) -> Track {
  :bar(bar) = shape else return Track { foot: center, heading: (shape.middle() - center).unit() }
  heading = (bar.to - bar.from).unit()
  Track { foot: bar.from + heading * (center - bar.from).dot(heading), heading }
}

pub fn Track.at(self, distance: F64) -> Point { @foot + @heading * distance }
pub fn Track.distance_along(self, point: Point) -> F64 { (point - @foot).dot(@heading) }

pub fn Track.extent(self, shape: Shape) -> Extent {
  match shape {
    :ring(ring) => {
      middle = @distance_along(ring.center)
      Extent { from: middle - ring.radius, to: middle + ring.radius }
    }
    :bar(bar) => Extent { from: @distance_along(bar.from), to: @distance_along(bar.to) }
    else => panic("only a ring or a bar has a track")
  }
}

// The same kind of shape, laid on the track.
pub fn Track.laid(self, shape: Shape, extent: Extent) -> Shape {
  :ring(ring) = shape else return :bar(Bar { from: @at(extent.from), to: @at(extent.to) })
  radius = (extent.to - extent.from) / 2.0
  :ring(Ring { ..ring, center: @at(extent.from + radius), radius })
}
