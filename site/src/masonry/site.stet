// The layout of the building site, and where a window goes in its wall.
import ../design/design { Design }
import ../geometry/point { Bounds, Point, xy }
import ./course { edge, surround_offset, windows }

pub const site_width = 1060.0
pub const site_height = 1000.0
pub const ground = 945.0

// The part of the wall that a window may fill, leaving room for its surround.
const bay = Bounds { left: 475.0, top: 185.0, right: 945.0, bottom: 870.0 }
const most_scale = 1.4

// How far above the bay a surround may rise, in centimeters. A sharp lancet's would go much
// further.
const headroom = 30.0

// The height of a row of the wall's own blocks.
pub const wall_row = 36.0

// Takes a point on the tracing floor to the site.
pub data Placement { scale: F64 = 1.0, shift: Point = Point {} }

pub fn Placement.apply(self, point: Point) -> Point { point * @scale + @shift }
pub fn Placement.svg(self) -> Text { "translate({@shift.svg()}) scale({@scale.round_to(4)})" }

pub fn Placement.apply_to(self, box: Bounds) -> Bounds {
  Bounds.around([@apply(xy(box.left, box.top)), @apply(xy(box.right, box.bottom))])
}

// The design is shown as large as fits, in the middle of the bay.
pub fn placement_of(design: Design) -> Placement {
  shapes = design.shapes()
  tops = windows(shapes).map(
    hole => xy(hole.bounds().middle().x, edge(hole, by: surround_offset).bounds().top + headroom)
  )
  box = Bounds.around(shapes.flat_map(shape => shape.outline().points(20.0)) + tops)
  scale =
    min(most_scale, min(bay.width() / max(box.width(), 1.0), bay.height() / max(box.height(), 1.0)))
  Placement { scale, shift: bay.middle() - box.middle() * scale }
}
