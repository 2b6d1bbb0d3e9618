// Marks to draw, and ways to draw them.
import ../geometry/helpers as ruler { overlap }
import ../geometry/point { xy }
import ../geometry/shape { Arch, Bar, Ring, Shape }
import ./design { Design }
import ./pen { draw }

pub const tall_window =
  Shape.arch(Arch { left: 110.0, right: 530.0, apex: 56.0, spring: 420.0, foot: 750.0 })

pub fn circle(x: F64, y: F64, radius: F64) -> Shape { :ring(Ring { center: xy(x, y), radius }) }
pub fn mullion(x: F64, top: F64) -> Shape { :bar(Bar { from: xy(x, top), to: xy(x, 750.0) }) }

// A window, two uprights, a top circle and two lower circles, the first of which is at (x, y).
pub fn three_circles(x: F64, y: F64) -> List<Shape> {
  [
    tall_window,
    mullion(250.0, 425.0),
    mullion(390.0, 455.0),
    circle(320.0, 200.0, 85.0),
    circle(x, y, 65.0),
    circle(640.0 - x, y, 65.0),
  ]
}

pub fn three_heads() -> List<Shape> {
  [110.0, 390.0, 250.0].map(left => Shape.arch(Arch {
    left,
    right: left + 140.0,
    apex: 412.0,
    spring: 533.0,
    foot: 533.0,
  }))
}

// Draws each shape in one steady stroke.
pub fn steadily(shapes: [Shape], on: Design = Design()) -> Design {
  var design = on
  for shape in shapes { design = draw(design, shape.outline().points(6.0)).design }
  design
}

pub fn deepest_overlap(shapes: [Shape]) -> F64 {
  var deepest = 0.0
  for i, shape in shapes {
    for other in shapes[..i] { deepest = max(deepest, overlap(shape, other)) }
  }

  deepest
}
