// Short ways for any test to write a shape.
import ./point { xy }
import ./shape { Arch, Bar, Ring, Shape }

pub const tall_window =
  Shape.arch(Arch { left: 110.0, right: 530.0, apex: 56.0, spring: 420.0, foot: 750.0 })

// This one is 400 wide and equilateral, so its measures are easy to work out by hand.
pub const textbook_window =
  Shape.arch(Arch { left: 120.0, right: 520.0, apex: 53.59, spring: 400.0, foot: 740.0 })

pub fn circle(x: F64, y: F64, radius: F64) -> Shape { :ring(Ring { center: xy(x, y), radius }) }

pub fn bar(x: F64, y: F64, to_x: F64, to_y: F64) -> Shape {
  :bar(Bar { from: xy(x, y), to: xy(to_x, to_y) })
}

pub fn upright(x: F64, top: F64, bottom: F64) -> Shape { bar(x, top, x, bottom) }

// These run down to the tall window's sill, and from one of its legs to the other.
pub fn mullion(x: F64, top: F64) -> Shape { upright(x, top, 750.0) }
pub fn transom(y: F64) -> Shape { bar(110.0, y, 530.0, y) }
