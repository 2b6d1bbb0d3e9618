import ../geometry/point { xy }
import ../geometry/shape { Arch, Bar }

const roundel = Shape.ring(Ring { center: xy(300.0, 300.0), radius: 100.0 })

fn ring(x: F64, radius: F64) -> Shape { :ring(Ring { center: xy(x, 300.0), radius }) }

fn upright(x: F64, top: F64, bottom: F64) -> Shape {
  :bar(Bar { from: xy(x, top), to: xy(x, bottom) })
}

fn head(apex: F64) -> Shape {
  :arch(Arch { left: 270.0, right: 330.0, apex, spring: apex + 52.0, foot: apex + 52.0 })
}

test "a line crosses a ring once it cuts more than 1 cm through, from outside or from inside" {
  depth = each(-5.0, 0.0, 0.9, 1.1, 20.0)
  others = [
    ring(450.0 - depth, 50.0),
    ring(350.0 + depth, 50.0),
    ring(400.0 + depth, 200.0),
    upright(400.0 - depth, 100.0, 500.0),
    upright(300.0, 400.0 - depth, 600.0),
    upright(300.0, 300.0, 400.0 + depth),
    head(400.0 - depth),
    head(200.0 - depth),
    :bar(Bar { from: xy(350.0, 270.0), to: xy(350.0, 330.0), bow: 50.0 + depth }),
  ]
  for other in others {
    expect cross(roundel, other) == (depth > 1.0) and cross(other, roundel) == (depth > 1.0)
  }
}

expect not cross(head(400.0), upright(280.0, 300.0, 600.0))
