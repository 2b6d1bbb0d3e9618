import math { pi }
import ./curve { Arc }
import ./point { xy }

// A quarter of a pie, whose straight sides are 10 long.
fn slice() -> Outline {
  Outline {
    curves: [
      :straight(xy(0.0, 0.0), xy(10.0, 0.0)),
      :arc(Arc { center: xy(0.0, 0.0), radius: 10.0, sweep: pi / 2.0 }),
      :straight(xy(0.0, 10.0), xy(0.0, 0.0)),
    ],
    is_closed: true,
  }
}

expect slice().svg() == "M0 0L10 0A10 10 0 0 1 0 10L0 0Z"
expect slice().corners().map(corner => corner.svg()) == ["10 0", "0 10", "0 0"]
expect slice().distance(xy(12.0, 16.0)).is_near(10.0, 1e-9)

test "a part of a closed outline can run past its start" {
  length = slice().length()
  expect slice().part(length - 3.0, length + 4.0).svg() == "M0 3L0 0L4 0"
  expect slice().part(2.0 * length - 3.0, 2.0 * length + 4.0).svg() == "M0 3L0 0L4 0"
}
