import ../geometry/point { xy }
import ../geometry/samples { bar }
import ../geometry/shape { Arch, Ring }
import ./contacts { contacts, touch_points }

expect solve_linear([[2.0, 1.0, 5.0], [1.0, 3.0, 10.0]]) == [1.0, 3.0]

const window = Shape.arch(Arch {
  left: 100.0,
  right: 300.0,
  apex: 100.0,
  spring: 300.0,
  foot: 500.0,
  has_sill: true,
})

fn with_last_fitted(drawn: [Shape]) -> List<Shape>? {
  last = drawn.size - 1
  solve(drawn, contacts(drawn), last, Linkage { sets: [], cause: :drawn(last) })
}

test "a ring in the corner of a window swells to touch its three sides" {
  drawn = [window, :ring(Ring { center: xy(195.0, 395.0), radius: 85.0 })]
  solved = with_last_fitted(drawn) else panic("it wasn't solved")
  expect solved[0] == window
  expect solved[1].difference(:ring(Ring { center: xy(200.0, 400.0), radius: 100.0 })) < 1e-3
  expect touch_points(solved).map(point => point.svg()) == ["100 400", "300 400", "200 500"]
}

test "an upright stretches to the sill and to the tip, and stays upright" {
  drawn = [window, bar(200.0, 120.0, 200.0, 485.0)]
  solved = with_last_fitted(drawn) else panic("it wasn't solved")
  expect solved[1].outline().svg() == "M200 100L200 500"
}

test "ties that can't all hold have no solution" {
  drawn = [
    bar(100.0, 100.0, 100.0, 400.0),
    bar(200.0, 100.0, 200.0, 400.0),
    bar(50.0, 190.0, 250.0, 190.0),
    bar(50.0, 310.0, 250.0, 310.0),
    :ring(Ring { center: xy(150.0, 250.0), radius: 52.0 }),
  ]
  expect contacts(drawn).size == 4
  expect with_last_fitted(drawn) is none
}
