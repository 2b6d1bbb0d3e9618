import math { pi }
import ../design/design { Mark }
import ../design/helpers as sketches {
  doodle, fitted_in_turn, repeated, rim, ringed_wheel, rose_center, steadily, wheel, with_petals_of,
}
import ../design/pen { add_mark }
import ../geometry/foil { LobeCount }
import ../geometry/helpers as ruler { span }
import ../geometry/point { xy }
import ../geometry/samples { circle, textbook_window, upright }
import ../geometry/shape { Arch, Ring, Shape }

fn light(left: F64, right: F64) -> Shape {
  :arch(Arch { left, right, apex: 400.0 - 0.87 * (right - left), spring: 400.0, foot: 740.0 })
}

fn length_of(stones: [Stone], molding: Molding) -> F64 {
  stones
    .filter(stone => stone.molding == molding)
    .sum(stone => stone.pieces.sum(piece => piece.length()))
}

expect stones_of(Design()).is_empty()

test "the stones add up to the lines, and an upright that's also two legs is laid once" {
  stones = stones_of(fitted_in_turn([
    textbook_window,
    upright(320.0, 400.0, 740.0),
    light(120.0, 320.0),
    light(320.0, 520.0),
  ]))
  heads = 2.0 * (400.0 + 200.0 + 200.0) * pi / 3.0
  expect length_of(stones, :bar).is_near(heads + 3.0 * 340.0 + 400.0, 1.0)
}

test "an upright that runs up to the tip is one stone with the top of the arch" {
  stones = stones_of(fitted_in_turn([textbook_window, upright(320.0, 60.0, 740.0)]))
  at_tip = stones.filter(stone => stone.pieces.any(piece => piece.distance(xy(320.0, 54.0)) < 6.0))
  expect at_tip.map(stone => stone.joints.size) == [3]
}

test "the sill is set first, and the keystone last" {
  stones = stones_of(fitted_in_turn([textbook_window, upright(320.0, 400.0, 740.0)]))
  expect stones[0].bounds().bottom > 740.0
  keystone = stones[stones.size - 1]
  expect keystone.molding == :surround and keystone.pieces[0].corners().size == 1
}

test "two windows that share a leg have one surround, which crosses neither" {
  (left, right) = (light(120.0, 320.0), light(320.0, 520.0))
  for stone in stones_of(fitted_in_turn([left, right]))
      .filter(stone => stone.molding == :surround) {
    points = stone.pieces.flat_map(piece => piece.points(5.0))
    expect not points.any(
      point => left.holds(point, margin: 10.0) or right.holds(point, margin: 10.0)
    )
  }
}

type Step = Int where 0 <= it <= 20
type Sample = ring(Step, Step, Step, LobeCount) | upright(Step, Step) | light(Step, Step, LobeCount)

fn sampled(samples: [Sample]) -> Design {
  var design = fitted_in_turn([textbook_window])
  for sample in samples {
    (shape, lobes): (Shape, LobeCount) = match sample {
      :ring(x, y, size, lobes) => (
        :ring(Ring {
          center: xy(130.0 + 19.0 * F64(x), 90.0 + 21.0 * F64(y)),
          radius: 14.0 + 6.0 * F64(size),
        }),
        lobes,
      )
      :upright(x, top) => (upright(130.0 + 19.0 * F64(x), 54.0 + 21.0 * F64(top), 740.0), 0)
      :light(x, span, lobes) => (light(120.0 + 10.0 * F64(x), 170.0 + 10.0 * F64(x + span)), lobes)
    }

    change = add_mark(design, Mark { shape }) catch _ { continue }
    design = change.design
    design.correct(change.at, lobes)
  }

  design
}

// This finds the tips afresh from the marks, and measures to the ends of the pieces that are drawn.
test "each tip is in the body of a stone, and not at a cut" (samples: [Sample; 3]) {
  design = sampled(samples)
  var tips = List<Point>()
  for mark in design.marks {
    if mark.shape is :arch(arch) { tips.push(xy((arch.left + arch.right) / 2.0, arch.apex)) }
    if mark.ornament.lobes > 1 { tips.append(mark.foil().curves.map(lobe => lobe.at(1.0))) }
  }

  stones = stones_of(design)
  for stone in stones {
    cuts = stone.pieces
      .filter(piece => not piece.is_closed)
      .flat_map(piece => [piece.at(0.0), piece.at(piece.length())].list())
      .filter(end => stone.ends.all(free => free.distance(end) > 1e-6))
    expect cuts.size == stone.joints.size
    expect cuts.all(cut => tips.all(tip => tip.distance(cut) > stone.molding.width))
  }

  for tip in tips {
    expect stones.any(stone => stone.pieces.any(piece => piece.distance(tip) < 1e-3))
  }
}

test "cutting neither loses stone nor adds any" (samples: [Sample; 3]) {
  design = sampled(samples)
  stones = stones_of(design)
  for molding in Molding.all {
    uncut = courses_of(design).filter(course => course.molding == molding)
    expect length_of(stones, molding).is_near(uncut.sum(course => course.outline.length()), 1e-3)
  }
}

test "a symmetrical window is cut symmetrically" {
  right = each(500..=530)
  frame = Arch {
    left: 640.0 - F64(right),
    right: F64(right),
    apex: 50.0,
    spring: 400.0,
    foot: 740.0,
  }

  design =
    fitted_in_turn([:arch(frame), upright(248.0, 450.0, 740.0), upright(392.0, 450.0, 740.0)])
  centers = joints_of(courses_of(design), design.marks).map(joint => joint.center)
  expect centers.all(center => centers.any(twin => twin.distance(center.mirrored(320.0)) < 0.1))
}

// The claims say where a course is asked to be cut, and this measures where its pieces really end.
test "each joint's line is square across the ends of the two pieces that meet there" {
  set_time_limit(3m)
  design = doodle(each(0..40))
  stones = stones_of(design)
  chosen = joints_of(courses_of(design), design.marks)
  expect joint_lines(stones).size == 2 * chosen.size
  for stone in stones {
    // Each end of a piece, with a point just inside it.
    ends = stone.pieces.filter(piece => not piece.is_closed).flat_map(piece => {
      length = piece.length()
      [(piece.at(0.0), piece.at(0.001)), (piece.at(length), piece.at(length - 0.001))].list()
    })

    expect ends.size == stone.joints.size + stone.ends.size
    for (from, to) in joint_lines([stone]) {
      expect span(from, to).is_near(stone.molding.width, 1e-6)
      expect ends.any(
        ((end, inside)) => span(end, from.toward(to, 0.5)) < 1e-5
          and span(inside, from).is_near(span(inside, to), 1e-5)
      )
    }
  }
}

test "cutting a doodle neither loses stone nor adds any" {
  set_time_limit(3m)
  design = doodle(each(0..40))
  (stones, courses) = (stones_of(design), courses_of(design))
  for molding in Molding.all {
    uncut = courses.filter(course => course.molding == molding)
    expect length_of(stones, molding).is_near(uncut.sum(course => course.outline.length()), 1e-3)
  }
}

test "every line of a doodle is laid in stone" {
  set_time_limit(3m)
  design = doodle(each(0..40))
  pieces = stones_of(design).filter(stone => stone.molding == :bar).flat_map(stone => stone.pieces)
  for point in design.shapes().flat_map(shape => shape.outline().points(40.0)) {
    // The stub of a line that mostly runs along another may be up to a step short.
    expect pieces.any(piece => piece.distance(point) < 3.5)
  }
}

fn widest_tracery(design: Design) -> F64 {
  stones_of(design)
      .filter(stone => stone.molding != :surround)
      .map(stone => {
        points = stone.pieces.flat_map(piece => piece.points(5.0))
        points.map(one => points.map(other => span(one, other)).max() else 0.0).max() else 0.0
      })
      .max()
    else 0.0
}

fn with_lobes(take design: Design, lobes: LobeCount) -> Design {
  var cusped = design
  cusped.correct(cusped.marks.size - 1, lobes)
  cusped
}

test "no stone of a rose's tracery spans more than half of it" {
  set_time_limit(3m)
  lobes: LobeCount = each(0, 3, 4, 6)
  design = match each(0..6) {
    0 => with_petals_of(lobes, wheel(12))
    1 => with_petals_of(lobes, wheel(each(8, 24)))
    2 => with_lobes(ringed_wheel(), lobes)
    3 => with_petals_of(lobes, with_lobes(ringed_wheel(), lobes))
    4 => with_lobes(repeated(steadily([rim, circle(320.0, 190.0, 70.0)]), each(8, 12)), lobes)
    else => repeated(steadily([rim, circle(320.0, 190.0, 70.0)]), 24)
  }

  expect widest_tracery(design) + 13.0 <= 280.0
}

test "one joint cuts through both the rim and a circle, where they run together" {
  design = ringed_wheel()
  shared = joints_of(courses_of(design), design.marks).filter(joint => joint.is_shared)
  expect shared.size == 24
    and shared.all(joint => span(joint.center, rose_center).is_near(280.0, 1.0))

  // Between two of those is one stone, with a piece of the rim and of a spoke, and two of each
  // circle.
  outer = stones_of(design).filter(stone => stone.joints.any(joint => joint.is_shared))
  expect outer.map(stone => stone.pieces.size) == List.filled(12, 6)
}

test "no joint falls on a petal's tip or a cusp, whichever way it points" {
  set_time_limit(3m)
  design = with_petals_of(each(0, 2, 3, 5), each(wheel(3), wheel(7), wheel(12), ringed_wheel()))
  tips = design.marks
    .filter(mark => mark.shape is :petal(_))
    .flat_map(
      mark => [mark.shape.outline().curves[0].at(1.0)]
        + mark.foil().curves.map(lobe => lobe.at(1.0))
    )
  for stone in stones_of(design) {
    expect stone.joints.all(
      joint => tips.all(tip => span(tip, joint.center) > stone.molding.width + 13.99)
    )
  }
}
