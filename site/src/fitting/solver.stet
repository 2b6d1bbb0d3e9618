// Moves and resizes marks, as little as it can, until some ties hold. It uses Newton's method.
import ../geometry/shape { Shape }
import ./linkage { Freedom, Linkage }
import ./tie { Tie, exact }

const max_rounds = 16
const longest_step = 20.0
const older_freedom = 0.03

// A hub goes wherever its rim does, and doesn't hold that back.
const hub_freedom = 100.0

// Ties often repeat each other, and without a little slack their equations couldn't be solved.
const slack = 1e-8

// How one miss changes with one measure of one mark, and how freely that measure moves.
data Slope { mark: Int, measure: Int, slope: F64, freedom: F64 }
data Equation { miss: F64, first: Int, second: Int, slopes: List<Slope> = [] }

// A tie, and the misses that it should end with.
data Goal { tie: Tie, misses: List<F64> }

fn Goal.errors(self, shapes: [Shape]) -> List<F64> {
  var errors = @tie.misses(shapes)
  for i, miss in @misses { errors[i] -= miss }
  errors
}

fn Goal.is_met(self, shapes: [Shape]) -> Bool {
  @errors(shapes).sum(error => error * error).sqrt() < exact / 100.0
}

// It's none if the ties can't all hold. The mark at `newest` gives way before the others do, and
// with `pins_rings` the other rings don't give way at all.
pub fn solve(
  start: [Shape],
  ties: [Tie],
  newest: Int,
  linkage: Linkage,
  pins_rings: Bool = false,
) -> List<Shape>? {
  // A set has too little freedom to mend a touch that's a hair out, so that's kept as it is.
  has_sets = not linkage.sets.is_empty()
  goals = ties.map(tie => {
    is_kept = has_sets and tie.miss(start) < exact
    Goal { tie, misses: tie.misses(start).map(miss => if is_kept { miss } else { 0.0 }) }
  })

  hubs = ties.filter_map(tie => if tie is :centered(hub, _, _) { hub } else { none })
  var shapes = start.list()
  for _ in 0..max_rounds {
    if goals.all(goal => goal.is_met(shapes)) { return shapes }
    equations =
      goals.flat_map(goal => equations_of(goal, shapes, newest, hubs, pins_rings, linkage))

    // Linked marks have few measures between them, and a crowd that meets at one point, as spokes
    // do, has many equations. Either way it's quicker to solve for the measures.
    is_crowded = equations.size > max(100, 5 * shapes.size)
    moves = if has_sets or linkage.cause is :given_a_width(_) or is_crowded {
      moves_by_measure(shapes, equations)
    } else {
      moves_by_pull(shapes, equations)
    }

    shapes = linkage.followed(shapes, stepped(shapes, moves))
    if not shapes.all(shape => shape.is_sound()) { return none }
  }

  if has_sets and ties.all(tie => tie.miss(shapes) < exact) { shapes } else { none }
}

// How freely each of a mark's measures moves. Those past the end of the list don't move at all.
fn freedoms(shape: Shape, freedom: Freedom, is_newest: Bool) -> List<F64> {
  free = if is_newest { 1.0 } else { older_freedom }
  match (freedom, shape) {
    (:fixed, _) => []
    (:shifts | :inner_end, _) => [free, free]
    (:both_ends, _) => [free, free, free, free]
    (:reluctant, _) => List.filled(3, 0.01 * free)

    // An arch can only rise or sink at its tip, and a whole window not even that. An upright or a
    // level bar can only stretch, and an older petal stays put.
    (:usual, :arch(arch)) => [0.0, 0.0, if arch.has_sill { 0.0 } else { 0.001 }]
    (:usual, :ring(_)) => [free, free, free]
    (:usual, :bar(bar)) if bar.is_upright() => [0.0, free, 0.0, free]
    (:usual, :bar(bar)) if bar.is_level() => [free, 0.0, free, 0.0]
    (:usual, :bar(bar)) => [free, free, free, free, if bar.bow == 0.0 { 0.0 } else { free }]
    (:usual, :petal(_)) => List.filled(4, if is_newest { free } else { 0.0 })
  }
}

fn equations_of(
  goal: Goal,
  shapes: [Shape],
  newest: Int,
  hubs: [Int],
  pins_rings: Bool,
  linkage: Linkage,
) -> List<Equation> {
  (first, second) = goal.tie.marks()
  is_linked = linkage.links(first) or linkage.links(second)
  var equations = goal.errors(shapes).map(miss => Equation { miss, first, second })
  var trial = shapes.list()
  for mark in Set.of(linkage.leaders(first) + linkage.leaders(second)) {
    is_pinned = pins_rings and mark != newest and shapes[mark] is :ring(_)
    own = linkage.freedom(shapes, mark, mark == newest)
    for measure, usual in freedoms(shapes[mark], own, mark == newest) {
      is_hub_center = measure < 2 and hubs.has(mark)
      if usual == 0.0 or (is_pinned and not is_hub_center) { continue }
      freedom = if is_hub_center { hub_freedom } else { usual }
      trial[mark] = nudged(shapes[mark], measure, 1e-5)
      misses = if is_linked {
        goal.errors(linkage.followed(shapes, copy trial))
      } else {
        goal.errors(trial)
      }

      for i, miss in misses {
        slope = (miss - equations[i].miss) / 1e-5
        equations[i].slopes.push(Slope { mark, measure, slope, freedom })
      }
    }

    trial[mark] = shapes[mark]
  }

  equations
}

fn nudged(shape: Shape, measure: Int, by: F64) -> Shape {
  var measures = shape.measures()
  measures[measure] += by
  shape.with_measures(measures)
}

// Each equation pulls its marks along its slopes, and the pulls are chosen to cancel every miss.
fn moves_by_pull(shapes: [Shape], equations: [Equation]) -> List<List<F64>> {
  var rows = equations.map(row => equations.map(column => coupling(row, column)) + [-row.miss])
  for i in 0..rows.size { rows[i][i] += slack }

  var moves = shapes.map(shape => shape.measures().map(_ => 0.0))
  for i, pull in solve_linear(rows) {
    for part in equations[i].slopes {
      moves[part.mark][part.measure] += pull * part.slope * part.freedom
    }
  }

  moves
}

// The same moves, found with a row for each measure that's free, and not for each equation.
fn moves_by_measure(shapes: [Shape], equations: [Equation]) -> List<List<F64>> {
  var row_of = Map<(Int, Int), Int>(), freedom_of = List<F64>()
  for part in equations.flat_map(equation => equation.slopes) {
    if row_of.get_or_insert((part.mark, part.measure), freedom_of.size) == freedom_of.size {
      freedom_of.push(part.freedom)
    }
  }

  size = freedom_of.size
  var rows = List.filled(size, List.filled(size + 1, 0.0))
  for i, freedom in freedom_of { rows[i][i] = slack / freedom }
  for equation in equations {
    parts =
      equation.slopes.map(part => (row_of.get((part.mark, part.measure)) else never, part.slope))
    for (row, slope) in parts {
      for (column, other) in parts { rows[row][column] += slope * other }
      rows[row][size] -= slope * equation.miss
    }
  }

  found = solve_linear(rows)
  var moves = shapes.map(shape => shape.measures().map(_ => 0.0))
  for place, row in row_of { moves[place.0][place.1] = found[row] }
  moves
}

fn stepped(shapes: [Shape], moves: [List<F64>]) -> List<Shape> {
  longest = moves.flat_map(move => move.map(by => by.abs())).max() else 0.0
  scale = longest_step / max(longest, longest_step)
  List.filled_by(shapes.size, mark => {
    measures = shapes[mark].measures()
    shapes[mark].with_measures(
      List.filled_by(measures.size, i => measures[i] + moves[mark][i] * scale)
    )
  })
}

// How much a pull on one equation changes another's miss.
fn coupling(a: Equation, b: Equation) -> F64 {
  // On a crowded floor, most equations have no mark in common.
  if a.first != b.first and a.first != b.second and a.second != b.first and a.second != b.second {
    return 0.0
  }

  var total = 0.0
  for mine in a.slopes {
    for theirs in b.slopes {
      is_shared = mine.mark == theirs.mark and mine.measure == theirs.measure
      if is_shared { total += mine.slope * theirs.slope * mine.freedom }
    }
  }

  total
}

// Gaussian elimination, where each row ends with its right side. The matrix is positive definite,
// so its rows needn't be reordered.
fn solve_linear(take given: List<List<F64>>) -> List<F64> {
  var rows = given
  size = rows.size
  for pivot in 0..size {
    for row in 0..size {
      factor = rows[row][pivot] / rows[pivot][pivot]
      if row == pivot or factor == 0.0 { continue }
      for column in pivot..=size { rows[row][column] -= factor * rows[pivot][column] }
    }
  }

  List.filled_by(size, i => rows[i][size] / rows[i][i])
}
