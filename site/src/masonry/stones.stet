// Cuts a design into stones, in the order that they're set.
import ../design/design { Design }
import ../geometry/outline { Outline }
import ../geometry/point { Bounds, Point }
import ./course { Course, Molding, courses_of }
import ./joints { Joint, can_merge, joints_of }

// A stone has a piece of each course that runs through it. Each end of a piece is either cut at one
// of the `joints`, or else is one of the `ends` of a whole course.
pub data Stone {
  molding: Molding,
  pieces: List<Outline>,
  joints: List<Joint> = [],
  ends: List<Point> = [],
}

pub fn Stone.bounds(self) -> Bounds { Bounds.around(@pieces.flat_map(piece => piece.points(10.0))) }

// The two points that a sling is tied to, which are the nearest to the top corners of its box.
pub fn Stone.lifting_points(self) -> List<Point> {
  (box, points) = (@bounds(), @pieces.flat_map(piece => piece.points(10.0)))
  [box.left, box.right].filter_map(x => points.min_by(point => point.distance(Point {
    x,
    y: box.top,
  })))
}

pub fn stones_of(design: Design) -> List<Stone> {
  courses = courses_of(design)
  joints = joints_of(courses, design.marks)
  blocks = List.filled_by(
    courses.size,
    index => cut(courses[index], joints.filter(joint => joint.course == index)),
  )
  merged(blocks).sorted_by(setting_order)
}

// Stones go up from the bottom. A foil waits until its opening has been built as high as its top.
fn setting_order(stone: Stone) -> (Int, Int) {
  box = stone.bounds()
  level = if stone.molding.is_cusp() { box.top - 10.0 } else { box.bottom }
  ((-level / 4.0).round().to_int_clamped(), box.middle().x.to_int_clamped())
}

fn cut(course: Course, joints: [Joint]) -> List<Stone> {
  (outline, molding) = (course.outline, course.molding)
  length = outline.length()
  ends: List<Point> = if outline.is_closed { [] } else { [outline.at(0.0), outline.at(length)] }
  if joints.is_empty() { return [Stone { molding, pieces: [outline], ends }] }

  var blocks = List.filled_by(joints.size - 1, i => Stone {
    molding,
    pieces: [outline.part(joints[i].distance, joints[i + 1].distance)],
    joints: joints[i..i + 2],
  })

  (first, last) = (joints[0], joints[joints.size - 1])
  if outline.is_closed {
    piece = outline.part(last.distance, first.distance + length)
    blocks.push(Stone { molding, pieces: [piece], joints: [last, first] })
  } else {
    (head, tail) = (outline.part(0.0, first.distance), outline.part(last.distance, length))
    blocks.push(Stone { molding, pieces: [head], joints: [first], ends: [ends[0]] })
    blocks.push(Stone { molding, pieces: [tail], joints: [last], ends: [ends[1]] })
  }

  blocks
}

data Block { course: Int, stone: Stone, bounds: Bounds }

// Blocks of different courses that run into each other become one stone.
fn merged(by_course: [List<Stone>]) -> List<Stone> {
  var groups = List<List<Block>>()
  for course, stones in by_course {
    for stone in stones {
      block = Block { course, stone, bounds: stone.bounds() }
      var group: List<Block> = [block]
      for i in reverse 0..groups.size {
        if groups[i].any(other => overlap(block, other)) { group.append(groups.remove(i)) }
      }

      groups.push(group)
    }
  }

  groups.map(group => Stone {
    molding: group[0].stone.molding,
    pieces: group.flat_map(block => block.stone.pieces),
    joints: group.flat_map(block => block.stone.joints),
    ends: group.flat_map(block => block.stone.ends),
  })
}

fn overlap(a: Block, b: Block) -> Bool {
  width = a.stone.molding.width
  a.course != b.course
    and can_merge(a.stone.molding, b.stone.molding)
    and a.bounds.is_within(width, b.bounds)
    and a.stone.pieces[0].gap(b.stone.pieces[0]) < width
}
