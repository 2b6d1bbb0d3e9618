// Cuts a design into stones, in the order that they're set.
import ../design/design { Design }
import ../geometry/outline { Outline }
import ../geometry/point { Bounds, Point }
import ../geometry/shape { Ring }
import ../lists { is_among }
import ./course { Course, Molding, courses_of, roses }
import ./joints { Joint, can_merge, joints_of }

// A stone has a piece of each course that runs through it. Each end of a piece is either cut at one
// of the `joints`, or else is one of the `ends` of a whole course. Only this file can make one.
pub type Stone {
  pub readonly molding: Molding,
  pub readonly pieces: List<Outline>,
  pub readonly joints: List<Joint> = [],
  pub readonly ends: List<Point> = [],
}

pub fn Stone.bounds(self) -> Bounds { Bounds.around(@pieces.flat_map(piece => piece.points(10.0))) }

// The two points that a sling is tied to, which are the nearest to the top corners of its box.
pub fn Stone.lifting_points(self) -> List<Point> {
  (box, points) = (@bounds(), @pieces.flat_map(piece => piece.points(10.0)))
  [box.left, box.right].filter_map(x => points.min_by(point => point.distance(Point {
    x,
    y: box.top,
  })))
}

// The lines that the page draws for some stones' joints.
pub fn joint_lines(stones: [Stone]) -> List<(Point, Point)> {
  claim every line in result {
    any stone in stones {
      any joint in stone.joints { joint.is_drawn_as(line) }
    }
  }

  claim every stone in stones {
    every joint in stone.joints {
      any line in result { joint.is_drawn_as(line) }
    }
  }

  stones.flat_map(stone => stone.joints).map(joint => joint.line())
}

pub fn stones_of(design: Design) -> List<Stone> {
  spec lines = courses_of(design)
  spec chosen = joints_of(lines, design.marks)

  // The stones have the joints that were chosen, all of them and no others.
  claim every stone in result {
    every joint in stone.joints { is_among(joint, chosen) }
  }

  claim every joint in chosen {
    any stone in result { is_among(joint, stone.joints) }
  }

  // No course is cut anywhere but at those joints.
  claim every stone in result {
    every piece in stone.pieces {
      any index, course in lines { is_piece_of(piece, course.outline, index, chosen) }
    }
  }

  // So no stone is cut at a pointed tip.
  claim every stone in result {
    every joint in stone.joints {
      joint.lies_on(lines)
        and joint.avoids_tips(lines, design.marks)
        and not joint.cuts_a_point_of(lines[joint.course].outline)
    }
  }

  courses = courses_of(design)
  joints = joints_of(courses, design.marks)
  in_setting_order(merged(blocks_of(courses, joints), roses(design.shapes())))
}

// Whether a piece is the whole of a course's outline, or a part with a joint or an end at each end.
spec fn is_piece_of(piece: Outline, outline: Outline, course: Int, joints: [Joint]) -> Bool {
  identical(piece, outline) or any joint in joints {
    joint.course == course
      and ((not outline.is_closed and identical(piece, outline.part(0.0, joint.distance)))
        or (not outline.is_closed
          and identical(piece, outline.part(joint.distance, outline.length())))
        or any next in joints {
          next.course == course and is_between(piece, outline, joint, next)
        })
  }
}

// On a closed outline, the next joint may be in the next lap.
spec fn is_between(piece: Outline, outline: Outline, joint: Joint, next: Joint) -> Bool {
  identical(piece, outline.part(joint.distance, next.distance))
    or (outline.is_closed
      and identical(piece, outline.part(joint.distance, next.distance + outline.length())))
}

fn in_setting_order(stones: [Stone]) -> List<Stone> {
  claim every stone in result { is_among(stone, stones) }
  claim every stone in stones { is_among(stone, result) }

  stones.sorted_by(setting_order)
}

// Stones go up from the bottom. A foil waits until its opening has been built as high as its top.
fn setting_order(stone: Stone) -> (Int, Int) {
  box = stone.bounds()
  level = if stone.molding.is_cusp() { box.top - 10.0 } else { box.bottom }
  ((-level / 4.0).round().to_int_clamped(), box.middle().x.to_int_clamped())
}

fn cut(course: Course, joints: [Joint]) -> List<Stone> {
  (outline, molding) = (course.outline, course.molding)
  length = outline.length()
  ends: List<Point> = if outline.is_closed { [] } else { [outline.at(0.0), outline.at(length)] }
  if joints.is_empty() { return [Stone { molding, pieces: [outline], ends }] }

  var blocks = List.filled_by(joints.size - 1, i => Stone {
    molding,
    pieces: [outline.part(joints[i].distance, joints[i + 1].distance)],
    joints: joints[i..i + 2],
  })

  (first, last) = (joints[0], joints[joints.size - 1])
  if outline.is_closed {
    piece = outline.part(last.distance, first.distance + length)
    blocks.push(Stone { molding, pieces: [piece], joints: [last, first] })
  } else {
    (head, tail) = (outline.part(0.0, first.distance), outline.part(last.distance, length))
    blocks.push(Stone { molding, pieces: [head], joints: [first], ends: [ends[0]] })
    blocks.push(Stone { molding, pieces: [tail], joints: [last], ends: [ends[1]] })
  }

  blocks
}

// `body` is the part of its line that could run into another block.
data Block { course: Int, stone: Stone, bounds: Bounds, body: Outline }

// The four blocks at a shared joint all meet there, but only those on one side of it are one stone.
fn body_of(stone: Stone) -> Outline {
  line = stone.pieces[0]
  if not stone.joints.any(joint => joint.is_shared) { return line }
  length = line.length()
  [start, end] = [line.at(0.0), line.at(length)].map(point => {
    is_shared = stone.joints.any(joint => joint.is_shared and joint.center.distance(point) < 0.01)
    if is_shared { min(0.6 * stone.molding.width, length / 3.0) } else { 0.0 }
  }) else never

  line.part(start, length - end)
}

fn blocks_of(courses: [Course], joints: [Joint]) -> List<Block> {
  claim every block in result {
    every joint in block.stone.joints { is_among(joint, joints) }
  }

  claim every joint in joints {
    not (0 <= joint.course < courses.size)
      or any block in result { is_among(joint, block.stone.joints) }
  }

  claim every block in result {
    0 <= block.course < courses.size and every piece in block.stone.pieces {
      is_piece_of(piece, courses[block.course].outline, block.course, joints)
    }
  }

  var blocks = List<Block>()
  for index, course in courses { blocks.append(blocks_in(index, course, joints)) }
  blocks
}

fn blocks_in(index: Int, course: Course, joints: [Joint]) -> List<Block> {
  claim every block in result {
    (every joint in block.stone.joints { is_among(joint, joints) })
      and every piece in block.stone.pieces { is_piece_of(piece, course.outline, index, joints) }
  }

  claim every joint in joints {
    joint.course != index or any block in result { is_among(joint, block.stone.joints) }
  }

  cut(course, joints.filter(joint => joint.course == index))
    .map(stone => Block { course: index, stone, bounds: stone.bounds(), body: body_of(stone) })
}

// Blocks of different courses that run into each other become one stone.
fn grouped(blocks: [Block]) -> List<List<Block>> {
  claim every group in result {
    group.size > 0 and every block in group { is_among(block, blocks) }
  }

  claim every block in blocks {
    any group in result { is_among(block, group) }
  }

  var groups = List<List<Block>>()
  for block in blocks {
    var group: List<Block> = [block]
    for i in reverse 0..groups.size {
      if groups[i].any(other => overlap(block, other)) { group.append(groups.remove(i)) }
    }

    groups.push(group)
  }

  groups
}

// Tracery so close that it leaves no room for joints would make one stone of half a rose. Then each
// line that has no joint is set whole, against its neighbors. If that isn't enough, each block is.
fn parted(group: [Block], rims: [Ring]) -> List<List<Block>> {
  proved require group.size > 0

  claim are_parts_of(result, group)

  if not is_too_large(group, rims) { return [group] }
  whole = group.filter(block => block.stone.joints.is_empty())
  jointed = group.filter(block => not block.stone.joints.is_empty())
  (alone, rest) = (one_by_one(whole), regrouped(jointed, rims))
  proof parts_add_up(alone, whole, rest, jointed, group)
  alone + rest
}

fn regrouped(blocks: [Block], rims: [Ring]) -> List<List<Block>> {
  claim are_parts_of(result, blocks)

  groups = grouped(blocks)
  splits = groups.map(group => whole_or_one_by_one(group, rims))
  proof parts_of_parts(splits, groups, blocks)
  splits.flat_map(split => split)
}

fn whole_or_one_by_one(group: [Block], rims: [Ring]) -> List<List<Block>> {
  proved require group.size > 0

  claim are_parts_of(result, group)

  if is_too_large(group, rims) { one_by_one(group) } else { [group] }
}

fn one_by_one(blocks: [Block]) -> List<List<Block>> {
  claim are_parts_of(result, blocks)

  blocks.map(block => [block].list())
}

// Whether some groups have all of the blocks between them, and no others.
spec fn are_parts_of(parts: [List<Block>], blocks: [Block]) -> Bool {
  (every part in parts {
    part.size > 0 and every block in part { is_among(block, blocks) }
  })
    and every block in blocks {
      any part in parts { is_among(block, part) }
    }
}

fn stone_groups(blocks: [Block], rims: [Ring]) -> List<List<Block>> {
  claim are_parts_of(result, blocks)

  groups = grouped(blocks)
  splits = groups.map(group => parted(group, rims))
  proof parts_of_parts(splits, groups, blocks)
  splits.flat_map(split => split)
}

// The parts of each of some groups are parts of all their blocks.
proof fn parts_of_parts(splits: [List<List<Block>>], groups: [List<Block>], blocks: [Block]) {
  require are_parts_of(groups, blocks), splits.size == groups.size
  require every i, split in splits { are_parts_of(split, groups[i]) }

  claim are_parts_of(splits.flat_map(split => split), blocks)
}

proof fn parts_add_up(
  some_parts: [List<Block>],
  some_blocks: [Block],
  other_parts: [List<Block>],
  others: [Block],
  blocks: [Block],
) {
  require are_parts_of(some_parts, some_blocks), are_parts_of(other_parts, others)
  require every block in some_blocks { is_among(block, blocks) }
  require every block in others { is_among(block, blocks) }
  require every block in blocks { is_among(block, some_blocks) or is_among(block, others) }

  claim are_parts_of(some_parts + other_parts, blocks)
}

// Whether what lies in some rose spans over half of it. A block and a half is never too large.
fn is_too_large(group: [Block], rims: [Ring]) -> Bool {
  molding = group[0].stone.molding
  molding == :bar and rims.any(rim => {
    points = group
      .flat_map(block => block.stone.pieces[0].points(20.0))
      .filter(point => point.distance(rim.center) <= rim.radius + molding.width)
    most = max(rim.radius - molding.width, 1.5 * molding.block_length)
    points.any(one => points.any(other => one.distance(other) > most))
  })
}

fn merged(blocks: [Block], rims: [Ring]) -> List<Stone> {
  claim every stone in result {
    (every joint in stone.joints {
      any block in blocks { is_among(joint, block.stone.joints) }
    })
      and every piece in stone.pieces {
        any block in blocks { is_among(piece, block.stone.pieces) }
      }
  }

  claim every block in blocks {
    every joint in block.stone.joints {
      any stone in result { is_among(joint, stone.joints) }
    }
  }

  stone_groups(blocks, rims).map(group => Stone {
    molding: group[0].stone.molding,
    pieces: group.flat_map(block => block.stone.pieces),
    joints: group.flat_map(block => block.stone.joints),
    ends: group.flat_map(block => block.stone.ends),
  })
}

fn overlap(a: Block, b: Block) -> Bool {
  width = a.stone.molding.width
  a.course != b.course
    and can_merge(a.stone.molding, b.stone.molding)
    and a.bounds.is_within(width, b.bounds)
    and a.body.gap(b.body) < width
}
