// Chooses where courses are cut into blocks.
import math { tau }
import ../design/design { Mark }
import ../geometry/outline { Outline }
import ../geometry/point { Bounds, Point, xy }
import ../geometry/shape { Ring }
import ../lists { is_among }
import ./course { Course, Molding, roses }
import ./stretches { Stretch, stretches_where }

// A joint cuts straight across a course, at `distance` along it. `along` is the course's heading.
// It's shared if the same cut goes on through a course that runs together with this one. Only this
// file can make one.
pub type Joint {
  pub readonly course: Int,
  pub readonly distance: F64,
  pub readonly center: Point,
  pub readonly along: Point,
  pub readonly molding: Molding,
  pub readonly is_shared: Bool = false,
}

// Whether the joint is drawn at the very place where its course is cut.
pub spec fn Joint.lies_on(self, courses: [Course]) -> Bool {
  0 <= @course < courses.size
    and @molding == courses[@course].molding
    and identical(@center, courses[@course].outline.at(@distance))
    and identical(@along, heading_at(courses[@course].outline, @distance))
}

spec fn heading_at(outline: Outline, distance: F64) -> Point {
  (curve, share) = outline.locate(distance)
  curve.heading(share)
}

// Whether a line runs square across the stone, for half its width to each side of the center.
pub spec fn Joint.is_drawn_as(self, line: (Point, Point)) -> Bool {
  half = xy(-@along.y, @along.x) * @molding.width / 2.0
  identical(line, (@center - half, @center + half))
}

pub fn Joint.line(self) -> (Point, Point) {
  claim @is_drawn_as(result)

  half = @along.turned() * @molding.width / 2.0
  (@center - half, @center + half)
}

// The rule, with the tips named afresh, so that it doesn't depend on the code that finds them.
pub spec fn Joint.avoids_tips(self, courses: [Course], marks: [Mark]) -> Bool {
  (every mark in marks { @avoids_tips_of(mark) })
    and every course in courses { @avoids_corners_of(course.outline) }
}

// The tip of an arch or a petal, and the cusp after each lobe, however blunt they are.
spec fn Joint.avoids_tips_of(self, mark: Mark) -> Bool {
  (if mark.shape is :arch(arch) { @avoids(xy((arch.left + arch.right) / 2.0, arch.apex)) })
    and (if mark.shape is :petal(petal) { @avoids(petal.tip()) })
    and if mark.ornament.lobes > 1 {
      every lobe in mark.foil().curves { @avoids(lobe.at(1.0)) }
    }
}

// Both ends of a line of stone, and wherever it turns by more than about 2.6 degrees.
spec fn Joint.avoids_corners_of(self, outline: Outline) -> Bool {
  (outline.is_closed or (@avoids(outline.at(0.0)) and @avoids(outline.at(outline.length()))))
    and every i, curve in outline.curves { not outline.turns_after(i) or @avoids(curve.at(1.0)) }
}

// The harm itself, which no fixed distance rules out: the sharper a point is, the further from its
// corner the two sides are still one piece of stone.
pub spec fn Joint.cuts_a_point_of(self, outline: Outline) -> Bool {
  any i, curve in outline.curves {
    outline.turns_after(i)
      and curve.distance(@center) <= @molding.width
      and outline.curves[if i + 1 < outline.curves.size { i + 1 } else { 0 }].distance(@center)
        <= @molding.width
  }
}

spec fn Joint.avoids_all(self, tips: [Point]) -> Bool {
  every tip in tips { @avoids(tip) }
}

spec fn Joint.avoids(self, tip: Point) -> Bool { @center.distance(tip) >= @molding.width + 14.0 }

// A joint reaches half the stone's width from its center, and a carved tip reaches past the point
// of its line. This keeps the two apart.
fn clearance(molding: Molding) -> F64 { molding.width + 14.0 }

// The joints of each course come in order along it.
pub fn joints_of(courses: [Course], marks: [Mark]) -> List<Joint> {
  // No joint falls on a pointed tip, whether that's on its own course or on any other.
  claim every joint in result { joint.lies_on(courses) and joint.avoids_tips(courses, marks) }
  claim every joint in result {
    every course in courses { joint.avoids_all(course.tips()) }
  }

  // Nor is one below a sharp corner, where the two sides are still one stone.
  claim every joint in result { not joint.cuts_a_point_of(courses[joint.course].outline) }

  // Every place that's picked on a free stretch gets its joint, unless it's too near a tip.
  claim every joint in proposed(courses) {
    not joint.avoids_all(tips_in(courses, marks))
      or joint.cuts_a_point_of(courses[joint.course].outline)
      or is_among(joint, result)
  }

  tips = tips_in(courses, marks)
  with_shared(proposed(courses), courses, marks, tips)
    .filter(joint => is_sound(joint, courses, tips))
}

// The joints that were proposed, and those that a rose needs as well, in order along each course.
fn with_shared(offered: [Joint], courses: [Course], marks: [Mark], tips: [Point]) -> List<Joint> {
  claim every joint in offered { is_among(joint, result) }
  claim every joint in result { is_among(joint, offered) or joint.lies_on(courses) }

  own = offered.filter(joint => is_sound(joint, courses, tips))
  shared = shared_joints(courses, roses(marks.map(mark => mark.shape)), own)
    .filter(((outer, inner)) => is_sound(outer, courses, tips) and is_sound(inner, courses, tips))
  (offered + shared.map(pair => pair.0) + shared.map(pair => pair.1)).sorted_by(
    joint => (joint.course, joint.distance)
  )
}

fn is_sound(joint: Joint, courses: [Course], tips: [Point]) -> Bool {
  claim result
    == (joint.avoids_all(tips) and not joint.cuts_a_point_of(courses[joint.course].outline))

  is_clear(joint.center, joint.molding, tips)
    and not is_in_a_point(joint, courses[joint.course].outline)
}

// The rim of a rose may never run by itself for long enough to have a joint of its `own`. So where
// it would go uncut for more than half the rose's width, it's cut along with each circle that it
// holds and touches.
fn shared_joints(courses: [Course], rims: [Ring], own: [Joint]) -> List<(Joint, Joint)> {
  claim every (outer, inner) in result { outer.lies_on(courses) and inner.lies_on(courses) }

  var pairs = List<(Joint, Joint)>()
  for outer, course in courses {
    rim = course.ring() else continue
    if not rims.any(rose => rose.center == rim.center and rose.radius == rim.radius) { continue }
    for inner, other in courses {
      ring = other.ring() else continue
      gap = rim.radius - ring.radius - ring.center.distance(rim.center)
      if ring.radius >= rim.radius or gap.abs() >= course.molding.width { continue }
      angle = (ring.center - rim.center).angle()
      cut = shared_joint(outer, course, angle, own)
      is_crowded = any i in 0..courses.size {
        i != outer
          and i != inner
          and courses[i].molding == :bar
          and courses[i].outline.distance(cut.center) <= course.molding.width
      }

      if not is_crowded and uncut_length(cut, course, own) > rim.radius {
        pairs.push((cut, shared_joint(inner, other, angle, own)))
      }
    }
  }

  pairs
}

// The joint at an angle round a circle, in the lap that starts at the first joint of its own.
fn shared_joint(index: Int, course: Course, angle: F64, own: [Joint]) -> Joint {
  length = course.outline.length()
  start = own.first_where(joint => joint.course == index)?.distance else 0.0
  Joint {
    ..joint_at(index, course, start + (length * angle / tau - start).floor_mod(length)),
    is_shared: true,
  }
}

// How long the block is that a new cut in a closed course would fall in.
fn uncut_length(cut: Joint, course: Course, own: [Joint]) -> F64 {
  length = course.outline.length()
  ahead = own
    .filter(joint => joint.course == cut.course)
    .map(joint => (joint.distance - cut.distance).floor_mod(length))
  (ahead.min() else 0.0) + length - (ahead.max() else 0.0)
}

fn is_in_a_point(joint: Joint, outline: Outline) -> Bool {
  claim result == joint.cuts_a_point_of(outline)

  outline.is_in_a_corner(joint.center, within: joint.molding.width)
}

fn tips_in(courses: [Course], marks: [Mark]) -> List<Point> {
  claim every joint: Joint {
    if joint.avoids_all(result) {
      joint.avoids_tips(courses, marks)
        and every course in courses { joint.avoids_all(course.tips()) }
    }
  }

  corners_of(courses) + marks.flat_map(tips_of)
}

fn corners_of(courses: [Course]) -> List<Point> { courses.flat_map(course => course.tips()) }
fn bounds_of(courses: [Course]) -> List<Bounds> { courses.map(course => course.outline.bounds()) }

// These are corners of the courses too, but are known without measuring how sharply a line turns.
fn tips_of(mark: Mark) -> List<Point> {
  claim every joint: Joint {
    if joint.avoids_all(result) { joint.avoids_tips_of(mark) }
  }

  var tips = List<Point>()
  if mark.ornament.lobes > 1 { tips = mark.foil().curves.map(lobe => lobe.at(1.0)) }
  if mark.shape is :arch(arch) { tips.push(arch.tip()) }
  if mark.shape is :petal(petal) { tips.push(petal.tip()) }
  tips
}

fn is_clear(point: Point, molding: Molding, tips: [Point]) -> Bool {
  tips.all(tip => point.distance(tip) >= clearance(molding))
}

// Where two courses run together, they're carved from one stone. A foil is set into its opening
// afterward, and is never part of anything else.
pub fn can_merge(a: Molding, b: Molding) -> Bool { a == b and not a.is_cusp() }

fn proposed(courses: [Course]) -> List<Joint> {
  claim every joint in result { joint.lies_on(courses) }
  claim every index, course in courses {
    every stretch in free_stretches(index, courses, bounds_of(courses), corners_of(courses)) {
      every distance in spread(stretch, course) {
        any joint in result {
          joint.course == index and identical(joint.distance, distance)
        }
      }
    }
  }

  (bounds, tips) = (bounds_of(courses), corners_of(courses))
  List
    .filled_by(courses.size, index => index)
    .flat_map(
      index => free_stretches(index, courses, bounds, tips)
        .flat_map(stretch => spread(stretch, courses[index]))
        .map(distance => joint_at(index, courses[index], distance))
    )
}

fn joint_at(index: Int, course: Course, distance: F64) -> Joint {
  (curve, share) = course.outline.locate(distance)
  Joint {
    course: index,
    distance,
    center: curve.at(share),
    along: curve.heading(share),
    molding: course.molding,
  }
}

// The stretches in which a course runs by itself, away from any tip.
fn free_stretches(index: Int, courses: [Course], bounds: [Bounds], tips: [Point]) -> List<Stretch> {
  (molding, rivals) = (courses[index].molding, rivals_of(index, courses, bounds))
  stretches_where(
    courses[index].outline,
    point => is_clear(point, molding, tips)
      and not courses[index].outline.is_in_a_corner(point, within: molding.width + 1.0)
      and rivals.all(rival => rival.distance(point) > molding.width + 1.0),
  )
}

// The other courses that this one might run into.
fn rivals_of(index: Int, courses: [Course], bounds: [Bounds]) -> List<Outline> {
  molding = courses[index].molding
  var rivals = List<Outline>()
  for i, other in courses {
    is_near = bounds[i].is_within(molding.width + 2.0, bounds[index])
    if i != index and is_near and can_merge(other.molding, molding) { rivals.push(other.outline) }
  }

  rivals
}

fn spread(stretch: Stretch, course: Course) -> List<F64> {
  claim if stretch.length() >= (if course.molding.is_cusp() { 90.0 } else { 5.0 }) {
    result.size > 0
  }

  block = course.molding.block_length
  if course.outline.is_closed and stretch.length() >= course.outline.length() {
    count = 2 * (stretch.length() / block / 2.0).round().to_int_clamped(1, 100)
    return List.filled_by(count, i => stretch.length() * F64(i) / F64(count))
  }

  // A small foil is pierced from a single slab, and a large one has a stone for each cusp.
  is_cusp = course.molding.is_cusp()
  if stretch.length() < (if is_cusp { 90.0 } else { 5.0 }) { return [] }
  if is_cusp or stretch.length() < block { return [(stretch.from + stretch.to) / 2.0] }

  // The stone at a tip or a junction keeps a short stub, and equal blocks fill the rest.
  stub = 0.15 * block
  between = stretch.length() - 2.0 * stub
  count = (between / block).round().to_int_clamped(1, 100)
  List.filled_by(count + 1, i => stretch.from + stub + between * F64(i) / F64(count))
}
