// Chooses where courses are cut into blocks.
import ../geometry/outline { Outline }
import ../geometry/point { Bounds, Point }
import ./course { Course, Molding }
import ./stretches { Stretch, stretches_where }

// A joint cuts straight across a course, at `distance` along it. `along` is the course's heading.
pub data Joint { course: Int, distance: F64, center: Point, along: Point, molding: Molding }

// A joint reaches half the stone's width from its center, and a carved tip reaches past the point
// of its line. This keeps the two apart.
fn clearance(molding: Molding) -> F64 { molding.width + 14.0 }

// The joints of each course come in order along it.
pub fn joints_of(courses: [Course]) -> List<Joint> {
  // No joint falls on a pointed tip, whether that's on its own course or on any other.
  claim every joint in result {
    every course in courses {
      every tip in course.tips() { joint.center.distance(tip) >= joint.molding.width + 14.0 }
    }
  }

  tips = courses.flat_map(course => course.tips())
  proposed(courses, tips).filter(joint => is_clear(joint.center, joint.molding, tips))
}

fn is_clear(point: Point, molding: Molding, tips: [Point]) -> Bool {
  tips.all(tip => point.distance(tip) >= clearance(molding))
}

// Where two courses run together, they're carved from one stone. A foil is set into its opening
// afterward, and is never part of anything else.
pub fn can_merge(a: Molding, b: Molding) -> Bool { a == b and not a.is_cusp() }

// Joints are spread along each stretch in which a course runs by itself, away from any tip.
fn proposed(courses: [Course], tips: [Point]) -> List<Joint> {
  bounds = courses.map(course => course.outline.bounds())
  var joints = List<Joint>()
  for index, course in courses {
    (outline, molding) = (course.outline, course.molding)
    rivals = rivals_of(index, courses, bounds)
    free = stretches_where(
      outline,
      point => is_clear(point, molding, tips)
        and rivals.all(rival => rival.distance(point) > molding.width + 1.0),
    )

    for stretch in free {
      for distance in spread(stretch, course) {
        (curve, share) = outline.locate(distance)
        joints.push(Joint {
          course: index,
          distance,
          center: curve.at(share),
          along: curve.heading(share),
          molding,
        })
      }
    }
  }

  joints
}

// The other courses that this one might run into.
fn rivals_of(index: Int, courses: [Course], bounds: [Bounds]) -> List<Outline> {
  molding = courses[index].molding
  var rivals = List<Outline>()
  for i, other in courses {
    is_near = bounds[i].is_within(molding.width + 2.0, bounds[index])
    if i != index and is_near and can_merge(other.molding, molding) { rivals.push(other.outline) }
  }

  rivals
}

fn spread(stretch: Stretch, course: Course) -> List<F64> {
  block = course.molding.block_length
  if course.outline.is_closed and stretch.length() >= course.outline.length() {
    count = 2 * (stretch.length() / block / 2.0).round().to_int_clamped(1, 100)
    return List.filled_by(count, i => stretch.length() * F64(i) / F64(count))
  }

  // A small foil is pierced from a single slab, and a large one has a stone for each cusp.
  is_cusp = course.molding.is_cusp()
  if stretch.length() < (if is_cusp { 90.0 } else { 5.0 }) { return [] }
  if is_cusp or stretch.length() < block { return [(stretch.from + stretch.to) / 2.0] }

  // The stone at a tip or a junction keeps a short stub, and equal blocks fill the rest.
  stub = 0.15 * block
  between = stretch.length() - 2.0 * stub
  count = (between / block).round().to_int_clamped(1, 100)
  List.filled_by(count + 1, i => stretch.from + stub + between * F64(i) / F64(count))
}
