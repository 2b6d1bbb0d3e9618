import ../design/helpers as sketches { doodle, exactly, steadily }
import ../design/design { Design }
import ../design/patterns { Pattern }
import ../geometry/helpers as ruler { ruled_distance, span }
import ../geometry/shape { Arch, Bar, Shape }
import ./course { courses_of }

// The five patterns, and then doodles.
fn sample(number: Int) -> Design { Pattern.all.get(number)?.design() else doodle(number) }

// The middle of a window's surround is 18.5 cm outside its line, and is struck from the same
// centers.
fn surround_tip(arch: Arch) -> Point {
  (half, rise) = ((arch.right - arch.left) / 2.0, arch.spring - arch.apex)
  radius = (half * half + rise * rise) / (2.0 * half)
  xy(arch.left + half, arch.spring - ((radius + 18.5).powi(2) - (radius - half).powi(2)).sqrt())
}

// The tips that a claim can't name, found from the marks' own numbers and not from their courses.
fn other_tips(shapes: [Shape]) -> List<Point> {
  var tips = List<Point>()
  for i, shape in shapes {
    others = shapes[..i] + shapes[i + 1..]
    if shape is :bar(bar) {
      // An end that's on another mark's line may be lost in it.
      ends = [bar.from, bar.to]
      tips.append(ends.filter(end => others.all(other => ruled_distance(other, end) > 1.0)))
    }

    :arch(arch) = shape else continue
    if arch.has_sill {
      tips.extend([xy(arch.left, arch.foot), xy(arch.right, arch.foot)])
    }

    if others.all(
      other => not other.encloses(shape) and not other.holds(surround_tip(arch), margin: 20.0)
    ) {
      tips.push(surround_tip(arch))
    }
  }

  tips
}

test "no joint is near the corner of a sill, the end of a bar or the top of a surround" {
  set_time_limit(3m)
  design = sample(each(0..60))
  tips = other_tips(design.shapes())
  for joint in joints_of(courses_of(design), design.marks) {
    expect tips.all(tip => span(tip, joint.center) > joint.molding.width + 13.99)
  }
}

// How much room there is for a joint at each centimeter of a course, from the tips and from the
// courses that it could merge with.
fn room_along(courses: [Course], index: Int) -> List<F64> {
  (outline, molding) = (courses[index].outline, courses[index].molding)
  tips = courses.flat_map(course => course.tips())
  alike = (courses[..index] + courses[index + 1..]).filter(
    other => other.molding == molding and molding is :bar | :surround
  )
  List.filled_by(outline.length().to_int_clamped(), walked => {
    here = outline.at(F64(walked))
    min(
      (tips.map(tip => span(tip, here)).min() else 1e6) - molding.width - 14.0,
      (alike.map(other => other.outline.distance(here)).min() else 1e6) - molding.width - 1.0,
    )
  })
}

// Where each run that has more than some room begins and ends.
fn runs_of(rooms: [F64], least: F64) -> List<(F64, F64)> {
  var runs = List<(F64, F64)>()
  for i, room in rooms {
    if room <= least { continue }
    if i == 0 or rooms[i - 1] <= least { runs.push((F64(i), F64(i))) }
    runs[runs.size - 1].1 = F64(i)
  }

  runs
}

test "a line that runs by itself has a joint in every block and a half, and a large lobe has one" {
  set_time_limit(3m)
  design = sample(each(0..25))
  courses = courses_of(design)
  joints = joints_of(courses, design.marks)
  expect not joints.is_empty()
  for index, course in courses {
    (length, rooms) = (course.outline.length(), room_along(courses, index))
    distances = joints.filter(joint => joint.course == index).map(joint => joint.distance)
    expect distances == distances.sorted()
      and distances.all(cut => 0.0 <= cut < distances[0] + length)

    cuts = distances.map(cut => cut.floor_mod(length)).sorted()
    for (from, to) in runs_of(rooms, 0.1) {
      if not course.molding.is_cusp() {
        ends = [from] + cuts.filter(cut => from < cut < to) + [to]
        longest = if course.molding == :bar { 195.0 } else { 142.5 }
        for i in 1..ends.size { expect ends[i] - ends[i - 1] <= longest }
      }

      // The code looks every 3 cm, so its run may go on through a place that's only just too tight.
      // On a closed course it may also go on past the start.
      (start, end) = runs_of(rooms, -1.6).first_where(run => run.1 >= to) else never
      if course.outline.is_closed and (start == 0.0 or end > length - 2.0) { continue }
      if to - from > (if course.molding.is_cusp() { 90.0 } else { 10.0 }) {
        expect cuts.any(cut => start < cut < end)
      }
    }
  }
}

test "no joint cuts through the point of a tall, narrow lancet" {
  lancet = Arch { left: 280.0, right: 360.0, apex: 60.0, spring: 700.0, foot: 750.0 }
  design = steadily([:arch(lancet)])
  axis = design.marks[0].shape.bounds().middle().x
  for joint in joints_of(courses_of(design), design.marks).filter(joint => joint.center.y < 700.0) {
    (from, to) = joint.line()
    expect (from.x < axis) == (to.x < axis)
  }
}

// The claims cover a point within one line of stone. Ribs that meet or cross make points too.
test "no joint is in the point that two ribs make, however sharp it is" {
  (aside, past) = (each(20.0, 45.0, 120.0, 250.0), each(0.0, 15.0))
  rib = Shape.bar(Bar {
    from: xy(320.0 - aside, 700.0),
    to: xy(320.0 + past, 100.0),
    bow: 0.1 * aside,
  })

  design = exactly([rib, rib.mirrored(320.0)])
  joints = joints_of(courses_of(design), design.marks)
  expect joints.size >= 2
  for joint in joints {
    expect ruled_distance(design.marks[1 - joint.course].shape, joint.center) > 13.0
  }
}
