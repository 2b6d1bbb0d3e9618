// A course is a line of stone, before it's cut into blocks.
import ../design/design { Design, Mark }
import ../fitting/closeness { bar_width }
import ../geometry/curve { Curve }
import ../geometry/outline { Outline }
import ../geometry/point { Point }
import ../geometry/shape { Ring, Shape }
import ../lists { is_among }
import ./stretches { stretches_where }

// A molding is the profile that a course is carved to. They're listed from the back to the front.
pub table Molding | width: F64 | block_length: F64 {
  fine_cusp       | 4.0        | 140.0
  cusp            | 8.0        | 140.0
  surround        | 28.0       | 95.0
  bar             | bar_width  | 130.0
}

pub data Course { outline: Outline, molding: Molding }

// How far outside a window's own line the middle of its surround is.
pub const surround_offset = (Molding.bar.width + Molding.surround.width) / 2.0 - 2.0

pub fn Molding.is_cusp(self) -> Bool { self is :cusp | :fine_cusp }

// The pointed tips: the top of an arch, the cusps between lobes and the corners of a sill. The ends
// count too, since two ribs may meet there in a point.
pub fn Course.tips(self) -> List<Point> {
  claim @outline.is_closed
    or (is_among(@outline.at(0.0), result) and is_among(@outline.at(@outline.length()), result))
  claim every i, curve in @outline.curves {
    not @outline.turns_after(i) or is_among(curve.at(1.0), result)
  }

  ends: List<Point> = if @outline.is_closed {
    []
  } else {
    [@outline.at(0.0), @outline.at(@outline.length())]
  }

  @outline.corners() + ends
}

// The circle that a course of tracery is, if it's one.
pub fn Course.ring(self) -> Ring? {
  if @molding == :bar and @outline.is_closed and @outline.curves is [:arc(arc)] {
    Ring { center: arc.center, radius: arc.radius }
  } else {
    none
  }
}

pub fn courses_of(design: Design) -> List<Course> {
  // Each ornament is carved, with an arc for each of its lobes.
  claim every mark in design.marks {
    mark.shape is :bar(_) or mark.ornament.lobes == 0 or any course in result {
      identical(course.outline, mark.foil()) and course.outline.curves.size == mark.ornament.lobes
    }
  }

  shapes = design.shapes()
  surrounds(windows(shapes)) + bars(shapes) + design.marks.filter_map(cusps)
}

// The openings that aren't inside any other, each of which is a hole in the wall.
pub fn windows(shapes: [Shape]) -> List<Shape> {
  shapes.filter(shape => shape is not :bar(_) and not shapes.any(other => other.encloses(shape)))
}

// The circles that have tracery in them.
pub fn roses(shapes: [Shape]) -> List<Ring> {
  shapes
    .filter(shape => shape is :ring(_) and shapes.count(other => shape.encloses(other)) >= 3)
    .filter_map(shape => if shape is :ring(ring) { ring } else { none })
}

// The edge of a shape's opening, moved outward. It's closed even if the shape has no sill.
pub fn edge(shape: Shape, by: F64 = 0.0) -> Outline {
  match shape {
    :arch(arch) => {
      var grown = arch.grown(by)
      grown.has_sill = true
      Shape.arch(grown).outline()
    }
    :ring(ring) => Shape.ring(Ring { ..ring, radius: ring.radius + by }).outline()
    :bar(_) => shape.outline()
    :petal(petal) => petal.laid_back(edge(:arch(petal.upright()), by: by))
  }
}

// Windows that stand side by side share one surround, which goes round them all.
fn surrounds(holes: [Shape]) -> List<Course> {
  var courses = List<Course>()
  for i, hole in holes {
    outline = edge(hole, by: surround_offset)
    others = holes[..i] + holes[i + 1..]
    outside = stretches_where(
      outline,
      point => not others.any(other => other.holds(point, margin: surround_offset - 1.0)),
    )
    for stretch in outside {
      is_whole = stretch.length() >= outline.length()
      part = if is_whole { outline } else { outline.part(stretch.from, stretch.to) }
      courses.push(Course { outline: part, molding: :surround })
    }
  }

  courses
}

fn cusps(mark: Mark) -> Course? {
  outline = mark.foil()
  :arc(lobe) = try outline.curves.first() else return none
  Course { outline, molding: if lobe.radius < 20.0 { :fine_cusp } else { :cusp } }
}

// An arch's leg often stands just where an upright does, and that stone is only laid once.
fn bars(shapes: [Shape]) -> List<Course> {
  var outlines = List<Outline>(), laid = List<Curve>()
  for shape in shapes.sorted_by(precedence) {
    whole = shape.outline()
    straights = whole.curves.filter(curve => curve is :straight(_, _))
    new = straights.flat_map(curve => uncovered(curve, laid))
    if new == straights {
      outlines.push(whole)
    } else {
      if shape is :arch(arch) { outlines.push(arch.head()) }
      for curve in new { outlines.push(Outline { curves: [curve] }) }
    }

    laid.append(straights)
  }

  outlines.map(outline => Course { outline, molding: :bar })
}

// Whole windows are laid first, then bars, and then the arches that stand on them.
fn precedence(shape: Shape) -> Int {
  if shape.outline().is_closed { 0 } else if shape is :bar(_) { 1 } else { 2 }
}

// The parts of a straight line that none of those already laid runs along.
fn uncovered(line: Curve, laid: [Curve]) -> List<Curve> {
  along = laid.filter(
    other => line.offset(other.at(0.0)).abs() < 0.5 and line.offset(other.at(1.0)).abs() < 0.5
  )
  if along.is_empty() { return [line] }
  stretches_where(
    Outline { curves: [line] },
    point => along.all(other => other.distance(point) > 0.5),
  ).map(stretch => line.part(stretch.from / line.length(), stretch.to / line.length()))
}
