// What's drawn on the tracing floor. Its colors are in style.css.
import ../design/design { Design, Mark }
import ../fitting/contacts { touch_points }
import ../geometry/foil { LobeCount, foil }
import ../geometry/outline { Outline }
import ../geometry/point { Point, xy }
import ../geometry/shape { Arch, Shape, floor_height, floor_width }
import ../sketch/hand { trace_by_hand }
import ../sketch/stroke
import ./playback { Striking }

pub view Plaster() {
  <defs>
    <pattern id="squares" width="40" height="40" patternUnits="userSpaceOnUse">
      <path class="grid" d="M0 40V0H40"/>
    </pattern>
  </defs>
  <rect fill="url(#squares)" width={floor_width} height={floor_height}/>
  <path class="axis" d="M{floor_width / 2.0} 0V{floor_height}"/>
}

const first_arch = Arch { left: 110.0, right: 530.0, apex: 50.0, spring: 414.0, foot: 750.0 }

// A line to follow, on an empty floor.
pub view Guide() {
  <g class="guide">
    <path d={stroke.svg(trace_by_hand(Shape.arch(first_arch).outline(), 5.0, 3))}/>
    <text x="320" y="380">"Draw an arch like this,"</text>
    <text x="320" y="420">"then uprights and circles,"</text>
    <text x="320" y="460">"then scallops in the circles."</text>
  </g>
}

// `shapes` has where each mark is drawn, which isn't where it belongs while it's being moved.
pub view Tracing(design: Design, shapes: [Shape], chosen: Int?, striking: Striking?) {
  live touches = touch_points(design.shapes())

  for i, mark in design.marks key i { <Sketch mark={mark}/> }
  for i, shape in shapes key i { <Construction shape={shape} is_chosen={chosen == i}/> }
  for i, mark in design.marks key i {
    <Lines
      shape={shapes.get(i) else mark.shape}
      lobes={mark.ornament.lobes}
      is_chosen={chosen == i}
      striking={if striking?.at == i { striking } else { none }}
    />
  }
  if shapes == design.shapes() and striking is none {
    for i, point in @touches key i {
      <circle class="touch" cx={point.x.round_to(1)} cy={point.y.round_to(1)} r="4.5"/>
    }
    if design.marks.get(chosen else -1) is some(mark) { <Count scallops={mark.ornament.scallops}/> }
  }
}

// Numbers the scallops in the sketch, so that anyone can see whether they were counted right.
view Count(scallops: [Point]) {
  for i, point in scallops key i {
    <g class="count" transform="translate({point.svg()})">
      <circle r="10"/>
      <text y="4.5">"{i + 1}"</text>
    </g>
  }
}

view Lines(shape: Shape, lobes: LobeCount, is_chosen: Bool, striking: Striking?) {
  live line = shape.outline()
  live ornament = foil(shape, lobes)

  <g class="mark" class.chosen={is_chosen}>
    if striking is some(stroke) {
      outline = if stroke.is_ornament { @ornament } else { @line }
      if stroke.is_ornament { <path class="line" d={@line.svg()}/> }
      <path d={outline.part(0.0, stroke.share * outline.length()).svg()}/>
      <Instrument outline={outline} distance={0.999 * stroke.share * outline.length()}/>
    } else {
      <path class="line" d={@line.svg()}/>
      if lobes > 0 { <path class="foil" d={@ornament.svg()}/> }
    }
  </g>
}

// The compass that's drawing an arc, or the rule that's drawing a line.
view Instrument(outline: Outline, distance: F64) {
  (curve, share) = outline.locate(distance)
  pen = curve.at(share)

  match curve {
    :arc(arc) => {
      hinge = arc.center.toward(pen, 0.5) - xy(0.0, 45.0 + 0.35 * arc.radius)
      <path class="compass" d="M{arc.center.svg()}L{hinge.svg()}L{pen.svg()}"/>
      <circle class="hinge" cx={hinge.x} cy={hinge.y} r="8"/>
    }
    :straight(from, to) => {
      aside = curve.heading(0.0).turned() * 11.0
      <path class="rule" d="M{(from + aside).svg()}L{(to + aside).svg()}"/>
    }
  }
}

// The rough strokes stay on the floor, under the lines that were made from them.
view Sketch(mark: Mark) {
  <path
    class="sketch"
    d={([mark.stroke] + mark.ornament.strokes).map(rough => stroke.svg(rough)).join("")}
  />
}

// The prick of the compass at the center of each arc, and for the chosen mark the whole circle.
view Construction(shape: Shape, is_chosen: Bool) {
  live arcs =
    shape.outline().curves.filter_map(curve => if curve is :arc(arc) { arc } else { none })

  <g class="construction">
    for i, arc in @arcs key i {
      <path d="M{arc.center.svg()}m-5 0h10m-5 -5v10"/>
      if is_chosen {
        <circle class="swept" cx={arc.center.x} cy={arc.center.y} r={arc.radius}/>
        <path class="swept" d="M{arc.at(0.0).svg()}L{arc.center.svg()}L{arc.at(1.0).svg()}"/>
      }
    }
  </g>
}
