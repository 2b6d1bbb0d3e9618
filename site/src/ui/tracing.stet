// What's drawn on the tracing floor. Its colors are in style.css.
import ../design/design { Design, Mark }
import ../fitting/tie { touch_points }
import ../geometry/shape { Arch, Shape, floor_height, floor_width }
import ../sketch/hand { trace_by_hand }
import ../sketch/stroke

pub view Plaster() {
  <defs>
    <pattern id="squares" width="40" height="40" patternUnits="userSpaceOnUse">
      <path class="grid" d="M0 40V0H40"/>
    </pattern>
  </defs>
  <rect fill="url(#squares)" width={floor_width} height={floor_height}/>
  <path class="axis" d="M{floor_width / 2.0} 0V{floor_height}"/>
}

const first_arch = Arch { left: 110.0, right: 530.0, apex: 50.0, spring: 414.0, foot: 750.0 }

// A line to follow, on an empty floor.
pub view Guide() {
  <g class="guide">
    <path d={stroke.svg(trace_by_hand(Shape.arch(first_arch).outline(), 5.0, 3))}/>
    <text x="320" y="380">"Draw an arch like this,"</text>
    <text x="320" y="420">"then uprights and circles,"</text>
    <text x="320" y="460">"then scallops in the circles."</text>
  </g>
}

pub view Tracing(design: Design, chosen: Int?) {
  live touches = touch_points(design.shapes())

  for i, mark in design.marks key i { <Sketch mark={mark}/> }
  for i, mark in design.marks key i {
    <Construction shape={mark.shape} is_chosen={chosen == i}/>
  }
  for i, mark in design.marks key i {
    <g class="mark" class.chosen={chosen == i}>
      <path class="line" d={mark.shape.outline().svg()}/>
      if mark.ornament.lobes > 0 { <path class="foil" d={mark.foil().svg()}/> }
    </g>
  }
  for i, point in @touches key i {
    <circle class="touch" cx={point.x.round_to(1)} cy={point.y.round_to(1)} r="4.5"/>
  }
}

// The rough strokes stay on the floor, under the lines that were made from them.
view Sketch(mark: Mark) {
  <path
    class="sketch"
    d={([mark.stroke] + mark.ornament.strokes).map(rough => stroke.svg(rough)).join("")}
  />
}

// The prick of the compass at the center of each arc, and for the chosen mark the whole circle.
view Construction(shape: Shape, is_chosen: Bool) {
  live arcs =
    shape.outline().curves.filter_map(curve => if curve is :arc(arc) { arc } else { none })

  <g class="construction">
    for i, arc in @arcs key i {
      <path d="M{arc.center.svg()}m-5 0h10m-5 -5v10"/>
      if is_chosen {
        <circle class="swept" cx={arc.center.x} cy={arc.center.y} r={arc.radius}/>
        <path class="swept" d="M{arc.at(0.0).svg()}L{arc.center.svg()}L{arc.at(1.0).svg()}"/>
      }
    }
  </g>
}
