import ../design/design { Design }
import ../masonry/course { edge, windows }
import ../masonry/glass { Glazing, color, panes_of }

const lead = "#191420"

pub view Glasswork(design: Design, glazing: Glazing) {
  live panes = panes_of(design)
  live holes = windows(design.shapes()).map(shape => edge(shape).svg())

  <defs>
    <pattern id="quarries" x="320" width="54" height="84" patternUnits="userSpaceOnUse">
      <path
        d="M13.5 0l13.5 21l-13.5 21l-13.5 -21zM27 21l13.5 21l-13.5 21l-13.5 -21z"
        fill="#fff"
        fill-opacity="0.07"
      />
      <path d="M40.5 42l13.5 21l-13.5 21l-13.5 -21z" fill="#fff" fill-opacity="0.16"/>
      <path d="M13.5 42l13.5 21l-13.5 21l-13.5 -21z" fill="#000" fill-opacity="0.16"/>
      <path
        d="M0 -21l54 84M0 21l54 84M0 63l27 42M27 -21l27 42M54 -21l-54 84M54 21l-54 84M54 63l-27 42M27 -21l-27 42"
        fill="none"
        stroke={lead}
        stroke-opacity="0.7"
      />
    </pattern>
    <radialGradient id="candlelight" cy="0.6" r="0.65">
      <stop offset="0" stop-color="#fff3cf" stop-opacity="0.17"/>
      <stop offset="1" stop-color="#fff3cf" stop-opacity="0"/>
    </radialGradient>
    <clipPath id="openings">
      for i, hole in @holes key i { <path d={hole}/> }
    </clipPath>
  </defs>
  <g class="glass" clip-path="url(#openings)">
    for i, pane in @panes key i {
      <path
        d={pane.outline.svg()}
        fill={color(glazing, pane.tint)}
        stroke={lead}
        stroke-width="1.4"
      />
      if pane.is_quarried { <path d={pane.outline.svg()} fill="url(#quarries)"/> }
    }
    for i, hole in @holes key i { <path d={hole} fill="url(#candlelight)"/> }
  </g>
}
