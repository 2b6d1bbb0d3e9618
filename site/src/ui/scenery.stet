// The evening sky, the ground and the chapel's wall.
import ../masonry/site { Placement, ground, site_height, site_width }

pub view Sky() {
  <defs>
    <linearGradient id="dusk" x2="0" y2="1">
      <stop offset="0" stop-color="#181a3d"/>
      <stop offset="0.45" stop-color="#44386b"/>
      <stop offset="0.75" stop-color="#b3606a"/>
      <stop offset="0.92" stop-color="#f3a868"/>
    </linearGradient>
  </defs>
  <rect width={site_width} height={site_height} fill="url(#dusk)"/>
  for i in 0..46 {
    <circle
      cx={(i * i * 379 + i * 131) % 1060}
      cy={(i * i * 53 + i * 197) % 430}
      r={0.9 + 0.4 * F64(i % 3)}
      fill="#fdf3d5"
      fill-opacity="0.7"
    />
  }
  <path d="M70 232a34 34 0 1 0 40 44a29 29 0 0 1 -40 -44z" fill="#f8e9c2"/>
  <path d="M0 850Q140 790 300 842T700 830T1060 815V1000H0z" fill="#7a4a63"/>
  <path
    d="M0 900V872l22 -20l22 20v-14l26 -22l26 22v22h30v-26l20 -18l20 18v20h96v-60l14 -62l14 62v48l24 -16l26 20v-8l22 -18l22 18v30H1060V1000H0z"
    fill="#4d3450"
  />
}

pub view Ground() {
  <rect y={ground} width={site_width} height={site_height - ground} fill="#271f2b"/>
  <path d="M0 {ground}H{site_width}" stroke="#4b3d3c" stroke-width="4"/>
}

const gable = "M410 945V176L710 92L1010 176V945z"

// A buttress and its pinnacle, with the middle of its foot at the origin.
const buttress =
  "M-30 0V-250l6 -22V-520l6 -22V-790h-5l8 -14l15 -86l15 86l8 14h-5V-542l6 22V-272l6 22V0z"

// The wall is built as far up as `top`, and has the `holes` cut through it.
pub view Wall(holes: [Text], placement: Placement, top: F64) {
  <defs>
    <pattern id="ashlar" y={ground} width="216" height="108" patternUnits="userSpaceOnUse">
      <rect width="216" height="108" fill="#77675f"/>
      <path d="M0 0h72v36h-72zM108 36h72v36h-72zM72 72h72v36h-72z" fill="#807067"/>
      <path d="M144 0h72v36h-72zM36 36h72v36h-72z" fill="#6f605a"/>
      <path
        d="M0 1h216M0 36h216M0 72h216M1 0v36M72 0v36M144 0v36M36 36v36M108 36v36M180 36v36M1 72v36M72 72v36M144 72v36"
        stroke="#51443f"
        stroke-width="1.5"
      />
    </pattern>
    <linearGradient id="shade" x2="0" y2="1">
      <stop offset="0" stop-color="#1d1b45" stop-opacity="0.55"/>
      <stop offset="1" stop-color="#3a2030" stop-opacity="0.15"/>
    </linearGradient>
    <mask id="built">
      <rect y={top} width={site_width} height={site_height} fill="#fff"/>
      for i, hole in holes key i { <path d={hole} transform={placement.svg()} fill="#000"/> }
    </mask>
  </defs>
  <g class="wall" mask="url(#built)">
    <Walling outline={gable}/>
    <path
      d="M404 178L710 92L1016 178M710 92V44M694 60h32"
      fill="none"
      stroke="#8b7b78"
      stroke-width="11"
    />
    <path d="M410 922H1010" stroke="#978372" stroke-width="8"/>
    for x in [408, 1012] {
      <g transform="translate({x} {ground})">
        <path d={buttress} fill="#140f1e" fill-opacity="0.35" transform="translate(6 0)"/>
        <Walling outline={buttress}/>
        <path d={buttress} fill="#ffe6c0" fill-opacity="0.1"/>
        <path d="M-31 -250h62M-25 -520h50M-24 -790h48" stroke="#9a897c" stroke-width="6"/>
      </g>
    }
  </g>
}

view Walling(outline: Str) {
  <path d={outline} fill="url(#ashlar)"/>
  <path d={outline} fill="url(#shade)"/>
}

// The candlelight that spills onto the wall once the glass is in.
pub view Halo(strength: F64) {
  <radialGradient id="halo">
    <stop offset="0.45" stop-color="#ffcf87" stop-opacity="0.3"/>
    <stop offset="1" stop-color="#ffcf87" stop-opacity="0"/>
  </radialGradient>
  <ellipse
    cx="710"
    cy="550"
    rx="370"
    ry="500"
    fill="url(#halo)"
    opacity={strength.round_to(2)}
    mask="url(#built)"
  />
}
