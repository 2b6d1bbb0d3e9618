// The crane, seen from the side. Its jib swings about the mast, and so looks longer or shorter.
import ../geometry/point { Point, xy }
import ../masonry/crane { Pose, jib_y, mast_x, yard }
import ../masonry/site { ground }

const oak = "#8a5a31"
const dark_oak = "#3b2418"
pub const hemp = "#e3cb96"

const wheel_radius = 112.0
const axle = xy(130.0, ground - wheel_radius - 16.0)

pub view Crane(pose: Pose) {
  live tip = xy(pose.hook.x, jib_y)
  live reach = @tip.x - mast_x
  live heel = xy(mast_x, 150.0)
  live tail = xy(mast_x - 0.21 * @reach, 150.0 + 0.21 * (150.0 - jib_y))

  <g class="crane" fill="none" stroke-linecap="round" stroke-linejoin="round">
    <Timber line="M{mast_x} {ground - 8.0}V24" width={17.0}/>
    <Timber
      line="M{mast_x} 520L{mast_x + 72.0} {ground - 8.0}M{mast_x} 520L22 {ground - 8.0}M{mast_x - 66.0} 684H{mast_x + 28.0}"
      width={10.0}
    />
    <path
      d={List.filled_by(9, i => "M{mast_x - 17.0} {300 + 24 * i}h34").join("")}
      stroke={oak}
      stroke-width="4"
    />
    <Treadwheel angle={pose.wheel_angle()}/>
    <Timber
      line="M10 {ground - 6.0}H{mast_x + 80.0}M{yard.x - 42.0} {yard.y + 5.0}h84m-72 0v14m60 0v-14"
      width={10.0}
    />

    <path d="M{@tail.svg()}L{mast_x} 26L{@tip.svg()}" stroke={dark_oak} stroke-width="2.5"/>
    <Timber
      line="M{mast_x} 275L{@heel.toward(@tip, 0.4).svg()}M{mast_x} 275L{@tail.svg()}"
      width={8.0}
    />
    <Timber line="M{@tail.svg()}L{@tip.svg()}" width={13.0}/>
    <path
      d="M{@tail.svg()}v22m-15 0h30v28h-30z"
      fill="#a48f6f"
      stroke={dark_oak}
      stroke-width="2.5"
    />
    <path d="M{mast_x} 4v20m0 -19l-40 7l40 7" fill="#bd1f35" stroke={dark_oak} stroke-width="2"/>

    <path
      class="rope"
      d="M{axle.svg()}L{(@heel - xy(12.0, 12.0)).svg()}L{(@tip - xy(0.0, 10.0)).svg()}L{pose.hook.svg()}"
      stroke={hemp}
      stroke-width="2.2"
    />
    <Pulley center={@heel - xy(6.0, 6.0)}/>
    <Pulley center={@tip}/>
    <Pulley center={pose.hook - xy(0.0, 8.0)}/>
    <path d="M{pose.hook.svg()}v3a5 5 0 1 1 -5 5" stroke="#c9c4cf" stroke-width="3"/>
  </g>
}

view Timber(line: Str, width: F64) {
  <path d={line} stroke={dark_oak} stroke-width={width + 3.0}/>
  <path d={line} stroke={oak} stroke-width={width - 1.0}/>
  <path d={line} stroke="#c48c50" stroke-width={0.22 * width} transform="translate(-1.5 -1.5)"/>
}

view Pulley(center: Point) {
  <circle cx={center.x} cy={center.y} r="9" fill={oak} stroke={dark_oak} stroke-width="2.5"/>
  <circle cx={center.x} cy={center.y} r="2.5" fill={dark_oak}/>
}

view Treadwheel(angle: F64) {
  <g transform="translate({axle.svg()})">
    <circle r={wheel_radius} fill="#ffc477" fill-opacity="0.3"/>
    <g class="treadwheel" transform="rotate({angle.round_to(1)})">
      <Timber line="M-108 -22H108M-108 22H108M-22 -108V108M22 -108V108" width={5.0}/>
      <circle r={wheel_radius} stroke={dark_oak} stroke-width="19"/>
      <circle r={wheel_radius} stroke={oak} stroke-width="14"/>
      <circle
        r={wheel_radius}
        stroke={dark_oak}
        stroke-width="14"
        stroke-dasharray="2 17.55"
        stroke-linecap="butt"
      />
      <circle r="21" fill={hemp} stroke={dark_oak} stroke-width="3"/>
      <path d="M-8 -8h16v16h-16z" fill={dark_oak}/>
    </g>
    <Walker stride={(angle / 9.0).sin()}/>
  </g>
}

// He walks in the bottom of the wheel, and his legs keep time with it.
view Walker(stride: F64) {
  <g transform="translate(30 98) rotate(-8)">
    for leg, swing in [stride, -stride] key leg {
      <path
        d="M0 -32l{(7.0 + 9.0 * swing).round_to(1)} 15L{(15.0 * swing).round_to(1)} 0h7"
        stroke="#221a2b"
        stroke-width="7"
      />
    }
    <path d="M-9 -28l7 -32h13l1 32z" fill="#c22a2c" stroke="#6e1230" stroke-width="2"/>
    <path d="M6 -55l15 9l14 -7" stroke="#c22a2c" stroke-width="6"/>
    <circle cx="8" cy="-69" r="8" fill="#f0c49b"/>
    <path d="M16 -73a9 9 0 0 0 -17 3l-9 7" stroke="#2559c9" stroke-width="5"/>
  </g>
}
