// The window as it's built, and the controls for the crane.
import browser
import icons { Icon }
import storage
import extra/zoomable { Zoomable }
import ../geometry/point { Point }
import ../masonry/course { edge, windows }
import ../masonry/glass { Glazing }
import ../masonry/site { site_height, site_width }
import ./crane_picture { Crane, hemp }
import ./glasswork { Glasswork }
import ./scenery { Ground, Halo, Sky, Wall }
import ./stonework { Stonework }
import ./studio
import ./works

live glazing = storage.slot("glazing", Glazing.sapphire, area: :device)

pub view BuildingSite() {
  <section aria-label="Building">
    <div class="tools">
      <CraneButton/>
      <button class="ghost" aria-pressed={works.is_hurrying} on.click={works.toggle_hurry()}>
        <Icon name={icons.fast_forward}/>
        "Hurry"
      </button>
      <select
        class="end"
        aria-label="Glass"
        data-tip="The color of the glass"
        value={@glazing.value}
        on.change={@glazing.set(value)}
      >
        for choice in Glazing.all {
          <option value={choice.name}>{choice.title}</option>
        }
      </select>
      <button
        class="ghost icon"
        aria-label="Save the picture"
        data-tip="Save the picture"
        on.click={save_picture()}
      >
        <Icon name={icons.download}/>
      </button>
    </div>
    <Zoomable label="Building site" most={4.0}><Picture/></Zoomable>
    <Progress/>
  </section>
}

fn save_picture() {
  picture = document.query_selector("svg.site") else return
  Files.download(File([XMLSerializer().serialize_to_string(picture)], "window.svg"))
}

view CraneButton() {
  <button
    class="primary crane-button"
    disabled={works.stones.is_empty()}
    on.click={if works.is_running { works.pause() } else { works.start() }}
  >
    <Icon name={if works.is_running { icons.pause } else { icons.play }}/>
    if works.is_running { "Pause" } else if works.is_finished { "Build it" } else { "Carry on" }
  </button>
}

view Progress() {
  live total = works.stones.size
  live set_count = works.pose.set_count

  if @total == 0 {
    <p class="tally">"The wall is waiting for a window."</p>
    return
  }

  <div class="progress">
    <input
      type="range"
      aria-label="Stones set"
      min="0"
      max={@total}
      key={@total}
      value={@set_count}
      on.input={works.go_to(value)}
    />
    <span class="tally">"{@set_count} of {@total.with_noun("stone", "stones")} set"</span>
  </div>
}

view Picture() {
  live set_count = works.pose.set_count
  live holes = windows(studio.shown.shapes()).map(shape => edge(shape).svg())

  <svg
    class="site"
    viewBox="0 0 {site_width} {site_height}"
    role="img"
    aria-label="The window in stone"
  >
    <Sky/>
    <Wall holes={@holes} placement={works.placement} top={works.wall_top}/>
    if not @holes.is_empty() { <Halo strength={works.finishing}/> }
    <g class="window" transform={works.placement.svg()}>
      if works.finishing > 0.4 {
        <g opacity={((works.finishing - 0.4) / 0.6).round_to(2)}>
          <Glasswork design={studio.shown} glazing={@glazing.value}/>
        </g>
      }
      <Stonework stones={works.stones[..@set_count]}/>
    </g>
    <Ground/>
    <Crane pose={works.pose}/>
    if works.pose.load is some(load) {
      <Hoisted
        index={load.stone}
        offset={load.offset}
        hook={if load.is_hooked { works.pose.hook } else { none }}
      />
    }
  </svg>
}

// The next stone, which hangs in a sling once there's a `hook` over it.
view Hoisted(index: Int, offset: Point, hook: Point?) {
  live stone = works.stones[index]
  live knots = @stone.lifting_points().map(point => works.placement.apply(point))

  <g class="load" transform="translate({offset.svg()}) {works.placement.svg()}">
    <Stonework stones={[@stone]}/>
  </g>
  if hook is some(top) {
    <path
      d={@knots.map(knot => "M{top.svg()}m0 11L{(knot + offset).svg()}").join("")}
      stroke={hemp}
      stroke-width="2"
    />
  }
}
