// The window as it's built.
import storage
import ../masonry/course { edge, windows }
import ../masonry/glass { Glazing }
import ../masonry/site { placement_of, site_height, site_width }
import ../masonry/stones { stones_of }
import ./glasswork { Glasswork }
import ./scenery { Ground, Sky, Wall }
import ./stonework { Stonework }
import ./studio

live glazing = storage.slot("glazing", Glazing.sapphire, area: :device)

live stones = stones_of(studio.shown)
live placement = placement_of(studio.shown)
live holes = windows(studio.shown.shapes()).map(shape => edge(shape).svg())

pub view BuildingSite() {
  <section aria-label="Building">
    <div class="tools">
      <select class="end" aria-label="Glass" value={@glazing.value} on.change={@glazing.set(value)}>
        for choice in Glazing.all {
          <option value={choice.name}>"{choice.title} glass"</option>
        }
      </select>
    </div>
    <svg
      class="site"
      viewBox="0 0 {site_width} {site_height}"
      role="img"
      aria-label="The window in stone"
    >
      <Sky/>
      <Wall holes={@holes} placement={@placement} top={0.0}/>
      <g class="window" transform={@placement.svg()}>
        <Glasswork design={studio.shown} glazing={@glazing.value}/>
        <Stonework stones={@stones}/>
      </g>
      <Ground/>
    </svg>
  </section>
}
