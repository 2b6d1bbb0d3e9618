// A picture of each earlier window, which puts it back on the floor.
import ../design/design { Design }
import ../design/words
import ../geometry/shape { floor_height, floor_width }
import ./archive
import ./studio

pub view EarlierWindows() {
  if archive.windows.is_empty() { return }

  <section class="earlier" aria-label="Earlier windows">
    <h2>"Earlier windows"</h2>
    <ol tabindex="-1">
      for i, window in archive.windows {
        <li>
          <button
            class="plain"
            aria-label="Earlier window {i + 1}: {words.contents(window.design)}"
            data-tip="Put it back on the floor"
            on.click={studio.bring_back(window.design)}
          >
            <Picture design={window.design}/>
          </button>
        </li>
      }
    </ol>
  </section>
}

view Picture(design: Design) {
  <svg viewBox="0 0 {floor_width} {floor_height}" aria-hidden="true">
    <path class="lines" d={design.shapes().map(shape => shape.outline().svg()).join("")}/>
    <path class="lobes" d={design.marks.map(mark => mark.foil().svg()).join("")}/>
  </svg>
}
