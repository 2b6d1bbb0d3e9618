import ../design/patterns { Pattern }
import ./studio

pub view PatternBook() {
  <section class="patterns" aria-label="Pattern book">
    <h2>"Patterns"</h2>
    <div>
      for pattern in Pattern.all {
        <button
          class="plain"
          data-tip="Watch it being sketched"
          data-tip-side="right"
          on.click={studio.sketch_pattern(pattern)}
        >
          <svg viewBox="20 20 600 760" aria-hidden="true">
            <path d={pattern.outlines().map(outline => outline.svg()).join("")}/>
          </svg>
          {pattern.title}
        </button>
      }
    </div>
  </section>
}
