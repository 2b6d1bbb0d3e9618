// The tracing floor, with the tools round it.
import icons { Icon }
import ./archive
import ./floor { Floor }
import ./inspector { Inspector }
import ./note
import ./studio

pub view Bench() {
  <section class="bench" aria-label="Drawing">
    <FloorTools/>
    <div class="easel">
      <Floor/>
      if studio.has_bare_lights {
        <button
          class="small suggestion"
          data-tip="Put a pointed head between each two uprights or spokes"
          on.click={studio.arch_the_lights()}
        >
          <Icon name={icons.sparkles}/>
          "Arch the lights"
        </button>
      }
    </div>
    if archive.has_failed {
      <p class="alert warning" role="alert">
        "The browser won't store the window that was replaced. Until it does, nothing new is saved."
      </p>
    }
    <Inspector/>
    <p id="note" class="note" class.refused={note.is_refusal} role="status">
      {note.said else studio.hint}
    </p>
  </section>
}

fn start_new_window() {
  studio.clear()
  floor.take_up(:draw)
}

view FloorTools() {
  <div class="tools">
    <div class="segmented" role="group" aria-label="Tool">
      <button aria-pressed={floor.tool == :draw} on.click={floor.take_up(:draw)}>
        <Icon name={icons.pen_line}/>"Draw"
      </button>
      <button aria-pressed={floor.tool == :move} on.click={floor.take_up(:move)}>
        <Icon name={icons.move}/>"Move"
      </button>
    </div>
    <button
      class="ghost icon end"
      aria-label="Undo"
      data-tip="Undo"
      disabled={not studio.can_undo}
      on.click={studio.undo()}
    >
      <Icon name={icons.undo_2}/>
    </button>
    <button
      class="ghost icon"
      aria-label="Redo"
      data-tip="Redo"
      disabled={not studio.can_redo}
      on.click={studio.redo()}
    >
      <Icon name={icons.redo_2}/>
    </button>
    <button disabled={studio.design.marks.is_empty()} on.click={start_new_window()}>
      "New window"
    </button>
  </div>
}
