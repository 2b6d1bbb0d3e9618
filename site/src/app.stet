import widgets/shortcuts { Command }
import widgets/tooltips { Tooltips }
import ./design/arching { arch_the_lights, has_bare_lights }
import ./design/copies { set_out }
import ./design/design { Design }
import ./design/drag { Drag }
import ./design/edits { move_mark, put_down }
import ./design/lights { add_heads }
import ./design/pen { add_marks }
import ./design/petals { with_petals }
import ./design/repeat { repeat_mark }
import ./design/width { give_width }
import ./ui/bench { Bench }
import ./ui/building_site { BuildingSite }
import ./ui/earlier_windows { EarlierWindows }
import ./ui/floor
import ./ui/pattern_book { PatternBook }
import ./ui/studio
import ./ui/width_box

// No handler puts down or shifts a mark but through these, which claim to keep the rules.
claim never uses Design.redrawn except [add_marks, put_down, add_heads]
claim never uses Design.fitted except [add_marks, put_down]
claim never uses put_down except [move_mark, give_width]
claim never uses Design.rearranged except [Design.redrawn, set_out, with_petals]
claim never uses Design.fitted_together except [set_out]

// A drag or a press only reaches those by the function whose claims cover all that it does.
claim never uses move_mark except [Drag.dropped]
claim never uses set_out except [Drag.dropped, repeat_mark]
claim never uses with_petals except [arch_the_lights, has_bare_lights, set_out]
claim never uses add_heads except [arch_the_lights]

type Shortcut = undo | redo | remove | cancel

const commands: List<Command<Shortcut>> = [
  Command { id: :undo, label: "Undo", keys: "mod+z" },
  Command { id: :redo, label: "Redo", keys: "mod+shift+z" },
  Command { id: :redo, label: "Redo", keys: "mod+y" },
  Command { id: :remove, label: "Remove the mark", keys: "delete" },
  Command { id: :remove, label: "Remove the mark", keys: "backspace" },
  Command { id: :cancel, label: "Cancel the stroke", keys: "escape" },
]

var listener = shortcuts.Listener()

fn run(shortcut: Shortcut) {
  floor.abandon_gesture()
  match shortcut {
    :undo => studio.undo()
    :redo => studio.redo()
    :remove => studio.remove()
    :cancel => {}
  }
}

// Once a width has been entered, Ctrl+Z in its box is for the design, and not for the typing.
fn press_key(event: KeyEvent) {
  is_for_design = (event.ctrl or event.meta) and not width_box.is_typing
  key = KeyEvent { ..event, in_text_field: event.in_text_field and not is_for_design }
  if @listener.press(key, commands) is some(shortcut) { run(shortcut) }
}

view Page() {
  <div class="page dark" on.keydown={press_key(event)}>
    <header class="masthead">
      <h1>"A Mason’s Window Pen"</h1>
      <p>"Sketch it roughly. The compass does the rest."</p>
    </header>
    <main class="workshop">
      <PatternBook/>
      <Bench/>
      <EarlierWindows/>
      <BuildingSite/>
    </main>
    <Tooltips/>
  </div>
}
