// The box that shows how far across the chosen circle is, and takes a new width for it.
import ./note
import ./studio

// What has been typed, until it's entered.
var typed: Text? = none
pub live is_typing = @typed is not none

pub fn discard() { @typed = none }

fn enter() {
  (some(entry), some(_)) = (@typed.take(), studio.chosen_width) else return
  note.release()
  studio.resize_chosen(entry)
}

// Leaving the box enters what was typed. The press that leaves it may do something else too.
pub fn leave() {
  if @typed is none { return }
  enter()
  if note.is_refusal { note.hold() }
}

// On a short screen, the note may be out of sight below the box.
fn press_enter() {
  enter()
  if note.is_refusal { Window.scroll_into_view("note") }
}

pub view WidthBox(width: Int) {
  <label class="width" data-tip="How far across it is, in centimeters">
    "Width"
    <input
      inputmode="numeric"
      enterkeyhint="done"
      autocomplete="off"
      value={@typed else "{width}"}
      on.input={@typed = value}
      on.keydown.enter={press_enter()}
      on.blur={leave()}
    />
  </label>
}
