// The design that's being worked on, which is saved as it changes, and all that can be done to it.
import storage
import extra/undo { History }
import ../design/design { Design }
import ../design/pen { Change }
import ../design/words
import ../geometry/point { Point }

const first_hint = "Draw a tall pointed arch to begin. Rough is fine."

var history = History<Design>.new(max_steps: 200)
live saved = storage.slot("design", Design(), on.outside_change: start_afresh())

pub live design = @saved.value
pub live can_undo = @history.can_undo()
pub live can_redo = @history.can_redo()

// The position of the mark that's chosen.
pub var chosen: Int? = none

// What the mason last said, and whether it was a refusal.
var said: Text? = none
pub var has_refused = false

pub live note = @said
  else (if @design.marks.is_empty() { first_hint } else { "Add to it, or start a new window." })

pub fn draw(rough: [Point]) {
  change = pen.draw(@design, rough) catch refusal { return refuse(refusal) }
  accept(change)
}

pub fn clear() {
  keep(Design())
  forget()
}

pub fn undo() {
  var earlier = copy @design
  if not @history.undo(edit earlier) { return }
  @saved.set(earlier)
  forget()
}

pub fn redo() {
  var later = copy @design
  if not @history.redo(edit later) { return }
  @saved.set(later)
  forget()
}

fn accept(change: Change) {
  keep(change.design)
  @chosen = change.at
  say(words.news(change))
}

// Saves a design as one step that can be undone.
fn keep(next: Design) {
  if next == @design { return }
  @history.record(@design)
  @saved.set(next)
}

fn say(text: Text?) {
  @said = text
  @has_refused = false
}

fn refuse(refusal: pen.Refusal) {
  say(words.excuse(refusal))
  @has_refused = true
}

// The choice and the note were about a design that has gone.
fn forget() {
  @chosen = none
  say(none)
}

// Another tab has changed the design, and undoing a step from here would erase its work.
fn start_afresh() {
  @history.clear()
  forget()
}
