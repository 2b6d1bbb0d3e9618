// The design that's being worked on, which is saved as it changes, and all that can be done to it.
import storage
import extra/undo { History }
import ../design/arching
import ../design/change { Change }
import ../design/copies { Count }
import ../design/design { Design }
import ../design/drag { Drag }
import ../design/edits
import ../design/patterns { Pattern }
import ../design/pen
import ../design/refusal { Refusal }
import ../design/repeat
import ../design/width { give_width, read_width, width_of }
import ../design/words
import ../geometry/foil { LobeCount }
import ../geometry/point { Point }
import ./archive
import ./note
import ./playback
import ./width_box

const first_hint = "Draw a tall pointed arch to begin. Rough is fine."
const later_hint = "The red chalk is the sketch. Draw on it, or press New window to start your own."
const unreadable_hint = "The saved design couldn't be read, so this is the sample."

var history = History<Design>.new(max_steps: 200)
live saved = storage.slot("design", Design(), on.outside_change: start_afresh())

// The design on the floor, while the one that it replaced has yet to be stored in the archive.
var waiting: Design? = none

// A first visit starts with a finished window, which shows what the pen can do.
pub live design = @waiting else (@saved.found else Pattern.great_window.design())
pub live shown = playback.design else @design
pub live has_bare_lights = arching.has_bare_lights(@design)
pub live can_undo = @history.can_undo()
pub live can_redo = @history.can_redo()

// The position of the mark that's chosen.
pub var chosen: Int? = none
pub live chosen_mark = @design.marks.get(@chosen else -1)

// How many there are in the chosen mark's set. It's none if that mark can't be repeated.
pub live chosen_count = if @chosen is some(at)
    and @chosen_mark is not none
    and repeat.circle_of(@design, at) is not none {
  @design.fellows(at).size
} else {
  none
}

// How far across the chosen mark is. It's none if that can't be given a width.
pub live chosen_width = if @chosen is some(at) and @chosen_mark is not none {
  width_of(@design, at)
} else {
  none
}

// What the note shows while the mason has nothing to say.
pub live hint = if @saved.is_unreadable and @saved.found is none {
  unreadable_hint
} else if @design.marks.is_empty() {
  first_hint
} else {
  later_hint
}

pub fn draw(rough: [Point]) {
  change = pen.draw(@design, rough) catch refusal { return refuse(refusal) }
  accept(change)
  playback.show_change(change)
}

pub fn choose(at: Int?) {
  forget()
  position = at else return
  if not (0 <= position < @design.marks.size) { return }
  @chosen = at
  note.say(words.summary(@design, position))
}

pub fn add_lobes(count: Int) {
  (some(at), some(mark)) = (@chosen, @chosen_mark) else return
  var next = copy @design
  next.correct(at, LobeCount.of(mark.ornament.lobes + count) else return)
  keep(next)
  choose(at)
}

pub fn move(pull: Drag) {
  change = pull.dropped(@design) catch refusal { return refuse(refusal) }
  accept(change)
  playback.show_fitting(change)
}

pub fn repeat_chosen(count: Count) {
  change = repeat.repeat_mark(@design, @chosen else return, count) catch refusal {
    return refuse(refusal)
  }

  accept(change)
  playback.show_fitting(change)
}

pub fn resize_chosen(typed: Str) {
  change = give_width(@design, @chosen else return, read_width(typed)) catch refusal {
    return note.refuse(words.width_excuse(refusal))
  }

  accept(change)
  playback.show_fitting(change)
}

pub fn mirror() {
  change = edits.mirror_mark(@design, @chosen else return) catch refusal { return refuse(refusal) }
  accept(change)
  playback.show_change(change)
}

pub fn arch_the_lights() {
  change = arching.arch_the_lights(@design) catch refusal { return refuse(refusal) }
  accept(change)
  playback.show_change(change)
}

pub fn remove() {
  (some(at), some(_)) = (@chosen, @chosen_mark) else return
  news = words.removal(@design, at)
  var next = copy @design
  next.remove(at)
  keep(next)
  forget()
  note.say(news)
}

pub fn sketch_pattern(pattern: Pattern) {
  steps = pattern.steps()
  replace_with(steps.last()?.change.design else Design())
  note.say("{pattern.title}, from {steps.size} rough strokes. Draw on it, or undo to go back.")
  playback.show_sketching(steps)
}

pub fn clear() { replace_with(Design()) }

pub fn bring_back(window: Design) {
  replace_with(window)
  note.say("An earlier window is back on the floor. Draw on it, or undo to go back.")
}

pub fn undo() {
  var earlier = copy @design
  if not @history.undo(edit earlier) { return }
  save(earlier)
  forget()
}

pub fn redo() {
  var later = copy @design
  if not @history.redo(edit later) { return }
  save(later)
  forget()
}

fn accept(change: Change) {
  note.say(words.news_since(@design, change))
  keep(change.design)
  @chosen = change.at
}

// Puts another design on the floor, and the one that was there among the earlier windows.
fn replace_with(next: Design) {
  if next != @design { archive.add(@design) }
  keep(next)
  forget()
}

// Saves a design as one step that can be undone.
fn keep(next: Design) {
  if next == @design { return }
  @history.record(@design)
  save(next)
}

// The saved design may be the only stored copy of a window that has been replaced, so it isn't
// overwritten until the archive has that.
fn save(next: Design) {
  if archive.is_saved {
    @saved.set(next)
    @waiting = none
  } else {
    @waiting = next
    archive.try_again()
  }
}

task save_when_archived {
  run while archive.is_saved and @waiting is not none

  if @waiting is some(next) { save(next) }
}

fn refuse(refusal: Refusal) { note.refuse(words.excuse(refusal)) }

// The choice, the typing, the note and the playback were about a design that has gone.
fn forget() {
  playback.stop()
  @chosen = none
  width_box.discard()
  note.say(none)
}

// Another tab has changed the design, and undoing a step from here would erase its work.
fn start_afresh() {
  @history.clear()
  @waiting = none
  forget()
}
