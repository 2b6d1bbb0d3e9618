// The design that's being worked on, which is saved as it changes, and all that can be done to it.
import storage
import extra/undo { History }
import ../design/arching
import ../design/change { Change }
import ../design/copies { Count }
import ../design/design { Design }
import ../design/drag { Drag }
import ../design/edits
import ../design/patterns { Pattern }
import ../design/pen
import ../design/refusal { Refusal }
import ../design/repeat
import ../design/width { give_width, read_width, width_of }
import ../design/words
import ../geometry/foil { LobeCount }
import ../geometry/point { Point }
import ./archive
import ./playback

const first_hint = "Draw a tall pointed arch to begin. Rough is fine."
const later_hint = "The red chalk is the sketch. Draw on it, or press New window to start your own."
const unreadable_hint = "The saved design couldn't be read, so this is the sample."

var history = History<Design>.new(max_steps: 200)
live saved = storage.slot("design", Design(), on.outside_change: start_afresh())

// The design on the floor, while the one that it replaced has yet to be stored in the archive.
var waiting: Design? = none

// A first visit starts with a finished window, which shows what the pen can do.
pub live design = @waiting else (@saved.found else Pattern.great_window.design())
pub live shown = playback.design else @design
pub live has_bare_lights = arching.has_bare_lights(@design)
pub live can_undo = @history.can_undo()
pub live can_redo = @history.can_redo()

// The position of the mark that's chosen.
pub var chosen: Int? = none
pub live chosen_mark = @design.marks.get(@chosen else -1)

// How many there are in the chosen mark's set. It's none if that mark can't be repeated.
pub live chosen_count = if @chosen is some(at)
    and @chosen_mark is not none
    and repeat.circle_of(@design, at) is not none {
  @design.fellows(at).size
} else {
  none
}

// How far across the chosen mark is. It's none if that can't be given a width.
pub live chosen_width = if @chosen is some(at) and @chosen_mark is not none {
  width_of(@design, at)
} else {
  none
}

// What has been typed in the Width box, until it's entered.
pub var typed_width: Text? = none

// What the mason last said, and whether it was a refusal.
var said: Text? = none
pub var has_refused = false

// Why a width was refused a moment ago, as its box was left.
var held_excuse: Text? = none

pub live note = @said else @hint

live hint = if @saved.is_unreadable and @saved.found is none {
  unreadable_hint
} else if @design.marks.is_empty() {
  first_hint
} else {
  later_hint
}

pub fn draw(rough: [Point]) {
  change = pen.draw(@design, rough) catch refusal { return refuse(refusal) }
  accept(change)
  playback.show_change(change)
}

pub fn choose(at: Int?) {
  forget()
  position = at else return
  if not (0 <= position < @design.marks.size) { return }
  @chosen = at
  say(words.summary(@design, position))
}

pub fn add_lobes(count: Int) {
  (some(at), some(mark)) = (@chosen, @chosen_mark) else return
  var next = copy @design
  next.correct(at, LobeCount.of(mark.ornament.lobes + count) else return)
  keep(next)
  choose(at)
}

pub fn move(pull: Drag) {
  change = pull.dropped(@design) catch refusal { return refuse(refusal) }
  accept(change)
  playback.show_fitting(change)
}

pub fn repeat_chosen(count: Count) {
  change = repeat.repeat_mark(@design, @chosen else return, count) catch refusal {
    return refuse(refusal)
  }

  accept(change)
  playback.show_fitting(change)
}

pub fn type_width(typed: Str) { @typed_width = typed }

pub fn enter_width() {
  (some(typed), some(at), some(_)) = (@typed_width.take(), @chosen, @chosen_width) else return
  @held_excuse = none
  change = give_width(@design, at, read_width(typed)) catch refusal { return refuse_width(refusal) }
  accept(change)
  playback.show_fitting(change)
}

// The press that leaves the box may do something else too, whose note mustn't hide a refusal.
pub fn leave_width() {
  if @typed_width is none { return }
  enter_width()
  if @has_refused { hold_excuse() }
}

action hold_excuse() {
  restart if running

  @held_excuse = @said
  await sleep(2s)
  @held_excuse = none
}

pub fn mirror() {
  change = edits.mirror_mark(@design, @chosen else return) catch refusal { return refuse(refusal) }
  accept(change)
  playback.show_change(change)
}

pub fn arch_the_lights() {
  change = arching.arch_the_lights(@design) catch refusal { return refuse(refusal) }
  accept(change)
  playback.show_change(change)
}

pub fn remove() {
  (some(at), some(_)) = (@chosen, @chosen_mark) else return
  news = words.removal(@design, at)
  var next = copy @design
  next.remove(at)
  keep(next)
  forget()
  say(news)
}

pub fn sketch_pattern(pattern: Pattern) {
  steps = pattern.steps()
  replace_with(steps.last()?.change.design else Design())
  say("{pattern.title}, from {steps.size} rough strokes. Draw on it, or undo to go back.")
  playback.show_sketching(steps)
}

pub fn clear() { replace_with(Design()) }

pub fn bring_back(window: Design) {
  replace_with(window)
  say("An earlier window is back on the floor. Draw on it, or undo to go back.")
}

pub fn undo() {
  var earlier = copy @design
  if not @history.undo(edit earlier) { return }
  save(earlier)
  forget()
}

pub fn redo() {
  var later = copy @design
  if not @history.redo(edit later) { return }
  save(later)
  forget()
}

fn accept(change: Change) {
  say(words.news_since(@design, change))
  keep(change.design)
  @chosen = change.at
}

// Puts another design on the floor, and the one that was there among the earlier windows.
fn replace_with(next: Design) {
  if next != @design { archive.add(@design) }
  keep(next)
  forget()
}

// Saves a design as one step that can be undone.
fn keep(next: Design) {
  if next == @design { return }
  @history.record(@design)
  save(next)
}

// The saved design may be the only stored copy of a window that has been replaced, so it isn't
// overwritten until the archive has that.
fn save(next: Design) {
  if archive.is_saved {
    @saved.set(next)
    @waiting = none
  } else {
    @waiting = next
    archive.try_again()
  }
}

task save_when_archived {
  run while archive.is_saved and @waiting is not none

  if @waiting is some(next) { save(next) }
}

fn say(text: Text?) {
  @said = if @held_excuse is some(excuse) { "{excuse} {text else ""}".trim() } else { text }
  @has_refused = @held_excuse is not none
}

fn refuse(refusal: Refusal) {
  say(words.excuse(refusal))
  @has_refused = true
}

fn refuse_width(refusal: Refusal) {
  say(words.width_excuse(refusal))
  @has_refused = true
}

// The choice, the note and the playback were about a design that has gone.
fn forget() {
  playback.stop()
  @chosen = none
  @typed_width = none
  say(none)
}

// Another tab has changed the design, and undoing a step from here would erase its work.
fn start_afresh() {
  @history.clear()
  @waiting = none
  forget()
}
