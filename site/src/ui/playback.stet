// Shows the compass at work. It's only for the eye: a change is saved before it's played, so
// playback can be stopped at any moment and nothing is lost.
import ../design/change { Change }
import ../design/design { Design }
import ../design/patterns { Step }
import ../geometry/point { Point }
import ../geometry/shape { Shape }

// A mark's line, or its foil, of which only a share has been drawn so far.
pub data Striking { at: Int, is_ornament: Bool, share: F64 }

// While they're set, these are shown in place of the saved design and its shapes.
pub var design: Design? = none
pub var shapes: List<Shape>? = none

pub var striking: Striking? = none
pub var chalk: List<Point> = []

pub fn show_change(change: Change) { play([Step { stroke: [], change }], pace: 1.0) }

pub fn show_sketching(steps: [Step]) {
  play(steps, pace: if steps.size > 12 { 2.6 } else { 1.6 })
}

// A mark that has been moved needn't be drawn again.
pub action show_fitting(change: Change) {
  restart if running

  play.stop()
  reset()
  if not prefers_stillness() { await play_fitting(change, 300.0) }
  reset()
}

pub fn stop() {
  play.stop()
  show_fitting.stop()
  reset()
}

fn reset() {
  @design = none
  @shapes = none
  @striking = none
  @chalk = []
}

fn prefers_stillness() -> Bool { Window.matches_media("(prefers-reduced-motion: reduce)") }

action play(steps: List<Step>, pace: F64) {
  restart if running

  show_fitting.stop()
  reset()
  if prefers_stillness() { return }
  @design = Design()
  for step in steps {
    if not step.stroke.is_empty() { await play_stroke(step.stroke, 500.0 / pace) }
    await play_compass(step.change, 650.0 / pace)
    if not step.change.is_ornament { await play_fitting(step.change, 300.0 / pace) }
    @shapes = none
  }

  reset()
}

fn play_stroke(stroke: [Point], milliseconds: F64) {
  await animate(milliseconds, share => {
    @chalk = stroke[..(share * F64(stroke.size)).to_int_clamped(0, stroke.size)]
  })

  @chalk = []
}

fn play_compass(change: Change, milliseconds: F64) {
  @design = change.design
  @shapes = change.as_drawn
  await animate(milliseconds, share => {
    @striking = Striking { at: change.at, is_ornament: change.is_ornament, share }
  })

  @striking = none
}

fn play_fitting(change: Change, milliseconds: F64) {
  fitted = change.design.shapes()
  await animate(milliseconds, share => {
    @shapes = List.filled_by(fitted.size, i => change.as_drawn[i].toward(fitted[i], share))
  })
}

// Calls `show` for each frame, with a share that eases from 0 to 1.
fn animate(milliseconds: F64, show: fn(F64)) {
  show(0.0)
  start = await Window.next_frame()
  loop {
    time = min((await Window.next_frame() - start) / milliseconds, 1.0)
    show(time * time * (3.0 - 2.0 * time))
    if time >= 1.0 { return }
  }
}
