// The tracing floor, which follows the pointer.
import ../design/drag { Drag }
import ../geometry/point { Bounds, Point, xy }
import ../geometry/shape { floor_height, floor_width }
import ../sketch/stroke
import ./playback
import ./studio
import ./tracing { Guide, Plaster, Tracing }
import ./width_box

pub type Tool = draw | move

const longest_tap = 8.0

// The pointer that's down, and where it has been. Other fingers are ignored until it lifts.
data Gesture { pointer: Int, tool: Tool, points: List<Point> }

pub var tool = Tool.draw
var gesture: Gesture? = none

// The mark that's being dragged, and how far.
live dragging = if @gesture is some(held) { dragged_by(held) } else { none }

live shapes = if @dragging is some(pull) {
  pull.shapes(studio.design)
} else {
  playback.shapes else studio.shown.shapes()
}

fn dragged_by(held: Gesture) -> Drag? {
  if held.tool != :move { return none }
  grip = held.points[0]
  Drag { at: try studio.design.mark_at(grip), grip, by: held.points[held.points.size - 1] - grip }
}

pub fn take_up(next: Tool) { @tool = next }

fn place_of(event: PointerEvent) -> Point {
  scale = floor_width / max(event.width, 1.0)
  xy((event.x * scale).clamp(0.0, floor_width), (event.y * scale).clamp(0.0, floor_height))
}

fn press(event: PointerEvent) {
  if event.button != 0 or (@gesture is some(held) and held.pointer != event.id) { return }

  // A finger doesn't take the focus from the Width box until it has lifted, if it does then.
  width_box.leave()
  playback.stop()
  @gesture = Gesture { pointer: event.id, tool: @tool, points: [place_of(event)] }
}

fn follow(event: PointerEvent) {
  if edit @gesture is some(held) and held.pointer == event.id { held.points.push(place_of(event)) }
}

fn lift(event: PointerEvent) {
  if @gesture?.pointer != event.id { return }
  held = @gesture.take() else return
  if Bounds.around(held.points).longer_side() < longest_tap {
    studio.choose(studio.design.mark_at(held.points[0]))
  } else if dragged_by(held) is some(pull) {
    studio.move(pull)
  } else if held.tool == :draw {
    studio.draw(held.points)
  }
}

pub fn abandon_gesture() { @gesture = none }

pub view Floor() {
  <svg
    class="floor"
    class.moving={@tool == :move}
    viewBox="0 0 {floor_width} {floor_height}"
    role="img"
    aria-label="Tracing floor"
    on.pointerdown={press(event)}
    on.pointermove={follow(event)}
    on.pointerup={lift(event)}
    on.pointercancel={if @gesture?.pointer == event.id { abandon_gesture() }}
  >
    <Plaster/>
    if studio.design.marks.is_empty() { <Guide/> }
    <Tracing
      design={studio.shown}
      shapes={@shapes}
      chosen={@dragging?.at else studio.chosen}
      striking={playback.striking}
    />
    if not playback.chalk.is_empty() { <path class="chalk" d={stroke.svg(playback.chalk)}/> }
    if @gesture is some(held) and held.tool == :draw {
      <path class="chalk" d={stroke.svg(held.points)}/>
    }
  </svg>
}
