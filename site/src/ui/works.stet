// How far the building of the window has got.
import ../design/design { Design }
import ../masonry/crane { pace_at, pose_at }
import ../masonry/site { ground, placement_of, wall_row }
import ../masonry/stones { stones_of }
import ./playback
import ./studio

pub live stones = stones_of(studio.shown)
pub live placement = placement_of(studio.shown)
pub live places = @stones.map(stone => @placement.apply_to(stone.bounds()))

// It's none while the window is shown finished. After the last stone, one more step closes the
// wall and puts in the glass.
var progress: F64? = none
pub var is_running = false
pub var is_hurrying = false

// The design that the progress belongs to.
var under_way = Design()

live end = F64(@stones.size + 1)
pub live is_finished = @progress is none
pub live pose = pose_at(@progress else @end, @places)
pub live finishing = ((@progress else @end) - F64(@stones.size)).clamp(0.0, 1.0)

// The wall keeps up with the window's surround, a row of its own blocks at a time.
pub live wall_top = {
  surround = List.filled_by(@pose.set_count, i => i).filter(i => @stones[i].molding == :surround)
  highest = surround.map(i => @places[i].top).min() else @places.first()?.bottom else ground
  rows = ((ground - highest) / wall_row).round()
  (ground - rows * wall_row) * (1.0 - min(2.0 * @finishing, 1.0))
}

// A window that's finished is taken down and built again.
pub fn start() {
  take_over()
  @progress = @progress else 0.0
  @is_running = true
}

pub fn pause() { @is_running = false }

pub fn toggle_hurry() { @is_hurrying = not @is_hurrying }

pub fn go_to(set_count: Int) {
  take_over()
  @is_running = false
  @progress = if set_count >= @stones.size { none } else { F64(set_count) }
}

fn take_over() {
  playback.stop()
  @under_way = studio.design
}

fn finish() {
  @is_running = false
  @progress = none
}

task work {
  run while @is_running

  var last_frame = await Window.next_frame()
  loop {
    now = await Window.next_frame()

    // A hidden tab gets no frames, and the work waits for it.
    seconds = min(now - last_frame, 250.0) / 1000.0
    last_frame = now
    done = @progress else return
    pace = if done < F64(@stones.size) { pace_at(done) } else { 0.3 }
    next = done + seconds * pace * (if @is_hurrying { 3.0 } else { 1.0 })
    if next >= @end { return finish() }
    @progress = next
  }
}

// A change to the design stops the work, and the new window is shown finished.
task follow_design {
  restart on studio.shown

  if studio.shown != @under_way { finish() }
}
