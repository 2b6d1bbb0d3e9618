// The earlier windows, as the browser keeps them. Each is a record of its own, so one that can't be
// read doesn't cost the others, and twenty large ones don't crowd out the design on the floor.
import page
import storage
import ../design/design { Design }
import ../design/earlier { Earlier, is_worth_keeping, listed, time_after }

live stored = storage.records<Earlier>("earlier")

pub live windows = listed(@stored.all.values())
pub live is_saved = @stored.is_saved
pub live has_failed = @stored.has_failed

// Puts a design at the front of the list, unless there's nothing in it to lose.
pub fn add(design: Design) {
  if not is_worth_keeping(design) { return }
  id = page.uuid()
  @stored.set(id, Earlier { id, design, replaced_at: time_after(@windows, Clock.now().ms()) })

  surplus = @stored.all.filter((_, kept) => @windows.all(window => window.id != kept.id))
  for key, _ in surplus { @stored.remove(key) }
}

// Saving any one window also saves whatever the browser refused before.
pub fn try_again() {
  if @has_failed and @windows.first() is some(newest) { @stored.set(newest.id, newest) }
}
