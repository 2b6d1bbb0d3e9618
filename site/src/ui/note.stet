// What the mason last said, and whether it was a refusal.

pub var said: Text? = none
pub var is_refusal = false

// A refusal that stays in front of whatever is said next.
var held: Text? = none

pub fn say(text: Text?) {
  @said = if @held is some(excuse) { "{excuse} {text else ""}".trim() } else { text }
  @is_refusal = @held is not none
}

pub fn refuse(excuse: Str) {
  say(excuse)
  @is_refusal = true
}

// One press may do two things, and the note for the second mustn't hide that the first was refused.
pub action hold() {
  restart if running

  @held = @said
  await sleep(2s)
  @held = none
}

pub fn release() { @held = none }
