// Why an edit was refused. words.stet has what the page says of each.
pub type Refusal =
  | unreadable
  | already_there
  | too_many_lobes
  | too_many_marks
  | off_the_floor
  | would_touch
  | too_many_copies(total: Int)
  | copy_too_small
  | copy_hidden
  | copy_off_the_floor
  | out_of_its_circle
  | not_a_width
  | too_small
  | no_room_for_petals
