// How many lobes an opening has, and the scallops that they were counted from.
import json { Json }
import ../geometry/foil { LobeCount, max_lobes }
import ../geometry/point { Point }

pub type Ornament {
  // One point on each scallop that was counted, and the strokes that they were found in.
  pub readonly scallops: List<Point> = [],
  pub readonly strokes: List<List<Point>> = [],
  pub readonly lobes: LobeCount = 0,
  pub readonly is_corrected: Bool = false,
}
  // There's exactly one lobe for each scallop, unless the person has said otherwise.
  claim @is_corrected or @lobes == @scallops.size

pub Ornament is Json

pub fn Ornament.new() -> Ornament {
  claim result.lobes == 0 and not result.is_corrected

  Ornament {}
}

// Adds a lobe for each scallop, or for a whole set of them starts again. If that would be too many,
// it returns false, since a count is never rounded down.
pub fn Ornament.count_in(edit self, found: [Point], stroke: [Point], is_whole: Bool) -> Bool {
  spec wanted = found.size + (if is_whole { 0 } else { old @lobes })
  claim result == (wanted <= 24)
  claim if result { @lobes == wanted } else { identical(self, old self) }
  claim if result and (is_whole or not old @is_corrected) { not @is_corrected }

  starts_again = is_whole or @lobes == 0
  if found.size + (if starts_again { 0 } else { @lobes }) > max_lobes { return false }
  if starts_again { self = Ornament {} }
  @scallops.extend(found)
  @strokes.push(stroke)
  @lobes += found.size
  true
}

pub fn Ornament.correct(edit self, lobes: LobeCount) {
  claim @lobes == lobes and identical(@scallops, old @scallops)

  @lobes = lobes
  @is_corrected = lobes != @scallops.size
}

// Whether two have the same number of lobes, from the same count and correction.
pub spec fn Ornament.has_count_of(self, other: Ornament) -> Bool {
  @lobes == other.lobes
    and @scallops.size == other.scallops.size
    and @is_corrected == other.is_corrected
}

// The same count, for a copy that wasn't sketched in.
pub fn Ornament.without_chalk(self) -> Ornament {
  claim result.has_count_of(self)

  Ornament { ..self, strokes: [] }
}

// The same ornament, with its sketch drawn somewhere else.
pub fn Ornament.with_sketch_moved(self, place: fn(Point) -> Point) -> Ornament {
  claim result.has_count_of(self)

  Ornament {
    ..self,
    scallops: @scallops.map(place),
    strokes: @strokes.map(stroke => stroke.map(place)),
  }
}
