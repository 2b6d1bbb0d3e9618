// The controls for the mark that's chosen.
import icons { Icon }
import ../design/copies { Count, max_count }
import ../design/design { Mark }
import ../design/ornament { Ornament }
import ../design/words
import ../geometry/foil { max_lobes }
import ./studio
import ./width_box { WidthBox }

pub view Inspector() {
  <div class="inspector">
    if not studio.design.marks.is_empty() {
      <select
        aria-label="Chosen mark"
        value="{studio.chosen else -1}"
        on.change={studio.choose(value.to_int())}
      >
        <option value="-1">"Tap a mark to change it"</option>
        for i in studio.design.positions() key i {
          <option value="{i}">"{i + 1}. {words.name_at(studio.design, i)}"</option>
        }
      </select>
    }
    if studio.chosen_mark is some(mark) { <Controls mark={mark}/> }
  </div>
}

view Controls(mark: Mark) {
  if mark.shape is not :bar(_) { <Lobes ornament={mark.ornament}/> }
  if studio.chosen_count is some(count) { <Repeat count={count}/> }
  if studio.chosen_width is some(width) { <WidthBox width={width}/> }
  <button
    class="ghost icon end"
    aria-label="Mirror"
    data-tip="Copy it to the other side"
    on.click={studio.mirror()}
  >
    <Icon name={icons.flip_vertical_2}/>
  </button>
  <button
    class="ghost icon"
    aria-label="Remove"
    data-tip="Remove"
    data-tip-keys="Delete"
    on.click={studio.remove()}
  >
    <Icon name={icons.trash_2}/>
  </button>
}

view Repeat(count: Int) {
  <label class="repeat">
    "Repeat"
    <select
      value="{count}"
      on.change={studio.repeat_chosen(Count.of(value.to_int() else return) else return)}
    >
      for choice in 1..=max_count { <option value="{choice}">"{choice}"</option> }
    </select>
  </label>
}

view Lobes(ornament: Ornament) {
  <div class="stepper" role="group" aria-label="Lobes">
    <button
      class="icon"
      aria-label="Fewer lobes"
      disabled={ornament.lobes == 0}
      on.click={studio.add_lobes(-1)}
    >
      <Icon name={icons.minus}/>
    </button>
    <output>{ornament.lobes.with_noun("lobe", "lobes")}</output>
    <button
      class="icon"
      aria-label="More lobes"
      disabled={ornament.lobes == max_lobes}
      on.click={studio.add_lobes(1)}
    >
      <Icon name={icons.plus}/>
    </button>
  </div>
}
