// The way of looking that the map is drawn with, and the buttons that pick it.
import ../picture/scene { Lens }
import ./comparison

pub var lens = Lens.seasons

pub fn pick(lens: Lens) { @lens = lens }

pub view LensPicker() {
  <div class="choices" role="group" aria-label="Show">
    for choice in Lens.all {
      <button aria-pressed={choice == @lens} on.click={pick(choice)}>{choice.label}</button>
    }
  </div>
  <p class="note legend">
    {@lens.legend}
    if @lens == :change {
      if comparison.kept is some(kept) {
        " Measured from the kept ground of {kept.date}."
      } else {
        " Measured from Year 1."
      }
    }
  </p>
}
