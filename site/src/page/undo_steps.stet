// The hedges and plans that Undo can put back. It doesn't put back the soil that has moved since.
//
// Each change is a step. But the keys move the Direction slider a degree at a time, which would
// soon use the steps up, so a run of slides is one step. A run is on one field, and goes on while
// either the date stands still or its slides are under two seconds apart. Any other change ends it,
// and so do Undo and a jump.
import extra/undo { History }
import ../rules/dates { Date }
import ../rules/estate { Layout }
import ../rules/fields { FieldId }

// A move of the Direction slider, with the hill's date and the person's time.
pub data Slide { field: FieldId, date: Date, time: MonotonicTime }

fn Slide.carries_on(self, last: Slide) -> Bool {
  @field == last.field and (@date == last.date or @time - last.time < 2s)
}

var steps = History<Layout>.new(max_steps: 40)

// The latest slide of the run that made the last step, until that run is ended.
var run: Slide? = none

pub live has_any = @steps.can_undo()

// A run that comes back to where it began leaves no step.
pub fn record(take before: Layout, after: Layout, slide: Slide?) {
  if (slide, @run) is (some(next), some(last)) and next.carries_on(last) {
    @steps.undo(edit before)
  }

  if before == after { return end_run() }
  @steps.record(before)
  @run = slide
}

pub fn end_run() { @run = none }

// Takes off the last step, and gives the layout that stood before it.
pub fn take_back(take present: Layout) -> Layout? {
  end_run()
  if @steps.undo(edit present) { present } else { none }
}

pub fn clear() {
  end_run()
  @steps.clear()
}

// Each layout that Undo could bring back. They can only be seen by undoing a copy of the steps.
pub fn layouts(take present: Layout) -> List<Layout> {
  var left = copy @steps, found = List<Layout>()
  while left.undo(edit present) { found.push(present) }
  found
}
