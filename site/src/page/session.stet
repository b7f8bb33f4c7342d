// The choices that the person has made about the world, and the changes that they can make to it.
import shading { Vec2, vec2 }
import extra/undo { History }
import widgets/toasts
import ../picture/scene { Lens }
import ../rules/crops { Date }
import ../rules/estate { Estate, Layout }
import ../rules/fields { Covers, FieldId }
import ../rules/hedges
import ../rules/hillside
import ../rules/land { Plow }
import ../rules/lineage { Naming }
import ../rules/parishes { Parish }
import ../rules/plan { Bearing, Pattern, Plan, center_of }
import ./state

pub var lens = Lens.seasons

// Fields come and go as hedges change, so the one that's chosen is remembered by a place in it.
const first_choice = vec2(130, 48)
const no_choice = hillside.hamlet
var chosen_place = first_choice

pub live chosen_field: FieldId? = state.world.farm.estate.field_at(@chosen_place)

pub live chosen_name: Text? =
  @chosen_field.map(field => state.world.farm.estate.identities[field].name)

pub live chosen_plan: Plan? = @chosen_field.map(field => state.world.farm.estate.plans[field])

// Undo puts back hedges and plans. It doesn't put back the soil that has moved since.
var undo_steps = History<Layout>.new(max_steps: 40)

// A move of the Direction slider, with the hill's date and the person's time.
data Turn { field: FieldId, date: Date, time: MonotonicTime }

// The turn that made the latest step, unless a jump has come since.
var last_turn: Turn? = none

pub live can_undo = @undo_steps.can_undo()

// Why the hedges and plans can't be changed now, if they can't.
pub live hindrance: Str? = if state.world.destination is not none {
  "A jump is under way. Hedges and plans can't be changed until it ends."
} else if state.world.has_changes_ahead() {
  "Changes lie ahead. To alter hedges or plans, first press “Change from here”."
} else {
  none
}

// If not, it says why.
pub fn may_change() -> Bool {
  if @hindrance is some(reason) { toasts.show(reason) }
  @hindrance is none
}

pub fn set_lens(lens: Lens) { @lens = lens }

pub fn start_over(parish: Parish) {
  state.start_over(parish)
  @chosen_place = first_choice
  empty_undo()
}

pub fn jump_to(date: Date) {
  state.jump_to(date)
  @last_turn = none
}

pub fn drop_changes_ahead() {
  state.drop_changes_ahead()
  empty_undo()
}

fn empty_undo() {
  @undo_steps.clear()
  @last_turn = none
}

pub fn choose_field_at(at: Vec2) { @chosen_place = at }

// Chooses the first field that a path comes to, or none if it crosses none.
pub fn choose_field_along(path: [Vec2]) {
  covers = state.world.farm.estate.fields.covers
  open = hedges.cells_along(path).first_where(cell => covers[cell] == :open)
  @chosen_place = open.map(cell => center_of(cell)) else no_choice
}

pub fn choose_next_field() {
  gates = state.world.farm.estate.fields.gates
  if gates.is_empty() { return }
  next = @chosen_field.map(field => field + 1) else 0
  @chosen_place = center_of(gates[next % gates.size])
}

pub fn set_pattern(pattern: Pattern) {
  (some(field), some(plan)) = (@chosen_field, @chosen_plan) else return
  change(state.world.farm.estate.with_plan(field, Plan { ..plan, pattern }))
}

pub fn set_plow(plow: Plow) {
  (some(field), some(plan)) = (@chosen_field, @chosen_plan) else return
  change(state.world.farm.estate.with_plan(field, Plan { ..plan, plow }))
}

// To give pasture a direction is to plow it up.
pub fn set_bearing(bearing: Bearing, is_by_slider: Bool = false) {
  (some(field), some(plan)) = (@chosen_field, @chosen_plan) else return
  pattern = if plan.pattern == :pasture { Pattern.ridges } else { plan.pattern }
  turn = Turn { field, date: state.world.date(), time: Clock.monotonic() }
  change(
    state.world.farm.estate.with_plan(field, Plan { ..plan, bearing, pattern }),
    turn: if is_by_slider { turn } else { none },
  )
}

fn with_covers(covers: Covers) -> Estate {
  (estate, year) = (state.world.farm.estate, state.world.farm.year)
  estate.with_covers(covers, Naming(state.world.history, year, undoable_layouts()))
}

// The steps can only be seen by undoing a copy of them.
fn undoable_layouts() -> List<Layout> {
  var steps = copy @undo_steps, layout = state.world.farm.estate.layout(), found = List<Layout>()
  while steps.undo(edit layout) { found.push(layout) }
  found
}

pub fn plant_hedge(path: [Vec2]) {
  var covers = state.world.farm.estate.fields.covers
  hedges.plant(edit covers, path)
  change(with_covers(covers))
}

pub fn grub_up(path: [Vec2]) {
  var covers = state.world.farm.estate.fields.covers
  hedges.grub_up(edit covers, path)
  change(with_covers(covers))
}

// Grubs up every hedge and puts the land down to grass, as one step. No field is left chosen, since
// its outline would be the only line on the map.
pub fn abandon() {
  var covers = state.world.farm.estate.fields.covers
  hedges.grub_up_all(edit covers)
  @chosen_place = no_choice
  change(with_covers(covers).down_to_grass())
}

fn Turn.carries_on(self, last: Turn) -> Bool {
  @field == last.field and (@date == last.date or @time - last.time < 2s)
}

// The keys move the slider a degree at a time, which would soon use up Undo's steps. So a turn
// that carries on from another takes over its step.
fn change(take estate: Estate, turn: Turn? = none) {
  if not may_change() { return }
  var before = state.world.farm.estate.layout()
  after = estate.layout()
  if after == before { return }

  if (turn, @last_turn) is (some(next), some(last)) and next.carries_on(last) {
    @undo_steps.undo(edit before)
  }

  @last_turn = none
  if after != before {
    @undo_steps.record(before)
    @last_turn = turn
  }

  state.set_estate(estate)
}

pub fn undo() {
  if not may_change() { return }
  var earlier = state.world.farm.estate.layout()
  if not @undo_steps.undo(edit earlier) { return }
  @last_turn = none
  state.set_estate(earlier.estate())
}
