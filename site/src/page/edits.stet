// The changes that a person can make to the hedges and plans.
import shading { Vec2 }
import widgets/toasts
import ../rules/estate { Estate }
import ../rules/fields { Covers }
import ../rules/geometry { Bearing }
import ../rules/hedges
import ../rules/land { Plow }
import ../rules/lineage { Naming }
import ../rules/plan { Pattern, Plan }
import ./choice
import ./state
import ./undo_steps { Slide }

// Why the hedges and plans can't be changed now, if they can't.
pub live hindrance: Str? = if state.world.destination is not none {
  "A jump is under way. Hedges and plans can't be changed until it ends."
} else if state.world.has_changes_ahead() {
  "Changes lie ahead. To alter hedges or plans, first press “Change from here”."
} else {
  none
}

// Shows a notice if there's a hindrance, and returns whether there is.
pub fn warn_if_hindered() -> Bool {
  if @hindrance is some(reason) { toasts.show(reason) }
  @hindrance is not none
}

fn change(take estate: Estate, slide: Slide? = none) {
  if warn_if_hindered() { return }
  (before, after) = (state.world.farm.estate.layout(), estate.layout())
  if after == before { return }
  undo_steps.record(before, after, slide)
  state.set_estate(estate)
}

pub fn undo() {
  if warn_if_hindered() { return }
  earlier = undo_steps.take_back(state.world.farm.estate.layout()) else return
  state.set_estate(earlier.estate())
}

pub fn set_pattern(pattern: Pattern) {
  (some(field), some(plan)) = (choice.field, choice.plan) else return
  change(state.world.farm.estate.with_plan(field, Plan { ..plan, pattern }))
}

pub fn set_plow(plow: Plow) {
  (some(field), some(plan)) = (choice.field, choice.plan) else return
  change(state.world.farm.estate.with_plan(field, Plan { ..plan, plow }))
}

pub fn slide_direction(bearing: Bearing) {
  (some(field), some(plan)) = (choice.field, choice.plan) else return
  slide = Slide { field, date: state.world.date(), time: Clock.monotonic() }
  change(state.world.farm.estate.with_plan(field, plan.steered_to(bearing)), slide: slide)
}

// Chooses the first field on a drag's path, and steers it. A drag that's refused does neither.
pub fn steer_along(path: [Vec2], bearing: Bearing) {
  if warn_if_hindered() { return }
  choice.choose_along(path)
  (some(field), some(plan)) = (choice.field, choice.plan) else return
  change(state.world.farm.estate.with_plan(field, plan.steered_to(bearing)))
}

fn with_covers(covers: Covers) -> Estate {
  estate = state.world.farm.estate
  undoable = undo_steps.layouts(estate.layout())
  estate.with_covers(covers, Naming(state.world.history, state.world.farm.year, undoable))
}

pub fn plant_hedge(path: [Vec2]) {
  var covers = state.world.farm.estate.fields.covers
  hedges.plant(edit covers, path)
  change(with_covers(covers))
}

pub fn grub_up(path: [Vec2]) {
  var covers = state.world.farm.estate.fields.covers
  hedges.grub_up(edit covers, path)
  change(with_covers(covers))
}

// Both are one step of Undo.
pub fn grub_up_all_and_sow_grass() {
  var covers = state.world.farm.estate.fields.covers
  hedges.grub_up_all(edit covers)
  change(with_covers(covers).down_to_grass())
}
