// The choices that the person has made about the world, and the changes that they can make to it.
import shading { Vec2, vec2 }
import extra/undo { History }
import ../picture/scene { Lens }
import ../rules/estate { Estate }
import ../rules/fields { Covers, FieldId, Fields }
import ../rules/hedges
import ../rules/hillside
import ../rules/parishes { Parish }
import ../rules/plan { Bearing, Pattern, Plan, center_of }
import ./state

pub var lens = Lens.seasons

// This counts the changes to the hedges and the plans, so that the picture knows to follow.
pub var revision = 0

// Fields come and go as hedges change, so the one that's chosen is remembered by a place in it.
const first_choice = vec2(130, 48)
var chosen_place = first_choice

pub live chosen_field: FieldId? = state.world.farm.estate.field_at(@chosen_place)
pub live chosen_plan: Plan? = @chosen_field.map(field => state.world.farm.estate.plans[field])

// Undo puts back hedges and plans. It doesn't put back the soil that has moved since.
data Layout { covers: Covers, plans: List<Plan> }

var history = History<Layout>.new(max_steps: 40)

pub live can_undo = @history.can_undo()

pub fn set_lens(lens: Lens) { @lens = lens }

pub fn start_over(parish: Parish) {
  state.start_over(parish)
  @chosen_place = first_choice
  @history.clear()
  @revision += 1
}

pub fn choose_field_at(at: Vec2) { @chosen_place = at }

pub fn choose_next_field() {
  gates = state.world.farm.estate.fields.gates
  if gates.is_empty() { return }
  next = @chosen_field.map(field => field + 1) else 0
  @chosen_place = center_of(gates[next % gates.size])
}

pub fn set_pattern(pattern: Pattern) {
  if @chosen_plan is some(plan) { change_plan(Plan { ..plan, pattern }) }
}

// To give pasture a direction is to plow it up.
pub fn set_bearing(bearing: Bearing) {
  plan = @chosen_plan else return
  change_plan(Plan {
    ..plan,
    bearing,
    pattern: if plan.pattern == :pasture { :ridges } else { plan.pattern },
  })
}

fn change_plan(plan: Plan) {
  if @chosen_field is some(field) and @chosen_plan != plan {
    change(state.world.farm.estate.with_plan(field, plan))
  }
}

pub fn plant_hedge(path: [Vec2]) {
  var covers = state.world.farm.estate.fields.covers
  hedges.plant(edit covers, path)
  change_covers(covers)
}

pub fn grub_up(path: [Vec2]) {
  var covers = state.world.farm.estate.fields.covers
  hedges.grub_up(edit covers, path)
  change_covers(covers)
}

// Grubs up every hedge and puts the land down to grass, as one step. No field is left chosen, since
// its outline would be the only line on the map.
pub fn abandon() {
  var covers = state.world.farm.estate.fields.covers
  hedges.grub_up_all(edit covers)
  @chosen_place = hillside.hamlet
  joined = state.world.farm.estate.with_covers(covers)
  change(Estate.new(joined.fields, joined.plans.map(plan => Plan { ..plan, pattern: :pasture })))
}

fn change_covers(covers: Covers) {
  if covers != state.world.farm.estate.fields.covers {
    change(state.world.farm.estate.with_covers(covers))
  }
}

fn layout() -> Layout {
  Layout { covers: state.world.farm.estate.fields.covers, plans: state.world.farm.estate.plans }
}

fn change(take estate: Estate) {
  @history.record(layout())
  state.set_estate(estate)
  @revision += 1
}

pub fn undo() {
  var earlier = layout()
  if not @history.undo(edit earlier) { return }
  state.set_estate(Estate.new(Fields.survey(earlier.covers), earlier.plans))
  @revision += 1
}
