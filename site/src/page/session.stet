// The world as it stands, and the choices that the person has made about it.
import shading { Vec2, vec2 }
import extra/undo { History }
import ../picture/scene { Lens }
import ../rules/calendar { Calendar, Pace }
import ../rules/estate { Estate }
import ../rules/farm { Farm }
import ../rules/fields { Covers, FieldId, Fields }
import ../rules/hedges
import ../rules/hillside
import ../rules/parishes { Parish }
import ../rules/plan { Bearing, Pattern, Plan, center_of }

pub var farm = Farm.new(hillside.soils(), Parish.patchwork.estate())
pub var calendar = Calendar()
pub var pace = Pace.years
pub var lens = Lens.seasons

// This counts the changes to the hedges and the plans, so that the picture knows to follow.
pub var revision = 0

// Fields come and go as hedges change, so the one that's chosen is remembered by a place in it.
const first_choice = vec2(130, 48)
var chosen_place = first_choice

pub live chosen_field: FieldId? = @farm.estate.field_at(@chosen_place)
pub live chosen_plan: Plan? = @chosen_field.map(field => @farm.estate.plans[field])

// Undo puts back hedges and plans. It doesn't put back the soil that has moved since.
data Layout { covers: Covers, plans: List<Plan> }

var history = History<Layout>.new(max_steps: 40)

pub live can_undo = @history.can_undo()

// Plowing that a change makes overdue during a pause waits until the clock runs.
pub fn advance(seconds: F64) {
  if @pace == :paused { return }
  @calendar.advance(seconds, @pace)
  catch_up()
}

// This is the only way that the page moves soil, as app.stet claims.
pub fn catch_up() { @calendar.catch_up(edit @farm) }

pub fn set_pace(pace: Pace) { @pace = pace }

// The months that are skipped are plowed at once, since a pause may come before the next frame.
pub fn skip_to_plowing() {
  if @pace == :paused { return }
  @calendar.skip_to_plowing()
  catch_up()
}

pub fn set_lens(lens: Lens) { @lens = lens }

pub fn start_over(parish: Parish) {
  @farm = Farm.new(hillside.soils(), parish.estate())
  @calendar = Calendar()
  @chosen_place = first_choice
  @history.clear()
  @revision += 1
}

pub fn choose_field_at(at: Vec2) { @chosen_place = at }

pub fn choose_next_field() {
  gates = @farm.estate.fields.gates
  if gates.is_empty() { return }
  next = @chosen_field.map(field => field + 1) else 0
  @chosen_place = center_of(gates[next % gates.size])
}

pub fn set_pattern(pattern: Pattern) {
  if @chosen_plan is some(plan) { change_plan(Plan { ..plan, pattern }) }
}

// To give pasture a direction is to plow it up.
pub fn set_bearing(bearing: Bearing) {
  plan = @chosen_plan else return
  change_plan(Plan {
    ..plan,
    bearing,
    pattern: if plan.pattern == :pasture { :ridges } else { plan.pattern },
  })
}

fn change_plan(plan: Plan) {
  if @chosen_field is some(field) and @chosen_plan != plan {
    change(@farm.estate.with_plan(field, plan))
  }
}

pub fn plant_hedge(path: [Vec2]) {
  var covers = @farm.estate.fields.covers
  hedges.plant(edit covers, path)
  change_covers(covers)
}

pub fn grub_up(path: [Vec2]) {
  var covers = @farm.estate.fields.covers
  hedges.grub_up(edit covers, path)
  change_covers(covers)
}

// Grubs up every hedge and puts the land down to grass, as one step. No field is left chosen, since
// its outline would be the only line on the map.
pub fn abandon() {
  var covers = @farm.estate.fields.covers
  hedges.grub_up_all(edit covers)
  @chosen_place = hillside.hamlet
  joined = @farm.estate.with_covers(covers)
  change(Estate.new(joined.fields, joined.plans.map(plan => Plan { ..plan, pattern: :pasture })))
}

fn change_covers(covers: Covers) {
  if covers != @farm.estate.fields.covers { change(@farm.estate.with_covers(covers)) }
}

fn layout() -> Layout {
  Layout { covers: @farm.estate.fields.covers, plans: @farm.estate.plans }
}

fn change(take estate: Estate) {
  @history.record(layout())
  @farm.set_estate(estate)
  @revision += 1
}

pub fn undo() {
  var earlier = layout()
  if not @history.undo(edit earlier) { return }
  @farm.set_estate(Estate.new(Fields.survey(earlier.covers), earlier.plans))
  @revision += 1
}
