// The chosen field, which is outlined on the map and shown on the card.
import shading { Vec2, vec2 }
import ../rules/fields { FieldId }
import ../rules/geometry { cells_along, center_of }
import ../rules/plan { Plan }
import ./state

// Fields come and go as hedges change, so the one that's chosen is remembered by a place in it.
const first_place = vec2(130, 48)
var place: Vec2? = first_place

pub live field: FieldId? = if @place is some(at) {
  state.world.farm.estate.field_at(at)
} else {
  none
}

pub live name: Text? = @field.map(number => state.world.farm.estate.identities[number].name)
pub live plan: Plan? = @field.map(number => state.world.farm.estate.plans[number])

pub fn start_over() { @place = first_place }

pub fn choose_none() { @place = none }

pub fn choose_at(at: Vec2) { @place = at }

// Chooses the first field that a path comes to, or none if it crosses none.
pub fn choose_along(path: [Vec2]) {
  covers = state.world.farm.estate.fields.covers
  open = cells_along(path).first_where(cell => covers[cell] == :open)
  @place = open.map(cell => center_of(cell))
}

pub fn choose_next() {
  gates = state.world.farm.estate.fields.gates
  if gates.is_empty() { return }
  next = @field.map(number => number + 1) else 0
  @place = center_of(gates[next % gates.size])
}
