// How much soil each field holds. This module is only for proofs, and none of it runs.
import ./fields { FieldId, Fields }
import ./grid { Cell, cell_count }
import ./soil { Soil, Soils }

type Layer = topsoil | subsoil

spec fn amount(soil: Soil, layer: Layer) -> Int {
  if layer == :topsoil { soil.topsoil } else { soil.subsoil() }
}

// What one cell adds to a field's holding.
spec fn share(soils: [Soil], fields: Fields, field: FieldId, layer: Layer, cell: Int) -> Int {
  if 0 <= cell < cell_count and fields.field_of(cell) == field {
    amount(soils[cell], layer)
  } else {
    0
  }
}

spec fn holding(soils: [Soil], fields: Fields, field: FieldId, layer: Layer) -> Int {
  range_list(0, cell_count).sum(cell => share(soils, fields, field, layer, cell))
}

// No field has gained or lost a unit of either layer.
pub spec fn fields_keep_their_soil(before: [Soil], after: [Soil], fields: Fields) -> Bool {
  every field: FieldId, layer: Layer {
    holding(after, fields, field, layer) == holding(before, fields, field, layer)
  }
}

// A change to one cell changes its field's holding by as much, and no other field's.
proof fn one_cell_differs(before: [Soil], after: [Soil], fields: Fields, cell: Cell) {
  require before.size == cell_count and after == before.with_item_at(cell, after[cell])
  claim every field: FieldId, layer: Layer {
    holding(after, fields, field, layer) - share(after, fields, field, layer, cell)
      == holding(before, fields, field, layer) - share(before, fields, field, layer, cell)
  }

  prove every field: FieldId, layer: Layer {
    holding(after, fields, field, layer) - share(after, fields, field, layer, cell)
      == holding(before, fields, field, layer) - share(before, fields, field, layer, cell)
  } by {
    sum_differs_at(
      range_list(0, cell_count),
      cell,
      other => share(after, fields, field, layer, other),
      other => share(before, fields, field, layer, other),
    )
  }
}

// Moving soil between two cells of one field changes no field's holding.
pub proof fn kept_by_move(before: Soils, after: Soils, fields: Fields, from: Cell, to: Cell) {
  require from != to and fields.field_of(from) == fields.field_of(to)
  require after == before.with_item_at(from, after[from]).with_item_at(to, after[to])
  require after[from].topsoil + after[to].topsoil == before[from].topsoil + before[to].topsoil
  require after[from].subsoil() + after[to].subsoil()
    == before[from].subsoil() + before[to].subsoil()
  claim fields_keep_their_soil(before, after, fields)

  lifted = before.with_item_at(from, after[from])
  one_cell_differs(before, lifted, fields, from)
  one_cell_differs(lifted, after, fields, to)
}
