// Finds the fields. A field is all the open ground that a plow team can reach from one gate without
// crossing a hedge, a wood or the water meadow.
import ./grid { Cell, Side, are_neighbors, cell_count, neighbor }

pub type Cover = open | hedge | wild
pub type Covers = List<Cover> where it.size == cell_count
pub type FieldId = Size

// Where a cell lies: in which field, and how many steps the survey took to get there from the gate.
pub data Plot { field: FieldId, steps: Size }

pub type Fields { pub readonly covers: Covers, pub readonly gates: List<Cell>, plots: List<Plot?> }
  where plots.size == cell_count
  // All open ground is in a field, and nothing else is.
  claim every cell: Cell { (@plots[cell] is not none) == (@covers[cell] == :open) }
  // A field doesn't stop short of its boundary.
  claim every cell: Cell { is_settled(@covers, @plots, cell) }
  // Nor does it go past: from any cell, a team can walk back to the gate without leaving the field.
  claim every cell: Cell { leads_to_gate(@gates, @plots, cell) }
  // The same hedges always give the same fields.
  claim known_walk(@covers) == (@gates, @plots)

// Every open neighbor of this cell is in the same field as it is.
spec fn is_settled(covers: Covers, plots: [Plot?], cell: Cell) -> Bool {
  plot = plots[cell] else return true
  every next: Cell {
    if are_neighbors(cell, next) and covers[next] == :open { plots[next]?.field == plot.field }
  }
}

// This cell is its field's gate, or has a neighbor in the field that's fewer steps from the gate.
spec fn leads_to_gate(gates: [Cell], plots: [Plot?], cell: Cell) -> Bool {
  plot = plots[cell] else return true
  plot.field < gates.size
    and (gates[plot.field] == cell or any back: Cell {
      are_neighbors(cell, back)
        and plots[back] is some(nearer)
        and nearer.field == plot.field
        and nearer.steps < plot.steps
    })
}

pub fn Fields.survey(take covers: Covers) -> Fields {
  claim result.covers == old covers

  (gates, plots) = walk_fields(covers)
  Fields { covers, gates, plots }
}

// For the claim, this is none if the walk would panic.
fn known_walk(covers: Covers) -> (List<Cell>, List<Plot?>)? { walk_fields(covers) }

fn walk_fields(covers: Covers) -> (List<Cell>, List<Plot?>) {
  var plots = List<Plot?>.filled(cell_count, none), gates = List<Cell>()
  for cell in 0..cell_count {
    if covers[cell] == :open and plots[cell] is none {
      walk_field(covers, edit gates, edit plots, cell)
    }
  }

  (gates, plots)
}

// Makes a new field of all the ground that can be reached from `gate`.
fn walk_field(covers: Covers, edit gates: List<Cell>, edit plots: List<Plot?>, gate: Cell) {
  proved require plots.size == cell_count and covers[gate] == :open and plots[gate] is none
  proved require every cell: Cell {
    if plots[cell] is not none { covers[cell] == :open }
  }

  proved require every cell: Cell { is_settled(covers, plots, cell) }
  proved require every cell: Cell { leads_to_gate(gates, plots, cell) }
  claim plots.size == cell_count and plots[gate] is not none
  claim every cell: Cell {
    if (old plots)[cell] is not none { plots[cell] is not none }
  }

  claim every cell: Cell {
    if plots[cell] is not none { covers[cell] == :open }
  }

  claim every cell: Cell { is_settled(covers, plots, cell) }
  claim every cell: Cell { leads_to_gate(gates, plots, cell) }

  field = gates.size
  gates.push(gate)
  plots[gate] = Plot { field, steps: 0 }
  var frontier: List<Cell> = [gate]
  while frontier.pop() is some(cell) {
    invariant plots.size == cell_count and plots[gate] is not none
    invariant every other: Cell {
      if (old plots)[other] is not none { plots[other] == (old plots)[other] }
    }

    invariant every other: Cell {
      if (old plots)[other] is none and plots[other] is some(plot) {
        plot.field == field and covers[other] == :open
      }
    }

    invariant every other in frontier { (old plots)[other] is none and plots[other] is not none }
    invariant every other: Cell { frontier.has(other) or is_settled(covers, plots, other) }
    invariant every other: Cell { leads_to_gate(gates, plots, other) }

    step_from(covers, edit plots, edit frontier, cell)
  }
}

// Adds a cell's open neighbors to its field, and to the frontier, unless they're in a field
// already.
fn step_from(covers: Covers, edit plots: List<Plot?>, edit frontier: List<Cell>, cell: Cell) {
  here = plots[cell] else panic("only a surveyed cell is put on the frontier")
  for side in Side.all {
    next = neighbor(cell, side) else continue
    if covers[next] == :open and plots[next] is none {
      plots[next] = Plot { field: here.field, steps: here.steps + 1 }
      frontier.push(next)
    }
  }
}

pub fn Fields.count(self) -> Size { @gates.size }

// This is none for a hedge and for wild ground.
pub fn Fields.field_of(self, cell: Cell) -> FieldId? {
  claim (result is not none) == (@covers[cell] == :open)
  claim if result is some(field) { field < @count() }

  @plots[cell]?.field
}

pub fn Fields.cells_by_field(self) -> List<List<Cell>> {
  claim result.size == @count()
  claim every field in 0..@count() {
    every cell: Cell { result[field].has(cell) == (@field_of(cell) == field) }
  }

  var lists = List.filled(@count(), List<Cell>())
  for cell in 0..cell_count {
    invariant every field in 0..@count() {
      every other: Cell {
        lists[field].has(other) == (other < cell and @field_of(other) == field)
      }
    }

    if @field_of(cell) is some(field) { lists[field].push(cell) }
  }

  lists
}
