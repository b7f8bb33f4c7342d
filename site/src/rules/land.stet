// The soil of the whole map. Other modules can read it, but can only move it by turning a cell.
import ./fields { Fields }
import ./grid { Cell, Side, are_neighbors, cell_count, neighbor }
import ./holdings { fields_keep_their_soil }
import ./soil { Aim, Soils }

// The way that a furrow throws its slice.
pub data Toss { east: Aim, south: Aim }

fn Toss.toward(self, side: Side) -> Aim {
  match side {
    :east => @east
    :south => @south
    :west => -@east
    :north => -@south
  }
}

// `first` is the soil as it lay before any plowing, and `turns` counts the times that each cell has
// been turned this year.
pub type Land {
  pub readonly soils: Soils,
  pub readonly first: Soils,
  pub readonly turns: List<Size>,
} where turns.size == cell_count
  // Not a unit of topsoil or subsoil is ever lost or made.
  claim @soils.sum(soil => soil.topsoil) == @first.sum(soil => soil.topsoil)
  claim @soils.sum(soil => soil.subsoil()) == @first.sum(soil => soil.subsoil())

pub fn Land.new(soils: Soils) -> Land {
  claim result.soils == soils and result.first == soils
  claim every cell: Cell { result.turns[cell] == 0 }

  Land { soils, first: soils, turns: List.filled(cell_count, 0) }
}

// Plows one cell of a field.
pub fn Land.turn(edit self, fields: Fields, cell: Cell, toss: Toss) {
  proved require fields.covers[cell] == :open
  claim @first == old @first
  claim @turns == (old @turns).with_item_at(cell, old @turns[cell] + 1)
  claim fields_keep_their_soil(old @soils, @soils, fields)

  // Soil only moves to open ground that shares a side with the cell, so it can't clear a hedge.
  claim every other: Cell {
    other == cell
      or (are_neighbors(cell, other) and fields.covers[other] == :open)
      or @soils[other] == (old @soils)[other]
  }

  @turns[cell] += 1
  @soils[cell].loosen()
  height = @soils[cell].height()
  for side in Side.all {
    invariant fields_keep_their_soil(old @soils, @soils, fields)

    next = neighbor(cell, side) else continue
    if fields.covers[next] != :open { continue }
    drop = height - @soils[next].height()
    spec before = @soils
    load = @soils[cell].lift(soil.amount_thrown(toss.toward(side), drop))
    @soils[next].add(load)
    proof holdings.kept_by_move(before, @soils, fields, cell, next)
  }
}

pub fn Land.start_year(edit self) {
  claim @soils == old @soils and @first == old @first
  claim every cell: Cell { @turns[cell] == 0 }

  @turns.fill(0)
}

// How far the ground has risen since the first year.
pub fn Land.rise(self, cell: Cell) -> Int { @soils[cell].height() - @first[cell].height() }
