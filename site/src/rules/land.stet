// The soil of the whole map. Other modules can read it, but can only move it by turning a cell.
import ./fields { Fields }
import ./grid { Cell, Side, are_neighbors, cell_count, column_of, neighbor, row_of }
import ./holdings { fields_keep_their_soil }
import ./soil { Aim, Soils, plow_depth }

// The way that a furrow throws its slice.
pub data Toss { east: Aim, south: Aim }

fn Toss.toward(self, side: Side) -> Aim {
  match side {
    :east => @east
    :south => @south
    :west => -@east
    :north => -@south
  }
}

// `first` is the soil as it lay before any plowing, and `turns` counts the times that each cell has
// been turned this year.
pub type Land {
  pub readonly soils: Soils,
  pub readonly first: Soils,
  pub readonly turns: List<Size>,
} where turns.size == cell_count
  // Not a unit of topsoil or subsoil is ever lost or made.
  claim @soils.sum(soil => soil.topsoil) == @first.sum(soil => soil.topsoil)
  claim @soils.sum(soil => soil.subsoil()) == @first.sum(soil => soil.subsoil())
  claim every method { @first == old @first }

pub fn Land.new(soils: Soils) -> Land {
  claim result.soils == soils and result.first == soils
  claim every cell: Cell { result.turns[cell] == 0 }

  Land { soils, first: soils, turns: List.filled(cell_count, 0) }
}

// What a turn owes to a neighboring cell. This finds the side from where the two lie on the map, so
// it shares no slip with `Toss.toward`.
spec fn amount_owed(soils: Soils, from: Cell, to: Cell, toss: Toss) -> Int {
  aim = if column_of(to) > column_of(from) {
    toss.east
  } else if column_of(to) < column_of(from) {
    -toss.east
  } else if row_of(to) > row_of(from) {
    toss.south
  } else {
    -toss.south
  }

  soil.amount_thrown(aim, soils[from].height() - soils[to].height())
}

// A neighbor rises by just what it's owed, or by less if the turned cell has nothing left at all.
spec fn is_thrown(before: Soils, after: Soils, from: Cell, to: Cell, toss: Toss) -> Bool {
  (gain, owed) = (after[to].height() - before[to].height(), amount_owed(before, from, to, toss))
  gain == owed or (0 <= gain < owed and after[from].height() == 0)
}

// Plows one cell of a field.
pub fn Land.turn(edit self, fields: Fields, cell: Cell, toss: Toss) {
  proved require fields.covers[cell] == :open
  claim @first == old @first
  claim @turns == (old @turns).with_item_at(cell, old @turns[cell] + 1)
  claim fields_keep_their_soil(old @soils, @soils, fields)

  // Soil only moves to open ground that shares a side with the cell, so it can't clear a hedge.
  claim every other: Cell {
    other == cell
      or (are_neighbors(cell, other) and fields.covers[other] == :open)
      or @soils[other] == (old @soils)[other]
  }

  claim every side: Side {
    if neighbor(cell, side) is some(next) and fields.covers[next] == :open {
      is_thrown(old @soils, @soils, cell, next, toss)
    }
  }

  // The plow cuts firm subsoil only in this cell, and only down to its own depth.
  claim every other: Cell {
    other == cell or @soils[other].firm_subsoil == (old @soils)[other].firm_subsoil
  }

  claim @soils[cell].firm_subsoil
    == min((old @soils)[cell].firm_subsoil, max((old @soils)[cell].height() - plow_depth, 0))

  @turns[cell] += 1
  @soils[cell].loosen()
  height = @soils[cell].height()
  for done, side in Side.all {
    // Each throw stays within the field.
    invariant fields_keep_their_soil(old @soils, @soils, fields)

    // No throw takes over a quarter of the plow's depth, so only a cell that's all loose can run
    // out.
    invariant @soils[cell].depth() >= plow_depth - done * plow_depth / 4
      or @soils[cell].firm_subsoil == 0
    invariant every other: Side {
      if neighbor(cell, other) is some(next) and fields.covers[next] == :open {
        if Int(other) < done {
          is_thrown(old @soils, @soils, cell, next, toss)
        } else {
          @soils[next] == (old @soils)[next]
        }
      }
    }

    next = neighbor(cell, side) else continue
    if fields.covers[next] != :open { continue }
    drop = height - @soils[next].height()
    spec before = @soils
    load = @soils[cell].lift(soil.amount_thrown(toss.toward(side), drop))
    @soils[next].add(load)
    proof holdings.kept_by_move(before, @soils, fields, cell, next)
  }
}

pub fn Land.start_year(edit self) {
  claim @soils == old @soils and @first == old @first
  claim every cell: Cell { @turns[cell] == 0 }

  @turns.fill(0)
}

// How far the ground has risen since the first year.
pub fn Land.rise(self, cell: Cell) -> Int { @soils[cell].height() - @first[cell].height() }
