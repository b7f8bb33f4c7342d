// The soil of the whole map. Other modules can read it, but can only move it by turning a cell.
import ./fields { Fields }
import ./grid { Cell, Side, are_neighbors, cell_count, column_of, neighbor, row_of }
import ./holdings { fields_keep_their_soil }
import ./soil { Aim, Soils, plow_depth }

// The way that a furrow throws its slice.
pub data Toss { east: Aim, south: Aim }

fn Toss.toward(self, side: Side) -> Aim {
  match side {
    :east => @east
    :south => @south
    :west => -@east
    :north => -@south
  }
}

// The light plow throws a toss into the next cell, and the heavy plow into the one beyond that.
pub type Plow = light | heavy

// `first` is the soil as it lay before any plowing, and `turns` counts the times that each cell has
// been turned this year.
pub type Land {
  pub readonly soils: Soils,
  pub readonly first: Soils,
  pub readonly turns: List<Size>,
} where turns.size == cell_count
  // Not a unit of topsoil or subsoil is ever lost or made.
  claim @soils.sum(soil => soil.topsoil) == @first.sum(soil => soil.topsoil)
  claim @soils.sum(soil => soil.subsoil()) == @first.sum(soil => soil.subsoil())
  claim every method { @first == old @first }

pub fn Land.new(soils: Soils) -> Land {
  claim result.soils == soils and result.first == soils
  claim every cell: Cell { result.turns[cell] == 0 }

  Land { soils, first: soils, turns: List.filled(cell_count, 0) }
}

// The part of a toss that's aimed at a neighboring cell. This finds the side from where the two lie
// on the map, so it shares no slip with `Toss.toward`.
spec fn aim_at(from: Cell, to: Cell, toss: Toss) -> Aim {
  if column_of(to) > column_of(from) {
    toss.east
  } else if column_of(to) < column_of(from) {
    -toss.east
  } else if row_of(to) > row_of(from) {
    toss.south
  } else {
    -toss.south
  }
}

// A cell rises by just what it's owed, or by less if the turned cell has nothing left at all.
spec fn is_given(before: Soils, after: Soils, from: Cell, to: Cell, owed: Int) -> Bool {
  gain = after[to].height() - before[to].height()
  gain == owed or (0 <= gain < owed and after[from].height() == 0)
}

// The second cell on this side, if both it and the first are open ground.
spec fn second_cell(fields: Fields, from: Cell, side: Side) -> Cell? {
  first = try neighbor(from, side)
  second = try neighbor(first, side)
  if fields.covers[first] == :open and fields.covers[second] == :open { second } else { none }
}

// The next cell gets its share of the drop, and the aimed part goes as far as this plow can send
// it.
spec fn is_thrown(
  before: Soils,
  after: Soils,
  fields: Fields,
  from: Cell,
  side: Side,
  toss: Toss,
  plow: Plow,
) -> Bool {
  next = neighbor(from, side) else return true
  if fields.covers[next] != :open { return true }
  (aim, drop) = (aim_at(from, next, toss), before[from].height() - before[next].height())
  if plow == :heavy and second_cell(fields, from, side) is some(far) {
    is_given(before, after, from, far, max(aim, 0))
      and is_given(before, after, from, next, soil.amount_thrown(0, drop))
  } else {
    is_given(before, after, from, next, soil.amount_thrown(aim, drop))
  }
}

// Plows one cell of a field.
pub fn Land.turn(edit self, fields: Fields, cell: Cell, toss: Toss, plow: Plow) {
  proved require fields.covers[cell] == :open
  claim @turns == (old @turns).with_item_at(cell, old @turns[cell] + 1)
  claim fields_keep_their_soil(old @soils, @soils, fields)

  // Soil only moves to open ground that shares a side with the cell, or by the heavy plow to the
  // open ground straight beyond that. So it can't clear a hedge.
  claim every other: Cell {
    other == cell
      or (are_neighbors(cell, other) and fields.covers[other] == :open)
      or (plow == :heavy and any side: Side { second_cell(fields, cell, side) == other })
      or @soils[other] == (old @soils)[other]
  }

  // Whichever plow it is, nothing changes outside the cell's own field.
  claim every other: Cell {
    fields.field_of(other) == fields.field_of(cell) or @soils[other] == (old @soils)[other]
  }

  claim every side: Side {
    is_thrown(old @soils, @soils, fields, cell, side, toss, plow)
  }

  // The plow cuts firm subsoil only in this cell, and only down to its own depth.
  claim every other: Cell {
    other == cell or @soils[other].firm_subsoil == (old @soils)[other].firm_subsoil
  }

  claim @soils[cell].firm_subsoil
    == min((old @soils)[cell].firm_subsoil, max((old @soils)[cell].height() - plow_depth, 0))

  @turns[cell] += 1
  @soils[cell].loosen()
  height = @soils[cell].height()
  for done, side in Side.all {
    // Each throw stays within the field.
    invariant fields_keep_their_soil(old @soils, @soils, fields)

    // No throw takes over a quarter of the plow's depth, so only a cell that's all loose can run
    // out.
    invariant @soils[cell].depth() >= plow_depth - done * plow_depth / 4
      or @soils[cell].firm_subsoil == 0
    invariant every other: Side {
      if Int(other) < done {
        is_thrown(old @soils, @soils, fields, cell, other, toss, plow)
      } else {
        (if neighbor(cell, other) is some(next) { @soils[next] == (old @soils)[next] })
          and (if second_cell(fields, cell, other) is some(far) {
            @soils[far] == (old @soils)[far]
          })
      }
    }

    next = neighbor(cell, side) else continue
    if fields.covers[next] != :open { continue }
    (aim, drop) = (toss.toward(side), height - @soils[next].height())
    if plow == :heavy
        and aim > 0
        and neighbor(next, side) is some(far)
        and fields.covers[far] == :open {
      throw(edit @soils, fields, cell, far, aim)
      throw(edit @soils, fields, cell, next, soil.amount_thrown(0, drop))
    } else {
      throw(edit @soils, fields, cell, next, soil.amount_thrown(aim, drop))
    }
  }
}

// Moves soil to another cell of the same field. The fields are only here for the proof.
fn throw(edit soils: Soils, fields: Fields, from: Cell, to: Cell, amount: Size) {
  proved require from != to and fields.field_of(from) == fields.field_of(to)
  claim fields_keep_their_soil(old soils, soils, fields)

  load = soils[from].lift(amount)
  soils[to].add(load)
  proof holdings.kept_by_move(old soils, soils, fields, from, to)
}

pub fn Land.start_year(edit self) {
  claim @soils == old @soils
  claim every cell: Cell { @turns[cell] == 0 }

  @turns.fill(0)
}

// How far the ground has risen since the first year.
pub fn Land.rise(self, cell: Cell) -> Int { @soils[cell].height() - @first[cell].height() }
