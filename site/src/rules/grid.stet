// The map is a grid of square cells, numbered in rows from its north-west corner.

pub const columns = 256
pub const rows = 160
pub const cell_count = columns * rows
pub const cell_meters = 1.5

pub type Cell = Int where 0 <= it < cell_count
pub type Side = east | south | west | north

pub fn column_of(cell: Cell) -> Int { cell % columns }

pub fn row_of(cell: Cell) -> Int { cell / columns }

// This is none for a place that's off the map.
pub fn cell_at(column: Int, row: Int) -> Cell? {
  claim (result is not none) == (0 <= column < columns and 0 <= row < rows)
  claim if result is some(cell) { column_of(cell) == column and row_of(cell) == row }

  if 0 <= column < columns and 0 <= row < rows { row * columns + column } else { none }
}

// This is none at the edge of the map.
pub fn neighbor(cell: Cell, side: Side) -> Cell? {
  match side {
    :east => if column_of(cell) < columns - 1 { cell + 1 } else { none }
    :south => if cell < cell_count - columns { cell + columns } else { none }
    :west => if column_of(cell) > 0 { cell - 1 } else { none }
    :north => if cell >= columns { cell - columns } else { none }
  }
}

// Cells that meet only at a corner aren't neighbors, so nothing slips through a diagonal hedge.
pub spec fn are_neighbors(a: Cell, b: Cell) -> Bool {
  neighbor(a, :east) == b
    or neighbor(a, :south) == b
    or neighbor(a, :west) == b
    or neighbor(a, :north) == b
}

pub proof fn neighbors_share_a_side(a: Cell, b: Cell) {
  claim are_neighbors(a, b)
    == ((column_of(a) - column_of(b)).abs() + (row_of(a) - row_of(b)).abs() == 1)
}
