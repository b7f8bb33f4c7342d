// Plants hedges along a path and grubs them up again. Wild ground is never changed.
import shading { Vec2 }
import ./fields { Cover }
import ./geometry { cells_along, cells_around, center_of }
import ./grid { Cell, Side, cell_at, cell_count, column_of, neighbor, row_of }

// A hedge that ends within this many cells of a boundary is carried on to meet it.
const joining_reach = 4
pub const grubbing_reach = 3

// An end is also carried to its own stroke, but only to a cell that's at least this far along it.
const shortest_loop = 12

// A field of fewer cells than this is only made by drawing it, and never by carrying an end.
const small_field_limit = 20

// The cells of hedge that a path crosses. Two cells that touch at a corner keep fields apart, so a
// path that slips between them crosses both.
pub fn crossed_by(covers: [Cover], path: [Vec2]) -> List<Cell> {
  claim every cell in result { covers[cell] == :hedge }

  under = cells_along(path)
  var met = copy under
  for step in 1..under.size {
    flanks = flanks_of(under[step - 1], under[step])
    if flanks.all(cell => covers[cell] != :open) { met.extend(flanks) }
  }

  met.filter(cell => covers[cell] == :hedge)
}

// The two cells that a step passes between, if it's a diagonal one.
fn flanks_of(from: Cell, to: Cell) -> List<Cell> {
  if column_of(from) == column_of(to) or row_of(from) == row_of(to) { return [] }
  [(from, to), (to, from)].filter_map(((one, other)) => cell_at(column_of(one), row_of(other)))
}

// Nothing has changed, except that some cells which were `from` are now `to`.
pub spec fn only_changes(before: [Cover], after: [Cover], from: Cover, to: Cover) -> Bool {
  after.size == before.size and every cell in 0..before.size {
    after[cell] == before[cell] or (before[cell] == from and after[cell] == to)
  }
}

pub fn plant(edit covers: [Cover], path: [Vec2]) {
  require covers.size == cell_count
  claim only_changes(old covers, covers, :open, :hedge)

  // No open ground is left under the stroke.
  claim every cell in cells_along(path) { covers[cell] != :open }

  (some(first), some(last)) = (path.first(), path.last()) else return

  // Both are found before planting, when the stroke itself isn't yet a boundary.
  before_first = nearest_in_reach(first, cell => covers[cell] != :open)
  after_last = nearest_in_reach(last, cell => covers[cell] != :open)
  stroke = cells_along(path)
  for done, cell in stroke {
    invariant every planted in stroke[..done] { covers[planted] != :open }

    if covers[cell] == :open { covers[cell] = :hedge }
  }

  carry(edit covers, first, before_first)
  carry(edit covers, last, after_last)

  if stroke.size <= shortest_loop { return }
  (past_first, short_of_last) = (stroke[shortest_loop..], stroke[..stroke.size - shortest_loop])
  carry(edit covers, first, nearest_in_reach(first, cell => past_first.has(cell)))
  carry(edit covers, last, nearest_in_reach(last, cell => short_of_last.has(cell)))
}

fn nearest_in_reach(at: Vec2, is_wanted: fn(Cell) -> Bool) -> Cell? {
  cells_around(at, joining_reach)
    .filter(is_wanted)
    .min_by(cell => (center_of(cell) - at).length_squared().to_int_clamped())
}

// Carries an end on to its target, unless that would make a small field or eat into one.
fn carry(edit covers: [Cover], end: Vec2, target: Cell?) {
  require covers.size == cell_count
  claim only_changes(old covers, covers, :open, :hedge)

  to = target else return
  gap = cells_along([end, center_of(to)]).filter(cell => covers[cell] == :open)
  if gap.any(cell => is_in_small_field(covers, cell)) { return }

  for cell in gap { covers[cell] = :hedge }
  beside = gap.flat_map(cell => open_neighbors(covers, cell))
  if beside.any(cell => is_in_small_field(covers, cell)) {
    for cell in gap { covers[cell] = :open }
  }
}

// This stops as soon as it has found enough ground, where a survey would go over the whole map.
fn is_in_small_field(covers: [Cover], open: Cell) -> Bool {
  var found: List<Cell> = [open], searched = 0
  while searched < found.size < small_field_limit {
    for next in open_neighbors(covers, found[searched]) {
      if not found.has(next) { found.push(next) }
    }

    searched += 1
  }

  found.size < small_field_limit
}

fn open_neighbors(covers: [Cover], cell: Cell) -> List<Cell> {
  Side.all.filter_map(side => neighbor(cell, side)).filter(next => covers[next] == :open)
}

pub fn grub_up(edit covers: [Cover], path: [Vec2]) {
  require covers.size == cell_count
  claim only_changes(old covers, covers, :hedge, :open)

  // It takes all of the hedge that's within reach of its path, and no more.
  claim every cell: Cell {
    if (old covers)[cell] == :hedge {
      (covers[cell] == :open) == is_in_reach(cells_along(path), cell)
    }
  }

  for middle in cells_along(path) {
    for cell in cells_around(center_of(middle), grubbing_reach) {
      if covers[cell] == :hedge { covers[cell] = :open }
    }
  }
}

spec fn is_in_reach(stroke: [Cell], cell: Cell) -> Bool {
  any middle in stroke { cells_around(center_of(middle), grubbing_reach).has(cell) }
}

pub fn grub_up_all(edit covers: [Cover]) {
  claim only_changes(old covers, covers, :hedge, :open)
  claim every cover in covers { cover != :hedge }

  for edit cover in covers {
    if cover == :hedge { cover = :open }
  }
}
