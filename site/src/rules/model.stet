// What plowing has to do to the land, said as plainly as it can be. The farm's claims are about
// this. It's only for proofs, and none of it runs.
import ./crops { Tick, course_of }
import ./estate { Estate }
import ./fields { Fields }
import ./grid { Cell }
import ./land { Land, Toss }
import ./route { Route }

spec fn route_in(estate: Estate, year: Size) -> Route { estate.routes[course_of(year)] }

pub spec fn is_due(estate: Estate, year: Size, tick: Tick, cell: Cell) -> Bool {
  estate.is_plowed(cell) and route_in(estate, year).cuts[cell].due <= tick
}

// The land at this time of the year. Each cell that's due and hasn't been turned yet is turned
// once, in the route's order and by the route's toss.
pub spec fn plowed_until(land: Land, estate: Estate, year: Size, tick: Tick) -> Land {
  after_steps(land, estate, year, tick, route_in(estate, year).order.size)
}

pub spec fn after_steps(land: Land, estate: Estate, year: Size, tick: Tick, steps: Size) -> Land {
  require steps <= route_in(estate, year).order.size
  decreases steps

  if steps == 0 { return land }
  route = route_in(estate, year)
  cell = route.order[steps - 1]
  before = after_steps(land, estate, year, tick, steps - 1)
  if is_due(estate, year, tick, cell) and before.turns[cell] == 0 {
    turned(before, estate.fields, cell, route.cuts[cell].toss)
  } else {
    before
  }
}

// A spec function can't edit a Land, so this does it on a copy.
fn turned(take land: Land, fields: Fields, cell: Cell, toss: Toss) -> Land {
  proved require fields.covers[cell] == :open

  land.turn(fields, cell, toss)
  land
}

// Steps over cells that are already turned change nothing.
pub proof fn turned_cells_are_skipped(
  land: Land,
  estate: Estate,
  year: Size,
  tick: Tick,
  steps: Size,
) {
  require steps <= route_in(estate, year).order.size
  require every step in 0..steps { land.turns[route_in(estate, year).order[step]] != 0 }
  claim after_steps(land, estate, year, tick, steps) == land

  if steps > 0 {
    turned_cells_are_skipped(land, estate, year, tick, steps - 1)
  }
}

// Once a cell isn't due, nor is any that comes after it.
pub proof fn later_cells_wait(
  land: Land,
  estate: Estate,
  year: Size,
  tick: Tick,
  from: Size,
  to: Size,
) {
  require from <= to <= route_in(estate, year).order.size
  require from == to
    or route_in(estate, year).cuts[route_in(estate, year).order[from]].due > tick
  claim after_steps(land, estate, year, tick, to) == after_steps(land, estate, year, tick, from)
  decreases to

  if from < to { later_cells_wait(land, estate, year, tick, from, to - 1) }
}
