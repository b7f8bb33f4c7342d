// Lemmas about the model, which go by induction along the route and over the years.
part of model

// Steps over cells that are already turned change nothing.
pub proof fn turned_cells_are_skipped(
  land: Land,
  estate: Estate,
  year: Size,
  tick: Tick,
  steps: Size,
) {
  require steps <= route_in(estate, year).order.size
  require every step in 0..steps { land.turns[route_in(estate, year).order[step]] != 0 }
  claim after_steps(land, estate, year, tick, steps) == land

  if steps > 0 {
    turned_cells_are_skipped(land, estate, year, tick, steps - 1)
  }
}

// Once a cell isn't due, nor is any that comes after it.
pub proof fn later_cells_wait(
  land: Land,
  estate: Estate,
  year: Size,
  tick: Tick,
  from: Size,
  to: Size,
) {
  require from <= to <= route_in(estate, year).order.size
  require from == to or route_in(estate, year).cuts[route_in(estate, year).order[from]].due > tick
  claim after_steps(land, estate, year, tick, to) == after_steps(land, estate, year, tick, from)
  decreases to

  if from < to { later_cells_wait(land, estate, year, tick, from, to - 1) }
}

proof fn a_year_resumes(
  land: Land,
  estate: Estate,
  year: Size,
  stop: Tick,
  end: Tick,
  steps: Size,
) {
  require stop <= end and steps <= route_in(estate, year).order.size
  claim if after_steps(land, estate, year, stop, steps) is some(midway) {
    after_steps(midway, estate, year, end, steps) == after_steps(land, estate, year, end, steps)
  }

  decreases steps

  if steps == 0 { return }
  route = route_in(estate, year)
  if route.cuts[route.order[steps - 1]].due > stop {
    a_year_resumes(land, estate, year, stop, end, steps - 1)
  } else if after_steps(land, estate, year, stop, steps) is some(midway) {
    due_cells_are_turned(land, estate, year, stop, end, steps)
    turned_cells_are_skipped(midway, estate, year, end, steps)
  }
}

// If all of these steps are due, they're all taken, and a later time adds nothing to them.
proof fn due_cells_are_turned(
  land: Land,
  estate: Estate,
  year: Size,
  tick: Tick,
  later: Tick,
  steps: Size,
) {
  spec route = route_in(estate, year)

  require tick <= later and steps <= route.order.size
  require every step in 0..steps { route.cuts[route.order[step]].due <= tick }

  claim after_steps(land, estate, year, later, steps)
    == after_steps(land, estate, year, tick, steps)
  claim if after_steps(land, estate, year, tick, steps) is some(after) {
    every step in 0..steps { after.turns[route.order[step]] != 0 }
  }

  decreases steps

  if steps > 0 {
    due_cells_are_turned(land, estate, year, tick, later, steps - 1)
  }
}

proof fn the_years_resume(
  land: Land,
  estate: Estate,
  from: Size,
  stop: Size,
  tick: Tick,
  end: Size,
) {
  require from <= stop < end
  claim if plowed_to(land, estate, from, stop, tick) is some(midway) {
    after_years(midway, estate, stop, end) == after_years(land, estate, from, end)
  }

  decreases end

  if end > stop + 1 {
    the_years_resume(land, estate, from, stop, tick, end - 1)
  } else if after_years(land, estate, from, stop) is some(start) {
    a_year_resumes(start, estate, stop, tick, year_ticks, route_in(estate, stop).order.size)
  }
}
