// Plows the estate, year after year.
import ./crops { course_of }
import ./dates { Tick, year_ticks }
import ./estate { Estate }
import ./grid { Cell }
import ./holdings { fields_keep_their_soil }
import ./land { Land }
import ./model { is_due, plowed_until }
import ./route { Route }
import ./soil { Soils }

// `year` counts the years that are over, and `done` the cells of this year's route.
pub type Farm {
  pub readonly land: Land,
  pub readonly estate: Estate,
  pub readonly year: Size,
  done: Size,
}
  // No cell is turned twice in a year, even if the hedges or the plans are changed partway through.
  claim every cell: Cell { @land.turns[cell] <= 1 }
  claim @done <= @estate.routes[course_of(@year)].order.size
  claim every step in 0..@done {
    @land.turns[@estate.routes[course_of(@year)].order[step]] == 1
  }
  // Every method keeps the soil in its fields, and so must any that's added later.
  claim every method {
    @land.first == old @land.first and stays_in_bounds(old @land.soils, @land.soils, old @estate)
  }

pub fn Farm.new(soils: Soils, take estate: Estate) -> Farm {
  claim result.year == 0 and result.land == Land.new(soils) and identical(result.estate, estate)

  Farm { land: Land.new(soils), estate, year: 0, done: 0 }
}

// Takes up a year's plowing where it was left.
pub fn Farm.resumed(take land: Land, take estate: Estate, year: Size) -> Farm {
  proved require every cell: Cell { land.turns[cell] <= 1 }
  claim result.year == year and result.land == land and identical(result.estate, estate)

  Farm { land, estate, year, done: 0 }
}

// Each field holds as much topsoil and subsoil as before, and nothing has moved outside the plowed
// fields: in a hedge, on wild ground or in pasture.
pub spec fn stays_in_bounds(before: Soils, after: Soils, estate: Estate) -> Bool {
  fields_keep_their_soil(before, after, estate.fields)
    and every cell: Cell { estate.is_plowed(cell) or after[cell] == before[cell] }
}

// Turns the cells that are due by this time of the year.
pub fn Farm.plow_until(edit self, tick: Tick) {
  claim identical(@estate, old @estate) and @year == old @year
  claim every cell: Cell {
    @estate.is_plowed(cell) or @land.turns[cell] == (old @land.turns)[cell]
  }

  claim @land == plowed_until(old @land, @estate, @year, tick)

  // No cell is turned early, and none that's due is left.
  claim every cell: Cell {
    @land.turns[cell]
      == if is_due(@estate, @year, tick, cell) { 1 } else { (old @land.turns)[cell] }
  }

  claim if tick == year_ticks { @is_plowing_done() }

  route = @estate.routes[course_of(@year)]
  proof model.turned_cells_are_skipped(@land, @estate, @year, tick, @done)
  while @done < route.order.size {
    invariant stays_in_bounds(old @land.soils, @land.soils, @estate)
    invariant @land == model.after_steps(old @land, @estate, @year, tick, @done)
    invariant every cell: Cell {
      @land.turns[cell] == (old @land.turns)[cell] or is_due(@estate, @year, tick, cell)
    }

    cell = route.order[@done]
    cut = route.cuts[cell]
    if cut.due > tick {
      proof model.later_cells_wait(old @land, @estate, @year, tick, @done, route.order.size)
      return
    }

    prove every next: Cell {
      if @estate.fields.field_of(next) == @estate.fields.field_of(cell) { @estate.is_plowed(next) }
    }

    // A new route may lead over ground that the old one has already turned this year.
    if @land.turns[cell] == 0 { @land.turn(@estate.fields, cell, cut.toss, cut.plow) }
    @done += 1
  }
}

spec fn Farm.is_plowing_done(self) -> Bool {
  every cell: Cell {
    if @estate.is_plowed(cell) { @land.turns[cell] == 1 }
  }
}

pub fn Farm.finish_year(edit self) {
  claim identical(@estate, old @estate) and @year == old @year + 1

  // The soil is left as it is once every cell of every plowed field has been turned, just once.
  claim plowed_until(old @land, @estate, old @year, year_ticks) is some(plowed)
    and @land.soils == plowed.soils
    and every cell: Cell {
      if @estate.is_plowed(cell) { plowed.turns[cell] == 1 }
    }

  claim every cell: Cell { @land.turns[cell] == 0 }

  @plow_until(year_ticks)
  @start_next_year()
}

// A year can't end until every cell of every plowed field has been turned exactly once.
fn Farm.start_next_year(edit self) {
  proved require @is_plowing_done()

  @land.start_year()
  (@year, @done) = (@year + 1, 0)
}

pub fn Farm.set_estate(edit self, take estate: Estate) {
  claim identical(@land, old @land) and @year == old @year
  claim identical(@estate, estate)

  (@estate, @done) = (estate, 0)
}
