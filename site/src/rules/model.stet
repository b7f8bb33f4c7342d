// What plowing has to do to the land, said as plainly as it can be. The farm's and the calendar's
// claims are about this. It's only for proofs, and none of it runs.
// A result here is none only if a turn would overflow, and then the real plowing would panic too.
import ./crops { course_of }
import ./dates { Date, Tick, year_ticks }
import ./estate { Estate }
import ./fields { Fields }
import ./grid { Cell }
import ./land { Land }
import ./route { Cut, Route }

part model_lemmas

spec fn route_in(estate: Estate, year: Size) -> Route { estate.routes[course_of(year)] }

pub spec fn is_due(estate: Estate, year: Size, tick: Tick, cell: Cell) -> Bool {
  estate.is_plowed(cell) and route_in(estate, year).cuts[cell].due <= tick
}

// Whether one of that year's teams is at work.
pub spec fn is_work_going_on(estate: Estate, date: Date) -> Bool {
  route_in(estate, date.year).has_team_at_work(date.tick)
}

// The land at this time of the year. Each cell that's due and hasn't been turned yet is turned
// once, in the route's order and by the route's toss and plow.
pub spec fn plowed_until(land: Land, estate: Estate, year: Size, tick: Tick) -> Land? {
  after_steps(land, estate, year, tick, route_in(estate, year).order.size)
}

pub spec fn after_steps(land: Land, estate: Estate, year: Size, tick: Tick, steps: Size) -> Land? {
  require steps <= route_in(estate, year).order.size
  decreases steps

  if steps == 0 { return land }
  route = route_in(estate, year)
  cell = route.order[steps - 1]
  before = try after_steps(land, estate, year, tick, steps - 1)
  if is_due(estate, year, tick, cell) and before.turns[cell] == 0 {
    turned(before, estate.fields, cell, route.cuts[cell])
  } else {
    before
  }
}

// The land at the start of the year `to`, once every year from `from` on has been plowed in full.
pub spec fn after_years(land: Land, estate: Estate, from: Size, to: Size) -> Land? {
  decreases to

  if to <= from { return land }
  before = try after_years(land, estate, from, to - 1)
  in_new_year(try plowed_until(before, estate, to - 1, year_ticks))
}

// The land on a later day, which is `tick` in the year `to`.
pub spec fn plowed_to(land: Land, estate: Estate, from: Size, to: Size, tick: Tick) -> Land? {
  plowed_until(try after_years(land, estate, from, to), estate, to, tick)
}

// To stop on the way to a day changes nothing. So however the time is cut into frames, and at
// whatever pace, the land on that day is the same.
pub proof fn the_pace_makes_no_difference(
  land: Land,
  estate: Estate,
  from: Size,
  stop: Date,
  end: Date,
) {
  require from <= stop.year and stop <= end
  claim if plowed_to(land, estate, from, stop.year, stop.tick) is some(midway) {
    plowed_to(midway, estate, stop.year, end.year, end.tick)
      == plowed_to(land, estate, from, end.year, end.tick)
  }

  if after_years(land, estate, from, stop.year) is some(start) {
    if stop.year == end.year {
      a_year_resumes(
        start,
        estate,
        stop.year,
        stop.tick,
        end.tick,
        route_in(estate, stop.year).order.size,
      )
    } else {
      the_years_resume(land, estate, from, stop.year, stop.tick, end.year)
    }
  }
}

// A spec function can't edit a Land, so these two do it on a copy.
fn in_new_year(take land: Land) -> Land? {
  land.start_year()
  land
}

fn turned(take land: Land, fields: Fields, cell: Cell, cut: Cut) -> Land? {
  proved require fields.covers[cell] == :open

  land.turn(fields, cell, cut.toss, cut.plow)
  land
}
