// One year's plowing of the whole map: the teams, and the order in which they turn the cells.
import ./crops { Course }
import ./dates { Tick }
import ./fields { FieldId, Fields }
import ./geometry { center_of }
import ./grid { Cell, cell_count }
import ./land { Plow, Toss }
import ./passes { Pass, Team }
import ./plan { Furrows, Plan }

// When a team reaches a cell, which way it throws the soil, and with which plow.
pub data Cut { due: Tick = 0, toss: Toss = Toss { east: 0, south: 0 }, plow: Plow = :light }

// `cuts` has one for each cell of the map, and `teams` has a list for each field.
pub type Route {
  pub readonly order: List<Cell>,
  pub readonly cuts: List<Cut>,
  pub readonly teams: List<List<Team>>,
} where cuts.size == cell_count
  // The cells are in the order that they fall due.
  claim every later in 0..@order.size {
    every earlier in 0..later { @cuts[@order[earlier]].due <= @cuts[@order[later]].due }
  }

pub fn is_plowed(fields: Fields, plans: [Plan], cell: Cell) -> Bool {
  field = fields.field_of(cell) else return false
  plans.get(field) is some(plan) and plan.pattern != :pasture
}

// The route takes in every cell of each plowed field once, and no other cell.
pub spec fn Route.is_exact(self, fields: Fields, plans: [Plan]) -> Bool {
  every cell: Cell { @order.count_of(cell) == Int(is_plowed(fields, plans, cell)) }
}

// Each cell is thrown as its own field's plan says for this course of the rotation.
pub spec fn Route.follows_plans(self, fields: Fields, plans: [Plan], course: Course) -> Bool {
  every cell: Cell {
    if fields.field_of(cell) is some(field) {
      plans.get(field) is some(plan) and is_thrown_as_planned(@cuts[cell], cell, plan, course)
    }
  }
}

spec fn is_thrown_as_planned(cut: Cut, cell: Cell, plan: Plan, course: Course) -> Bool {
  plan.pattern == :pasture
    or (cut.toss == plan.furrows(course).toss(center_of(cell)) and cut.plow == plan.plow)
}

pub spec fn Route.has_team_at_work(self, tick: Tick) -> Bool {
  any teams in @teams {
    any team in teams { team.is_at_work(tick) }
  }
}

// The first moment from this one on when some team is at work, if there's one this year.
pub fn Route.next_work(self, from: Tick) -> Tick? {
  claim if result is some(next) { from <= next and @has_team_at_work(next) }
  claim every tick: Tick {
    if from <= tick and @has_team_at_work(tick) { result is some(next) and next <= tick }
  }

  @teams.filter_map(teams => teams.filter_map(team => team.next_work(from)).min()).min()
}

// The passes only decide when each cell is turned, so no slip in their geometry can miss one.
pub fn Route.new(fields: Fields, plans: [Plan], course: Course) -> Route {
  require plans.size == fields.count()
  claim result.is_exact(fields, plans) and result.follows_plans(fields, plans, course)

  var cuts = List.filled(cell_count, Cut {}), teams = List<List<Team>>()
  for field, cells in fields.cells_by_field() {
    invariant every cell: Cell {
      if fields.field_of(cell) is some(done) and done < field {
        is_thrown_as_planned(cuts[cell], cell, plans[done], course)
      }
    }

    teams.push(schedule(edit cuts, cells, plans[field], course))
  }

  var order = List<Cell>()
  for cell in 0..cell_count {
    invariant every other: Cell {
      order.count_of(other) == Int(other < cell and is_plowed(fields, plans, other))
    }

    if is_plowed(fields, plans, cell) { order.push(cell) }
  }

  order.sort_by(cell => cuts[cell].due)
  Route { order, cuts, teams }
}

// Lays out one field's passes, and notes the cut that they make in each of its cells.
fn schedule(edit cuts: [Cut], cells: [Cell], plan: Plan, course: Course) -> List<Team> {
  proved require cuts.size == cell_count
  claim every cell: Cell {
    if cells.has(cell) {
      is_thrown_as_planned(cuts[cell], cell, plan, course)
    } else {
      cuts[cell] == (old cuts)[cell]
    }
  }

  if plan.pattern == :pasture { return [] }
  furrows = plan.furrows(course)
  teams = passes.lay_out(cells, furrows, plan.crop(course))
  var lines = Map<Int, List<Pass>>()
  for team in teams {
    for pass in team.passes { lines.get_or_insert(pass.line, []).push(pass) }
  }

  for done, cell in cells {
    invariant every other: Cell {
      if cells[..done].has(other) {
        is_thrown_as_planned(cuts[other], other, plan, course)
      } else {
        cuts[other] == (old cuts)[other]
      }
    }

    cuts[cell] = cut_at(cell, furrows, plan.plow, lines)
  }

  teams
}

fn cut_at(cell: Cell, furrows: Furrows, plow: Plow, lines: Map<Int, List<Pass>>) -> Cut {
  at = center_of(cell)
  along = furrows.along(at)
  pass = lines.get(passes.line_at(furrows, at))?.first_where(pass => pass.reaches(along))
    else panic("the passes were measured from these cells")
  Cut { due: dates.tick_at(pass.time_at(along)), toss: furrows.toss(at), plow }
}
