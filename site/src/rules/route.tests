import ./crops { plowing_time }
import ./dates { year_ticks }
import ./fields { covers_of }
import ./geometry { Bearing }
import ./grid
import ./plan { Pattern }

// A field with a bite out of it, which is too long for one team.
fn awkward_field() -> Fields {
  (whole, bitten) = (".".repeat(90), ".".repeat(20) + "#".repeat(30) + ".".repeat(25))
  Fields.survey(covers_of([whole, whole, whole, whole, bitten, bitten, bitten, bitten, "..."]))
}

fn route_of(fields: Fields, pattern: Pattern, bearing: Bearing, course: Course = 0) -> Route {
  Route.new(fields, List.filled(fields.count(), Plan { pattern, bearing }), course)
}

// Whether some team's plow is on this cell at the time when it's turned.
fn is_under_a_plow(route: Route, cell: Cell) -> Bool {
  due = route.cuts[cell].due
  time = F32(due) / F32(year_ticks)
  route.teams[0].any(team => team.passes.any(pass => {
    progress = (time - pass.start) / (pass.end - pass.start)
    plow = team.furrows.place(pass.from + (pass.to - pass.from) * progress, F32(pass.line) + 0.5)
    dates.tick_at(pass.start) <= due <= dates.tick_at(pass.end)
      and (plow - center_of(cell)).length() < 0.51
  }))
}

test "each cell is turned as a team's pass goes over it, within the plowing time" {
  pattern = each(Pattern.ridges, Pattern.one_way, Pattern.crossed)
  route = route_of(awkward_field(), pattern, each(0, 37, 90, 135, 271))
  expect route.order.size == 4 * 90 + 4 * 45 + 3
  expect route.order.all(cell => is_under_a_plow(route, cell))
  dues = route.order.map(cell => route.cuts[cell].due)
  expect dues == dues.sorted()
  expect dues.all(due => dates.tick_at(0.01) <= due <= dates.tick_at(0.01 + plowing_time))
}

test "a pass goes over every cell, whatever the bearing" (bearing: Bearing, is_ridged: Bool) {
  fields = Fields.survey(covers_of([".........", "...###...", "...#.....", "..."]))
  route = route_of(fields, if is_ridged { :ridges } else { :one_way }, bearing)
  expect route.order.size == 26 and route.order.all(cell => is_under_a_plow(route, cell))
}

test "each field is plowed in the season of its own crop for that year" {
  fields = Fields.survey(covers_of(List.filled(6, ".".repeat(64) + "#" + ".".repeat(64))))
  plans = [0, 1].map(first_crop => Plan { pattern: :one_way, bearing: 90, first_crop })
  course = each(0..4)
  route = Route.new(fields, plans, course)
  for field, cells in fields.cells_by_field() {
    // These are wheat, flax, sainfoin and barley. A field of this size takes nearly all of its
    // time.
    start = [10_000, 240_000, 80_000, 180_000][(field + course) % 4]
    expect cells.all(cell => start <= route.cuts[cell].due <= start + 340_000)
  }
}

test "the heavy plow has the same teams, dates and tosses, and only its own field's cells" {
  fields = Fields.survey(covers_of(List.filled(6, "........#........")))
  plan = Plan { pattern: each(Pattern.ridges, Pattern.one_way, Pattern.crossed), bearing: 37 }

  course = each(0..4)
  light = Route.new(fields, [plan, plan], course)
  mixed = Route.new(fields, [plan, Plan { ..plan, plow: :heavy }], course)
  expect mixed.order == light.order and mixed.teams == light.teams
  for cell in mixed.order {
    plow: Plow = if grid.column_of(cell) > 8 { :heavy } else { :light }
    expect mixed.cuts[cell] == Cut { ..light.cuts[cell], plow }
  }
}

test "pasture isn't plowed" {
  route = route_of(awkward_field(), :pasture, 0)
  expect route.order.is_empty() and route.teams == [[]]
}

test "a ridge is gathered from its crown outward, and thrown toward the crown" {
  route = route_of(Fields.survey(covers_of(["......"])), :ridges, 0)
  expect route.order == [2, 3, 1, 4, 0, 5]
  expect route.cuts[..6].map(cut => cut.toss.east.clamp(-1, 1)) == [1, 1, 1, -1, -1, -1]
}

test "one-way plowing always throws to the right of its bearing" {
  route = route_of(Fields.survey(covers_of(["..", ".."])), :one_way, 90, each(0..4))
  expect route.order.all(cell => route.cuts[cell].toss == Toss { east: 0, south: 1_200 })
}

test "cross-plowing throws each way in turn" {
  fields = Fields.survey(covers_of(["."]))
  tosses = List.filled_by(4, course => route_of(fields, :crossed, 0, course).cuts[0].toss)
  expect tosses.map(toss => (toss.east, toss.south))
    == [(1200, 0), (0, 1200), (-1200, 0), (0, -1200)]
}

test "a team is shown on the cell that it's turning, and throwing the way that the soil goes" {
  fields = Fields.survey(covers_of(List.filled(6, "..........")))
  route = route_of(fields, each(Pattern.ridges, Pattern.one_way), 90)
  cell = 2 * grid.columns + 5
  cut = route.cuts[cell]
  poses = route.teams[0].filter_map(team => team.pose_at(F32(cut.due) / F32(year_ticks)))
  pose =
    poses.first_where(pose => (pose.at - center_of(cell)).length() < 0.51) else panic("no team")
  expect pose.facing.perpendicular().y * pose.side * F32(cut.toss.south) > 0
  expect route.teams[0].all(team => team.pose_at(0) is none and team.pose_at(0.9) is none)
}
