// Compares the world with a plain version that's written from README.md. That takes from the real
// code only the calendar, and when and which way each cell is thrown, which have their own tests.
import ./farm { estate_of }
import ./grid { cell_count, columns }
import ./hillside
import ./parishes { Parish }
import ./soil { Soil }

type Layout = ridged | divided | crossed | grassed

fn Layout.estate(self) -> Estate {
  match self {
    :ridged => estate_of([".......", ".......", "......."], :ridges, 20)
    :divided => estate_of(["..#....", "...#...", "....#.."], :one_way, 300)
    :crossed => estate_of([".......", "###.###", "......."], :crossed, 45)
    :grassed => estate_of([".......", ".......", "......."], :pasture, 0)
  }
}

// The soil is of every depth, from none to more than a plow's, on ground that's steep in places.
fn rough_ground() -> Soils {
  List.filled_by(cell_count, cell => Soil {
    topsoil: cell % 5 * 9_000,
    firm_subsoil: cell % 3 * (cell % 7) * 11_000,
  })
}

const patch = List.filled_by(21, at => at / 7 * columns + at % 7)

data Plain { soils: List<Soil>, estate: Estate, year: Int = 0, turned: Set<Cell> = Set() }

fn height(soil: Soil) -> Int { soil.topsoil + soil.loose_subsoil + soil.firm_subsoil }

fn Plain.turn(edit self, cell: Cell, east: Int, south: Int) {
  var here = @soils[cell]
  top = height(here)
  here.firm_subsoil = min(here.firm_subsoil, max(top - 25_000, 0))
  here.loose_subsoil = top - here.topsoil - here.firm_subsoil
  for (step, aim) in [(1, east), (columns, south), (-1, -east), (-columns, -south)] {
    next = cell + step
    if not patch.has(next) or @estate.fields.covers[next] != :open { continue }
    mixed = here.topsoil + here.loose_subsoil
    amount = min(max(aim, 0) + (top - height(@soils[next])).clamp(0, 90_000) / 18, mixed)
    chalk = amount * here.loose_subsoil / max(mixed, 1)
    here.loose_subsoil -= chalk
    here.topsoil -= amount - chalk
    @soils[next].loose_subsoil += chalk
    @soils[next].topsoil += amount - chalk
  }

  @soils[cell] = here
}

fn Plain.plow_up_to(edit self, calendar: Calendar) {
  loop {
    cuts = patch.map(cell => (cell, @estate.routes[@year % 4].cuts[cell]))
    for (cell, cut) in cuts.sorted_by(((_, cut)) => cut.due) {
      is_due = @year < calendar.year() or cut.due <= calendar.tick()
      if is_due and @estate.is_plowed(cell) and not @turned.has(cell) {
        @turn(cell, cut.toss.east, cut.toss.south)
        @turned.add(cell)
      }
    }

    if @year == calendar.year() { return }
    (@year, @turned) = (@year + 1, Set())
  }
}

// The date stays if a team is at work, and otherwise goes on to when the next one sets out.
fn Plain.follow(self, edit calendar: Calendar) {
  var starts = List<Date>()
  for year in calendar.year()..=calendar.year() + 1 {
    for team in @estate.routes[year % 4].teams.flat_map(teams => copy teams) {
      start: Date = (year, crops.tick_at(team.passes[0].start))
      end: Date = (year, crops.tick_at(team.passes[team.passes.size - 1].end))
      if start <= calendar.date() <= end { return }
      if start > calendar.date() { starts.push(start) }
    }
  }

  if starts.min() is some(start) { calendar.skip_to(start) }
}

// A frame lasts for so many tenths of a second at Furrows, and hundredths at any other pace.
type Step = frame(u8) | pace(Pace) | press_follow | follow | change(Layout) | start_over(Layout)
type Steps = List<Step> where it.size <= 14

test "whatever is done, in any order, the soil and the date are the plain version's" (
  steps: Steps,
) {
  set_time_limit(2m)
  var world = World.new(rough_ground(), Layout.ridged.estate())
  var plain = Plain { soils: rough_ground(), estate: Layout.ridged.estate() }
  var calendar = Calendar(), pace = Pace.years
  for step in steps {
    match step {
      :frame(length) => {
        seconds = F64(length) / if pace == :furrows { 10.0 } else { 100.0 }
        world.advance(seconds)
        before = calendar.date()
        if pace != :paused { calendar.advance(seconds, pace) }
        if calendar.date() != before { plain.plow_up_to(calendar) }
      }
      :pace(chosen) => {
        world.set_pace(chosen)
        pace = chosen
      }
      :press_follow | :follow => {
        if step == :press_follow { pace = :furrows }
        world.set_pace(pace)
        world.skip_to_plowing()
        before = calendar.date()
        if pace == :furrows { plain.follow(edit calendar) }
        if calendar.date() != before { plain.plow_up_to(calendar) }
      }
      :change(layout) => {
        plain.estate = layout.estate()
        world.set_estate(plain.estate)
      }
      :start_over(layout) => {
        (plain, calendar) = (Plain { soils: rough_ground(), estate: layout.estate() }, Calendar())
        world.start_over(rough_ground(), plain.estate)
      }
    }

    expect world.calendar == calendar and world.farm.year == plain.year and world.pace == pace
    expect patch.all(cell => world.farm.land.soils[cell] == plain.soils[cell])
  }

  expect world.farm.land.soils == plain.soils
}

test "changes that cancel out leave no mark, even with a frame of no length between them" {
  var world = World.new(rough_ground(), Layout.grassed.estate())
  world.advance(1.0)
  world.set_estate(Layout.ridged.estate())
  expect world.history.changes.map(change => change.date) == [(3, 440_000)]

  world.advance(0.0)
  world.set_estate(Layout.grassed.estate())
  expect world.history.changes.is_empty() and world.farm.land.soils == rough_ground()
}

test "following on the bare hill leaves every cell's soil as waiting would" {
  set_time_limit(2m)
  var following = World.new(hillside.soils(), Parish.open_down.estate())
  following.set_pace(:furrows)
  following.advance(140.0)
  var waiting = copy following
  expect waiting.farm.year == 1 and waiting.calendar.month() == "November"

  following.skip_to_plowing()
  following.advance(1.0)
  expect following.farm.year == 1 and following.calendar.month() == "December"
  expect following.farm.land.soils != waiting.farm.land.soils

  // At Furrows, 5,000 ticks pass in a second.
  waiting.advance(F64(following.calendar.tick() - waiting.calendar.tick()) / 5_000.0)
  expect waiting.calendar == following.calendar and waiting.farm.land == following.farm.land
}

// This goes by the teams' poses, as the picture does, and by the cells that are turned.
fn has_team_out(world: World, later: F32) -> Bool {
  world.farm.estate.routes[world.calendar.shown_course()].teams.any(teams => {
    teams.any(team => team.pose_at(world.calendar.season() + later) is not none)
  })
}

test "through four years of following, a team is always out, and no skip misses any plowing" {
  set_time_limit(2m)
  var world = World.new(hillside.soils(), each(Parish.all).estate())
  world.set_pace(:furrows)
  while world.farm.year < 4 {
    world.advance(2.0)
    var waiting = copy world
    world.skip_to_plowing()
    expect has_team_out(world, 0) or has_team_out(world, 2e-6)

    ticks = (world.farm.year - waiting.farm.year) * crops.year_ticks
      + world.calendar.tick()
      - waiting.calendar.tick()
    before = copy waiting.farm.land.soils
    for _ in 0..ticks / 5_000 {
      expect not has_team_out(waiting, 0) and waiting.farm.land.soils == before
      waiting.advance(1.0)
    }
  }
}
