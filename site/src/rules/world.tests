// Compares the world with a plain version that's written from README.md. That takes from the real
// code only the calendar, and when and which way each cell is thrown, which have their own tests.
import ./dates
import ./farm { estate_of }
import ./grid { cell_count, columns }
import ./hillside
import ./parishes { Parish }
import ./plan { Plan }
import ./soil { Soil }

type Layout = ridged | divided | crossed | grassed | ridged_heavy | half_heavy | grassed_heavy

fn Layout.estate(self) -> Estate {
  match self {
    :ridged => estate_of([".......", ".......", "......."], :ridges, 20)
    :divided => estate_of(["..#....", "...#...", "....#.."], :one_way, 300)
    :crossed => estate_of([".......", "###.###", "......."], :crossed, 45)
    :grassed => estate_of([".......", ".......", "......."], :pasture, 0)
    :ridged_heavy => with_heavy_plow(Layout.ridged.estate(), 0)
    :half_heavy => with_heavy_plow(Layout.divided.estate(), 1)
    :grassed_heavy => with_heavy_plow(Layout.grassed.estate(), 0)
  }
}

pub fn with_heavy_plow(estate: Estate, field: Size) -> Estate {
  estate.with_plan(field, Plan { ..estate.plans[field], plow: :heavy })
}

// The soil is of every depth, from none to more than a plow's, on ground that's steep in places.
fn rough_ground() -> Soils {
  List.filled_by(cell_count, cell => Soil {
    topsoil: cell % 5 * 9_000,
    firm_subsoil: cell % 3 * (cell % 7) * 11_000,
  })
}

const patch = List.filled_by(21, at => at / 7 * columns + at % 7)

data Plain { soils: List<Soil>, estate: Estate, year: Int = 0, turned: Set<Cell> = Set() }

fn height(soil: Soil) -> Int { soil.topsoil + soil.loose_subsoil + soil.firm_subsoil }

fn Plain.is_open(self, cell: Int) -> Bool {
  patch.has(cell) and @estate.fields.covers[cell] == :open
}

fn Plain.turn(edit self, cell: Cell, east: Int, south: Int) {
  is_heavy = @estate.fields.field_of(cell) is some(field) and @estate.plans[field].plow == :heavy
  var here = @soils[cell]
  top = height(here)
  here.firm_subsoil = min(here.firm_subsoil, max(top - 25_000, 0))
  here.loose_subsoil = top - here.topsoil - here.firm_subsoil
  for (step, aim) in [(1, east), (columns, south), (-1, -east), (-columns, -south)] {
    next = cell + step
    if not @is_open(next) { continue }
    (aimed, share) = (max(aim, 0), (top - height(@soils[next])).clamp(0, 90_000) / 18)
    loads: List<(Int, Int)> = if is_heavy and @is_open(next + step) {
      [(next + step, aimed), (next, share)]
    } else {
      [(next, aimed + share)]
    }

    for (to, wanted) in loads {
      mixed = here.topsoil + here.loose_subsoil
      amount = min(wanted, mixed)
      chalk = amount * here.loose_subsoil / max(mixed, 1)
      here.loose_subsoil -= chalk
      here.topsoil -= amount - chalk
      @soils[to].loose_subsoil += chalk
      @soils[to].topsoil += amount - chalk
    }
  }

  @soils[cell] = here
}

fn Plain.plow_up_to(edit self, date: Date) {
  loop {
    cuts = patch.map(cell => (cell, @estate.routes[@year % 4].cuts[cell]))
    for (cell, cut) in cuts.sorted_by(((_, cut)) => cut.due) {
      is_due = @year < date.year or cut.due <= date.tick
      if is_due and @estate.is_plowed(cell) and not @turned.has(cell) {
        @turn(cell, cut.toss.east, cut.toss.south)
        @turned.add(cell)
      }
    }

    if @year == date.year { return }
    (@year, @turned) = (@year + 1, Set())
  }
}

// The plain version keeps no soil, but only what has been changed and when.
data Diary { first: Layout, changes: List<(Date, Layout)> = [] }

fn Diary.layout_at(self, date: Date) -> Layout {
  @changes.last_where(change => change.0 <= date)?.1 else @first
}

fn Diary.change(edit self, date: Date, layout: Layout) {
  @changes.retain(change => change.0 != date)
  if layout != @layout_at(date) { @changes.push((date, layout)) }
}

// Waits from Year 1, and makes each change at its date.
fn Diary.wait_until(self, date: Date, estates: [Estate]) -> Plain {
  var plain = Plain { soils: rough_ground(), estate: estates[Int(@first)] }
  var now = Calendar().date()
  for (made, layout) in @changes.filter(change => change.0 <= date) {
    if made > now { plain.plow_up_to(made) }
    (now, plain.estate) = (made, estates[Int(layout)])
  }

  if date > now { plain.plow_up_to(date) }
  plain
}

// The date stays if a team is at work, and otherwise goes on to when the next one sets out. It
// stops at each change on the way, and goes on by the new plans.
fn Diary.follow(self, edit calendar: Calendar, estates: [Estate]) {
  now = calendar.date()
  var starts = List<Date>()
  for year in calendar.year()..=calendar.year() + 1 {
    for team in estates[Int(@layout_at(now))].routes[year % 4].teams.flat_map(teams => copy teams) {
      start = Date(year, dates.tick_at(team.passes[0].start))
      end = Date(year, dates.tick_at(team.passes[team.passes.size - 1].end))
      if start <= now <= end { return }
      if start > now { starts.push(start) }
    }
  }

  start = starts.min() else return
  change = @changes.first_where(change => now < change.0 <= start)
  calendar.skip_to(change?.0 else start)
  if change is not none { @follow(edit calendar, estates) }
}

pub fn jump(edit world: World, date: Date) {
  world.jump_to(date)
  while world.destination is not none { world.continue_jump() }
}

// A frame lasts for so many tenths of a second at Furrows, and hundredths at any other pace. A jump
// goes to the start of a year, or to one of the changes, and `set_out` leaves one under way.
type Step =
  | frame(u8)
  | pace(Pace)
  | press_follow
  | follow
  | change(Layout)
  | start_over(Layout)
  | go_to_year(u8)
  | go_to_change(u8)
  | set_out
  | drop

type Steps = List<Step> where it.size <= 14

fn compare_with_plain(steps: [Step]) {
  estates = Layout.all.map(layout => layout.estate())
  var world = World.new(rough_ground(), Layout.ridged.estate())
  var diary = Diary { first: :ridged }, calendar = Calendar(), pace = Pace.years
  var is_jumping = false
  for step in steps {
    now = calendar.date()
    match step {
      :frame(length) => {
        seconds = F64(length) / if pace == :furrows { 10.0 } else { 100.0 }
        world.advance(seconds)
        if pace != :paused { calendar.advance(seconds, pace) }
      }
      :pace(chosen) => {
        world.set_pace(chosen)
        (pace, is_jumping) = (chosen, false)
      }
      :press_follow | :follow => {
        if step == :press_follow { pace = :furrows }
        world.set_pace(pace)
        world.skip_to_plowing()
        is_jumping = false
        if pace == :furrows { diary.follow(edit calendar, estates) }
      }
      :change(layout) => {
        world.set_estate(estates[Int(layout)])
        if not is_jumping and diary.changes.all(change => change.0 <= now) {
          diary.change(now, layout)
        }
      }
      :start_over(layout) => {
        (diary, calendar, is_jumping) = (Diary { first: layout }, Calendar(), false)
        world.start_over(rough_ground(), estates[Int(layout)])
      }
      :go_to_year(number) | :go_to_change(number) => {
        change = diary.changes.get(Int(number) % max(diary.changes.size, 1))
        date: Date = if step is :go_to_change(_) and change is some((made, _)) {
          made
        } else {
          max(Date(Int(number) % 64, 0), Calendar().date())
        }

        jump(edit world, date)
        (calendar, pace, is_jumping) = (Calendar.at(date), :paused, false)
      }
      :set_out => {
        world.jump_to(Date(world.latest_year + 100, 0))
        world.continue_jump()
        expect world.date() > now
        (calendar, pace, is_jumping) = (Calendar.at(world.date()), :paused, true)
      }
      :drop => {
        world.drop_changes_ahead()
        diary.changes.retain(change => change.0 <= now)
      }
    }

    plain = diary.wait_until(calendar.date(), estates)
    expect world.calendar == calendar and world.farm.year == plain.year and world.pace == pace
    expect world.farm.land.soils == plain.soils
    expect patch.all(cell => world.farm.land.turns[cell] == Int(plain.turned.has(cell)))
    expect world.farm.estate.layout() == plain.estate.layout()
    expect world.history.changes.map(change => (change.date, change.layout.value))
      == diary.changes.map(change => (change.0, estates[Int(change.1)].layout()))
  }
}

test "whatever is done, in any order, the soil, the date and the history are the plain version's" (
  steps: Steps,
) {
  set_time_limit(5m)
  compare_with_plain(steps)
}

// Steps that are drawn at random seldom leave several changes ahead, so these begin with four.
test "the same goes for a hill that has changes ahead of it" (steps: Steps) {
  set_time_limit(5m)
  var past: List<Step> = [:change(:crossed), :frame(90), :change(:grassed), :pace(:furrows)]
  past += [:frame(200), :change(:divided), :pace(:centuries), :frame(120), :change(:ridged)]
  compare_with_plain(past + [:go_to_year(2)] + steps)
}

test "and for one whose history only changes the plow, once in the middle of a year's plowing" (
  steps: Steps,
) {
  set_time_limit(5m)
  var past: List<Step> = [:pace(:centuries), :frame(120), :change(:ridged_heavy), :frame(120)]
  past += [:press_follow, :frame(40), :change(:ridged), :pace(:years), :frame(200)]
  compare_with_plain(past + [:go_to_year(2), :go_to_year(45), :go_to_change(1)] + steps)
}

// Makes these changes early in Year 2, goes back to before them, and follows a team.
fn follow_through(layouts: [Layout]) -> World {
  var world = World.new(rough_ground(), Layout.ridged.estate())
  for at, layout in layouts {
    jump(edit world, Date(1, 1_000 * (at + 1)))
    world.set_estate(layout.estate())
  }

  jump(edit world, Date(1, 0))
  world.set_pace(:furrows)
  world.skip_to_plowing()
  world
}

test "the skip for following goes on by each change's plans, and stops if they leave no work" {
  crossed = follow_through([:divided, :crossed])
  expect crossed.date() == Layout.crossed.estate().next_work(Date(1, 2_000))
    and crossed.date().tick > 2_000
  expect crossed.farm.estate.layout() == Layout.crossed.estate().layout()

  grassed = follow_through([:divided, :grassed, :ridged])
  expect grassed.date() == Date(1, 2_000) and grassed.has_changes_ahead()
}

test "changes that cancel out leave no mark, even with a frame of no length between them" {
  var world = World.new(rough_ground(), Layout.grassed.estate())
  world.advance(1.0)
  world.set_estate(Layout.ridged.estate())
  expect world.history.changes.map(change => change.date) == [Date(3, 440_000)]

  world.advance(0.0)
  world.set_estate(Layout.grassed.estate())
  expect world.history.changes.is_empty() and world.farm.land.soils == rough_ground()
}

test "following on the bare hill leaves every cell's soil as waiting would" {
  set_time_limit(2m)
  var following = World.new(hillside.soils(), Parish.open_down.estate())
  following.set_pace(:furrows)
  following.advance(140.0)
  var waiting = copy following
  expect waiting.farm.year == 1 and waiting.calendar.month() == "November"

  following.skip_to_plowing()
  following.advance(1.0)
  expect following.farm.year == 1 and following.calendar.month() == "December"
  expect following.farm.land.soils != waiting.farm.land.soils

  // At Furrows, 5,000 ticks pass in a second.
  waiting.advance(F64(following.calendar.tick() - waiting.calendar.tick()) / 5_000.0)
  expect waiting.calendar == following.calendar and waiting.farm.land == following.farm.land
}

// This goes by the teams' poses, as the picture does, and by the cells that are turned.
fn has_team_out(world: World, later: F32) -> Bool {
  world.farm.estate.routes[world.calendar.shown_course()].teams.any(teams => {
    teams.any(team => team.pose_at(world.calendar.season() + later) is not none)
  })
}

test "through four years of following, a team is always out, and no skip misses any plowing" {
  set_time_limit(2m)
  var world = World.new(hillside.soils(), each(Parish.all).estate())
  world.set_pace(:furrows)
  while world.farm.year < 4 {
    world.advance(2.0)
    var waiting = copy world
    world.skip_to_plowing()
    expect has_team_out(world, 0) or has_team_out(world, 2e-6)

    ticks = (world.farm.year - waiting.farm.year) * dates.year_ticks
      + world.calendar.tick()
      - waiting.calendar.tick()
    before = copy waiting.farm.land.soils
    for _ in 0..ticks / 5_000 {
      expect not has_team_out(waiting, 0) and waiting.farm.land.soils == before
      waiting.advance(1.0)
    }
  }
}
