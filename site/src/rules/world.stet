// The farm and its clock. The page keeps one of these, and can only change it by these methods.
import ./calendar { Calendar, Pace }
import ./crops
import ./dates { Date, first_date, year_ticks }
import ./estate { Estate }
import ./farm { Farm, stays_in_bounds }
import ./grid { Cell }
import ./history { History }
import ./model { is_due, is_work_going_on, plowed_to }
import ./replay { estate_at, land_at }
import ./soil { Soils }
import ./tally { Harvest }
import ./waymarks { Waymarks }
import ./years { years_in_reach }

part world_lemmas

// After each run of this many years, the harvest is noted, a waymark may be left, and a jump gives
// the page a turn.
pub const stride = 5

// `is_altered` says whether any hedge or plan has been changed since this hill was begun.
// `destination` is where a jump that's under way is going. `revision` counts the times that the
// hedges and plans have been replaced, so that the picture knows to follow.
pub type World {
  pub readonly farm: Farm,
  pub readonly calendar: Calendar,
  pub readonly pace: Pace,
  pub readonly history: History,
  pub readonly is_altered: Bool = false,
  pub readonly destination: Date? = none,
  pub readonly latest_year: Size = 0,
  pub readonly revision: Int = 0,
  pub readonly harvests: List<Harvest> = [],
  waymarks: Waymarks = Waymarks(),
}
  // The year that's being plowed is the calendar's.
  claim @farm.year == @calendar.year() <= @latest_year and first_date <= @date()
  // However it came to this date, it's just as waiting and making the history's changes would give.
  claim @farm.land == land_at(@farm.land.first, @history, @date())
  claim estate_at(@history, @date()) is some(estate) and identical(@farm.estate, estate)
  claim @waymarks.are_on(@farm.land.first, @latest_year)
  claim every method except [start_over] { @farm.land.first == old @farm.land.first }
  claim every method except [start_over] { @latest_year == max(old @latest_year, @farm.year) }
  // Only a jump can take the date back, or move anything during a pause.
  claim every method except [start_over, jump_to, continue_jump, step_toward] {
    moves_on(old self, self)
  }
  claim if @destination is some(date) {
    @pace == :paused and @date() < date and date.tick < year_ticks
  }
  claim every method except [start_over, set_pace, jump_to, continue_jump] {
    @destination == old @destination
  }
  // Jumping and waiting never alter the history.
  claim every method except [start_over, set_estate, drop_changes_ahead] {
    @history == old @history
  }
  // No change goes unnoticed, and none is forgotten, even if it's undone or dropped.
  claim @is_altered or @history.changes.is_empty()
  claim every method except [start_over] {
    @is_altered or (not old @is_altered and identical(@farm.estate, old @farm.estate))
  }
  claim every method except [start_over, set_estate] { @is_altered == old @is_altered }

pub spec fn stands_still(before: World, after: World) -> Bool {
  after.farm.land == before.farm.land and after.calendar.date() == before.calendar.date()
}

// The date and the soil can only change while the clock runs. Then the date goes forward, and the
// soil changes just as plowing up to that date changes it.
pub spec fn moves_on(before: World, after: World) -> Bool {
  stands_still(before, after) or (before.pace != :paused and has_waited(before, after))
}

// Where a change was made on the way, World's own claims say what the soil is.
spec fn has_waited(before: World, after: World) -> Bool {
  before.date() < after.date()
    and (before.history.count_at_or_before(before.date())
        < before.history.count_at_or_before(after.date())
      or is_plowed_up_to_date(before.farm, after.farm, after.calendar))
}

// All the plowing that's due has been done, by the hedges and plans that stood, and nothing else.
spec fn is_plowed_up_to_date(before: Farm, after: Farm, calendar: Calendar) -> Bool {
  identical(after.estate, before.estate)
    and after.land
      == plowed_to(before.land, before.estate, before.year, calendar.year(), calendar.tick())
    and after.land.first == before.land.first
    and stays_in_bounds(before.land.soils, after.land.soils, before.estate)
    and every cell: Cell {
      if is_due(after.estate, calendar.year(), calendar.tick(), cell) {
        after.land.turns[cell] == 1
      }
    }
}

pub fn World.new(soils: Soils, take estate: Estate) -> World {
  claim result.farm.land.soils == soils and identical(result.farm.estate, estate)
  claim not result.is_altered

  history = History.new(estate.layout())
  World { farm: Farm.new(soils, estate), calendar: Calendar(), pace: :years, history }
}

pub fn World.date(self) -> Date { @calendar.date() }

// The last year that can be asked for, counting from 1.
pub fn World.last_year(self) -> Size { max(years_in_reach, dates.year_number(@latest_year)) }

// Plowing that a change makes overdue waits until the date moves on. Otherwise the soil could
// differ between two changes at the same moment, and they couldn't count as one.
pub fn World.advance(edit self, seconds: F64) {
  claim @pace == old @pace and @calendar.has_run_from(old @calendar, seconds, @pace)
  claim if @pace == :furrows { @calendar.shown_course() == crops.course_of(@farm.year) }

  if @pace == :paused { return }
  var later = @calendar
  later.advance(seconds, @pace)
  while @date() < later.date() {
    invariant @date() <= later.date() and @pace == old @pace and has_gone_on(old self, self)

    spec before = self
    @step_toward(later.date())
    proof waits_add_up(old self, before, self)
  }

  @calendar = later
}

// Plows on toward a later date, but no farther than the next change, which it then makes again.
fn World.step_toward(edit self, date: Date) {
  require @date() < date and date.tick < year_ticks
  proved require @destination is none
  claim old @date() < @date() <= date and @pace == old @pace and @destination is none
  claim has_waited(old self, self)

  // Each step is plowed within the hedges that stood, and passes over no change.
  claim stays_in_bounds(old @farm.land.soils, @farm.land.soils, old @farm.estate)
  claim every change in @history.changes { not old @date() < change.date < @date() }

  end_of_stride = Date((@farm.year / stride + 1) * stride, 0)
  var stop = min(date, end_of_stride)
  change = @history.next_after(@date())
  if change is some(next) { stop = min(stop, next.date) }
  proof replay.waiting_plows(@farm.land, @farm.estate, @history, @date(), stop)
  @calendar.skip_to(stop)
  @calendar.catch_up(edit @farm)
  @latest_year = max(@latest_year, @farm.year)
  if stop == end_of_stride { tally.add_to_chart(edit @harvests, @farm) }
  if change is some(next) and next.date == stop {
    @farm.set_estate(next.layout.estate())
    @revision += 1
  }

  @waymarks.pass(@date(), @farm.land, @harvests, @history)
}

// Goes on to when the next team sets out, unless one is at work. Whatever falls due by then is
// plowed at once, since a pause may come before the next frame.
pub fn World.skip_to_plowing(edit self) {
  claim @pace == old @pace

  // It never passes over a moment when a team is at work, by the plans that stand at that moment.
  claim every date: Date {
    if old @date() <= date < @date() {
      estate_at(@history, date) is some(estate) and not is_work_going_on(estate, date)
    }
  }

  // At Furrows it comes to a team at work, if there's one to come this year or next. Or else it
  // stops at a change that leaves none to come.
  claim if @pace == :furrows and is_work_to_come(old @farm.estate, old @date()) {
    is_work_going_on(@farm.estate, @date())
      or (not is_work_to_come(@farm.estate, @date())
        and any change in @history.changes { change.date == @date() })
  } else {
    identical(self, old self)
  }

  if @pace != :furrows { return }
  while @farm.estate.next_work(@date()) is some(next) and next != @date() {
    invariant every date: Date {
      if old @date() <= date < @date() {
        estate_at(@history, date) is some(estate) and not is_work_going_on(estate, date)
      }
    }

    invariant identical(self, old self)
      or (is_work_to_come(old @farm.estate, old @date())
        and (is_work_to_come(@farm.estate, @date())
          or any change in @history.changes { change.date == @date() }))

    spec before = self
    @step_toward(next)
    proof waits_add_up(old self, before, self)
  }
}

spec fn is_work_to_come(estate: Estate, from: Date) -> Bool {
  any date: Date {
    from <= date and date.year < from.year + 2 and is_work_going_on(estate, date)
  }
}

// Choosing a pace stops a jump at the date that it has reached.
pub fn World.set_pace(edit self, pace: Pace) {
  claim @pace == pace and identical(@farm, old @farm) and @calendar == old @calendar
  claim @destination is none

  (@pace, @destination) = (pace, none)
}

// Pauses, and sets out for a date. The jump is under way until `continue_jump` has got there.
pub fn World.jump_to(edit self, date: Date) {
  require first_date <= date and date.tick < year_ticks
  claim @pace == :paused and (@destination else @date()) == date
  claim @calendar.shown_course() == crops.course_of(@farm.year)

  // It plows on from the present, a waymark or Year 1, whichever is the latest that's early enough.
  var from = @date()
  if @waymarks.latest(@history, date) is some(mark) and not mark.date <= from <= date {
    (from, @harvests) = (mark.date, mark.harvests)
    @farm = Farm.resumed(mark.land, @history.layout_at(from).estate(), from.year)
    @revision += 1
  } else if date < from {
    (from, @harvests) = (first_date, [])
    @farm = Farm.new(@farm.land.first, @history.layout_at(from).estate())
    @revision += 1
  }

  (@calendar, @pace) = (Calendar.at(from), :paused)
  @destination = if from < date { date } else { none }
}

pub fn World.continue_jump(edit self) {
  claim if old @destination is some(date) {
    old @date() < @date() and (@destination else @date()) == date and @pace == :paused
  } else {
    identical(self, old self)
  }

  date = @destination else return
  @destination = none
  @step_toward(date)
  if @date() < date { @destination = date }
}

pub fn World.has_changes_ahead(self) -> Bool {
  claim result == any change in @history.changes { change.date > @date() }

  @history.next_after(@date()) is not none
}

// Nothing can be changed while changes lie ahead, or a jump is under way.
pub fn World.set_estate(edit self, take estate: Estate) {
  claim @farm.land == old @farm.land and @calendar == old @calendar and @pace == old @pace
  claim if old @has_changes_ahead() or old @destination is not none {
    identical(self, old self)
  } else {
    identical(@farm.estate, estate)
  }

  // The history is only touched at this very moment.
  claim @history.first == old @history.first
  claim @history.changes.filter(change => change.date != @date())
    == old @history.changes.filter(change => change.date != @date())

  if @has_changes_ahead() or @destination is not none { return }
  @history.record(@date(), estate.layout())

  // The history keeps only the layout, from which a replay makes this same estate.
  proof replay.layouts_lose_nothing(estate)
  @farm.set_estate(estate)
  (@is_altered, @revision) = (true, @revision + 1)
  proof replay.later_changes_move_nothing(@farm.land.first, old @history, @history, old @date())
  @waymarks.pass(@date(), @farm.land, @harvests, @history)
}

pub fn World.drop_changes_ahead(edit self) {
  claim identical(@farm, old @farm) and @calendar == old @calendar and @pace == old @pace
  claim @history.first == old @history.first
  claim @history.changes == old @history.changes.filter(change => change.date <= @date())

  @history.drop_after(@date())
  proof replay.later_changes_move_nothing(@farm.land.first, old @history, @history, @date())
}

pub fn World.start_over(edit self, soils: Soils, take estate: Estate) {
  claim @farm.land.soils == soils and @farm.land.first == soils and identical(@farm.estate, estate)
  claim every cell: Cell { @farm.land.turns[cell] == 0 }
  claim @farm.year == 0 and @calendar == Calendar() and @pace == old @pace and not @is_altered
  claim @history.changes.is_empty() and @destination is none and @latest_year == 0

  history = History.new(estate.layout())
  farm = Farm.new(soils, estate)
  self = World { farm, calendar: Calendar(), pace: @pace, history, revision: @revision + 1 }
}
