// The farm and its clock. The page keeps one of these, and can only change it by these methods.
import ./calendar { Calendar, Pace }
import ./crops { Date }
import ./estate { Estate }
import ./farm { Farm, stays_in_bounds }
import ./grid { Cell }
import ./history { History }
import ./model { is_due, is_work_going_on, plowed_to }
import ./soil { Soils }

// `is_altered` says whether any hedge or plan has been changed since this hill was begun.
pub type World {
  pub readonly farm: Farm,
  pub readonly calendar: Calendar,
  pub readonly pace: Pace,
  pub readonly history: History,
  pub readonly is_altered: Bool = false,
}
  // The year that's being plowed is the calendar's.
  claim @farm.year == @calendar.year()
  claim every method except [start_over] { moves_on(old self, self) }
  // No change goes unnoticed, and none is forgotten, even if it's undone.
  claim every method except [start_over] {
    @is_altered or (not old @is_altered and identical(@farm.estate, old @farm.estate))
  }
  claim every method except [start_over, set_estate] { @is_altered == old @is_altered }

pub spec fn stands_still(before: World, after: World) -> Bool {
  after.farm.land == before.farm.land and after.calendar.date() == before.calendar.date()
}

// The date and the soil can only change while the clock runs. Then the date goes forward, and the
// soil changes just as plowing up to that date changes it.
pub spec fn moves_on(before: World, after: World) -> Bool {
  stands_still(before, after)
    or (before.pace != :paused
      and after.calendar.date() >= before.calendar.date()
      and is_plowed_up_to_date(before.farm, after.farm, after.calendar))
}

// All the plowing that's due has been done, by the hedges and plans that stood, and nothing else.
spec fn is_plowed_up_to_date(before: Farm, after: Farm, calendar: Calendar) -> Bool {
  identical(after.estate, before.estate)
    and after.land
      == plowed_to(before.land, before.estate, before.year, calendar.year(), calendar.tick())
    and after.land.first == before.land.first
    and stays_in_bounds(before.land.soils, after.land.soils, before.estate)
    and every cell: Cell {
      if is_due(after.estate, calendar.year(), calendar.tick(), cell) {
        after.land.turns[cell] == 1
      }
    }
}

pub fn World.new(soils: Soils, take estate: Estate) -> World {
  claim result.farm.land.soils == soils and identical(result.farm.estate, estate)
  claim not result.is_altered

  history = History.new(estate.layout())
  World { farm: Farm.new(soils, estate), calendar: Calendar(), pace: :years, history }
}

// Plowing that a change makes overdue waits until the date moves on. Otherwise the soil could
// differ between two changes at the same moment, and they couldn't count as one.
pub fn World.advance(edit self, seconds: F64) {
  claim @pace == old @pace and @calendar.has_run_from(old @calendar, seconds, @pace)
  claim if @calendar.date() != old @calendar.date() {
    is_plowed_up_to_date(old @farm, @farm, @calendar)
  }

  claim if @pace == :furrows { @calendar.shown_course() == crops.course_of(@farm.year) }

  if @pace == :paused { return }
  before = @calendar.date()
  @calendar.advance(seconds, @pace)
  if @calendar.date() != before { @calendar.catch_up(edit @farm) }
}

// Goes on to when the next team sets out, unless one is at work. Whatever falls due by then is
// plowed at once, since a pause may come before the next frame.
pub fn World.skip_to_plowing(edit self) {
  claim @pace == old @pace

  // It never passes over a moment when a team is at work.
  claim every date: Date {
    if old @calendar.date() <= date < @calendar.date() { not is_work_going_on(@farm.estate, date) }
  }

  // At Furrows it comes to a team at work, if there's one to come this year or next.
  spec is_work_to_come = any date: Date {
    old @calendar.date() <= date < (old @farm.year + 2, 0)
      and is_work_going_on(old @farm.estate, date)
  }

  claim if @pace == :furrows and is_work_to_come {
    is_work_going_on(@farm.estate, @calendar.date())
  } else {
    identical(self, old self)
  }

  if @pace != :furrows { return }
  next = @farm.estate.next_work(@calendar.date()) else return
  if next == @calendar.date() { return }
  @calendar.skip_to(next)
  @calendar.catch_up(edit @farm)
}

pub fn World.set_pace(edit self, pace: Pace) {
  claim @pace == pace and identical(@farm, old @farm) and @calendar == old @calendar

  @pace = pace
}

pub fn World.set_estate(edit self, take estate: Estate) {
  claim identical(@farm.estate, estate) and @farm.land == old @farm.land
  claim @calendar == old @calendar and @pace == old @pace

  @history.record(@calendar.date(), estate.layout())
  @farm.set_estate(estate)
  @is_altered = true
}

pub fn World.start_over(edit self, soils: Soils, take estate: Estate) {
  claim @farm.land.soils == soils and @farm.land.first == soils and identical(@farm.estate, estate)
  claim every cell: Cell { @farm.land.turns[cell] == 0 }
  claim @farm.year == 0 and @calendar == Calendar() and @pace == old @pace and not @is_altered
  claim @history.changes.is_empty()

  @history = History.new(estate.layout())
  (@farm, @calendar, @is_altered) = (Farm.new(soils, estate), Calendar(), false)
}
