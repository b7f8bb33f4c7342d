// Keeps time. Showing every season of a fast-running century would only flicker, so the faster
// paces work like a time-lapse film: whole years are plowed between two pictures, while the season
// in the pictures moves on slowly.
import ./crops { Course }
import ./dates { Date, Tick, first_date, year_ticks }
import ./farm { Farm, stays_in_bounds }
import ./grid { Cell }
import ./model { after_years, is_due, plowed_to }

// `seasons` is how many thousandths of a year are shown in a second, and `skips` is how many more
// whole years pass.
pub table Pace | label: Str  | seasons: Size | skips: Size | tip: Str {
  paused       | "Pause"     | 0             | 0           | "Stop the clock"
  furrows      | "Furrows"   | 5             | 0           | "Slow enough to see each pass"
  years        | "Years"     | 20            | 3           | "Three years a second"
  centuries    | "Centuries" | 20            | 20          | "A century in five seconds"
}

const months: List<Text> = [
  "October", "November", "December", "January", "February", "March",
  "April", "May", "June", "July", "August", "September",
]

// Time is counted in whole numbers, so that the date's rules don't depend on rounding. In each
// microsecond, a pace shows some billionths of a year, and skips some millionths.
const shown_year = 1_000_000_000
const skipped_year = 1_000_000

// The pictures' rotation is `courses_ahead` of their seasons, to make up for skipped years.
pub type Calendar {
  shown: Size = first_date.tick * (shown_year / year_ticks),
  skipped: Size = 0,
  courses_ahead: Course = 0,
}
  // The date never runs backward.
  claim every method { @date() >= old @date() }

pub fn Calendar.new() -> Calendar {
  claim result.date() == first_date and result.year() == 0 and result.month() == "March"

  Calendar {}
}

// The pictures show this date's own crops and teams.
pub fn Calendar.at(date: Date) -> Calendar {
  require date.tick < year_ticks
  claim result.date() == date and result.shown_course() == crops.course_of(date.year)

  Calendar { shown: date.year * shown_year + date.tick * (shown_year / year_ticks) }
}

pub fn Calendar.advance(edit self, seconds: F64, pace: Pace) {
  // A pace doesn't change the date by itself. Only the time that's spent at it does.
  claim if microseconds(seconds) == 0 or pace == :paused { @date() == old @date() }
  claim @has_run_from(old self, seconds, pace)

  // At the pace of the furrows, the teams that are shown are the ones that are plowing.
  claim if pace == :furrows { @shown_course() == crops.course_of(@year()) }

  @shown += microseconds(seconds) * pace.seasons
  @skipped += microseconds(seconds) * pace.skips
  if pace == :furrows { @courses_ahead = crops.course_of(@skipped / skipped_year) }
}

pub spec fn Calendar.has_run_from(self, before: Calendar, seconds: F64, pace: Pace) -> Bool {
  @shown == before.shown + microseconds(seconds) * pace.seasons
    and @skipped == before.skipped + microseconds(seconds) * pace.skips
}

// A time that's negative, or isn't a number, counts as none.
fn microseconds(seconds: F64) -> Size {
  claim if 0.0 <= seconds <= 3600.0 { (F64(result) - seconds * 1e6).abs() <= 1.0 }
  claim if not seconds > 0.0 { result == 0 }

  (seconds * 1e6).round().to_int_clamped(0, 1 << 40)
}

// Goes on to the very start of a later tick.
pub fn Calendar.skip_to(edit self, date: Date) {
  require @date() < date and date.tick < year_ticks
  claim @date() == date

  // The teams that are shown are still this year's, if they were before.
  claim if old @shown_course() == crops.course_of(old @year()) {
    @shown_course() == crops.course_of(@year())
  }

  @shown =
    (date.year - @skipped / skipped_year) * shown_year + date.tick * (shown_year / year_ticks)
}

pub fn Calendar.year(self) -> Size { @shown / shown_year + @skipped / skipped_year }

pub fn Calendar.tick(self) -> Tick { @shown % shown_year / (shown_year / year_ticks) }

pub fn Calendar.date(self) -> Date { Date(@year(), @tick()) }

// The same time of year as `tick`, as a fraction for the pictures.
pub fn Calendar.season(self) -> F32 { F32(F64(@shown % shown_year) / F64(shown_year)) }

pub fn Calendar.month(self) -> Str { months[@tick() * 12 / year_ticks] }

// The course of the rotation that the pictures show, which doesn't change as years are skipped.
pub fn Calendar.shown_course(self) -> Course {
  crops.course_of(@shown / shown_year + @courses_ahead)
}

// Does all the plowing that's due. A year that's skipped is plowed like any other.
pub fn Calendar.catch_up(self, edit farm: Farm) {
  claim farm.year == max(old farm.year, @year())
  claim identical(farm.estate, old farm.estate) and farm.land.first == old farm.land.first
  claim stays_in_bounds(old farm.land.soils, farm.land.soils, farm.estate)

  // Every year between is plowed in full, and then this one up to the day.
  claim farm.land == plowed_to(old farm.land, farm.estate, old farm.year, farm.year, @tick())

  // Nothing is left overdue.
  claim every cell: Cell {
    if is_due(farm.estate, farm.year, @tick(), cell) { farm.land.turns[cell] == 1 }
  }

  while farm.year < @year() {
    invariant old farm.year <= farm.year <= max(old farm.year, @year())
    invariant farm.land == after_years(old farm.land, farm.estate, old farm.year, farm.year)

    farm.finish_year()
  }

  farm.plow_until(@tick())
}
