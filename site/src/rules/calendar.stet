// Keeps time. Showing every season of a fast-running century would only flicker, so the faster
// paces work like a time-lapse film: whole years are plowed between two pictures, while the season
// in the pictures moves on slowly.
import ./crops { Course, Tick }
import ./farm { Farm, stays_in_bounds }
import ./grid { Cell }
import ./model { after_years, is_due, plowed_to }

// `seasons` is the part of a year that's shown in a second, and `skips` is how many more years
// pass.
pub table Pace | label: Str  | seasons: F64 | skips: F64 | tip: Str {
  paused       | "Pause"     | 0.0          | 0.0        | "Stop the clock"
  furrows      | "Furrows"   | 1.0 / 200.0  | 0.0        | "Slow enough to see each pass"
  years        | "Years"     | 1.0 / 50.0   | 3.0        | "Three years a second"
  centuries    | "Centuries" | 1.0 / 50.0   | 20.0       | "A century in five seconds"
}

const months: List<Text> = [
  "October", "November", "December", "January", "February", "March",
  "April", "May", "June", "July", "August", "September",
]

// It begins in early March, when some fields are green and the rest are being plowed.
// The pictures' rotation is `courses_ahead` of their seasons, to make up for skipped years.
pub type Calendar { shown: F64 = 0.42, skipped: F64 = 0.0, courses_ahead: Course = 0 }

pub fn Calendar.new() -> Calendar { Calendar {} }

pub fn Calendar.advance(edit self, seconds: F64, pace: Pace) {
  // A pace doesn't change the date by itself. Only the time that's spent at it does.
  claim if seconds == 0.0 { @year() == old @year() and @month() == old @month() }

  // At the pace of the furrows, the teams that are shown are the ones that are plowing.
  claim if pace == :furrows { @shown_course() == crops.course_of(@year()) }

  @shown += seconds * pace.seasons
  @skipped += seconds * pace.skips
  if pace == :furrows { @courses_ahead = crops.course_of(whole(@skipped)) }
}

// Goes on to the autumn, if the year's plowing is nearly over.
pub fn Calendar.skip_to_plowing(edit self) {
  if @season() > 0.5 { @shown = @shown.floor() + 1.1 }
}

fn whole(years: F64) -> Size { years.to_int_clamped(0, 1 << 40) }

pub fn Calendar.year(self) -> Size { whole(@shown) + whole(@skipped) }

pub fn Calendar.season(self) -> F32 { F32(@shown - @shown.floor()) }

pub fn Calendar.tick(self) -> Tick { crops.tick_at(@season()) }

pub fn Calendar.month(self) -> Str { months[(@season() * 12).to_int_clamped(0, 11)] }

// The course of the rotation that the pictures show, which doesn't change as years are skipped.
pub fn Calendar.shown_course(self) -> Course { crops.course_of(whole(@shown) + @courses_ahead) }

// Does all the plowing that's due. A year that's skipped is plowed like any other.
pub fn Calendar.catch_up(self, edit farm: Farm) {
  claim farm.year == max(old farm.year, @year())
  claim identical(farm.estate, old farm.estate) and farm.land.first == old farm.land.first
  claim stays_in_bounds(old farm.land.soils, farm.land.soils, farm.estate)

  // Every year between is plowed in full, and then this one up to the day.
  claim farm.land == plowed_to(old farm.land, farm.estate, old farm.year, farm.year, @tick())

  // Nothing is left overdue.
  claim every cell: Cell {
    if is_due(farm.estate, farm.year, @tick(), cell) { farm.land.turns[cell] == 1 }
  }

  while farm.year < @year() {
    invariant identical(farm.estate, old farm.estate) and farm.land.first == old farm.land.first
    invariant old farm.year <= farm.year <= max(old farm.year, @year())
    invariant stays_in_bounds(old farm.land.soils, farm.land.soils, farm.estate)
    invariant farm.land == after_years(old farm.land, farm.estate, old farm.year, farm.year)

    farm.finish_year()
  }

  farm.plow_until(@tick())
}
