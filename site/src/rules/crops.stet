// The farming year, which begins in October, and the four crops that each field grows in turn.

// A time of year is counted in ticks where the order of events matters, and is otherwise a
// fraction.
pub const year_ticks = 1_000_000
pub type Tick = Int where 0 <= it <= year_ticks

pub const course_count = 4
pub type Course = Int where 0 <= it < course_count

// A field's plowing starts at its crop's `plowed_from`, and is over within this much of a year.
pub const plowing_time: F32 = 0.38

pub table Crop | plowed_from: F32 {
  wheat        | 0.01
  flax         | 0.3
  beans        | 0.1
  barley       | 0.21
}

pub fn course_of(year: Size) -> Course { year % course_count }

pub fn tick_at(time_of_year: F32) -> Tick {
  (time_of_year * F32(year_ticks)).to_int_clamped(0, year_ticks)
}
