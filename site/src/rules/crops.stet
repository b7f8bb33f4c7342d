// The farming year, which begins in October, and the four crops that each field grows in turn.

// A time of year is counted in ticks where the order of events matters, and is otherwise a
// fraction.
pub const year_ticks = 1_000_000
pub type Tick = Int where 0 <= it <= year_ticks

// How many years are over, and the time of this one.
pub type Date = (Size, Tick)

pub const course_count = 4
pub type Course = Int where 0 <= it < course_count

// A field's plowing starts at its crop's `plowed_from`, and is over within this much of a year.
pub const plowing_time: F32 = 0.34

pub table Crop | plowed_from: F32 {
  wheat        | 0.01
  flax         | 0.24
  sainfoin     | 0.08
  barley       | 0.18
}

// How well a crop grows in this many meters of topsoil. It's about 1 on the unplowed hillside, and
// since each extra inch helps less than the last, a deep bank doesn't make up for a bare knoll.
pub fn fertility(topsoil: F32) -> F32 { 0.1 + 1.4 * topsoil / (topsoil + 0.25) }

pub fn course_of(year: Size) -> Course { year % course_count }

pub fn tick_at(time_of_year: F32) -> Tick {
  (time_of_year * F32(year_ticks)).to_int_clamped(0, year_ticks)
}
