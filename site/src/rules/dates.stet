// Dates in the farming year, which begins in October. The code counts years from 0, and the page
// writes them from 1.

// A time of year is counted in ticks where the order of events matters, and is otherwise a
// fraction.
pub const year_ticks = 1_000_000
pub type Tick = Int where 0 <= it <= year_ticks

pub fn tick_at(time_of_year: F32) -> Tick {
  (time_of_year * F32(year_ticks)).to_int_clamped(0, year_ticks)
}

// How many years are over, and the time of this one.
pub data Date { year: Size, tick: Tick }

Date is Ordered

pub fn Date.new(year: Size, tick: Tick) -> Date { Date { year, tick } }

// A hill begins in early March, when some fields are green and the rest are being plowed.
pub const first_date = Date(0, year_ticks * 42 / 100)

// The number that a person knows a year by.
pub fn year_number(year: Size) -> Size { year + 1 }

pub fn year_label(year: Size) -> Text { "Year {year_number(year).with_commas()}" }
