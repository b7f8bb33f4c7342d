// The world as it stands, and the choices that the person has made about it.
import ../picture/scene { Lens }
import ../rules/calendar { Calendar, Pace }
import ../rules/farm { Farm }
import ../rules/hillside
import ../rules/parishes { Parish }

pub var farm = Farm.new(hillside.soils(), Parish.patchwork.estate())
pub var calendar = Calendar()
pub var pace = Pace.years
pub var lens = Lens.seasons

pub fn advance(seconds: F64) {
  @calendar.advance(seconds, @pace)
  @calendar.catch_up(edit @farm)
}

pub fn set_pace(pace: Pace) { @pace = pace }

pub fn set_lens(lens: Lens) { @lens = lens }
