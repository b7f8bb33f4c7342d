import ./dates
import ./farm { estate_of }
import ./geometry { bearing_of }
import ./hillside
import ./land { slope }
import ./parishes { Parish }
import ./plan { Plan }

test "years are skipped without disturbing the season or the crops that are shown" {
  var calendar = Calendar()
  calendar.advance(10.1, :centuries)
  expect calendar.year() == 202 and calendar.month() == "May" and calendar.shown_course() == 0
}

test "at the pace of the furrows, the course that's shown is the one being plowed" (tenths: u8) {
  var calendar = Calendar()
  calendar.advance(F64(tenths) / 10.0, :centuries)
  calendar.advance(F64(tenths), :furrows)
  expect calendar.shown_course() == crops.course_of(calendar.year())
}

test "at Furrows, a crosswise field's teams run the way that this year's furrows do" {
  year = each(101..=104)
  estate = estate_of(List.filled(12, ".".repeat(12)), :crossed, 0)
  var calendar = Calendar()
  calendar.advance((F64(year) + 0.5) / 20.0, :centuries)
  calendar.advance(0.2, :furrows)
  expect calendar.year() == year and calendar.month() == "April"

  // The furrows run north in the first year, and turn a quarter in each one after it.
  teams = estate.routes[calendar.shown_course()].teams[0]
  expect not teams.is_empty()
  expect teams.all(team => bearing_of(team.furrows.ahead) == year % 4 * 90)
}

// Each spell is so many eighths of a second at one pace.
test "the date depends only on how long each pace has run" (spells: List<(Pace, u8)>) {
  // This keeps the season clear of the ends of months, where rounding would decide.
  var calendar = Calendar()
  calendar.advance(1.0 / 64.0, :furrows)

  var slow = 0, fast = 0, eighths_skipped = 0
  for (pace, eighths) in spells {
    calendar.advance(F64(eighths) / 8.0, pace)
    match pace {
      :paused => {}
      :furrows => slow += eighths
      :years => (fast, eighths_skipped) = (fast + eighths, eighths_skipped + 3 * Int(eighths))
      :centuries => (fast, eighths_skipped) = (fast + eighths, eighths_skipped + 20 * Int(eighths))
    }

    // The seasons go round in 200 seconds at Furrows and in 50 otherwise, from early March.
    seasons = 672 + slow + 4 * fast
    expect calendar.year() == seasons / 1_600 + eighths_skipped / 8
    expect calendar.month() == months[seasons % 1_600 * 12 / 1_600]
  }
}

test "a pause stops the clock" {
  var calendar = Calendar()
  calendar.advance(0.5, :years)
  before = copy calendar
  calendar.advance(60.0, :paused)
  expect calendar == before
}

test "skipped years are all plowed" {
  start = Farm.new(slope(9_000).soils, estate_of(["........"], :crossed, 0))
  var hurried = copy start, patient = copy start, calendar = Calendar()
  calendar.advance(0.5, :centuries)
  calendar.catch_up(edit hurried)
  for _ in 0..10 { patient.finish_year() }
  patient.plow_until(dates.tick_at(calendar.season()))
  expect hurried.year == 10 and hurried.land.soils == patient.land.soils
}

test "pasture that's plowed up in March gets its overdue plowing, and each cell is turned once" {
  var farm = Farm.new(hillside.soils(), Parish.open_down.estate()), calendar = Calendar()
  ridges = copy farm.estate
  farm.set_estate(ridges.with_plan(0, Plan { ..ridges.plans[0], pattern: :pasture }))
  calendar.advance(1.0, :centuries)
  calendar.catch_up(edit farm)
  farm.set_estate(ridges)
  expect calendar.month() == "March" and farm.land.soils == hillside.soils()

  calendar.advance(0.1, :years)
  calendar.catch_up(edit farm)
  expect farm.year == 20
  expect farm.land.turns == ridges.fields.covers.map(cover => Int(cover == :open))
}

test "a skip lands on its day, whatever years have been skipped before" {
  var calendar = Calendar()
  calendar.advance(10.1, :centuries)
  calendar.skip_to(Date(203, 250_000))
  expect calendar.year() == 203 and calendar.month() == "January" and calendar.season() == 0.25
}

test "a frame whose time is negative, or isn't a number, leaves the date alone" {
  var calendar = Calendar()
  calendar.advance(1.0, :centuries)
  before = copy calendar
  calendar.advance(each(-0.1, F64.nan()), :centuries)
  expect calendar == before
}

test "the season in the pictures is the time that's plowed up to" (frames: List<(Pace, u16)>) {
  var calendar = Calendar()
  for (pace, milliseconds) in frames {
    calendar.advance(F64(milliseconds) / 1000.0, pace)

    // An F32 can round across the end of a tick.
    expect (dates.tick_at(calendar.season()) - calendar.tick()).abs() <= 1
  }
}
