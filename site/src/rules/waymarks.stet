// The land as it lay at dates that a hill has passed through, so that a jump needn't plow from
// Year 1. Each waymark has the changes that led to it, and is only used by a history that has the
// same ones. So none has to be thrown out when the history changes, and a change that's undone at
// once costs nothing.
import ./dates { Date, first_date, year_ticks }
import ./grid { Cell }
import ./history { History }
import ./land { Land }
import ./replay { land_at }
import ./soil { Soils }
import ./tally { Harvest }
import ./world { stride }
import ./years { years_in_reach }

pub type Waymark {
  pub readonly date: Date,
  pub readonly land: Land,
  pub readonly harvests: List<Harvest>,
  past: History,
}
  claim @land == land_at(@land.first, @past, @date)
  claim first_date <= @date
    and @date.tick < year_ticks
    and every cell: Cell { @land.turns[cell] <= 1 }

// A waymark stands at the start of a year, or at the change that has this number. It takes the
// place of one that another history left there.
type Site = year(Size) | change(Size)

// A waymark takes about a megabyte. In a browser, plowing a year takes about 10 ms, and making a
// change again about 60.
const changes_apart = 3

// The world only stops to leave one at a change or at the end of a stride, so this has to be a
// whole number of strides.
const years_apart = 4 * stride

fn site_at(date: Date, history: History) -> Site? {
  if date.year >= years_in_reach { return none }
  if date.tick == 0 and date.year % years_apart == 0 { return :year(date.year) }
  made = history.count_at_or_before(date)
  is_at_change = made > 0 and history.changes[made - 1].date == date
  if is_at_change and made % changes_apart == 0 { :change(made) } else { none }
}

pub type Waymarks { marks: Map<Site, Frozen<Waymark>> }

pub fn Waymarks.new() -> Waymarks { Waymarks { marks: Map() } }

// They're all on the hill that began with this soil, and has been plowed up to this year.
pub spec fn Waymarks.are_on(self, soils: Soils, year: Size) -> Bool {
  every _, mark in @marks { mark.land.first == soils and mark.date.year <= year }
}

// Leaves a waymark, if this date is a site for one.
pub fn Waymarks.pass(edit self, date: Date, land: Land, harvests: List<Harvest>, history: History) {
  proved require land == land_at(land.first, history, date)
  proved require first_date <= date
    and date.tick < year_ticks
    and every cell: Cell { land.turns[cell] <= 1 }
  claim every year: Size {
    if date.year <= year and old @are_on(land.first, year) { @are_on(land.first, year) }
  }

  site = site_at(date, history) else return
  past = history.before(date)
  proof replay.later_changes_move_nothing(land.first, history, past, date)
  @marks[site] = Frozen.of(Waymark { date, land, harvests, past })
}

// The latest one that this history passes through by this date.
pub fn Waymarks.latest(self, history: History, date: Date) -> Frozen<Waymark>? {
  claim if result is some(mark) {
    mark.date <= date and mark.land == land_at(mark.land.first, history, mark.date)
  }

  claim every soils: Soils, year: Size {
    if @are_on(soils, year) and result is some(mark) {
      mark.land.first == soils and mark.date.year <= year
    }
  }

  early = @marks.values().filter(mark => mark.date <= date).sorted_by(mark => mark.date)
  latest = try early.last_where(mark => mark.past == history.before(mark.date))
  proof replay.later_changes_move_nothing(latest.land.first, history, latest.past, latest.date)
  latest
}
