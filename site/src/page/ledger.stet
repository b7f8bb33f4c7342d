// The accounts of the soil and the harvest, and a word when the land passes a milestone.
import widgets/toasts
import ../rules/dates { year_number }
import ../rules/soil { meter }
import ../rules/tally { Harvest, Tally }
import ./comparison { Keeping }
import ./state

table Milestone | news: Str {
  ridges        | "The ground has begun to move. Lower the sun to see it better."
  chalk         | "The plow has reached the chalk, and crops are thinning there."
  bank          | "A bank has risen by more than a meter. Such steps are called lynchets."
  ghosts        | "These earthworks would now outlast their hedges. Try “Leave only ghosts”."
}

fn Milestone.is_reached(self, tally: Tally) -> Bool {
  match self {
    :ridges => tally.highest_rise > meter / 4
    :chalk => tally.chalk >= 2
    :bank => tally.highest_rise > 5 * meter / 4
    :ghosts => tally.highest_rise > 7 * meter / 4
  }
}

pub var tally = Tally.of(state.world.farm)
var first = @tally
var harvests: List<Harvest> = []
var passed = Set<Milestone>()

// Going over every cell is too slow to do on each frame.
task keep_accounts {
  restart on state.world.revision

  loop {
    for milestone in take_stock() {
      // Unlike the rest of the page, a notice writes its year with no comma.
      toasts.show("Year {year_number(state.world.farm.year)}. {milestone.news}", duration: 7s)
    }

    await sleep(400ms)
  }
}

pub fn start_over() { @passed = Set() }

// The notices that a jump passes are skipped.
pub fn follow_jump() { _ = take_stock() }

// Returns the milestones that this hill hadn't reached before.
fn take_stock() -> List<Milestone> {
  year = state.world.farm.year
  @tally = Tally.of(state.world.farm)
  past = [Harvest { year: 0, percent: 100 }] + state.world.harvests
  @harvests = past.filter(point => point.year < year) + [Harvest { year, percent: @tally.harvest }]

  news =
    Milestone.all.filter(milestone => milestone.is_reached(@tally) and not @passed.has(milestone))
  for milestone in news { @passed.add(milestone) }
  news
}

fn in_meters(units: Int) -> Text { "{(F64(units) / F64(meter)).to_fixed(2)} m" }

pub view Ledger() {
  <section aria-label="Ledger">
    <Keeping/>
    if comparison.kept is some(kept) {
      <Compared date={kept.date} kept={kept.tally}/>
    } else {
      <dl class="figures">
        <div><dt>"Highest bank"</dt><dd>{in_meters(@tally.highest_rise)}</dd></div>
        <div><dt>"Deepest cut"</dt><dd>{in_meters(@tally.deepest_fall)}</dd></div>
        <div><dt>"Chalky land"</dt><dd>"{@tally.chalk}%"</dd></div>
      </dl>
    }
    <HarvestChart/>
    <dl class="accounts">
      <Account name="Topsoil" units={@tally.topsoil} first={@first.topsoil}/>
      <Account name="Subsoil" units={@tally.subsoil} first={@first.subsoil}/>
    </dl>
  </section>
}

view Compared(date: Str, kept: Tally) {
  <div class="compared">
    <p>"Now"</p>
    <p class="kept">"Kept"</p>
    <dl>
      <Pair name="Date" now={comparison.present_date()} kept={date}/>
      <Pair
        name="Highest bank"
        now={in_meters(@tally.highest_rise)}
        kept={in_meters(kept.highest_rise)}
      />
      <Pair
        name="Deepest cut"
        now={in_meters(@tally.deepest_fall)}
        kept={in_meters(kept.deepest_fall)}
      />
      <Pair name="Chalky land" now="{@tally.chalk}%" kept="{kept.chalk}%"/>
      <Pair name="Yield" now="{@tally.harvest}%" kept="{kept.harvest}%"/>
    </dl>
  </div>
}

view Pair(name: Str, now: Str, kept: Str) {
  <dt>{name}</dt>
  <dd>{now}</dd>
  <dd class="kept">{kept}</dd>
}

view Account(name: Str, units: Int, first: Int) {
  <dt>{name}</dt>
  <dd>"{units.with_commas()} units"</dd>
  <dd>"{first - units} lost"</dd>
}

// The chart runs down from 100% to at least 50%, and across at least a century.
view HarvestChart() {
  live years = max(@harvests.last()?.year else 0, 100)
  live fall = max(100 - (@harvests.map(point => point.percent).min() else 100), 50)
  live line = @harvests
    .map(point => "{point.year * 270 / @years},{2 + max(100 - point.percent, 0) * 50 / @fall}")
    .join(" ")

  <div class="harvest">
    <p>"The soil yields "<strong>"{@tally.harvest}%"</strong>" of the first harvest"</p>
    <svg viewBox="0 0 270 54" preserveAspectRatio="none" aria-hidden="true">
      <path d="M0 2H270M0 27H270M0 52H270"/>
      <polyline points={@line}/>
    </svg>
  </div>
}
