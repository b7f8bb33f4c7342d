// The ground and the ledger of one date, which are kept to compare with the present.
import ../rules/dates { year_label }
import ../rules/soil { Soils }
import ../rules/tally { Tally }
import ./state

pub data Kept { date: Text, soils: Frozen<Soils>, tally: Tally }

pub var kept: Kept? = none

pub fn present_date() -> Text {
  "{year_label(state.world.farm.year)}, {state.world.calendar.month()}"
}

// The ledger is a little behind the soil while the clock runs, so this makes its own tally.
fn keep() {
  farm = state.world.farm
  @kept = Kept { date: present_date(), soils: Frozen.of(farm.land.soils), tally: Tally.of(farm) }
}

// The tabindex lets it take the focus when "Forget it" goes.
pub view Keeping() {
  <div class="keeping" tabindex="-1">
    <button on.click={keep()}>"Keep for comparison"</button>
    if @kept is not none { <button on.click={@kept = none}>"Forget it"</button> }
  </div>
}
