// Jumps to other dates, and the field that asks for one.
import ../rules/crops { Date }
import ../rules/years
import ./camera
import ./ledger
import ./state

// The year that the jump under way began plowing from.
var set_out_in = 0

fn jump_to(date: Date) {
  camera.stop_following()
  state.jump_to(date)
  @set_out_in = state.world.farm.year
  ledger.follow_jump()
}

// This doesn't wait for frames, which a slow GPU would hold up.
task plow_on {
  run while state.world.destination is not none

  loop {
    await sleep(4ms)
    state.continue_jump()
    ledger.follow_jump()
  }
}

pub view GoToYear() {
  var typed = ""
  var refusal: Text? = none

  fn go() {
    last_year = state.world.last_year()
    date = years.start_of(@typed, last_year) catch e {
      @refusal = "{e.reason} Type a year from 1 to {last_year.with_commas()}."
      return
    }

    @refusal = none
    jump_to(date)
  }

  <section class="travel" aria-label="Go to a year">
    <form on.submit={go()}>
      <label for="year">"Go to year"</label>
      <input
        id="year"
        inputmode="numeric"
        enterkeyhint="go"
        autocomplete="off"
        aria-invalid={@refusal is not none}
        value={edit @typed}
        on.input={@refusal = none}
      />
      <button>"Go"</button>
      if state.world.destination is some((year, _)) {
        <progress
          aria-label="Going to Year {(year + 1).with_commas()}"
          max={year + 1 - @set_out_in}
          value={state.world.farm.year - @set_out_in}
        ></progress>
      }
    </form>
    if @refusal is some(refusal) { <p class="note danger" role="alert">{refusal}</p> }
  </section>
}
