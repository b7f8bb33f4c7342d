// Jumps to other dates, which are asked for by a year or by a line of the history.
import widgets/dialog
import ../rules/chronicle
import ../rules/dates { Date, year_label }
import ../rules/years
import ./camera
import ./ledger
import ./state
import ./undo_steps

// The year that the jump under way began plowing from.
var set_out_in = 0

fn set_out_for(date: Date) {
  camera.stop_following()
  undo_steps.end_run()
  state.jump_to(date)
  @set_out_in = state.world.farm.year
  ledger.follow_jump()
}

// This doesn't wait for frames, which a slow GPU would hold up.
task plow_on {
  run while state.world.destination is not none

  loop {
    await sleep(4ms)
    state.continue_jump()
    ledger.follow_jump()
  }
}

action change_from_here() {
  skip if running

  state.set_pace(:paused)
  is_agreed = await dialog.confirm(
    "Drop the changes that lie ahead?",
    detail: "They'll be gone from the history, and there will be nothing to undo.",
    accept: "Yes, drop them",
    decline: "Keep them",
    is_destructive: true,
  )
  if not is_agreed { return }
  state.drop_changes_ahead()
  undo_steps.clear()
}

pub view GoToYear() {
  var typed = ""
  var refusal: Text? = none

  fn go() {
    last_year = state.world.last_year()
    date = years.start_of(@typed, last_year) catch e {
      @refusal = "{e.reason} Type a year from 1 to {last_year.with_commas()}."
      return
    }

    @refusal = none
    set_out_for(date)
  }

  // The tabindex lets it take the focus when "Change from here" goes.
  <section class="travel" aria-label="Jumping" tabindex="-1">
    <form on.submit={go()}>
      <label for="year">"Go to year"</label>
      <input
        id="year"
        inputmode="numeric"
        enterkeyhint="go"
        autocomplete="off"
        aria-invalid={@refusal is not none}
        value={edit @typed}
        on.input={@refusal = none}
      />
      <button>"Go"</button>
      if state.world.destination is some(destination) {
        <progress
          aria-label="Going to {year_label(destination.year)}"
          max={destination.year + 1 - @set_out_in}
          value={state.world.farm.year - @set_out_in}
        ></progress>
      }
    </form>
    if @refusal is some(refusal) { <p class="note danger" role="alert">{refusal}</p> }
    if state.world.has_changes_ahead() {
      <div class="beside">
        <p class="note">"Changes lie ahead."</p>
        <button on.click={change_from_here()}>"Change from here"</button>
      </div>
    }
  </section>
}

// The world changes on every frame, and this keeps the lines from being worked out as often.
live history = state.world.history
live lines = chronicle.lines_of(@history)

pub view HistoryList() {
  <section class="history" aria-label="History">
    <h2>"History"</h2>
    if @lines.is_empty() {
      <p class="note">
        "Nothing has been changed. Your changes to hedges and plans are listed here."
      </p>
    } else {
      <ol>
        for line in @lines key line.date.year {
          is_ahead = line.date > state.world.date()
          <li class.ahead={is_ahead}>
            <button class="plain" on.click={set_out_for(line.date)}>
              <strong>"{year_label(line.date.year)} "</strong>
              if is_ahead { <span class="badge">"ahead "</span> }
              <span class="note">{line.account}</span>
            </button>
          </li>
        }
      </ol>
    }
  </section>
}
