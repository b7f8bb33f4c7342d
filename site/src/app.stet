// The page: a bar for the passing of time, the map with a section under it, and a panel beside
// them.
import icons { Icon }
import widgets/dialog
import widgets/toasts
import widgets/tooltips
import ./page/camera
import ./page/edits
import ./page/field_card { FieldCard }
import ./page/ghosts { LeaveGhosts }
import ./page/help { Help }
import ./page/ledger { Ledger }
import ./page/lenses { LensPicker }
import ./page/sky { SunDial }
import ./page/stage { Section, Stage }
import ./page/starting_over { StartOver }
import ./page/state
import ./page/travel { GoToYear, HistoryList }
import ./page/undo_steps
import ./rules/calendar { Pace }
import ./rules/dates { year_label }
import ./rules/land { Land }
import ./rules/world { World }

// Soil is only moved by these methods, and World claims that only a jump does so during a pause.
claim never uses Land.turn except [World.advance, World.skip_to_plowing, World.continue_jump]

// The date is only moved by the frames, by following a team, by a jump and by the Start over menu.
claim never uses World.advance except [stage.play]
claim never uses World.skip_to_plowing except [camera.toggle_following, camera.follow]
claim never uses World.jump_to except [travel.set_out_for]
claim never uses World.continue_jump except [travel.plow_on]
claim never uses World.start_over except [starting_over.StartOver]
claim never uses World.new except [state.first_world]

// A hill whose hedges or plans have been changed is never started over unless that's agreed.
claim before World.start_over(hill) { not hill.is_altered or dialog.confirm returned true }

// Changes that lie ahead are never dropped unless that's agreed.
claim before World.drop_changes_ahead(_) { dialog.confirm returned true }
claim never uses World.drop_changes_ahead except [travel.change_from_here]

// No control can change the hedges or the plans without Undo's knowing. Nor can one jump, since
// the one way to set out, above, tells Undo too.
claim never uses World.set_estate except [edits.change, edits.undo]

view Page() {
  <main class="dark" on.keydown={help.press(event)}>
    <div class="first-screen">
      <header>
        <h1>"Centuries of Plowing"</h1>
        <Time/>
        <Actions/>
      </header>
      <Stage/>
    </div>
    <Section/>
    <aside>
      <GoToYear/>
      <FieldCard/>
      <section aria-label="Ways of looking">
        <LensPicker/>
        <SunDial/>
        <LeaveGhosts/>
      </section>
      <Ledger/>
      <HistoryList/>
    </aside>
    <dialog.ConfirmDialog/>
    <toasts.ToastList/>
    <tooltips.Tooltips/>
  </main>
}

view Time() {
  <p class="date">
    <strong>{year_label(state.world.farm.year)}</strong>
    <span>{state.world.calendar.month()}</span>
  </p>
  <div class="segmented" role="group" aria-label="Pace">
    for pace in Pace.all {
      <button
        aria-pressed={pace == state.world.pace and state.world.destination is none}
        data-tip={pace.tip}
        on.click={state.set_pace(pace)}
      >
        {pace.label}
      </button>
    }
  </div>
}

view Actions() {
  <div class="actions">
    <button aria-pressed={camera.is_following} on.click={camera.toggle_following()}>
      <Icon name={icons.binoculars}/>"Follow a team"
    </button>
    <button class="ghost end" disabled={not undo_steps.has_any} on.click={edits.undo()}>
      <Icon name={icons.undo_2}/>"Undo"
    </button>
    <StartOver/>
    <Help/>
  </div>
}
