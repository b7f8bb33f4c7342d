// The Start over menu, which begins a new hill.
import icons { Icon }
import widgets/dialog
import widgets/menus
import ../rules/parishes { Parish }
import ./camera
import ./choice
import ./ledger
import ./state
import ./undo_steps

pub view StartOver() {
  <menus.Menu class="ghost">
    view label() { <Icon name={icons.sprout}/>"Start over" }
    for parish in Parish.all {
      <menus.MenuItem on.click={start_over(parish)}>{parish.label}</menus.MenuItem>
    }
  </menus.Menu>
}

action start_over(parish: Parish) {
  skip if running

  if state.world.is_altered {
    is_agreed = await dialog.confirm(
      "Start over with “{parish.label}”?",
      detail: "Your hedges, plans and plowing will be lost.",
      accept: "Yes, start over",
      decline: "Keep this hill",
      is_destructive: true,
    )
    if not is_agreed { return }
  }

  state.start_over(parish)
  choice.start_over()
  undo_steps.clear()
  camera.start_over()
  ledger.start_over()
}
