// "Leave only ghosts", which shows what the hill would keep of its fields if they were given up.
import icons { Icon }
import widgets/toasts
import ./camera
import ./choice
import ./edits
import ./lenses
import ./sky

fn leave_ghosts() {
  if edits.warn_if_hindered() { return }
  edits.grub_up_all_and_sow_grass()

  // A chosen field's outline would be the only line on the map.
  choice.choose_none()
  lenses.pick(:seasons)
  camera.show_all()
  sky.lower_sun()
  toasts.show("The hedges are gone, and the land is down to grass. Move the sun to find them.")
}

pub view LeaveGhosts() {
  <button data-tip="Grub up every hedge, sow grass and lower the sun" on.click={leave_ghosts()}>
    <Icon name={icons.sunset}/>"Leave only ghosts"
  </button>

  // On a phone, the notice that says so may be off the screen from here.
  if edits.hindrance is some(reason) { <p class="note narrow-only">{reason}</p> }
}
