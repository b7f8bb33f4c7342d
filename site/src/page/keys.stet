// What the keyboard does on the map. A cross stands in for the pointer, and the view follows it.
import shading { Vec2, floor, vec2 }
import ../picture/overlay { Mark }
import ../rules/geometry { nearest_on_map }
import ./camera
import ./tools

// How many cells an arrow moves the cross while Shift is held.
const stride: F32 = 10

// A click gives the map the focus too, so the cross only shows once a key has been used there.
pub var is_aiming = false

fn cross() -> Vec2 { nearest_on_map(camera.viewport.center).map(floor) + 0.5 }

pub fn press(event: KeyEvent) {
  if event.ctrl or event.alt or event.meta { return }
  step = if event.shift { stride } else { 1 }
  match event.key {
    "ArrowLeft" => move_cross(vec2(-step, 0))
    "ArrowRight" => move_cross(vec2(step, 0))
    "ArrowUp" => move_cross(vec2(0, -step))
    "ArrowDown" => move_cross(vec2(0, step))
    "Enter" => if not event.repeat { tools.begin_or_end(cross()) }
    "Escape" => return leave()
    else => return
  }

  @is_aiming = true
  camera.stop_following()
  event.prevent_default()
}

// The Tab key that brings the focus to the map is let go on it.
pub fn release(event: KeyEvent) {
  if event.key == "Tab" { @is_aiming = true }
}

pub fn leave() {
  if @is_aiming { tools.cancel() }
  @is_aiming = false
}

fn move_cross(by: Vec2) {
  camera.center_on(nearest_on_map(cross() + by))
  tools.stretch_to(cross())
}

pub fn marks() -> List<Mark> {
  if @is_aiming { overlay.cross(cross(), 4 / camera.viewport.zoom) } else { [] }
}
