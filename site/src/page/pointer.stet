// What the mouse and fingers do on the map.
import shading { Vec2, vec2 }
import extra/gestures
import extra/zoomable/buttons { Buttons }
import ../picture/viewport { most_zoom }
import ./camera
import ./keys
import ./tools

var pointers = gestures.Pointers.new()

fn size_of(event: PointerEvent) -> Vec2 {
  vec2(F32(max(event.width, 1.0)), F32(max(event.height, 1.0)))
}

fn place_of(event: PointerEvent) -> Vec2 {
  camera.viewport.place_under(vec2(F32(event.x), F32(event.y)), size_of(event))
}

// One finger or the main button uses the tool. Any other drag moves the map.
fn press(event: PointerEvent) {
  @pointers.press(event)
  keys.leave()
  camera.stop_following()
  if @pointers.count() == 1 and event.button == 0 {
    tools.begin(place_of(event))
  } else {
    tools.cancel()
  }
}

fn drag(event: PointerEvent) {
  motion = @pointers.move(event) else return
  if tools.is_drawing() {
    tools.extend(place_of(event))
  } else {
    camera.move(motion, size_of(event))
  }
}

fn lift(event: PointerEvent) {
  if @pointers.lift(event) and event.button == 0 {
    tools.tap(place_of(event))
  } else {
    tools.finish()
  }
}

// The zoom buttons send a scale of 0 for "Show all".
fn zoom(scale: F64) {
  if scale == 0.0 { camera.show_all() } else { camera.zoom_by(F32(scale)) }
}

pub view Surface(children: view()) {
  <div
    class="surface"
    class.moving={tools.tool == :move}
    tabindex="0"
    role="application"
    aria-label="Map"
    on.keydown={keys.press(event)}
    on.keyup={keys.release(event)}
    on.blur={keys.leave()}
    on.pointerdown={press(event)}
    on.pointermove={drag(event)}
    on.pointerup={lift(event)}
    on.pointercancel={
      @pointers.cancel(event)
      tools.cancel()
    }
    on.wheel.prevent={camera.move(gestures.wheel(event, always_zooms: true), size_of(event))}
  >
    children()
  </div>
  <Buttons
    can_zoom_in={camera.viewport.zoom < most_zoom}
    can_zoom_out={camera.viewport.zoom > 1}
    on.zoom={zoom(value)}
  />
}
