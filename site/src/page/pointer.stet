// What the mouse and fingers do on the map.
import shading { Vec2, vec2 }
import extra/gestures { Motion }
import extra/zoomable/buttons { Buttons }
import ../picture/viewport { Viewport, most_zoom }

pub var viewport = Viewport()
var pointers = gestures.Pointers.new()

fn size_of(event: PointerEvent) -> Vec2 {
  vec2(F32(max(event.width, 1.0)), F32(max(event.height, 1.0)))
}

fn move_map(motion: Motion, event: PointerEvent) {
  to = vec2(F32(motion.x), F32(motion.y))
  @viewport.shift(to - vec2(F32(motion.dx), F32(motion.dy)), to, F32(motion.scale), size_of(event))
}

pub view Surface(children: view()) {
  <div
    class="surface"
    on.pointerdown={@pointers.press(event)}
    on.pointermove={if @pointers.move(event) is some(motion) { move_map(motion, event) }}
    on.pointerup={@pointers.lift(event)}
    on.pointercancel={@pointers.cancel(event)}
    on.wheel.prevent={move_map(gestures.wheel(event, always_zooms: true), event)}
  >
    children()
  </div>
  <Buttons
    can_zoom_in={@viewport.zoom < most_zoom}
    can_zoom_out={@viewport.zoom > 1}
    on.zoom={@viewport.zoom_by(F32(value))}
  />
}
