// Where the sun stands, and the dial that moves it. Angles are in degrees.
import shading { Vec2, vec2 }
import ../picture/light { Sun }
import ../rules/geometry { bearing_of }
import ./slider { Slider }

const lowest = 4
const evening = 8
const highest = 60

var bearing: Int = 320
var elevation = 20

pub live sun = Sun.new(F32(@bearing), F32(@elevation))

// On the dial, the horizon is 1 from the center, and the sky overhead is in the middle.
live knob: Vec2 = @sun.toward * (1 - F32(@elevation) / 75)

pub action lower_sun() {
  restart if running

  while @elevation > evening {
    await sleep(120ms)
    @elevation -= (@elevation - evening).ceil_div(8)
  }
}

fn set_elevation(elevation: Int) {
  lower_sun.stop()
  @elevation = elevation
}

fn drag_sun(event: PointerEvent) {
  at = vec2(F32(event.x / event.width - 0.5), F32(event.y / event.height - 0.5)) * 2.4
  @bearing = bearing_of(at)
  set_elevation(((1 - at.length()) * 75).round().to_int_clamped(lowest, highest))
}

pub view SunDial() {
  var is_held = false

  <div class="sun">
    <svg
      viewBox="-1.2 -1.2 2.4 2.4"
      role="img"
      aria-label="The sun's place in the sky"
      on.pointerdown={
        @is_held = true
        drag_sun(event)
      }
      on.pointermove={if @is_held { drag_sun(event) }}
      on.pointerup={@is_held = false}
      on.pointercancel={@is_held = false}
    >
      <circle class="horizon" r="1"/>
      <circle class="ring" r="0.5"/>
      <line x2={@knob.x} y2={@knob.y}/>
      <circle class="knob" cx={@knob.x} cy={@knob.y} r="0.19"/>
    </svg>
    <label>
      "Sun's height"
      <Slider min={lowest} max={highest} at={@elevation} on.input={set_elevation(value)}/>
    </label>
    <label>
      "Sun's bearing" <Slider min={0} max={359} at={@bearing} on.input={@bearing = value}/>
    </label>
  </div>
}
