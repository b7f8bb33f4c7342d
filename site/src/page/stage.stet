// The map on the page. It keeps time, and has the world drawn on each frame.
import browser
import gpu
import graphics
import shading { vec2 }
import ../picture/figures
import ../picture/map { Picture }
import ../picture/scene { Scene }
import ./pointer
import ./session
import ./sky

// Sending the soil to the GPU takes a few milliseconds, and it changes too slowly to need it more.
const soil_seconds = 0.08

var screen: HTMLCanvasElement? = none
var has_gpu: Bool? = none

// A browser may take its GPU away, as after a long sleep, and then have none for a while.
task find_gpu {
  loop {
    @has_gpu = await gpu.start()
    if @has_gpu == true {
      await gpu.lost()
      @has_gpu = none
    }

    await sleep(2s)
  }
}

task play {
  run while @has_gpu == true and @screen is some(canvas)

  var course = session.calendar.shown_course(), picture = Picture.new(session.farm, course)
  var last_frame = await Window.next_frame(), seconds = 0.0, soil_shown = -1.0
  loop {
    now = await Window.next_frame()

    // A hidden tab gets no frames, so the gap is limited.
    gap = min(now - last_frame, 100.0) / 1000.0
    (last_frame, seconds) = (now, seconds + gap)
    session.advance(gap)
    if course != session.calendar.shown_course() {
      course = session.calendar.shown_course()
      picture.show_tillage(session.farm.estate, course)
    }

    if seconds - soil_shown >= soil_seconds {
      soil_shown = seconds
      picture.show_soil(session.farm)
    }

    graphics.resize_to_display(canvas, most_pixels: 2_500_000)
    scene = scene_on(canvas, F32(seconds))
    picture.draw(canvas, figures.teams(session.farm.estate, course, scene), scene)
  }
}

fn scene_on(canvas: HTMLCanvasElement, seconds: F32) -> Scene {
  size = vec2(F32(max(canvas.width, 1)), F32(max(canvas.height, 1)))
  camera = pointer.viewport.camera(size)
  lens = session.lens
  season = lens.fixed_season else session.calendar.season()
  Scene { camera, pixel: camera.size.y / size.y, sun: sky.sun, lens, season, seconds }
}

pub view Stage(children: view()) {
  <div class="stage">
    <pointer.Surface>
      <canvas
        class="map"
        role="img"
        aria-label="A hillside of hedged fields, seen from above, with ox teams plowing them"
        on.mount={@screen = element}
      ></canvas>
    </pointer.Surface>
    if @has_gpu == false { <p class="alert no-gpu">"This page needs WebGPU."</p> }
    children()
  </div>
}
