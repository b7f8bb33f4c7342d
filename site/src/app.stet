// The page: it plows the hillside, and draws it on each frame.
import browser
import gpu
import graphics
import shading { Camera2d, Vec2 }
import ./picture/figures
import ./picture/light { Sun }
import ./picture/map { Picture }
import ./picture/scene { Scene }
import ./rules/calendar { Calendar }
import ./rules/farm { Farm }
import ./rules/hillside
import ./rules/parishes { Parish }

var screen: HTMLCanvasElement? = none
var has_gpu: Bool? = none

var farm = Farm.new(hillside.soils(), Parish.patchwork.estate())
var calendar = Calendar()

// A browser may take its GPU away, as after a long sleep, and then have none for a while.
task find_gpu {
  loop {
    @has_gpu = await gpu.start()
    if @has_gpu == true {
      await gpu.lost()
      @has_gpu = none
    }

    await sleep(2s)
  }
}

task play {
  run while @has_gpu == true and @screen is some(canvas)

  var course = @calendar.shown_course(), picture = Picture.new(@farm, course)
  first_frame = await Window.next_frame()
  var last_frame = first_frame
  loop {
    now = await Window.next_frame()

    // A hidden tab gets no frames, so the gap is limited.
    @calendar.advance(min(now - last_frame, 100.0) / 1000.0, :years)
    last_frame = now
    @calendar.catch_up(edit @farm)
    picture.show_soil(@farm)
    if course != @calendar.shown_course() {
      course = @calendar.shown_course()
      picture.show_tillage(@farm.estate, course)
    }

    graphics.resize_to_display(canvas)
    camera = Camera2d { top_left: Vec2.zero(), size: hillside.size }
    pixel = camera.size.y / F32(max(canvas.height, 1))
    (season, seconds) = (@calendar.season(), F32((now - first_frame) / 1000.0))
    scene = Scene { camera, pixel, sun: Sun.new(320, 20), season, seconds }
    picture.draw(canvas, figures.teams(@farm.estate, course, scene), scene)
  }
}

view Page() {
  <main>
    <canvas
      role="img"
      aria-label="A plowed hillside, seen from above"
      on.mount={@screen = element}
    ></canvas>
    if @has_gpu == false { <p>"This page needs WebGPU."</p> }
  </main>
}
