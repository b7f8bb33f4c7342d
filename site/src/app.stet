// The page: it plows the hillside, and draws it on each frame.
import browser
import gpu
import graphics
import shading { Camera2d, Vec2 }
import ./picture/light { Sun }
import ./picture/map { Picture }
import ./picture/scene { Scene }
import ./rules/farm { Farm }
import ./rules/hillside
import ./rules/parishes { Parish }

var screen: HTMLCanvasElement? = none
var has_gpu: Bool? = none

var farm = Farm.new(hillside.soils(), Parish.patchwork.estate())

// A browser may take its GPU away, as after a long sleep, and then have none for a while.
task find_gpu {
  loop {
    @has_gpu = await gpu.start()
    if @has_gpu == true {
      await gpu.lost()
      @has_gpu = none
    }

    await sleep(2s)
  }
}

task play {
  run while @has_gpu == true and @screen is some(canvas)

  var picture = Picture.new(@farm)
  loop {
    now = await Window.next_frame()
    @farm.finish_year()
    graphics.resize_to_display(canvas)
    camera = Camera2d { top_left: Vec2.zero(), size: hillside.size }
    pixel = camera.size.y / F32(max(canvas.height, 1))
    picture.show_soil(@farm)
    picture.draw(canvas, Scene {
      camera,
      pixel,
      sun: Sun.new(305, 24),
      season: 0.7,
      seconds: F32(now / 1000.0),
    })
  }
}

view Page() {
  <main>
    <canvas
      role="img"
      aria-label="A plowed hillside, seen from above"
      on.mount={@screen = element}
    ></canvas>
    if @has_gpu == false { <p>"This page needs WebGPU."</p> }
  </main>
}
