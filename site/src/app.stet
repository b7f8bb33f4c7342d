// The page: it plows the hillside, and draws it on each frame.
import browser
import gpu
import graphics
import shading { Camera2d, Vec2 }
import ./picture/light { Sun }
import ./picture/map
import ./picture/terrain
import ./rules/estate { Estate }
import ./rules/farm { Farm }
import ./rules/fields { Fields }
import ./rules/hillside
import ./rules/plan { Plan }

var screen: HTMLCanvasElement? = none
var has_gpu: Bool? = none

var farm = Farm.new(
  hillside.soils(),
  Estate.new(Fields.survey(hillside.covers()), [
    Plan { name: "The Down", pattern: :ridges, bearing: 20 },
  ]),
)

// A browser may take its GPU away, as after a long sleep, and then have none for a while.
task find_gpu {
  loop {
    @has_gpu = await gpu.start()
    if @has_gpu == true {
      await gpu.lost()
      @has_gpu = none
    }

    await sleep(2s)
  }
}

task play {
  run while @has_gpu == true and @screen is some(canvas)

  loop {
    _ = await Window.next_frame()
    @farm.finish_year()
    graphics.resize_to_display(canvas)
    camera = Camera2d { top_left: Vec2.zero(), size: hillside.size }
    map.draw(canvas, terrain.samples_of(@farm), camera, Sun.new(305, 24))
  }
}

view Page() {
  <main>
    <canvas
      role="img"
      aria-label="A plowed hillside, seen from above"
      on.mount={@screen = element}
    ></canvas>
    if @has_gpu == false { <p>"This page needs WebGPU."</p> }
  </main>
}
