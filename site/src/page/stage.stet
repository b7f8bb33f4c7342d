// The map on the page. It keeps time, and has the world drawn on each frame.
import browser
import gpu
import graphics
import shading { vec2 }
import ../picture/figures
import ../picture/map { Annotations, Picture, Subject }
import ../picture/scene { Scene }
import ../rules/soil { Soils }
import ./camera
import ./choice
import ./comparison
import ./keys
import ./lenses
import ./pointer
import ./sky
import ./state
import ./tools { Toolbar }

var screen: HTMLCanvasElement? = none
var section_screen: HTMLCanvasElement? = none
var has_gpu: Bool? = none

// A browser may take its GPU away, as after a long sleep, and then have none for a while.
task find_gpu {
  loop {
    @has_gpu = await gpu.start()
    if @has_gpu == true {
      await gpu.lost()
      @has_gpu = none
    }

    await sleep(2s)
  }
}

task play {
  run while @has_gpu == true and @screen is some(canvas) and @section_screen is some(section_canvas)

  var picture = Picture.new(state.world.farm, kept_ground(), subject())
  var last_frame = await Window.next_frame(), seconds = 0.0
  loop {
    now = await Window.next_frame()

    // A hidden tab gets no frames, so the gap is limited.
    gap = min(now - last_frame, 100.0) / 1000.0
    (last_frame, seconds) = (now, seconds + gap)
    state.advance(gap)
    picture.follow(state.world.farm, kept_ground(), subject(), F32(seconds))
    graphics.resize_to_display(canvas, most_pixels: 2_500_000)
    graphics.resize_to_display(section_canvas)
    scene = scene_on(canvas, F32(seconds))
    teams = figures.teams(state.world.farm.estate, state.world.calendar.shown_course(), scene)
    if camera.is_following { camera.follow(teams, F32(gap)) }
    picture.draw(canvas, teams, annotations(), scene)
    picture.draw_section(section_canvas, tools.trench, state.world.farm, kept_ground(), scene)
  }
}

fn kept_ground() -> Frozen<Soils>? { comparison.kept?.soils }

fn subject() -> Subject {
  Subject {
    revision: state.world.revision,
    course: state.world.calendar.shown_course(),
    chosen: choice.field,
  }
}

// Contours show which way is downhill, which matters most while a line is being drawn.
fn annotations() -> Annotations {
  Annotations {
    marks: tools.marks() + keys.marks(),
    has_contours: tools.is_drawing() or tools.tool == :hedge or lenses.lens == :change,
  }
}

fn scene_on(canvas: HTMLCanvasElement, seconds: F32) -> Scene {
  size = vec2(F32(max(canvas.width, 1)), F32(max(canvas.height, 1)))
  shown = camera.viewport.camera(size)
  lens = lenses.lens
  season = lens.fixed_season else state.world.calendar.season()
  Scene { camera: shown, pixel: shown.size.y / size.y, sun: sky.sun, lens, season, seconds }
}

pub view Stage() {
  <div class="stage">
    <pointer.Surface>
      <canvas
        class="map"
        role="img"
        aria-label="A hillside of hedged fields, seen from above, with ox teams plowing them"
        on.mount={@screen = element}
      ></canvas>
    </pointer.Surface>
    if @has_gpu == false { <p class="alert no-gpu">"This page needs WebGPU."</p> }
    <Toolbar is_by_keys={keys.is_aiming}/>
  </div>
}

pub view Section() {
  <figure>
    <canvas
      class="section"
      role="img"
      aria-label="A section through the soil, along the dashed line on the map"
      on.mount={@section_screen = element}
    ></canvas>
    <figcaption>
      <span class="key start">"Section, {tools.trench.meters().to_fixed(0)} m long"</span>
      <span class="key topsoil">"Topsoil"</span>
      <span class="key chalk">"Chalk"</span>
      <span class="key first wide-only">"The ground in year 1"</span>
      <span class="wide-only">"The sky is ruled at each meter of height"</span>
      if comparison.kept is some(kept) {
        <span class="key kept">"The kept ground of {kept.date}"</span>
      }
    </figcaption>
  </figure>
}
