// Draws the hillside from above.
import browser
import gpu
import graphics { Frame }
import shading { Camera2d, black }
import ./light { Sun, develop }
import ./paints
import ./terrain { Sample, Terrain }

pub fn draw(canvas: HTMLCanvasElement, samples: gpu.Buffer<Sample>, camera: Camera2d, sun: Sun) {
  var frame = Frame.new(canvas)
  terrain = Terrain.render(edit frame, samples, sun)
  frame.render_to_screen(black, (edit pass) => {
    pass.camera = camera
    pass.fill(pixel => {
      spot = terrain.at(pixel.position_2d())
      develop(paints.earth(spot.soil.paleness) * sun.light(spot.slope, spot.sunlight))
    })
  })
}
