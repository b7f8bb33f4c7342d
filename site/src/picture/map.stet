// Draws the hillside from above, and keeps what that needs on the GPU.
import browser
import gpu
import graphics { Frame, RenderPass, Texture }
import shading { Rgb, Vec2, black, gray, smoothstep, transparent }
import ../rules/estate { Estate }
import ../rules/farm { Farm }
import ../rules/grid { Cell }
import ./foliage { Plant }
import ./light { develop }
import ./meadow
import ./paints
import ./scene { Scene }
import ./terrain { Sample, Terrain }

pub type Picture {
  samples: gpu.Buffer<Sample>,
  hedge_plants: Map<Cell, Plant> = Map(),
  plants: gpu.Buffer<Plant>,
}

pub fn Picture.new(farm: Farm) -> Picture {
  var picture = Picture { samples: terrain.samples_of(farm), plants: gpu.Buffer.of(List<Plant>()) }
  picture.show_hedges(farm.estate, -9)
  picture
}

pub fn Picture.show_soil(edit self, farm: Farm) { @samples = terrain.samples_of(farm) }

pub fn Picture.show_hedges(edit self, estate: Estate, now: F32) {
  foliage.follow_hedges(edit @hedge_plants, estate.fields.covers, now)
  plants = @hedge_plants.values() + foliage.woods()
  @plants = gpu.Buffer.of(plants.sorted_by(plant => (plant.radius * 100).to_int_clamped()))
}

pub fn Picture.draw(self, canvas: HTMLCanvasElement, scene: Scene) {
  var frame = Frame.new(canvas)
  terrain = Terrain.render(edit frame, @samples, scene.sun)
  shadows = frame.render_to_texture(
    frame.width,
    frame.height,
    transparent,
    format: :r8,
    (edit pass) => { @draw_shadows(edit pass, scene) },
  )

  frame.render_to_screen(black, (edit pass) => {
    pass.camera = scene.camera
    pass.fill(pixel => ground_at(pixel.position_2d(), terrain, shadows.sample(pixel.uv).r, scene))
    pass.draw_quads(
      @plants,
      :alpha,
      plant => plant.quad(scene),
      (pixel, plant) => {
        plant.color_at(pixel.position_2d(), scene, terrain.sunlight_at(plant.at))
      },
    )
  })
}

fn Picture.draw_shadows(self, edit pass: RenderPass, scene: Scene) {
  pass.camera = scene.camera
  pass.draw_quads(
    @plants,
    :max,
    plant => plant.shadow_quad(scene),
    (pixel, plant) => { gray(plant.shadow_at(pixel.position_2d(), scene)).opaque() },
  )
}

fn ground_at(at: Vec2, terrain: Terrain, shadow: F32, scene: Scene) -> Rgb {
  spot = terrain.at(at)
  plowed = smoothstep(0.5, 0.66, spot.plowed + 0.08 * scene.grain(at, 1.5))
  color = meadow.wild_ground(at, spot, scene).mix(paints.earth(spot.paleness), plowed)
  develop(color * scene.light(at, spot.slope, spot.sunlight * (1 - shadow)))
}
