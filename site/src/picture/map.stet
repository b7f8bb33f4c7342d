// Draws the hillside from above, and keeps what that needs on the GPU.
import browser
import gpu
import graphics { Frame, Grid, RenderPass }
import shading { Rgb, Vec2, black, gray, smoothstep, transparent }
import ../rules/crops { Course }
import ../rules/estate { Estate }
import ../rules/farm { Farm }
import ../rules/grid { Cell }
import ./arable { Place }
import ./figures { Figure }
import ./foliage { Plant }
import ./light { develop }
import ./meadow
import ./paints
import ./scene { Scene }
import ./shapes
import ./sprites
import ./terrain { Sample, Terrain }
import ./tillage { Tillage }

pub type Picture {
  samples: Grid<Sample>,
  tillage: Tillage,
  grazing: List<Vec2> = [],
  hedge_plants: Map<Cell, Plant> = Map(),
  plants: gpu.Buffer<Plant>,
}

pub fn Picture.new(farm: Farm, course: Course) -> Picture {
  var picture = Picture {
    samples: terrain.samples_of(farm),
    tillage: Tillage.new(farm.estate, course),
    plants: gpu.Buffer.of(List<Plant>()),
  }

  picture.show_hedges(farm.estate, -9)
  picture
}

pub fn Picture.show_soil(edit self, farm: Farm) { @samples = terrain.samples_of(farm) }

pub fn Picture.show_tillage(edit self, estate: Estate, course: Course) {
  @tillage = Tillage.new(estate, course)
}

pub fn Picture.show_hedges(edit self, estate: Estate, now: F32) {
  @grazing = figures.grazing_places(estate)
  foliage.follow_hedges(edit @hedge_plants, estate.fields.covers, now)
  plants = @hedge_plants.values() + foliage.woods()
  @plants = gpu.Buffer.of(plants.sorted_by(plant => (plant.radius * 100).to_int_clamped()))
}

pub fn Picture.draw(self, canvas: HTMLCanvasElement, teams: List<Figure>, scene: Scene) {
  crowd = gpu.Buffer.of(figures.cottages + @grazing.map(home => figures.sheep(home, scene)) + teams)
  var frame = Frame.new(canvas)
  terrain = Terrain.render(edit frame, @samples, scene.sun)
  shadows = frame.render_to_texture(
    frame.width,
    frame.height,
    transparent,
    format: :r8,
    (edit pass) => { @draw_shadows(edit pass, crowd, scene) },
  )

  frame.render_to_screen(black, (edit pass) => {
    pass.camera = scene.camera
    pass.fill(pixel => @ground_at(pixel.position_2d(), terrain, shadows.sample(pixel.uv).r, scene))
    sprites.draw(
      edit pass,
      crowd,
      :alpha,
      figure => figure.quad(),
      (at, figure) => shapes.color_at(figure, at, terrain.at(figure.at), scene),
    )
    sprites.draw(
      edit pass,
      @plants,
      :alpha,
      plant => plant.quad(scene),
      (at, plant) => { plant.color_at(at, scene, terrain.sunlight_at(plant.at)) },
    )
  })
}

fn Picture.draw_shadows(self, edit pass: RenderPass, crowd: gpu.Buffer<Figure>, scene: Scene) {
  pass.camera = scene.camera
  sprites.draw(
    edit pass,
    crowd,
    :max,
    figure => figure.shadow_quad(scene),
    (at, figure) => gray(figure.shadow_at(at, scene)).opaque(),
  )
  sprites.draw(
    edit pass,
    @plants,
    :max,
    plant => plant.shadow_quad(scene),
    (at, plant) => { gray(plant.shadow_at(at, scene)).opaque() },
  )
}

fn Picture.ground_at(self, at: Vec2, terrain: Terrain, shadow: F32, scene: Scene) -> Rgb {
  (spot, grain) = (terrain.at(at), scene.grains(at))
  var color = meadow.wild_ground(at, spot, grain, scene)
  if scene.lens == :change {
    color = color.mix(paints.change(spot.rise), smoothstep(0.3, 0.5, spot.openness))
  } else if @tillage.work_at(at) is some(work) {
    place = Place.new(at, spot, grain, work, @tillage.due_at(at, work.furrows), scene)
    past_verge = smoothstep(0.68, 0.82, spot.openness + 0.06 * (grain.tufts + grain.specks))
    color = color.mix(place.color(scene), past_verge)
  }

  develop(color * scene.light(at, spot.slope, spot.sunlight * (1 - shadow)))
}
