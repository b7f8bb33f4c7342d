// Draws the hillside from above, and keeps what that needs on the GPU.
import browser
import gpu
import graphics { Frame, Grid, RenderPass }
import shading { Rgb, Vec2, black, gray, smoothstep, transparent, vec2 }
import ../rules/crops { Course }
import ../rules/estate { Estate }
import ../rules/farm { Farm }
import ../rules/fields { FieldId }
import ../rules/grid { Cell }
import ../rules/soil { Soils }
import ./arable { Place }
import ./figures { Figure }
import ./foliage { Plant }
import ./light { develop }
import ./meadow
import ./overlay { Mark }
import ./paints
import ./scene { Scene }
import ./section { Trench }
import ./shapes
import ./sprites
import ./terrain { Sample, Terrain }
import ./tillage { Tillage }

// Sending the soil to the GPU takes a few milliseconds, and it changes too slowly to need it more.
const soil_seconds: F32 = 0.08

// Parts of the picture are slow to make, so they're only made again when one of these changes.
pub data Subject { revision: Int, course: Course, chosen: FieldId? }

pub type Picture {
  subject: Subject,
  samples: Grid<Sample>,
  sampled_at: F32 = -1,
  tillage: Tillage,
  chosen_mask: Grid<F32>,
  grazing: List<Vec2> = [],
  hedge_plants: Map<Cell, Plant> = Map(),
  plants: gpu.Buffer<Plant>,
}

pub fn Picture.new(farm: Farm, kept: Frozen<Soils>?, subject: Subject) -> Picture {
  var picture = Picture {
    subject,
    samples: terrain.samples_of(farm, kept),
    tillage: Tillage.new(farm.estate, subject.course),
    chosen_mask: overlay.mask_of(farm.estate.fields, subject.chosen),
    plants: gpu.Buffer.of(List<Plant>()),
  }

  picture.follow_hedges(farm.estate, foliage.long_ago)
  picture
}

pub fn Picture.follow(edit self, farm: Farm, kept: Frozen<Soils>?, subject: Subject, now: F32) {
  before = replace(edit @subject, subject)
  is_revised = subject.revision != before.revision
  if is_revised { @follow_hedges(farm.estate, now) }
  if is_revised or subject.course != before.course {
    @tillage = Tillage.new(farm.estate, subject.course)
  }

  if is_revised or subject.chosen != before.chosen {
    @chosen_mask = overlay.mask_of(farm.estate.fields, subject.chosen)
  }

  if is_revised or now - @sampled_at >= soil_seconds {
    (@samples, @sampled_at) = (terrain.samples_of(farm, kept), now)
  }
}

// The smallest plants come first, so that trees overhang the hedges.
fn Picture.follow_hedges(edit self, estate: Estate, now: F32) {
  @grazing = figures.grazing_places(estate)
  foliage.follow_hedges(edit @hedge_plants, estate.fields.covers, now)
  plants = @hedge_plants.values() + foliage.woods()
  @plants = gpu.Buffer.of(plants.sorted_by(plant => (plant.radius * 100).to_int_clamped()))
}

pub data Annotations { marks: List<Mark>, has_contours: Bool }

pub fn Picture.draw(
  self,
  canvas: HTMLCanvasElement,
  teams: List<Figure>,
  notes: Annotations,
  scene: Scene,
) {
  flock = @grazing.map(home => figures.sheep(home, scene))
  crowd = gpu.Buffer.of(figures.cottages + flock + teams)
  var frame = Frame.new(canvas)
  terrain = Terrain.render(edit frame, @samples, scene.sun)
  shadows = frame.render_to_texture(
    frame.width,
    frame.height,
    transparent,
    (edit pass) => @draw_shadows(edit pass, crowd, scene),
    format: :r8,
  )
  frame.render_to_screen(black, (edit pass) => {
    pass.camera = scene.camera
    pass.fill(pixel => @ground_at(pixel.position_2d(), terrain, shadows.sample(pixel.uv).r, scene))
    @draw_ground_lines(edit pass, notes.has_contours, scene)
    @draw_standing_things(edit pass, crowd, terrain, scene)
    pass.fill_with_alpha(:alpha, pixel => foliage.gloom_at(pixel.position_2d()))
    sprites.draw(
      edit pass,
      gpu.Buffer.of(notes.marks),
      :alpha,
      mark => mark.quad(scene),
      (at, mark) => mark.color_at(at, scene),
    )
  })
}

pub fn Picture.draw_section(
  self,
  canvas: HTMLCanvasElement,
  trench: Trench,
  farm: Farm,
  kept: Frozen<Soils>?,
  scene: Scene,
) {
  section.draw(canvas, trench, farm, kept, @samples, @tillage, scene)
}

fn Picture.draw_ground_lines(self, edit pass: RenderPass, has_contours: Bool, scene: Scene) {
  if has_contours {
    pass.fill_with_alpha(:alpha, pixel => overlay.contours_at(@samples, pixel.position_2d(), scene))
  }

  pass.fill_with_alpha(
    :alpha,
    pixel => overlay.outline_at(@chosen_mask, pixel.position_2d(), scene),
  )
}

fn Picture.draw_standing_things(
  self,
  edit pass: RenderPass,
  crowd: gpu.Buffer<Figure>,
  terrain: Terrain,
  scene: Scene,
) {
  sprites.draw(
    edit pass,
    crowd,
    :alpha,
    figure => figure.quad(),
    (at, figure) => shapes.color_at(figure, at, terrain.at(figure.at), scene),
  )
  sprites.draw(
    edit pass,
    @plants,
    :alpha,
    plant => plant.quad(scene),
    (at, plant) => plant.color_at(at, scene, terrain.sunlight_at(plant.at)),
  )
}

fn Picture.draw_shadows(self, edit pass: RenderPass, crowd: gpu.Buffer<Figure>, scene: Scene) {
  pass.camera = scene.camera
  sprites.draw(
    edit pass,
    crowd,
    :max,
    figure => figure.shadow_quad(scene),
    (at, figure) => gray(figure.shadow_at(at, scene)).opaque(),
  )
  sprites.draw(
    edit pass,
    @plants,
    :max,
    plant => plant.shadow_quad(scene),
    (at, plant) => gray(plant.shadow_at(at, scene)).opaque(),
  )
}

fn Picture.ground_at(self, at: Vec2, terrain: Terrain, shadow: F32, scene: Scene) -> Rgb {
  grain = scene.grains(at)

  // Looking a little astray hides the steps where a bank runs aslant through the cells.
  spot = terrain.at(at + vec2(0.15, 0.25) * grain.tufts + vec2(0, 0.35) * grain.patches)
  var color = meadow.wild_ground(at, spot, grain, scene)
  if scene.lens == :change {
    color = color.mix(paints.change(spot.change), smoothstep(0.3, 0.5, spot.openness))
  } else if @tillage.work_at(at) is some(work) {
    crumbled = at + 0.05 * grain.specks + vec2(0.06, -0.06) * grain.crumbs
    place = Place.new(at, spot, grain, work, @tillage.due_at(crumbled, work.furrows), scene)
    past_verge = smoothstep(0.68, 0.82, spot.openness + 0.06 * (grain.tufts + grain.specks))
    color = color.mix(place.color(scene), past_verge)
  }

  // A hollow sees less of the sky, so furrows show even when the sun shines along them.
  skylight = 1 - shading.clamp(spot.hollow * 1.2, -0.12, 0.25)
  develop(color * skylight * scene.light(at, spot.slope, spot.sunlight * (1 - shadow)))
}
