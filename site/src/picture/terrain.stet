// Brings the soil to the GPU, and works out the relief and its shadows there.
import graphics { Frame, Grid, Texture }
import shading { Rgba, Vec2, floor, rgba, smoothstep, transparent, vec2 }
import ../rules/farm { Farm }
import ../rules/geometry { map_size }
import ../rules/grid { cell_meters, columns, rows }
import ../rules/soil { Soils, meter }
import ./cells
import ./light { Sun }

// Heights are measured from here, where a texture's 16 bits hold them most finely.
const middle_height: F32 = 22

// One cell's soil, in meters. `paleness` is the share of subsoil in the mixed soil, and `openness`
// is 1 in a field and 0 elsewhere. `rise` is measured from Year 1, and `change` from the ground
// that's kept for comparison, if any is.
pub data Sample {
  height: F32,
  rise: F32,
  change: F32,
  depth: F32,
  topsoil: F32,
  paleness: F32,
  openness: F32,
}

Sample is vector

pub fn samples_of(farm: Farm, kept: Frozen<Soils>?) -> Grid<Sample> {
  cells.upload(cell => {
    soil = farm.land.soils[cell]
    (height, rise) = (soil.height(), meters(farm.land.rise(cell)))
    Sample {
      height: meters(height),
      rise,
      change: if kept is some(soils) { meters(height - soils[cell].height()) } else { rise },
      depth: meters(soil.depth()),
      topsoil: meters(soil.topsoil),
      paleness: F32(soil.loose_subsoil) / F32(max(soil.depth(), 1)),
      openness: if farm.estate.fields.covers[cell] == :open { 1 } else { 0 },
    }
  })
}

pub fn meters(units: Int) -> F32 { F32(units) / F32(meter) }

pub fn sample_between(samples: Grid<Sample>, at: Vec2) -> Sample {
  samples.sample(at / map_size, (a, b, t) => a + (b - a) * t)
}

// A high sun shows little relief, and a low one would leave half the map in shadow. So heights are
// exaggerated, as on an archaeologist's survey, and less so as the sun sinks.
fn lit_height(samples: Grid<Sample>, at: Vec2, sun: Sun) -> F32 {
  sample = cells.value_at(samples, at)
  hill = sample.height - sample.rise - middle_height
  hill * min(sun.steepness * 2, 1.5) + sample.rise * min(0.2 + sun.steepness * 5, 2.4)
}

// What the shaders know of the ground, for one frame.
pub type Terrain { relief: Texture, soil: Texture, sunlight: Texture }

pub fn Terrain.render(edit frame: Frame, samples: Grid<Sample>, sun: Sun) -> Terrain {
  relief = frame.render_to_texture(columns, rows, transparent, (edit pass) => {
    pass.fill_with_alpha(:replace, pixel => relief_at(samples, pixel.position_2d(), sun))
  })

  soil = frame.render_to_texture(columns, rows, transparent, (edit pass) => {
    pass.fill_with_alpha(:replace, pixel => {
      sample = cells.value_at(samples, pixel.position_2d())
      rgba(sample.openness, sample.change, sample.topsoil, sample.paleness)
    })
  })

  sunlight = frame.render_to_texture(2 * columns, 2 * rows, transparent, (edit pass) => {
    pass.fill(pixel => shading.gray(look_sunward(relief, pixel.uv * map_size, sun)))
  })

  Terrain { relief, soil, sunlight }
}

// The slope to the east and to the south, the height, and how far the cell lies below its
// neighbors.
fn relief_at(samples: Grid<Sample>, at: Vec2, sun: Sun) -> Rgba {
  (east, west) =
    (lit_height(samples, at + vec2(1, 0), sun), lit_height(samples, at - vec2(1, 0), sun))
  (south, north) =
    (lit_height(samples, at + vec2(0, 1), sun), lit_height(samples, at - vec2(0, 1), sun))
  (height, run) = (lit_height(samples, at, sun), 2 * F32(cell_meters))
  rgba(
    (east - west) / run,
    (south - north) / run,
    height,
    (east + west + south + north) / 4 - height,
  )
}

// Looks toward the sun in lengthening steps, for ground that stands in its way.
fn look_sunward(relief: Texture, at: Vec2, sun: Sun) -> F32 {
  height = relief.sample(at / map_size).b

  // Each pixel's steps start a little differently, or a long shadow would end in bands.
  var horizon: F32 = -1, distance = 0.6 + 0.6 * shading.noise(at * 3.7)
  for _ in 0..18 {
    ahead = relief.sample((at + sun.toward * distance) / map_size).b
    horizon = max(horizon, (ahead - height) / (distance * F32(cell_meters)))
    distance = distance * 1.12 + 0.4
  }

  smoothstep(1.5, 0.6, horizon / sun.steepness)
}

// The ground at one point, between the cells. `hollow` is negative on a crest.
pub data Spot {
  slope: Vec2,
  hollow: F32,
  sunlight: F32,
  openness: F32,
  change: F32,
  topsoil: F32,
  paleness: F32,
}

pub fn Terrain.at(self, at: Vec2) -> Spot {
  (relief, soil) = (sample_smoothly(@relief, at), sample_smoothly(@soil, at))
  Spot {
    slope: relief.rg(),
    hollow: relief.a,
    sunlight: @sunlight_at(at),
    openness: soil.r,
    change: soil.g,
    topsoil: soil.b,
    paleness: soil.a,
  }
}

pub fn Terrain.sunlight_at(self, at: Vec2) -> F32 { @sunlight.sample(at / map_size).r }

// A cubic B-spline through the cells, which hides their corners. It takes four linear samples.
fn sample_smoothly(texture: Texture, at: Vec2) -> Rgba {
  corner = (at - 0.5).map(floor)
  (t, u) = (at - 0.5 - corner, corner + 1.5 - at)
  (first, last) = (u * u * u / 6, t * t * t / 6)
  second = t * t * (t * 0.5 - 1) + 2.0 / 3.0
  far_weight = vec2(1, 1) - first - second
  near = (corner - 0.5 + second / (first + second)) / map_size
  far = (corner + 1.5 + last / far_weight) / map_size
  top = texture.sample(near).mix(texture.sample(vec2(far.x, near.y)), far_weight.x)
  bottom = texture.sample(vec2(near.x, far.y)).mix(texture.sample(far), far_weight.x)
  top.mix(bottom, far_weight.y)
}
