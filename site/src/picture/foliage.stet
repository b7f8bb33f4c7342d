// The hedges and the trees, and the shadows that they cast.
import shading {
  Quad, Rgb, Rgba, Vec2, noise, random, saturate, smoothstep, sqrt, srgb, vec2, white,
}
import ../rules/fields { Covers }
import ../rules/geometry { center_of, distance_to_line, map_size, nearest_on_map }
import ../rules/grid { Cell, cell_meters }
import ../rules/hillside
import ./light { develop }
import ./scene { Scene }

// The woods go on for this many cells beyond each edge of the map.
const margin: F32 = 40
const tree_spacing: F32 = 4.2

const dark_leaf = srgb(0x2f5226)
const bright_leaf = srgb(0x648a34)
const russet = srgb(0x9c5424)
const gold = srgb(0xb99a34)
const twigs = srgb(0x56553a)
const gloom = srgb(0x161a10)

// `tint` is a random number that tells plants apart. `born` and `felled` are in the scene's
// seconds.
pub data Plant {
  at: Vec2,
  radius: F32,
  tint: F32,
  is_thorn: Bool,
  born: F32,
  felled: F32 = standing,
}

pub const long_ago: F32 = -9
const standing: F32 = 1e9
const growing_seconds: F32 = 0.7

pub fn woods() -> List<Plant> {
  var trees = List<Plant>()
  extent = (map_size + 2 * margin) / tree_spacing
  for row in 0..extent.y.to_int_clamped() {
    for column in 0..extent.x.to_int_clamped() {
      seed = 4 * (row * 1000 + column)
      at = (vec2(F32(column), F32(row)) + vec2(random(seed), random(seed + 1))) * tree_spacing
        - margin
      from_stream = (at.y - hillside.stream_row(at.x)).abs()
      is_willow = 2 < from_stream < 4.5 and random(seed + 2) > 0.72
      if from_stream > 2 and (hillside.depth_in_woods(at) > 2 or is_willow) {
        radius = 2.4 + 1.9 * random(seed + 2).powi(2)
        trees.push(Plant { at, radius, tint: random(seed + 3), is_thorn: false, born: long_ago })
      }
    }
  }

  trees
}

// The woods fade into darkness before they end, and that fills the rest of the picture.
pub fn gloom_at(at: Vec2) -> Rgba {
  beyond_map = (at - nearest_on_map(at)).length()
  gloom.with_alpha(1 - smoothstep(margin, 0.3 * margin, beyond_map).powi(2))
}

// Most of a hedge is hawthorn, but here and there an oak has been left to grow.
fn hedge_plant(cell: Cell, born: F32) -> Plant {
  is_thorn = random(5 * cell) > 0.018
  Plant {
    at: center_of(cell) + (vec2(random(5 * cell + 1), random(5 * cell + 2)) - 0.5) * 0.6,
    radius: (if is_thorn { 0.95 } else { 2.6 }) * (1 + 0.45 * random(5 * cell + 3)),
    tint: random(5 * cell + 4),
    is_thorn,
    born,
  }
}

// Brings the plants into line with the hedges. New ones spring up, and grubbed ones shrink away.
pub fn follow_hedges(edit plants: Map<Cell, Plant>, covers: Covers, now: F32) {
  plants.retain((_, plant) => plant.felled == standing)
  for cell, cover in covers {
    if edit plants.get(cell) is some(plant) {
      if cover != :hedge { plant.felled = now + plant.tint * 0.3 }
    } else if cover == :hedge {
      plants[cell] = hedge_plant(cell, now)
    }
  }
}

fn Plant.size(self, scene: Scene) -> F32 {
  @radius * smoothstep(
    0,
    growing_seconds,
    min(scene.seconds - @born + 0.25, @felled + growing_seconds - scene.seconds),
  )
}

pub fn Plant.quad(self, scene: Scene) -> Quad { Quad.square(@at, @size(scene) * 1.25) }

// A crown is a dome, roughened by clumps of leaves.
pub fn Plant.color_at(self, at: Vec2, scene: Scene, sunlight: F32) -> Rgba? {
  (size, offset) = (@size(scene), at - @at)
  clumps = offset * (if @is_thorn { 1.7 } else { 0.95 }) + @tint * 90
  lump = noise(clumps)
  coverage = scene.coverage(offset.length() - size * (0.8 + 0.35 * lump) - 0.1 * scene.grain(at, 5))
  if coverage == 0 { return none }

  sunward = offset.dot(scene.sun.toward) / size * 0.75
    + (lump - noise(clumps + scene.sun.toward * 0.4)) * 1.3
  exposure = saturate(0.5 + sunward + 0.3 * scene.grain(at, 4)) * (0.5 + 0.7 * sunlight)
  inner = 0.65 + 0.4 * sqrt(saturate(1 - offset.length() / size))
  color = @leaves(scene, lump) * inner
  develop(color * scene.light(at, Vec2.zero(), exposure)).with_alpha(coverage)
}

fn Plant.leaves(self, scene: Scene, lump: F32) -> Rgb {
  blossom = if @is_thorn {
    scene.nearness_to(0.62, 0.06) * smoothstep(0.85, 1.25, lump + @tint * 0.5)
  } else {
    0
  }

  dark_leaf
    .mix(bright_leaf, @tint * 0.7 + 0.3 * scene.nearness_to(0.56, 0.14))
    .mix(
      russet.mix(gold, shading.fract(@tint * 7)),
      scene.nearness_to(0.07 + @tint * 0.06, 0.11) * 0.75,
    )
    .mix(twigs, scene.nearness_to(0.29, 0.17) * 0.7)
    .mix(white * 0.8, blossom)
}

// Where the shadow of something that's this many meters tall ends.
pub fn shadow_tip(at: Vec2, height: F32, scene: Scene) -> Vec2 {
  at - scene.sun.toward * min(height / F32(cell_meters) / scene.sun.steepness, 11 + height)
}

fn Plant.shadow_tip(self, scene: Scene) -> Vec2 { shadow_tip(@at, @size(scene) * 1.5, scene) }

pub fn Plant.shadow_quad(self, scene: Scene) -> Quad {
  Quad.stroke(@at, @shadow_tip(scene), @size(scene) * 1.3)
}

pub fn Plant.shadow_at(self, at: Vec2, scene: Scene) -> F32 {
  ragged =
    distance_to_line(at, @at, @shadow_tip(scene)) / @size(scene) + 0.15 * scene.grain(at, 1.3)
  0.92 * smoothstep(1.1, 0.65, ragged)
}
