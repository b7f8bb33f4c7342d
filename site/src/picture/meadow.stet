// The ground that isn't plowed: grass, the floor of the woods, and the stream.
import shading { Rgb, Vec2, noise, smoothstep, srgb, vec2 }
import ../rules/hillside
import ./scene { Scene }
import ./terrain { Spot }

const lush = srgb(0x557f30)
const parched = srgb(0xa5a558)
const leaf_litter = srgb(0x2b381c)
const deep_water = srgb(0x3f7590)
const shallows = srgb(0x8db6ac)

// Grass is greenest where the topsoil is deep, so it shows old plowing too.
pub fn grass(at: Vec2, spot: Spot, scene: Scene) -> Rgb {
  thirst = smoothstep(0.5, 0, spot.topsoil) * 0.7 + 0.2 * scene.nearness_to(0.9, 0.2)
  tussocks = 1 + 0.05 * scene.grain(at, 1.1) + 0.09 * scene.grain(at, 4.5)
  lush.mix(parched, thirst + 0.2 * noise(at * 0.09)) * tussocks
}

pub fn wild_ground(at: Vec2, spot: Spot, scene: Scene) -> Rgb {
  from_stream = (at.y - hillside.stream_row(at.x)).abs() + 0.5 * noise(at * 0.4)
  glint = smoothstep(0.7, 0.95, noise(at * vec2(0.9, 2.6) - vec2(scene.seconds * 1.3, 0)))
  water = deep_water.mix(shallows, smoothstep(0.5, 1.7, from_stream) * 0.7 + glint * 0.4)
  bank = grass(at, spot, scene).mix(leaf_litter, smoothstep(0, 4, hillside.depth_in_woods(at)))
  bank
    .mix(leaf_litter, 0.6 * smoothstep(2.6, 1.5, from_stream))
    .mix(water, scene.coverage(from_stream - 1.6))
}
