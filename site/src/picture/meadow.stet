// The ground that isn't plowed: grass, the floor of the woods, and the stream.
import shading { Rgb, Vec2, noise, smoothstep, srgb, vec2 }
import ../rules/hillside
import ./scene { Grain, Scene }
import ./terrain { Spot }

const lush = srgb(0x4c7433)
const parched = srgb(0x9c9d5a)
const leaf_litter = srgb(0x2b381c)
const mud = srgb(0x9a8860)
const deep_water = srgb(0x3f7590)
const shallows = srgb(0x8db6ac)

// Grass is greenest where the topsoil is deep, so it shows old plowing too.
fn grass(spot: Spot, grain: Grain, scene: Scene) -> Rgb {
  thirst = smoothstep(0.5, 0, spot.topsoil) * 0.7 + 0.2 * scene.nearness_to(0.9, 0.2)
  tussocks = 1 + 0.06 * grain.tufts + 0.08 * grain.specks + 0.12 * grain.crumbs
  lush.mix(parched, thirst + 0.1 + 0.08 * grain.patches) * tussocks
}

pub fn wild_ground(at: Vec2, spot: Spot, grain: Grain, scene: Scene) -> Rgb {
  from_stream = (at.y - hillside.stream_row(at.x)).abs() + 0.3 * grain.patches + 0.12 * grain.tufts
  glint = smoothstep(0.7, 0.95, noise(at * vec2(0.9, 2.6) - vec2(scene.seconds * 1.3, 0)))
  water = deep_water.mix(shallows, smoothstep(0.5, 1.7, from_stream) * 0.7 + glint * 0.4)
  bank = grass(spot, grain, scene)
    .mix(mud * (1 + 0.15 * grain.specks), lane_at(at, grain))
    .mix(leaf_litter, smoothstep(0, 4, hillside.depth_in_woods(at)))
  bank
    .mix(leaf_litter, 0.6 * smoothstep(2.6, 1.5, from_stream))
    .mix(water, scene.coverage(from_stream - 1.3))
}

// A lane comes over the stream at a ford, and peters out among the cottages.
fn lane_at(at: Vec2, grain: Grain) -> F32 {
  offset = at - hillside.hamlet
  street = (offset.y + 0.8 + shading.sin(offset.x * 0.2)).abs() + max(0, offset.x.abs() - 15) * 0.2
  to_ford = (offset.x - 1.5 - 1.5 * shading.sin(offset.y * 0.3)).abs() + max(0, -offset.y)
  0.8 * smoothstep(1.2, 0.5, min(street, to_ford) + 0.3 * grain.tufts)
}
