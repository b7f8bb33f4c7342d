// What every shader needs to know about this frame. Places are measured in cells.
import shading { Camera2d, Rgb, Vec2, noise, smoothstep, vec2 }
import ./light { Sun }

// The ways of looking at the land. All but the first hold the season still.
pub table Lens | label: Str      | fixed_season: F32? | legend: Str {
  seasons      | "Seasons"       | none               | "The fields as the years go round."
  soil         | "Bare soil"     | 0.5                | "Topsoil is brown, and plowed-up chalk is white."
  crops        | "Crop marks"    | 0.79               | "Barley is green on deep soil, and pale on thin."
  change       | "Rise and fall" | 0.5                | "Blue ground has risen, and red has worn away."
}

// `pixel` is the width of one pixel, `season` is the fraction of the farming year that has gone,
// and `seconds` drives the wind and the water.
pub data Scene { camera: Camera2d, pixel: F32, sun: Sun, lens: Lens, season: F32, seconds: F32 }

// The width of a thin line, which is more than a pixel on a large or a dense screen.
pub fn Scene.point(self) -> F32 { max(@pixel, @camera.size.y / 800) }

// 1 inside a shape and 0 outside it, with a smooth edge. `distance` is negative inside.
pub fn Scene.coverage(self, distance: F32) -> F32 { smoothstep(@pixel, -@pixel, distance) }

// Fades out a pattern with this many bumps to a cell, once they're too small for the pixels.
pub fn Scene.clarity(self, frequency: F32) -> F32 { smoothstep(0.9, 0.35, @pixel * frequency) }

// Noise from -1 to 1, which is turned to hide its grid.
pub fn Scene.grain(self, at: Vec2, frequency: F32) -> F32 {
  (noise(at.rotate(vec2(0.8, 0.6)) * frequency) * 2 - 1) * @clarity(frequency)
}

// Noise at four scales. It's the costliest part of a pixel, so it's worked out once and shared.
pub data Grain { patches: F32, tufts: F32, specks: F32, crumbs: F32 }

pub fn Scene.grains(self, at: Vec2) -> Grain {
  Grain {
    patches: @grain(at, 0.16),
    tufts: @grain(at, 0.9),
    specks: @grain(at, 2.6),
    crumbs: @grain(at, 7),
  }
}

// Rises to 1 around the `peak` of some part of the year, and is 0 when that's `reach` away.
pub fn Scene.nearness_to(self, peak: F32, reach: F32) -> F32 {
  smoothstep(reach, reach * 0.3, (shading.fract(@season - peak + 0.5) - 0.5).abs())
}

// The light at a place, under the drifting clouds.
pub fn Scene.light(self, at: Vec2, slope: Vec2, exposure: F32) -> Rgb {
  drifted = at - vec2(2.2, 0.7) * @seconds
  cloud = smoothstep(0.6, 0.85, noise(drifted * 0.012) * 0.75 + noise(drifted * 0.04) * 0.25)
  @sun.light(slope, exposure * (1 - 0.4 * cloud))
}
