// The sun, and how it lights the ground. Everything on the map is colored by this one light.
import math { tau }
import shading { Rgb, Vec2, direction, rgb, smoothstep, tanh }

// `toward` points across the map at the sun, and `steepness` is how far its rays fall in a meter.
pub data Sun { toward: Vec2, steepness: F32, color: Rgb, sky: Rgb }

// Both angles are in degrees, and the bearing is from the north.
pub fn Sun.new(bearing: F32, elevation: F32) -> Sun {
  lowness = smoothstep(26, 4, elevation)
  angle = direction(elevation / 360 * tau)
  Sun {
    toward: direction((bearing - 90) / 360 * tau),
    steepness: angle.y / angle.x,
    color: rgb(1.0, 0.92, 0.76).mix(rgb(1.35, 0.78, 0.34), lowness),
    sky: rgb(0.3, 0.36, 0.46).mix(rgb(0.2, 0.28, 0.48), lowness),
  }
}

// The light on a surface with this slope, when `exposure` of the sunlight gets through to it. The
// eye adapts, so level ground is about as bright however low the sun is, and slopes stand out more.
pub fn Sun.light(self, slope: Vec2, exposure: F32) -> Rgb {
  facing = max(0, 1 - slope.dot(@toward) / @steepness)
  glow = 1 - 0.3 * tanh(slope.dot(@toward) / @steepness * 0.4)
  @sky * glow + @color * (exposure * 2.4 * tanh(facing / 2.4))
}

// Lets bright colors fade gently to white.
pub fn develop(light: Rgb) -> Rgb { light.map(amount => tanh(amount * 1.15)) }
