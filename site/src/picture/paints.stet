// The colors of things, before they're lit.
import shading { Rgb, smoothstep, srgb }

pub const loam = srgb(0x624632)
pub const marl = srgb(0x9f8159)
pub const chalk = srgb(0xcfc2a2)

// Brown topsoil turns to buff and then to white, as more chalk is mixed into it.
pub fn earth(paleness: F32) -> Rgb {
  loam.mix(marl, smoothstep(0, 0.6, paleness)).mix(chalk, smoothstep(0.4, 1, paleness))
}
