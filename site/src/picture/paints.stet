// The colors of things, before they're lit.
import shading { Rgb, smoothstep, srgb }

pub const loam = srgb(0x6b4630)
pub const marl = srgb(0xb08d5f)
pub const chalk = srgb(0xeadfc4)

// Brown topsoil turns to buff and then to white, as more chalk is mixed into it.
pub fn earth(paleness: F32) -> Rgb {
  loam.mix(marl, smoothstep(0, 0.6, paleness)).mix(chalk, smoothstep(0.4, 1, paleness))
}
