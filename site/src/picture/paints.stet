// The colors of things, before they're lit.
import shading { Rgb, smoothstep, srgb, tanh }

pub const loam = srgb(0x624632)
pub const marl = srgb(0x967a56)
pub const chalk = srgb(0xbdb194)

// Brown topsoil turns to buff and then to white, as more chalk is mixed into it.
pub fn earth(paleness: F32) -> Rgb {
  loam.mix(marl, smoothstep(0, 0.6, paleness)).mix(chalk, smoothstep(0.4, 1, paleness))
}

const unmoved = srgb(0xcfc9b8)
const risen = srgb(0x1c5f96)
const worn = srgb(0xb03a1e)

// A map's color for ground that has risen by this many meters.
pub fn change(rise: F32) -> Rgb {
  unmoved.mix(if rise > 0 { risen } else { worn }, tanh(rise.abs() * 2.2)) * 0.7
}
