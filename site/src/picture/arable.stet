// A plowed field through the year: stubble, fresh furrows, a growing crop, and the harvest.
import math { tau }
import shading { Rgb, Vec2, mix, noise, saturate, sin, smoothstep, srgb, vec2 }
import ../rules/crops { Crop }
import ./paints
import ./scene { Grain, Scene }
import ./terrain { Spot }
import ./tillage { FieldWork }

const starved = srgb(0xa9ad55)
const weeds = srgb(0x7c8048)
const poppy = srgb(0xd8301c)

data Colors { leaf: Rgb, flower: Rgb, ripe: Rgb, stubble: Rgb }

fn colors(leaf: u32, flower: u32, ripe: u32, stubble: u32) -> Colors {
  Colors { leaf: srgb(leaf), flower: srgb(flower), ripe: srgb(ripe), stubble: srgb(stubble) }
}

const wheat = colors(0x2f6a30, 0x5d8a3a, 0xbf9538, 0xa88f55)
const flax = colors(0x3f7440, 0x8794dc, 0xa9823c, 0x948258)
const sainfoin = colors(0x3a6c28, 0xcf6f8c, 0x8c8a3a, 0x8c9450)
const barley = colors(0x4c8428, 0x86a648, 0xcfb468, 0xb09e6a)

fn colors_of(crop: Crop) -> Colors {
  match crop {
    :wheat => wheat
    :flax => flax
    :sainfoin => sainfoin
    :barley => barley
  }
}

type Stage = unplowed | bare | growing | reaped

// The reapers go through the strips in the same order as the plows did.
fn stage_of(work: FieldWork, due: F32, scene: Scene) -> Stage {
  reaping = 0.915 + 0.08 * (due - work.crop.plowed_from) / crops.plowing_time
  match scene.lens {
    :soil | :change => :bare
    :seasons if scene.season < due => :unplowed
    :seasons if scene.season > reaping => :reaped
    :seasons | :crops => :growing
  }
}

// Crop marks are easiest to compare when every field has the same crop.
fn crop_shown(work: FieldWork, scene: Scene) -> Crop {
  if scene.lens == :crops { :barley } else { work.crop }
}

// A crop is sown once the whole field is plowed, and this rises from 0 to 1 as it grows.
fn growth_of(crop: Crop, season: F32) -> F32 {
  sown = crop.plowed_from + crops.plowing_time
  smoothstep(sown, min(sown + 0.16, 0.69), season)
}

// On thin soil a crop is yellow, and ripens first. That's what makes a crop mark. `flowers` is how
// much of the plants the flowers cover, when they're out.
fn plant_color(crop: Crop, fertility: F32, flowers: F32, season: F32) -> Rgb {
  (paint, age) = (colors_of(crop), season - 0.13 * fertility)
  starved
    .mix(paint.leaf, smoothstep(0.3, 1.15, fertility))
    .mix(paint.flower, smoothstep(0.54, 0.6, age) * saturate(fertility * flowers))
    .mix(paint.ripe, smoothstep(0.65, 0.73, age))
}

// What stands on a field, seen from the side: how many meters tall it is, and its color.
pub fn stand(work: FieldWork, due: F32, topsoil: F32, scene: Scene) -> (F32, Rgb) {
  (crop, fertility) = (crop_shown(work, scene), crops.fertility(topsoil))
  match stage_of(work, due, scene) {
    :unplowed => (0.25 * fertility, colors_of(work.last_crop).stubble)
    :bare => (0, starved)
    :growing =>
      (fertility * growth_of(crop, scene.season), plant_color(crop, fertility, 0.3, scene.season))
    :reaped => (0.25 * fertility, colors_of(crop).stubble)
  }
}

// A place in a field. `rows` runs from -1 to 1 across the furrows, and `due` is when it's plowed.
pub data Place { at: Vec2, spot: Spot, grain: Grain, work: FieldWork, rows: F32, due: F32 }

pub fn Place.new(
  at: Vec2,
  spot: Spot,
  grain: Grain,
  work: FieldWork,
  due: F32,
  scene: Scene,
) -> Place {
  across = work.furrows.across(at) + 0.04 * grain.specks + 0.04 * grain.crumbs
  rows = 0.6 * sin(across * tau) * scene.clarity(2) + 0.7 * sin(across * 3 * tau) * scene.clarity(6)
  Place { at, spot, grain, work, rows, due }
}

pub fn Place.color(self, scene: Scene) -> Rgb {
  match stage_of(@work, @due, scene) {
    :unplowed => @stubble(@work.last_crop, scene.season)
    :bare => @earth(1)
    :growing => @under_crop(crop_shown(@work, scene), scene)
    :reaped => @stubble(@work.crop, 0)
  }
}

// Earth is dark when it's first turned, and pales as it dries.
fn Place.earth(self, dryness: F32) -> Rgb {
  mottled = @spot.paleness * (1 + 0.12 * @grain.tufts + 0.12 * @grain.specks)
  clods = 1 + 0.1 * @grain.specks + 0.25 * @grain.crumbs
  paints.earth(mottled)
    * (clods * mix(0.62, 1.05, dryness) * (1 + @rows * mix(0.42, 0.16, dryness)))
}

fn Place.stubble(self, crop: Crop, age: F32) -> Rgb {
  straw = colors_of(crop).stubble.mix(weeds, saturate(age * (1.2 + 0.6 * @grain.patches)))
  thickness = saturate(crops.fertility(@spot.topsoil)) * (0.72 + 0.2 * @grain.crumbs + 0.1 * @rows)
  paints.earth(@spot.paleness).mix(straw, thickness)
    * (1 + 0.06 * @grain.tufts + 0.1 * @grain.specks)
}

fn Place.under_crop(self, crop: Crop, scene: Scene) -> Rgb {
  (season, fertility) = (scene.season, crops.fertility(@spot.topsoil))
  growth = growth_of(crop, season)
  drifts = 0.27 + 0.14 * @grain.patches + 0.3 * @grain.specks + 0.3 * @grain.crumbs
  plants = plant_color(crop, fertility, drifts, season)
  wind = noise(@at * vec2(0.16, 0.09) - vec2(0.9, 0.25) * scene.seconds) - 0.5
  sheen = 1
    + 0.22 * wind * growth
    + 0.04 * @grain.tufts
    + 0.08 * @grain.specks
    + 0.12 * @grain.crumbs
    + 0.08 * @rows
  thickness = growth * (0.33 + 0.74 * fertility)
  cover =
    saturate(thickness + (@rows * 0.6 + @grain.specks * 0.4) * thickness * saturate(1 - thickness))
  @earth(smoothstep(0, 0.07, season - @due))
    .mix(plants * sheen, cover)
    .mix(poppy, @poppies(fertility, season))
}

// Poppies come up where the crop is too thin to smother them.
fn Place.poppies(self, fertility: F32, season: F32) -> F32 {
  room = smoothstep(0.8, 0.4, fertility) * (0.5 + 0.5 * @grain.patches)
  in_flower = smoothstep(0.66, 0.72, season) * smoothstep(0.86, 0.78, season)
  smoothstep(0.95, 1.2, room * 0.8 + @grain.specks * 0.75) * in_flower
}
