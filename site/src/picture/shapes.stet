// What each figure looks like from above. Its shape is given in cells ahead and to the right.
import shading { Rgb, Rgba, Vec2, fract, sign, sin, smoothstep, srgb, transparent, vec2, white }
import ../rules/geometry { distance_to_line }
import ./figures { Figure }
import ./light { develop }
import ./paints
import ./scene { Scene }
import ./terrain { Spot }

const cream = srgb(0xeee2c8)
const chestnut = srgb(0xb46a32)
const timber = srgb(0x3a2a1e)
const woad = srgb(0x4a6fa8)
const madder = srgb(0xb23a2c)
const straw = srgb(0xc0a060)
const tiles = srgb(0x84523c)

// Paints one part after another, at one point of a figure. `color` is premultiplied.
data Brush { at: Vec2, scene: Scene, color: Rgba = transparent }

fn Brush.cover(edit self, distance: F32, paint: Rgb) {
  @color = @color.mix(paint.opaque(), @scene.coverage(distance * 1.5))
}

// A line with round ends, which is darker toward its edge so that it looks solid.
fn Brush.stroke(edit self, from: Vec2, to: Vec2, radius: F32, paint: Rgb) {
  distance = distance_to_line(@at, from, to)
  @cover(distance - radius, paint * (1 - 0.4 * smoothstep(0.3, 1, distance / radius)))
}

fn Brush.dab(edit self, at: Vec2, radius: F32, paint: Rgb) { @stroke(at, at, radius, paint) }

pub fn color_at(figure: Figure, at: Vec2, spot: Spot, scene: Scene) -> Rgba {
  var brush = Brush { at: figure.local(at), scene }
  var slope = Vec2.zero()
  match figure.kind {
    :team => {
      brush.clods(figure, spot)
      brush.team(figure)
    }
    :gull => brush.gull(figure)
    :sheep => brush.sheep()
    :cottage => {
      brush.roof(figure)
      slope = figure.facing.perpendicular() * (-0.25 * sign(brush.at.y))
    }
  }

  paint = brush.color.rgb() / max(brush.color.a, 0.001)
  develop(paint * scene.light(at, slope, 0.3 + 0.7 * spot.sunlight))
    .with_alpha(brush.color.a * figure.opacity)
}

// Clods fly from the plow to one side, and farther if that's downhill.
fn Brush.clods(edit self, team: Figure, spot: Spot) {
  downhill = -spot.slope.dot(team.facing.perpendicular()) * team.side
  reach = team.side * shading.clamp(1.1 + 3 * downhill, 0.6, 2)
  for clod in 0..6 {
    flight = fract(@scene.season * 360 + F32(clod) / 6)
    at = vec2(0.1 - flight * (0.7 + 0.3 * sin(F32(clod) * 5)), flight * reach)
    size = (0.08 + 0.55 * flight * (1 - flight)) * team.side.abs()
    @dab(at, size + 0.001, paints.earth(spot.paleness) * 1.7)
  }
}

fn Brush.team(edit self, team: Figure) {
  @stroke(vec2(-0.8, 0), vec2(2.1, 0), 0.07, timber)
  @stroke(vec2(0.25, 0), vec2(-0.3, 0.3 * team.side), 0.1, timber)
  @ox(-0.4, cream, team.seed)
  @ox(0.4, if team.seed > 0.5 { cream } else { chestnut }, team.seed + 0.3)
  @stroke(vec2(2.15, -0.75), vec2(2.15, 0.75), 0.07, timber)
  @stroke(
    vec2(-1.1, -0.2),
    vec2(-1.1, 0.2),
    0.2,
    woad.mix(madder, shading.step(0.5, fract(team.seed * 7))),
  )
  @dab(vec2(-1.05, 0), 0.19, straw)
}

fn Brush.ox(edit self, right: F32, hide: Rgb, seed: F32) {
  sway = 0.04 * sin(@scene.season * 1400 + seed * 20)
  @stroke(vec2(1.1, right + sway), vec2(1.9, right - sway), 0.33, hide)
  @stroke(vec2(2.3, right), vec2(2.6, right + sway), 0.17, hide)
  @stroke(vec2(2.42, right - 0.3), vec2(2.42, right + 0.3), 0.04, cream)
}

fn Brush.gull(edit self, gull: Figure) {
  span = 0.45 + 0.15 * sin(@scene.seconds * 9 + gull.seed * 30)
  @at.y = @at.y.abs()
  @stroke(vec2(-0.22, 0), vec2(0.2, 0), 0.07, white)
  @stroke(Vec2.zero(), vec2(0.1, span * 0.5), 0.08, white)
  @stroke(vec2(0.1, span * 0.5), vec2(-0.1, span), 0.05, white)
}

fn Brush.sheep(edit self) {
  @stroke(vec2(0.4, 0), vec2(0.62, 0), 0.14, timber)
  @stroke(vec2(-0.2, 0), vec2(0.15, 0), 0.36, cream)
}

fn Brush.roof(edit self, cottage: Figure) {
  outside = @at.abs() - vec2(2.8 + cottage.seed, 1.7)
  courses = 1 + 0.12 * sin(@at.y * 14) * 0.6 * @scene.clarity(4) + 0.12 * @scene.grain(@at, 3)
  ridge = 1 - 0.3 * smoothstep(0.3, 0.1, @at.y.abs())
  @cover(
    max(outside.x, outside.y),
    (if cottage.seed > 0.6 { tiles } else { straw * 0.5 }) * (courses * ridge),
  )
  @dab(vec2(1.6, 0), 0.32, timber)
}
