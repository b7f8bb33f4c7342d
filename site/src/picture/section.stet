// A trench through the hillside, seen from the side. Its heights are scaled to fill the picture.
import browser
import gpu
import graphics { Frame, Grid }
import shading { Quad, Rgb, Rgba, Vec2, black, fract, mix, noise, sin, smoothstep, srgb, vec2 }
import ../rules/farm { Farm }
import ../rules/geometry { cells_along, center_of, distance_to_line }
import ../rules/grid { Cell, Side, cell_meters }
import ../rules/hedges
import ../rules/soil { Soils }
import ./arable
import ./overlay { Mark, ink, umber }
import ./paints
import ./scene { Scene }
import ./terrain { Sample, meters }
import ./tillage { Tillage }

const high_sky = srgb(0x8fb0c8)
const low_sky = srgb(0xcfdad4)
const bedrock = srgb(0xe9e2cc)
const flint = srgb(0x8f8a80)
const turf = srgb(0x5a8a3a)
const hawthorn = srgb(0x3c6428)
const marker = srgb(0xe8663c)
const violet = srgb(0xb04ae8)

// The line on the map that it's dug along.
pub data Trench { from: Vec2, to: Vec2 }

pub fn Trench.meters(self) -> F32 { (@to - @from).length() * F32(cell_meters) }

// A dashed line for the map, with a dot at the end that's on the left of the section.
pub fn Trench.marks(self) -> List<Mark> {
  dashes = ((@to - @from).length() / 3).to_int_clamped(1, 200)
  line = List.filled_by(dashes, dash => Mark {
    from: @from.mix(@to, (F32(dash) + 0.45) / F32(dashes)),
    to: @from.mix(@to, (F32(dash) + 1) / F32(dashes)),
    width: 1.6,
  })

  line + [
    Mark { from: @from, to: @from, width: 12 },
    Mark { from: @from, to: @from, width: 8, color: marker.opaque() },
  ]
}

// How the trench fits a picture of this `size`, whose top is at the height `top`. `scale` is the
// number of pixels in a meter of height.
data Fit { trench: Trench, size: Vec2, top: F32, scale: F32, has_kept_line: Bool }

fn Fit.new(trench: Trench, farm: Farm, kept: Frozen<Soils>?, size: Vec2) -> Fit {
  var heights = List<Int>()
  for cell in cells_along([trench.from, trench.to]) {
    soil = farm.land.soils[cell]
    heights.extend([soil.firm_subsoil, soil.height(), farm.land.first[cell].height()])
    if kept is some(soils) { heights.push(soils[cell].height()) }
  }

  (bottom, top) = (meters(heights.min() else 0) - 0.7, meters(heights.max() else 0) + 2)
  Fit { trench, size, top, scale: size.y / (top - bottom), has_kept_line: kept is not none }
}

fn Fit.row_of(self, height: F32) -> F32 { (@top - height) * @scale }

// A hedge that the trench cuts through, in pixels.
data Bush { foot: Vec2, top: Vec2, radius: F32 }

fn Fit.bushes(self, farm: Farm) -> List<Bush> {
  run = @trench.to - @trench.from
  radius = min(0.9 * @size.x / @trench.meters() + 0.2 * @scale, 1.2 * @scale)
  hedges.crossed_by(farm.estate.fields.covers, [@trench.from, @trench.to]).map(cell => {
    column = (center_of(cell) - @trench.from).dot(run) / run.length_squared() * @size.x
    foot = vec2(column, @row_of(meters(farm.land.soils[cell].height())) - 0.7 * radius)
    Bush {
      foot,
      top: vec2(column, min(@row_of(bank_height(farm, cell) + 0.8), foot.y - 1)),
      radius,
    }
  })
}

// A hedge keeps pace with the bank that gathers against it.
fn bank_height(farm: Farm, cell: Cell) -> F32 {
  around = Side.all.map(side => farm.land.soils[grid.neighbor(cell, side) else cell].height())
  meters(around.max() else 0)
}

pub fn draw(
  canvas: HTMLCanvasElement,
  trench: Trench,
  farm: Farm,
  kept: Frozen<Soils>?,
  samples: Grid<Sample>,
  tillage: Tillage,
  scene: Scene,
) {
  frame = Frame.new(canvas)
  fit = Fit.new(trench, farm, kept, vec2(F32(frame.width), F32(frame.height)))
  frame.render_to_screen(black, (edit pass) => {
    pass.fill(pixel => fit.color_at(pixel.position_2d(), samples, tillage, scene))
    pass.draw_quads(
      gpu.Buffer.of(fit.bushes(farm)),
      :alpha,
      bush => Quad.stroke(bush.foot, bush.top, bush.radius * 1.2),
      (pixel, bush) => bush.color_at(pixel.position_2d()),
    )
  })
}

fn Bush.color_at(self, point: Vec2) -> Rgba {
  leaves = noise(point / @radius * 3.5)
  distance = distance_to_line(point, @foot, @top) / @radius
  color = hawthorn * (0.6 + 0.8 * leaves - 0.3 * (point.x - @top.x) / @radius)
  color.with_alpha(smoothstep(1, 0.92, distance + 0.3 * (0.5 - leaves)))
}

// The layers are painted from the top down, each over all that's below its upper edge.
fn Fit.color_at(self, point: Vec2, samples: Grid<Sample>, tillage: Tillage, scene: Scene) -> Rgb {
  at = @trench.from.mix(@trench.to, point.x / @size.x)
  (soil, height) = (terrain.sample_between(samples, at), @top - point.y / @scale)
  (ground, unit) = (@row_of(soil.height), @size.y / 170)
  sky = high_sky.mix(low_sky, point.y / @size.y)
  ruled = sky * (1 - 0.12 * smoothstep(1, 0.3, (fract(height + 0.5) - 0.5).abs() * @scale))

  (tallness, plant_color) = plants_at(at, soil, tillage, scene)
  blade =
    noise(vec2(point.x / unit * 0.6 + (ground - point.y) * 0.03 * sin(scene.seconds + at.x), 0))
  earth = paints.earth(soil.paleness) * (0.8 + 0.35 * noise(point / unit * 0.45))
  color = ruled
    .mix(
      plant_color * (0.75 + 0.6 * blade),
      below(point, ground - tallness * @scale * mix(0.45, 1.1, blade)),
    )
    .mix(earth, below(point, ground))
    .mix(chalk_at(point / unit, height), below(point, @row_of(soil.height - soil.depth)))

  // A dashed line shows where the ground used to be.
  from_first = (point.y - @row_of(soil.height - soil.rise)).abs()
  is_dash = shading.step(0.45, fract(point.x / unit / 9))
  dashed = color.mix(
    if soil.rise > 0.03 { ink } else { umber },
    smoothstep(1.3 * unit, 0.4 * unit, from_first) * is_dash * 0.9,
  )

  if not @has_kept_line { return dashed }
  from_kept = (point.y - @row_of(soil.height - soil.change)).abs()
  dashed.mix(violet, smoothstep(1, 0, from_kept - max(0.7 * unit, 0.9)))
}

fn below(point: Vec2, row: F32) -> F32 { smoothstep(-0.7, 0.7, point.y - row) }

// How many meters tall the plants are, and their color.
fn plants_at(at: Vec2, soil: Sample, tillage: Tillage, scene: Scene) -> (F32, Rgb) {
  work = tillage.work_at(at) else return (0.22, turf)
  arable.stand(work, tillage.due_at(at, work.furrows), soil.topsoil, scene)
}

// Chalk lies in level beds, with bands of flint.
fn chalk_at(point: Vec2, height: F32) -> Rgb {
  beds = noise(vec2(point.x * 0.004, height * 3))
  flints =
    smoothstep(0.85, 1, sin(height * 4.5)) * smoothstep(0.6, 0.75, noise(point * vec2(0.2, 0.3)))
  (bedrock * (0.8 + 0.2 * beds)).mix(flint, flints * 0.7)
}
