// What's drawn over the land, as on a map: contours, the chosen field's outline, and strokes.
import graphics { Grid }
import shading { Quad, Rgb, Rgba, Vec2, fract, mix, smoothstep, srgb, vec2 }
import ../rules/fields { FieldId, Fields }
import ../rules/geometry { distance_to_line, map_size }
import ../rules/grid { Cell }
import ./cells
import ./scene { Scene }
import ./terrain { Sample }

pub const ink = srgb(0xfff3cf)
const gold = srgb(0xffd050)
pub const umber = srgb(0x2a1608)
const contour_meters: F32 = 1

// A line with round ends. Its `width` is in pixels, but it's never narrower than `reach` in cells.
pub data Mark { from: Vec2, to: Vec2, color: Rgba = ink.opaque(), width: F32 = 2.5, reach: F32 = 0 }

fn Mark.radius(self, scene: Scene) -> F32 { max(@width / 2 * scene.point(), @reach) }

pub fn Mark.quad(self, scene: Scene) -> Quad {
  Quad.stroke(@from, @to, @radius(scene) + 2 * scene.pixel)
}

pub fn Mark.color_at(self, at: Vec2, scene: Scene) -> Rgba {
  @color.rgb()
    .with_alpha(@color.a * scene.coverage(distance_to_line(at, @from, @to) - @radius(scene)))
}

pub fn path(points: [Vec2], color: Rgb, reach: F32) -> List<Mark> {
  List.filled_by(points.size, index => {
    Mark { from: points[max(index - 1, 0)], to: points[index], color: color.opaque(), reach }
  })
}

// An arrow for the way that the plow goes, with barbs on the side that it throws to.
pub fn plowing_arrow(from: Vec2, to: Vec2) -> List<Mark> {
  ahead = (to - from).normalize_or_zero()
  right = ahead.perpendicular()
  var marks: List<Mark> = [
    Mark { from, to },
    Mark { from: to, to: to - ahead * 3.5 + right * 2 },
    Mark { from: to, to: to - ahead * 3.5 - right * 2 },
  ]

  for step in 1..((to - from).length() / 5).to_int_clamped(0, 100) {
    root = from + ahead * (F32(step) * 5)
    marks.push(Mark { from: root, to: root + right * 2.2, width: 1.5 })
  }

  marks
}

// It has a dark edge, so that it shows on chalk too.
pub fn cross(at: Vec2, reach: F32) -> List<Mark> {
  arms = [vec2(reach, 0), vec2(0, reach)].map(arm => Mark { from: at - arm, to: at + arm })
  arms.map(arm => Mark { ..arm, color: umber.opaque(), width: 5 }) + arms
}

// For each cell, the share of the five by five cells around it that are in the field.
pub fn mask_of(fields: Fields, field: FieldId?) -> Grid<F32> {
  cells.upload(cell => if field is some(it) and fields.field_of(cell) == it {
    share_in(fields, it, cell)
  } else {
    0
  })
}

fn share_in(fields: Fields, field: FieldId, cell: Cell) -> F32 {
  var count: F32 = 0
  for down in -2..=2 {
    for across in -2..=2 {
      near = grid.cell_at(grid.column_of(cell) + across, grid.row_of(cell) + down) else continue
      if fields.field_of(near) == field { count += 1 }
    }
  }

  count / 25
}

// A line just inside the chosen field's boundary, where the mask climbs by a fifth in each cell.
pub fn outline_at(mask: Grid<F32>, at: Vec2, scene: Scene) -> Rgba {
  distance = (mask.sample(at / map_size, mix) - 0.8).abs() * 5
  gold.with_alpha(
    0.85 * scene.coverage(distance - 0.6 * scene.point()) * smoothstep(0.9, 0.6, distance)
  )
}

// The contours are those of the unplowed hill, since ridges would turn them to zigzags.
pub fn contours_at(samples: Grid<Sample>, at: Vec2, scene: Scene) -> Rgba {
  level = level_at(samples, at)
  rises = vec2(level_at(samples, at + vec2(1, 0)), level_at(samples, at + vec2(0, 1))) - level
  distance = (fract(level + 0.5) - 0.5).abs() / max(rises.length(), 0.001)
  in_fields = smoothstep(0.3, 0.9, terrain.sample_between(samples, at).openness)
  umber.with_alpha(0.6 * in_fields * scene.coverage(distance - 0.4 * scene.point()))
}

fn level_at(samples: Grid<Sample>, at: Vec2) -> F32 {
  sample = terrain.sample_between(samples, at)
  (sample.height - sample.rise) / contour_meters
}
