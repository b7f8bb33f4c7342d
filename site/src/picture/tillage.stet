// Tells the shaders which field each place is in, and when the plow gets there.
import gpu
import graphics { Grid }
import shading { Vec2, floor, vec2 }
import ../rules/crops { Course, Crop }
import ../rules/dates { year_ticks }
import ../rules/estate { Estate }
import ../rules/geometry { center_of }
import ../rules/passes
import ../rules/plan { Furrows }
import ./cells

// `field` is -1 outside the fields. The cell is on this `line` of the furrows, and the `heading` of
// its pass is 1 or -1.
data Patch { field: i32 = -1, line: F32 = 0, heading: F32 = 0, due: F32 = 0 }

pub data FieldWork { furrows: Furrows, is_pasture: Bool, crop: Crop, last_crop: Crop }

pub type Tillage { patches: Grid<Patch>, fields: gpu.Buffer<FieldWork> }

pub fn Tillage.new(estate: Estate, course: Course) -> Tillage {
  fields = estate.plans.map(plan => FieldWork {
    furrows: plan.furrows(course),
    is_pasture: plan.pattern == :pasture,
    crop: plan.crop(course),
    last_crop: plan.crop(crops.course_of(course + crops.course_count - 1)),
  })

  patches = cells.upload(cell => {
    field = estate.fields.field_of(cell) else return Patch {}
    line = passes.line_at(fields[field].furrows, center_of(cell))
    Patch {
      field: i32(field),
      line: F32(line),
      heading: fields[field].furrows.heading_of(line),
      due: F32(estate.routes[course].cuts[cell].due) / F32(year_ticks),
    }
  })

  Tillage { patches, fields: gpu.Buffer.of(fields) }
}

pub fn Tillage.field_at(self, at: Vec2) -> i32 { cells.value_at(@patches, at).field }

// This is none where nothing is plowed.
pub fn Tillage.work_at(self, at: Vec2) -> FieldWork? {
  work = try @fields.items().get(@field_at(at))
  if work.is_pasture { none } else { work }
}

// When the plow passes a place. The cells of a slanting pass lie in a zigzag, so this finds one
// that's on the same pass, and allows for the distance from there.
pub fn Tillage.due_at(self, at: Vec2, furrows: Furrows) -> F32 {
  (along, line, here) = (furrows.along(at), floor(furrows.across(at)), cells.value_at(@patches, at))
  corner = (furrows.place(along, line + 0.5) - 0.5).map(floor) + 0.5
  var due = here.due
  for step in [vec2(0, 0), vec2(1, 0), vec2(0, 1), vec2(1, 1)] {
    patch = cells.value_at(@patches, corner + step)
    if patch.field == here.field and patch.line == line {
      ahead = (along - furrows.along(corner + step)) * patch.heading
      due = patch.due + ahead * passes.time_per_cell
    }
  }

  due
}
