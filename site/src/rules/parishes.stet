// The ways that the hillside can be laid out to begin with.
import shading { Vec2, exp, noise, vec2 }
import ./crops { course_count }
import ./estate { Estate }
import ./fields { Fields }
import ./geometry { Bearing, center_of }
import ./hedges
import ./hillside
import ./lineage
import ./plan { Pattern, Plan }

pub table Parish | label: Str {
  patchwork      | "A patchwork parish"
  celtic         | "Celtic fields"
  terraces       | "Strip lynchets"
  open_down      | "A bare hill to hedge"
}

pub fn Parish.estate(self) -> Estate {
  claim every plan in result.plans { plan.plow == :light }

  var covers = hillside.covers()
  for line in @hedge_lines() { hedges.plant(edit covers, wandering(line)) }
  fields = Fields.survey(covers)
  var plans = List<Plan>()
  for field, cells in fields.cells_by_field() {
    var middle = Vec2.zero()
    for cell in cells { middle += center_of(cell) / F32(cells.size) }
    (pattern, bearing) = @plowing_at(middle)
    plans.push(Plan { pattern, bearing, first_crop: (field + field / 4) % course_count })
  }

  Estate.new(fields, lineage.first_identities(plans.size), plans)
}

data Line { from: Vec2, to: Vec2 }

fn line(x0: F32, y0: F32, x1: F32, y1: F32) -> Line {
  Line { from: vec2(x0, y0), to: vec2(x1, y1) }
}

fn Parish.hedge_lines(self) -> List<Line> {
  match self {
    :patchwork => [
      line(96, 0, 90, 146), line(164, 0, 170, 146),
      line(0, 62, 93, 64), line(58, 63, 60, 110), line(0, 112, 91, 110),
      line(95, 38, 165, 38), line(94, 60, 166, 60), line(93, 82, 167, 82), line(92, 104, 168, 104),
      line(167, 72, 256, 64), line(228, 66, 236, 146),
    ]
    :celtic => List.filled_by(5, k => line(F32(k) * 42 + 50, 0, F32(k) * 42 + 38, 146))
      + List.filled_by(3, k => line(0, F32(k) * 34 + 34, 256, F32(k) * 34 + 42))
    :terraces => List.filled_by(6, k => line(0, F32(k) * 18 + 28, 256, F32(k) * 18 + 26))
      + [line(84, 0, 92, 146)]
    :open_down => []
  }
}

// How the field whose middle is here gets plowed.
fn Parish.plowing_at(self, at: Vec2) -> (Pattern, Bearing) {
  match self {
    :patchwork if at.x < 93 and at.y < 63 => (:ridges, 10)
    :patchwork if at.x < 93 and at.y > 111 => (:pasture, 90)
    :patchwork if at.x < 59 => (:crossed, 0)
    :patchwork if at.x < 93 => (:ridges, 165)
    :patchwork if at.x < 167 and at.y < 104 => (:one_way, 90)
    :patchwork if at.x < 167 => (:ridges, 20)
    :patchwork if at.y < 68 => (:crossed, 85)
    :patchwork => (:ridges, if at.x < 232 { 60 } else { 175 })
    :celtic => (:crossed, 3)
    :terraces => (:one_way, 90)
    :open_down => (:ridges, 10)
  }
}

// Old hedges are never quite straight, and they swing uphill to cross the dry valley on the level.
fn wandering(line: Line) -> List<Vec2> {
  List.filled_by(41, step => {
    at = line.from.mix(line.to, F32(step) / 40)
    stray = vec2(noise(at * 0.035), noise(at * 0.035 + 17)) * 7 - 3.5
    at + stray - vec2(0, 6 * exp(-((at.x - 136) / 22).powi(2)))
  })
}
