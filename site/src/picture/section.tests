import math { tau }
import random { Rng }
import shading { direction, floor }
import ../rules/estate { Estate }
import ../rules/fields { Cover, Covers, Fields, covers_of }
import ../rules/grid { cell_count }
import ../rules/hillside
import ../rules/lineage
import ../rules/plan { Plan }

fn farm_with(covers: Covers) -> Farm {
  fields = Fields.survey(covers)
  plans = List.filled(fields.count(), Plan { pattern: :pasture, bearing: 0 })
  Farm.new(hillside.soils(), Estate.new(fields, lineage.first_identities(plans.size), plans))
}

// The places on the map where the section shows a hedge.
fn hedges_shown(farm: Farm, trench: Trench) -> List<Vec2> {
  Fit.new(trench, farm, none, vec2(1_000, 200))
    .bushes(farm)
    .map(bush => trench.from.mix(trench.to, bush.foot.x / 1_000))
}

// Half of these run straight or diagonally through the middles of cells, as the keys draw them.
fn line_near_middle(edit rng: Rng, reach: F32) -> Trench {
  at = vec2(118, 70) + vec2(F32(rng.float()), F32(rng.float())) * 20
  if rng.below(2) == 0 {
    way = direction(F32(rng.float()) * tau) * reach
    return Trench { from: at - way, to: at + way }
  }

  way = (direction(F32(rng.below(8)) / 8 * tau) * reach + 0.5).map(floor)
  Trench { from: at.map(floor) + 0.5 - way, to: at.map(floor) + 0.5 + way }
}

test "at any angles, a section shows a hedge where it crosses one, and nowhere else" (seed: u64) {
  set_time_limit(2m)
  var rng = random.new(seed), covers = List.filled(cell_count, Cover.open)
  hedge = line_near_middle(edit rng, 300)
  hedges.plant(edit covers, [hedge.from, hedge.to])
  farm = farm_with(covers)
  across = (hedge.to - hedge.from).normalize_or_zero().perpendicular()
  for _ in 0..200 {
    trench = line_near_middle(edit rng, 20)
    shown = hedges_shown(farm, trench)
    expect shown.all(at => (at - hedge.from).dot(across).abs() < 1.5)

    (start, end) = ((trench.from - hedge.from).dot(across), (trench.to - hedge.from).dot(across))
    if min(start, end) < -1.5 and max(start, end) > 1.5 { expect not shown.is_empty() }
  }
}

test "a section shows a hedge that meets a wood at a corner, but not one that it only brushes" {
  trench = Trench { from: vec2(0.5, 0.5), to: vec2(1.5, 1.5) }
  expect hedges_shown(farm_with(covers_of([".#", "~."])), trench) == [vec2(1, 1)]
  expect hedges_shown(farm_with(covers_of([".#", ".."])), trench).is_empty()
}
