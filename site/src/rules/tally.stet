// Measures what the plowing has done, by going over every cell.
import ./crops { fertility }
import ./farm { Farm }
import ./grid { Cell, cell_count }
import ./soil { Soil, meter }

// The soil is in units. `harvest` and each of `yields` is a percentage of what the same ground gave
// in the first year, and `chalk` is the percentage of the farmland that's more chalk than topsoil.
pub data Tally {
  topsoil: Int = 0,
  subsoil: Int = 0,
  highest_rise: Int = 0,
  deepest_fall: Int = 0,
  chalk: Int = 0,
  harvest: Int = 100,
  yields: List<Int> = [],
}

// What some ground can grow now, and what it could at first.
data Crops { now: F64 = 0.0, first: F64 = 0.0 }

fn Crops.add(edit self, now: Soil, first: Soil) {
  @now += fertility(F32(now.topsoil) / F32(meter))
  @first += fertility(F32(first.topsoil) / F32(meter))
}

fn Crops.percent(self) -> Int { (100.0 * @now / @first).round().to_int() else 100 }

pub fn Tally.of(farm: Farm) -> Tally {
  // The totals are those of the soil as it lies, and so they're the first year's too.
  claim result.topsoil
    == farm.land.soils.sum(soil => soil.topsoil)
    == farm.land.first.sum(soil => soil.topsoil)
  claim result.subsoil
    == farm.land.soils.sum(soil => soil.subsoil())
    == farm.land.first.sum(soil => soil.subsoil())

  // No cell has risen or fallen by more than it says, and some cell has by that much.
  claim every cell: Cell {
    -result.deepest_fall <= farm.land.rise(cell) <= result.highest_rise
  }

  claim result.highest_rise == 0 or any cell: Cell { farm.land.rise(cell) == result.highest_rise }
  claim result.deepest_fall == 0 or any cell: Cell { farm.land.rise(cell) == -result.deepest_fall }

  var tally = Tally {}, farmland = 0, chalky = 0
  var all = Crops {}, by_field = List.filled(farm.estate.fields.count(), Crops {})
  for cell in 0..cell_count {
    (now, first) = (farm.land.soils[cell], farm.land.first[cell])
    tally.topsoil += now.topsoil
    tally.subsoil += now.subsoil()
    tally.highest_rise = max(tally.highest_rise, farm.land.rise(cell))
    tally.deepest_fall = max(tally.deepest_fall, -farm.land.rise(cell))
    field = farm.estate.fields.field_of(cell) else continue
    farmland += 1
    if now.loose_subsoil > now.topsoil { chalky += 1 }
    all.add(now, first)
    by_field[field].add(now, first)
  }

  Tally {
    ..tally,
    chalk: (100 * chalky).ceil_div(max(farmland, 1)),
    harvest: all.percent(),
    yields: by_field.map(crops => crops.percent()),
  }
}

// A point on the chart of yields.
pub data Harvest { year: Size, percent: Int }

// A point is only added to the chart once it would be a step from the last, out of this many.
const chart_steps = 240

pub fn add_to_chart(edit harvests: List<Harvest>, farm: Farm) {
  latest = harvests.last()?.year else 0
  if (farm.year - latest) * chart_steps >= farm.year {
    harvests.push(Harvest { year: farm.year, percent: Tally.of(farm).harvest })
  }
}
