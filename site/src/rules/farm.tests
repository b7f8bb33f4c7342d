import ./fields { Fields, covers_of }
import ./geometry { Bearing }
import ./land { slope }
import ./lineage
import ./plan { Pattern, Plan }
import ./soil { millimeter }

pub fn estate_of(drawing: [Str], pattern: Pattern, bearing: Bearing) -> Estate {
  fields = Fields.survey(covers_of(drawing))
  Estate.new(
    fields,
    lineage.first_identities(fields.count()),
    List.filled(fields.count(), Plan { pattern, bearing }),
  )
}

fn plowed_for(years: Int, fall: Int, take estate: Estate) -> Farm {
  var farm = Farm.new(slope(fall).soils, estate)
  for _ in 0..years { farm.finish_year() }
  farm
}

// In millimeters, along the top row of the map.
fn rises(farm: Farm, count: Int) -> List<Int> {
  List.filled_by(count, cell => farm.land.rise(cell) / millimeter)
}

test "gathering raises a ridge in each strip, with furrows between" {
  risen = rises(plowed_for(60, 0, estate_of(["............"], :ridges, 0)), 12)
  expect [2, 3, 8, 9].all(crown => risen[crown] > 150)
  expect [0, 5, 6, 11].all(furrow => risen[furrow] < -150)
}

test "on a slope, soil banks up above a hedge and wears away below it" {
  farm = plowed_for(300, 180 * millimeter, estate_of(["..........#.........."], :crossed, 0))
  risen = rises(farm, 21)
  expect risen[9] > 500 and risen[10] == 0 and risen[11] < -500
  expect farm.land.soils[9].topsoil > 500 * millimeter
  expect farm.land.soils[11].loose_subsoil > farm.land.soils[11].topsoil
}

test "throwing uphill holds back a slope that throwing downhill wears away" {
  uphill = plowed_for(50, 180 * millimeter, estate_of(["........"], :one_way, 180))
  downhill = plowed_for(50, 180 * millimeter, estate_of(["........"], :one_way, 0))
  expect rises(uphill, 1)[0].abs() < 100 and rises(downhill, 1)[0] < -400
}

test "a year plowed a little at a time ends as one that's plowed at once" {
  estate = estate_of(["........", "........", "...#...."], :ridges, 25)
  var slow = Farm.new(slope(9_000).soils, estate)
  for tick in 0..year_ticks by 777 { slow.plow_until(tick) }
  slow.finish_year()
  expect slow.land.soils == plowed_for(1, 9_000, estate).land.soils
}

test "grubbing up a hedge partway through a year misses no cell, and turns none twice" {
  var farm = Farm.new(slope(0).soils, estate_of(["......#....."], :one_way, 0))
  route = farm.estate.routes[0]
  farm.plow_until(route.cuts[route.order[4]].due)
  expect farm.land.turns.sum() == 5

  farm.set_estate(estate_of(["............"], :ridges, 90))
  farm.plow_until(year_ticks)
  expect farm.land.turns[..12] == [1; 12] and farm.land.turns.sum() == 12
}
