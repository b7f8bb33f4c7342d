// Centuries of plowing, jumps and changes on the real hill, at its full size. These compare every
// cell's soil, where the page's tests can only read the ledger.
import ./dates { Date, first_date }
import ./farm { Farm }
import ./grid { cell_count }
import ./hedges
import ./hillside
import ./lineage { Naming }
import ./parishes { Parish }
import ./plan { Plan }
import ./tally { Tally }
import ./world { World, jump, with_heavy_plow }

fn hill_in(year: Size, parish: Parish = :patchwork) -> World {
  var world = World.new(hillside.soils(), parish.estate())
  jump(edit world, Date(year - 1, 0))
  world
}

test "Year 301 has the same soil by a jump, by waiting, and after going back to Years 101 and 1" {
  set_time_limit(5m)
  var world = hill_in(301), farm = Farm.new(hillside.soils(), Parish.patchwork.estate())
  for _ in 0..300 { farm.finish_year() }
  expect world.farm.land == farm.land
  for date in [Date(100, 0), first_date, Date(300, 0)] { jump(edit world, date) }
  expect world.farm.land == farm.land
}

test "throwing uphill from Year 101 changes just that field, until it's undone" {
  set_time_limit(5m)
  var world = hill_in(301)
  (kept, estate) = (copy world.farm.land, copy world.farm.estate)
  field = estate.layout().names().find("Hanging Close") else panic("no such field")
  jump(edit world, Date(100, 0))
  world.set_estate(estate.with_plan(field, Plan { ..estate.plans[field], bearing: 270 }))
  jump(edit world, Date(300, 0))
  expect Tally.of(world.farm).yields[field] == 94
  for cell in 0..cell_count {
    expect estate.fields.field_of(cell) == field or world.farm.land.soils[cell] == kept.soils[cell]
  }

  jump(edit world, Date(100, 0))
  world.set_estate(estate)
  jump(edit world, Date(300, 0))
  expect world.history.changes.is_empty() and world.farm.land == kept
}

test "ghosts that lie ahead are left again at their date, at the pace of Centuries" {
  set_time_limit(5m)
  var world = hill_in(301), covers = world.farm.estate.fields.covers
  in_301 = copy world.farm.land.soils
  hedges.grub_up_all(edit covers)
  naming = Naming(world.history, world.farm.year, [])
  world.set_estate(world.farm.estate.with_covers(covers, naming).down_to_grass())
  jump(edit world, Date(50, 0))
  expect world.farm.estate.fields.covers.has(:hedge)
  world.set_pace(:centuries)
  while world.farm.year < 320 { world.advance(0.37) }
  expect world.farm.estate.fields.covers == covers and world.farm.land.soils == in_301
}

test "following a team stops at the pasture that lies ahead, with no soil moved" {
  var world = hill_in(2, parish: :open_down)
  in_october = copy world.farm.land.soils
  world.set_pace(:furrows)
  world.advance(20.0)
  world.set_estate(world.farm.estate.down_to_grass())
  jump(edit world, Date(1, 0))
  world.set_pace(:furrows)
  world.skip_to_plowing()
  expect world.date() == Date(1, 100_000) and not world.farm.estate.has_plowed_field()
  world.advance(1.0)
  expect world.farm.land.soils == in_october
}

test "the heavy plow from Year 101 changes just its field, however Year 201 is come to" {
  set_time_limit(5m)
  var world = hill_in(201), farm = Farm.new(hillside.soils(), Parish.patchwork.estate())
  (kept, estate) = (copy world.farm.land, copy world.farm.estate)
  field = estate.layout().names().find("Hanging Close") else panic("no such field")
  for year in 0..200 {
    if year == 100 { farm.set_estate(with_heavy_plow(estate, field)) }
    farm.finish_year()
  }

  expect farm.land.soils != kept.soils
  for cell in 0..cell_count {
    expect estate.fields.field_of(cell) == field or farm.land.soils[cell] == kept.soils[cell]
  }

  jump(edit world, Date(100, 0))
  world.set_estate(with_heavy_plow(estate, field))
  for from in [Date(100, 0), Date(50, 0), Date(230, 0)] {
    for date in [from, Date(200, 0)] { jump(edit world, date) }
    expect world.farm.land == farm.land
  }

  jump(edit world, Date(100, 0))
  world.set_estate(estate)
  jump(edit world, Date(200, 0))
  expect world.history.changes.is_empty() and world.farm.land == kept
}

// A number that changes if a unit of any layer lies in another cell.
fn fingerprint(world: World) -> Int {
  var sum = 0
  for soil in world.farm.land.soils {
    for layer in [soil.topsoil, soil.loose_subsoil, soil.firm_subsoil] {
      sum = (sum * 1_000_003 + layer) % 2_147_483_647
    }
  }

  sum
}

// These were taken from the program as it was before it had a heavy plow.
test "with no switch touched, each layout's soil is what it has always been" {
  set_time_limit(5m)
  var seen = List<Int>()
  for parish in Parish.all {
    var world = hill_in(2, parish: parish)
    jump(edit world, Date(200, 300_000))
    seen.push(fingerprint(world))
  }

  expect seen == [412_532_039, 1_291_768_171, 541_043_215, 241_687_779]
}
