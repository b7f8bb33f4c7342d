import ./farm { estate_of }
import ./geometry { Bearing }
import ./land { slope }
import ./world { World, jump }

fn small_hill() -> World {
  World.new(slope(9_000).soils, estate_of(["........"], :one_way, 0))
}

fn turn(edit world: World, bearing: Bearing) {
  world.set_estate(estate_of(["........"], :one_way, bearing))
}

// Jumps, and says whether that plowed under 20 years and made no more than three changes again.
fn returns_quickly(edit world: World, date: Date) -> Bool {
  world.jump_to(date)
  from = world.date()
  while world.destination is not none { world.continue_jump() }
  date.year - from.year < 20
    and world.history.count_at_or_before(date) - world.history.count_at_or_before(from) <= 3
}

test "any year that has been waited through, up to 2,000, is a short way from a waymark" {
  set_time_limit(2m)
  var world = small_hill()
  world.set_pace(:centuries)
  for _ in 0..30 { world.advance(3.7) }
  expect world.last_year() == 2_223
  for year in 1..2_000 by 37 {
    expect returns_quickly(edit world, Date(2_000 - year, 0))
      and returns_quickly(edit world, Date(year, 0))
  }

  // Past that, a page that's left running takes no more memory for them.
  jump(edit world, Date(5, 0))
  world.jump_to(Date(2_222, 0))
  expect world.date() == Date(1_980, 0) and world.last_year() == 2_223
}

test "so is each of many changes in one year, and the year after them" {
  set_time_limit(2m)
  var world = small_hill()
  for change in 1..=30 {
    jump(edit world, Date(7, change * 1_000))
    turn(edit world, change)
  }

  jump(edit world, Date(8, 0))
  for date in world.history.changes.map(change => change.date) + [Date(8, 0)] {
    jump(edit world, Date(1, 0))
    expect returns_quickly(edit world, date)
  }
}

test "another history doesn't use a waymark, and one that's undone at once still does" {
  var world = small_hill()
  jump(edit world, Date(300, 0))
  first = copy world
  jump(edit world, Date(100, 0))
  turn(edit world, 180)
  var turned = copy world
  turned.jump_to(Date(300, 0))
  expect turned.date() == Date(100, 0)

  turn(edit world, 0)
  expect returns_quickly(edit world, Date(300, 0))
  expect world.farm.land == first.farm.land and world.harvests == first.harvests
}
