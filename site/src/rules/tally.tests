import ./farm { estate_of }
import ./hillside
import ./land { slope }
import ./parishes { Parish }

test "a year's toss is measured" {
  var farm = Farm.new(slope(0).soils, estate_of([".."], :one_way, 0))
  farm.finish_year()
  tally = Tally.of(farm)

  // The first cell is tossed east by 1,200 units, and the second has already been turned.
  expect tally.highest_rise == 1_200 and tally.deepest_fall == 1_200
  expect tally.topsoil == 30_000 * cell_count and tally.chalk == 0 and tally.yields == [100]
}

test "a field that's swept to one end is mostly chalk, and yields less than its neighbor" {
  var farm = Farm.new(slope(9_000).soils, estate_of(["........#."], :one_way, 0))
  for _ in 0..500 { farm.finish_year() }
  tally = Tally.of(farm)

  // The fertility of the eight cells now adds up to 5.76, where each began with 0.864.
  expect tally.yields == [83, 100] and tally.harvest == 85
  expect tally.chalk == 56  // That's five cells out of nine.
}

test "the real hillside has the same soil after years of plowing" {
  var farm = Farm.new(hillside.soils(), Parish.patchwork.estate())
  before = Tally.of(farm)
  for _ in 0..8 { farm.finish_year() }
  after = Tally.of(farm)
  expect after.topsoil == before.topsoil and after.subsoil == before.subsoil
  expect after.highest_rise > 0
}

test "an estate with no fields has nothing to lose" {
  expect Tally.of(Farm.new(slope(0).soils, estate_of(["#"], :ridges, 0))).harvest == 100
}
