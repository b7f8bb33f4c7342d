import ./fields { Cover, Covers, covers_of }
import ./grid { column_of, columns }
import ./soil { Soil, full_toss, meter, millimeter }

// Land that falls to the east by this much in each cell.
pub fn slope(fall: Int) -> Land {
  Land.new(List.filled_by(cell_count, cell => Soil {
    topsoil: 300 * millimeter,
    firm_subsoil: 60 * meter - column_of(cell) * fall,
  }))
}

const middle = columns + 1
const eastward = Toss { east: full_toss, south: 0 }

fn rises_around_middle(land: Land) -> List<Int> {
  Side.all.map(side => land.rise(neighbor(middle, side) else panic("it has four neighbors")))
}

test "on the level, a toss moves soil to that side alone" {
  open = Fields.survey(covers_of(["...", "...", "..."]))
  for index, toss in [
    eastward,
    Toss { east: 0, south: full_toss },
    Toss { east: -full_toss, south: 0 },
    Toss { east: 0, south: -full_toss },
  ] {
    var land = slope(0)
    land.turn(open, middle, toss, :light)
    expect rises_around_middle(land)
      == List.filled_by(4, side => if side == index { 1_200 } else { 0 })
    expect land.rise(middle) == -1_200
  }
}

test "more soil is thrown downhill than uphill" {
  open = Fields.survey(covers_of(["...", "...", "..."]))
  var downhill = slope(180 * millimeter), uphill = slope(-180 * millimeter)
  downhill.turn(open, middle, eastward, :light)
  uphill.turn(open, middle, eastward, :light)
  expect rises_around_middle(downhill) == [2_200, 0, 0, 0]
  expect rises_around_middle(uphill) == [1_200, 0, 1_000, 0]
}

test "soil that's thrown at a hedge stays where it was" {
  var land = slope(180 * millimeter)
  land.turn(Fields.survey(covers_of(["..#.", "..#.", "..#."])), middle, eastward, :light)
  expect land.soils == land.first
}

// The middle cell has this soil, and all the others have none.
fn lone_heap(heap: Soil) -> Land {
  Land.new(List.filled_by(cell_count, cell => if cell == middle {
    heap
  } else {
    Soil { topsoil: 0 }
  }))
}

test "a turn throws the subsoil that it has just cut, mixed with the topsoil" {
  var land = lone_heap(Soil { topsoil: 200 * millimeter, firm_subsoil: 160 * millimeter })
  land.turn(Fields.survey(covers_of(["...", "...", "..."])), middle, eastward, :light)

  // A fifth of the plowed layer is subsoil, and a drop of 36 cm rolls 2,000 units to each side.
  expect land.soils[middle + 1] == Soil { topsoil: 2_560, loose_subsoil: 640 }
  expect land.soils[middle - 1] == Soil { topsoil: 1_600, loose_subsoil: 400 }
  expect land.soils[middle] == Soil { topsoil: 12_640, loose_subsoil: 3_160, firm_subsoil: 11_000 }
}

test "a cell that's nearly bare gives what it has, and no more" {
  var land = lone_heap(Soil { topsoil: 500, firm_subsoil: 400 })
  land.turn(Fields.survey(covers_of(["...", "...", "..."])), middle, eastward, :light)
  expect rises_around_middle(land) == [900, 0, 0, 0] and land.soils[middle].height() == 0
}

const southward = Toss { east: 0, south: full_toss }

// Turns one cell with the heavy plow, and gives each cell that has changed, with its rise.
fn heavy_turn(take land: Land, covers: Covers, cell: Cell, toss: Toss) -> List<(Int, Int)> {
  land.turn(Fields.survey(covers), cell, toss, :heavy)
  List
    .filled_by(cell_count, other => other)
    .filter(other => land.soils[other] != land.first[other])
    .map(other => (other, land.rise(other)))
}

// Level ground, but for the cell that's south of the corner.
fn with_dip(drop: Int) -> Land {
  var soils = slope(0).soils
  soils[columns].firm_subsoil -= drop
  Land.new(soils)
}

test "the heavy plow's toss flies two cells, and the share of a drop still goes to the next" {
  (open, first, second) = (covers_of([".", ".", ".", "."]), columns, 2 * columns)
  expect heavy_turn(slope(0), open, 0, southward) == [(0, -1_200), (second, 1_200)]
  expect heavy_turn(with_dip(180 * millimeter), open, 0, southward)
    == [(0, -2_200), (first, 1_000), (second, 1_200)]
}

test "it falls short of a wood or a hedge in the second cell, and never clears one in the first" {
  obstacle = each("w", "#")
  (far, near) = (covers_of([".", ".", obstacle, "."]), covers_of([".", obstacle, ".", "."]))
  expect heavy_turn(slope(0), far, 0, southward) == [(0, -1_200), (columns, 1_200)]
  expect heavy_turn(with_dip(180 * millimeter), far, 0, southward)
    == [(0, -2_200), (columns, 2_200)]
  expect heavy_turn(slope(0), near, 0, southward).is_empty()

  // Here the far side of the obstacle is in the same field.
  expect heavy_turn(slope(0), covers_of(["..", "{obstacle}.", ".."]), 0, southward).is_empty()
}

test "it falls short of each edge of the map" {
  open = List.filled(cell_count, Cover.open)
  (cell, step, east, south) = each(
    (columns + 1, -1, -full_toss, 0),
    (columns + 1, -columns, 0, -full_toss),
    (2 * columns - 2, 1, full_toss, 0),
    (cell_count - 2 * columns, columns, 0, full_toss),
  )
  expect heavy_turn(slope(0), open, cell, Toss { east, south })
    == [(cell, -1_200), (cell + step, 1_200)].sorted()
}

test "each part of a slanting toss goes as far as it can on its own side" {
  covers = covers_of(["...", "...", "#.."])
  expect heavy_turn(slope(0), covers, 0, Toss { east: 960, south: 720 })
    == [(0, -1_680), (2, 960), (columns, 720)]
}

test "both of the heavy plow's loads have the cell's mix, and a nearly bare cell gives no more" {
  open = Fields.survey(covers_of(["....", "....", "...."]))
  var land = lone_heap(Soil { topsoil: 200 * millimeter, firm_subsoil: 160 * millimeter })
  land.turn(open, middle, eastward, :heavy)
  expect land.soils[middle + 2] == Soil { topsoil: 960, loose_subsoil: 240 }
  expect land.soils[middle + 1] == Soil { topsoil: 1_600, loose_subsoil: 400 }
  expect land.soils[middle] == Soil { topsoil: 12_640, loose_subsoil: 3_160, firm_subsoil: 11_000 }

  var bare = lone_heap(Soil { topsoil: 500, firm_subsoil: 400 })
  bare.turn(open, middle, eastward, :heavy)
  expect [0, 1, 2].map(step => bare.rise(middle + step)) == [-900, 0, 900]
}
