import ./fields { covers_of }
import ./grid { column_of, columns }
import ./soil { Soil, full_toss, meter, millimeter }

// Land that falls to the east by this much in each cell.
pub fn slope(fall: Int) -> Land {
  Land.new(List.filled_by(cell_count, cell => Soil {
    topsoil: 300 * millimeter,
    firm_subsoil: 60 * meter - column_of(cell) * fall,
  }))
}

const middle = columns + 1
const eastward = Toss { east: full_toss, south: 0 }

fn rises_around_middle(land: Land) -> List<Int> {
  Side.all.map(side => land.rise(neighbor(middle, side) else panic("it has four neighbors")))
}

test "on the level, a toss moves soil to that side alone" {
  open = Fields.survey(covers_of(["...", "...", "..."]))
  for index, toss in [
    eastward,
    Toss { east: 0, south: full_toss },
    Toss { east: -full_toss, south: 0 },
    Toss { east: 0, south: -full_toss },
  ] {
    var land = slope(0)
    land.turn(open, middle, toss)
    expect rises_around_middle(land)
      == List.filled_by(4, side => if side == index { 1_200 } else { 0 })
    expect land.rise(middle) == -1_200
  }
}

test "more soil is thrown downhill than uphill" {
  open = Fields.survey(covers_of(["...", "...", "..."]))
  var downhill = slope(180 * millimeter), uphill = slope(-180 * millimeter)
  downhill.turn(open, middle, eastward)
  uphill.turn(open, middle, eastward)
  expect rises_around_middle(downhill) == [2_200, 0, 0, 0]
  expect rises_around_middle(uphill) == [1_200, 0, 1_000, 0]
}

test "soil that's thrown at a hedge stays where it was" {
  var land = slope(180 * millimeter)
  land.turn(Fields.survey(covers_of(["..#.", "..#.", "..#."])), middle, eastward)
  expect land.soils == land.first
}

// The middle cell has this soil, and all the others have none.
fn lone_heap(heap: Soil) -> Land {
  Land.new(List.filled_by(cell_count, cell => if cell == middle {
    heap
  } else {
    Soil { topsoil: 0 }
  }))
}

test "a turn throws the subsoil that it has just cut, mixed with the topsoil" {
  var land = lone_heap(Soil { topsoil: 200 * millimeter, firm_subsoil: 160 * millimeter })
  land.turn(Fields.survey(covers_of(["...", "...", "..."])), middle, eastward)

  // A fifth of the plowed layer is subsoil, and a drop of 36 cm rolls 2,000 units to each side.
  expect land.soils[middle + 1] == Soil { topsoil: 2_560, loose_subsoil: 640 }
  expect land.soils[middle - 1] == Soil { topsoil: 1_600, loose_subsoil: 400 }
  expect land.soils[middle] == Soil { topsoil: 12_640, loose_subsoil: 3_160, firm_subsoil: 11_000 }
}

test "a cell that's nearly bare gives what it has, and no more" {
  var land = lone_heap(Soil { topsoil: 500, firm_subsoil: 400 })
  land.turn(Fields.survey(covers_of(["...", "...", "..."])), middle, eastward)
  expect rises_around_middle(land) == [900, 0, 0, 0] and land.soils[middle].height() == 0
}
