// Places, lines and directions on the map, and the cells that lie under them. Places are measured
// in cells, east and south from the map's north-west corner.
import math { tau }
import shading { Vec2, saturate, vec2 }
import ./grid { Cell, cell_at, column_of, columns, row_of, rows }

pub const map_size = vec2(F32(columns), F32(rows))

pub fn center_of(cell: Cell) -> Vec2 { vec2(F32(column_of(cell)) + 0.5, F32(row_of(cell)) + 0.5) }

// This is none for a place that's off the map.
pub fn cell_under(at: Vec2) -> Cell? {
  cell_at(try at.x.floor().to_int(), try at.y.floor().to_int())
}

// The nearest place that is at least half a cell inside the map.
pub fn nearest_on_map(at: Vec2) -> Vec2 { at.max(vec2(0.5, 0.5)).min(map_size - 0.5) }

// The cells under a path. Its points are taken so close together that each cell touches the last.
pub fn cells_along(path: [Vec2]) -> List<Cell> {
  var cells = List<Cell>()
  for index, to in path {
    from = path[max(index - 1, 0)]
    steps = ((to - from).length() * 2).to_int_clamped() + 1
    for step in 1..=steps {
      cell = cell_under(from.mix(to, F32(step) / F32(steps))) else continue
      if cells.last() != cell { cells.push(cell) }
    }
  }

  cells
}

// The cells within this many of the one at a place.
pub fn cells_around(at: Vec2, reach: Int) -> List<Cell> {
  var cells = List<Cell>()
  for down in -reach..=reach {
    for across in -reach..=reach {
      if down * down + across * across > reach * reach { continue }
      if cell_under(at + vec2(F32(across), F32(down))) is some(cell) { cells.push(cell) }
    }
  }

  cells
}

// The line stops at its two ends.
pub fn distance_to_line(at: Vec2, from: Vec2, to: Vec2) -> F32 {
  along = saturate((at - from).dot(to - from) / max((to - from).length_squared(), 1e-6))
  (at - from.mix(to, along)).length()
}

// A compass bearing: 0 is north and 90 is east.
pub type Bearing = Int where 0 <= it < 360

pub fn bearing_of(way: Vec2) -> Bearing {
  (way.x.atan2(-way.y) / tau * 360).round().to_int_clamped(-180, 180).floor_mod(360)
}
