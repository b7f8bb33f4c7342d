// Keeps a value for each cell of the map on the GPU.
import gpu
import graphics { Grid }
import shading { Vec2 }
import ../rules/grid { Cell, cell_count, columns, rows }

pub fn upload<T: Plain>(value_of: fn(Cell) -> T) -> Grid<T> {
  var cells = Grid.filled(columns, rows, value_of(0))
  cells.cells = gpu.Buffer.of(List.filled_by(cell_count, cell => value_of(cell)))
  cells
}

// The value of the cell at a place, or of the nearest cell if that's off the map.
pub inline fn value_at<T: Plain>(cells: Grid<T>, at: Vec2) -> T {
  cells.at(at.x.to_int_clamped(0, columns - 1), at.y.to_int_clamped(0, rows - 1))
}
