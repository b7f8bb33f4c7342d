// Plants hedges along a path and grubs them up again. Wild ground is never changed.
import shading { Vec2, vec2 }
import ./fields { Cover }
import ./grid { Cell }
import ./plan { cell_under, center_of }

// A hedge that ends within this many cells of a boundary is carried on to meet it.
const joining_reach = 4
pub const grubbing_reach = 3

// The cells under a path. Its points are taken so close together that each cell touches the last.
pub fn cells_along(path: [Vec2]) -> List<Cell> {
  var cells = List<Cell>()
  for index, to in path {
    from = path[max(index - 1, 0)]
    steps = ((to - from).length() * 2).to_int_clamped(0, 2_000) + 1
    for step in 1..=steps {
      cell = cell_under(from.mix(to, F32(step) / F32(steps))) else continue
      if cells.last() != cell { cells.push(cell) }
    }
  }

  cells
}

pub fn plant(edit covers: [Cover], path: [Vec2]) {
  (some(first), some(last)) = (path.first(), path.last()) else return
  joined: List<Vec2> = [boundary_near(covers, first)] + path + [boundary_near(covers, last)]
  for cell in cells_along(joined) {
    if covers[cell] == :open { covers[cell] = :hedge }
  }
}

// The nearest place that isn't open, or `at` itself if there's none within reach.
fn boundary_near(covers: [Cover], at: Vec2) -> Vec2 {
  nearest = cells_around(at, joining_reach)
    .filter(cell => covers[cell] != :open)
    .min_by(cell => (center_of(cell) - at).length_squared().to_int_clamped())
  nearest.map(cell => center_of(cell)) else at
}

pub fn grub_up(edit covers: [Cover], path: [Vec2]) {
  for middle in cells_along(path) {
    for cell in cells_around(center_of(middle), grubbing_reach) {
      if covers[cell] == :hedge { covers[cell] = :open }
    }
  }
}

pub fn grub_up_all(edit covers: [Cover]) {
  for edit cover in covers {
    if cover == :hedge { cover = :open }
  }
}

fn cells_around(at: Vec2, reach: Int) -> List<Cell> {
  var cells = List<Cell>()
  for down in -reach..=reach {
    for across in -reach..=reach {
      if down * down + across * across > reach * reach { continue }
      if cell_under(at + vec2(F32(across), F32(down))) is some(cell) { cells.push(cell) }
    }
  }

  cells
}
