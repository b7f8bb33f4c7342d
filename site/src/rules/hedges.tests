import math { tau }
import random { Rng }
import shading { direction, floor, vec2 }
import ./fields { Covers, Fields, covers_of }
import ./grid
import ./hillside

fn meadow() -> Covers {
  covers_of(List.filled(32, "................................"))
}

fn field_count(covers: Covers) -> Int { Fields.survey(covers).count() }

// The sizes of the fields, from the smallest up.
fn field_sizes(covers: Covers) -> List<Int> {
  Fields.survey(covers).cells_by_field().map(cells => Int(cells.size)).sorted()
}

// Draws one stroke through the middles of these cells.
fn with_stroke(take covers: Covers, corners: [(Int, Int)]) -> Covers {
  plant(edit covers, corners.map(((column, row)) => vec2(F32(column), F32(row)) + 0.5))
  covers
}

test "a hedge from side to side leaves no gap, however it bends" (
  left: u8,
  x: u8,
  y: u8,
  right: u8,
) {
  var covers = meadow()
  (start, bend, end) = (F32(left) / 11 + 4, vec2(F32(x), F32(y)) / 11 + 4, F32(right) / 11 + 4)
  plant(edit covers, [vec2(0, start), bend, vec2(33, end)])
  fields = Fields.survey(covers)
  expect fields.field_of(0) != fields.field_of(31 * grid.columns)
}

test "a hedge that's drawn from far beyond the map, as in a very flat window, has no gap" {
  expect field_count(with_stroke(meadow(), [(-4_000, 10), (4_000, 10)])) == 2
}

test "a hedge that stops just short of a boundary is carried on to it" {
  var near = meadow(), far = meadow()
  plant(edit near, [vec2(0, 10), vec2(29.5, 10)])
  plant(edit far, [vec2(0, 10), vec2(25.5, 10)])
  expect field_count(near) == 2 and field_count(far) == 1
}

test "either end is carried 4 cells to an older hedge or to wild ground, and not 5" {
  (reach, is_joined) = each((4, true), (5, false))
  boundary = each(Cover.hedge, Cover.wild)
  var covers = meadow()
  for row in 0..32 { covers[row * grid.columns + 28] = boundary }

  stroke: List<(Int, Int)> = [(0, 10), (28 - reach, 10)]
  expect field_count(with_stroke(covers, each(stroke, stroke.reversed()))) == 2 + Int(is_joined)
}

test "a ring whose ends stop within 4 cells of each other is closed" {
  (end, is_closed) = each((126, true), (124, true), (123, false))
  ring = [(128, 70), (150, 70), (150, 95), (105, 95), (105, 70), (end, 70)]
  sizes = field_sizes(with_stroke(hillside.covers(), ring))
  expect if is_closed { sizes.size == 2 and sizes[0] == 1_056 } else { sizes.size == 1 }
}

test "either end is carried to the side of its own stroke" {
  hook: List<(Int, Int)> = [(110, 40), (110, 90), (140, 90), (140, 65), (113, 65)]
  sizes = field_sizes(with_stroke(hillside.covers(), each(hook, hook.reversed())))
  expect sizes.size == 2 and sizes[0] == 696
}

test "an end is carried to a cell that's 12 along its stroke, and not to one that's 11" {
  eleven = with_stroke(meadow(), [(10, 10), (17, 10), (17, 11), (14, 11)])
  twelve = with_stroke(meadow(), [(10, 10), (17, 10), (17, 11), (13, 11)])
  expect eleven.count(cover => cover == :hedge) == 12
  expect twelve[11 * grid.columns + 12] == :hedge
}

test "on a longer stroke too, either end is carried to a cell that's 12 along, and not 11" {
  // The last cell that's in reach of (13, 11) is (10, 10). Cutting the corner brings it a step
  // nearer.
  (corner, is_carried) = each((17, true), (16, false))
  hairpin: List<(Int, Int)> = [(13, 11), (corner, 11), (17, 10), (6, 10)]
  covers = with_stroke(meadow(), each(hairpin, hairpin.reversed()))
  expect (covers[11 * grid.columns + 12] == :hedge) == is_carried
}

test "an end that's near both an older hedge and its own stroke is carried to both" {
  hedged = with_stroke(meadow(), [(0, 23), (31, 23)])
  covers = with_stroke(hedged, [(10, 20), (10, 10), (21, 10), (21, 17), (13, 17), (13, 18)])

  // From (10, 20), it goes south to the older hedge, and north-east to the stroke's other end.
  expect covers[22 * grid.columns + 10] == :hedge and covers[19 * grid.columns + 11] == :hedge
}

test "a straight hedge in the open is just what was drawn" {
  var expected = hillside.covers()
  for column in 100..=130 { expected[50 * grid.columns + column] = :hedge }
  expect with_stroke(hillside.covers(), [(100, 50), (130, 50)]) == expected
}

test "a slanting hedge that overshoots another isn't hooked back to it" {
  halved = with_stroke(hillside.covers(), [(0, 70), (255, 70)])
  expect field_sizes(with_stroke(halved, [(58, 0), (132, 74)])).size == 3
}

test "an end is carried on if that shuts in 20 cells, and not if it shuts in 19" {
  // The strokes stop just off the map, across a lane of open ground from the woods.
  lane = covers_of([".".repeat(50)])
  expect field_sizes(with_stroke(lane, [(20, -9), (20, -1)])) == [20, 29]
  expect field_sizes(with_stroke(lane, [(19, -9), (19, -1)])) == [50]
}

test "a small field that's really drawn stays" {
  hedged = with_stroke(meadow(), [(0, 10), (31, 10)])
  expect field_sizes(with_stroke(hedged, [(10, 10), (10, 13), (13, 13), (13, 10)]))[0] == 4
}

// A few short legs at any angle, near the middle of the meadow, where they often cross each other.
fn scribble(edit rng: Rng) -> List<Vec2> {
  List.filled_by(2 + rng.below(5), _ => vec2(F32(rng.float()), F32(rng.float())) * 18 + 12)
}

fn small_fields(covers: Covers) -> List<List<Cell>> {
  Fields.survey(covers).cells_by_field().filter(cells => cells.size < 20)
}

test "the fields of fewer than 20 cells are just those that were really drawn" (seed: u64) {
  var rng = random.new(seed), covers = meadow()
  for _ in 0..3 {
    path = scribble(edit rng)
    var drawn = covers
    for cell in cells_along(path) {
      if drawn[cell] == :open { drawn[cell] = :hedge }
    }

    plant(edit covers, path)
    expect small_fields(covers) == small_fields(drawn)
    expect cells_along(path).all(cell => covers[cell] != :open)
  }
}

// Whether the middle of a cell is within this many cells of the one that's under a place.
fn is_within(reach: Int, at: Vec2, cell: Cell) -> Bool {
  (center_of(cell) - 0.5 - at.map(floor)).length_squared() <= F32(reach * reach)
}

test "the cells along a path touch each other, reach its corners and keep to its line" (seed: u64) {
  var rng = random.new(seed)
  path = List.filled_by(2 + rng.below(4), _ => vec2(F32(rng.float()) * 255, F32(rng.float()) * 159))
  places = cells_along(path).map(center_of)
  expect every step in 1..places.size {
    0 < (places[step] - places[step - 1]).length_squared() <= 2
  }

  expect path.all(corner => places.any(place => (place - corner).length() < 0.71))
  for place in places {
    expect any leg in 1..path.size {
      (from, way) = (path[leg - 1], path[leg] - path[leg - 1])
      (from + way * ((place - from).dot(way) / way.dot(way)).clamp(0, 1) - place).length() < 0.71
    }
  }
}

test "planting adds no hedge but under the stroke, and within 4 cells of its ends" (seed: u64) {
  var rng = random.new(seed), covers = meadow()
  for _ in 0..3 {
    (path, before) = (scribble(edit rng), copy covers)
    plant(edit covers, path)
    for cell in 0..cell_count {
      if covers[cell] == before[cell] or cells_along(path).has(cell) { continue }
      expect is_within(4, path[0], cell) or is_within(4, path[path.size - 1], cell)
    }
  }
}

test "grubbing takes just the hedge that's within 3 cells of its path" (seed: u64) {
  var rng = random.new(seed), covers = covers_of(List.filled(36, "#".repeat(36)))
  path = scribble(edit rng)
  grub_up(edit covers, path)
  stroke = cells_along(path).map(center_of)
  for row in 0..36 {
    for cell in row * grid.columns..row * grid.columns + 36 {
      expect (covers[cell] == :open) == stroke.any(at => is_within(3, at, cell))
    }
  }
}

const pond = vec2(24, 24)

// An oval that's drawn either way round the pond, from anywhere. It may stop short or overlap
// itself, and may drift in or out.
fn rough_ring(edit rng: Rng) -> List<Vec2> {
  radius = vec2(F32(rng.between(8, 13)), F32(rng.between(8, 13)))
  (start, way) = (F32(rng.float()), if rng.chance(0.5) { F32(1) } else { -1 })
  (turns, drift) = (0.92 + 0.2 * F32(rng.float()), 0.6 * F32(rng.float()) - 0.3)
  List.filled_by(41, step => {
    done = F32(step) / 40
    pond + direction((start + way * turns * done) * tau) * radius * (1 + drift * done)
  })
}

test "any ring whose ends come within 4 cells of each other shuts in its middle" (seed: u64) {
  var rng = random.new(seed), covers = covers_of(List.filled(48, ".".repeat(48)))
  ring = rough_ring(edit rng)

  // An older hedge may pass close by, or cut across the ring's edge.
  older = rng.between(8, 18)
  if rng.chance(0.5) { covers = with_stroke(covers, [(8, older), (40, older)]) }
  plant(edit covers, ring)
  fields = Fields.survey(covers)
  if (ring[0].map(floor) - ring[40].map(floor)).length() <= 4 {
    expect fields.field_of(24 * grid.columns + 24) is some(inside) and fields.field_of(0) != inside
  }
}

test "grubbing takes the hedge near its path, and leaves the rest and the woods" {
  var covers = meadow()
  plant(edit covers, [vec2(0, 10), vec2(40, 10)])
  grub_up(edit covers, [vec2(30.5, 10)])
  expect covers.count(cover => cover == :hedge) == 27 and field_count(covers) == 1
  grub_up_all(edit covers)
  expect covers == meadow()
}

test "a path that's empty or off the map changes nothing" {
  var covers = meadow()
  plant(edit covers, [])
  plant(edit covers, [vec2(-50, -50), vec2(900, -20)])
  expect covers == meadow()
}
