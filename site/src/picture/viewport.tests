import shading { vec2 }

const screen = vec2(512, 320)

test "zooming keeps the same place under the pointer" {
  var viewport = Viewport()
  viewport.shift(vec2(100, 60), vec2(100, 60), 4, screen)
  expect viewport.place_under(vec2(100, 60), screen) == vec2(50, 30)
  expect viewport.camera(screen).size == vec2(64, 40)
}

test "the map can't be dragged off the screen" {
  var viewport = Viewport()
  viewport.shift(vec2(0, 0), vec2(9_000, -9_000), 2, screen)
  expect viewport.camera(screen).top_left == vec2(0, 80)
}

type Pixels = Int where 1 <= it <= 4_000
type Move = pan(x: i16, y: i16) | zoom_in | zoom_out | follow(column: u8, row: u8)

test "on a screen of any shape, after any moves, zooming right out shows every cell, unstretched" (
  width: Pixels,
  height: Pixels,
  moves: List<Move>,
) {
  size = vec2(F32(width), F32(height))
  var viewport = Viewport()
  for move in moves {
    match move {
      :pan(x, y) => viewport.shift(size / 2, vec2(F32(x), F32(y)), 1, size)
      :zoom_in => viewport.zoom_by(2)
      :zoom_out => viewport.zoom_by(0.5)
      :follow(column, row) => viewport.close_in(vec2(F32(column), F32(row)), 0.5)
    }
  }

  viewport.show_all()
  camera = viewport.camera(size)
  (first, last) = (camera.top_left, camera.top_left + camera.size)
  expect first.x < 0.01 and first.y < 0.01 and last.x > 255.99 and last.y > 159.99

  // A cell is square, and is as large as it can be.
  cell = size / camera.size
  expect (cell.x / cell.y - 1).abs() < 0.001
  expect camera.size.x < 256.01 or camera.size.y < 160.01

  // The pointer finds the places that are drawn.
  expect viewport.place_under(vec2(0, 0), size) == first
  expect (viewport.place_under(size, size) - last).length() < 0.1
}
