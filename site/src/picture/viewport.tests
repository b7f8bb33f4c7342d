import shading { vec2 }

const screen = vec2(512, 320)

test "zooming keeps the same place under the pointer" {
  var viewport = Viewport()
  viewport.shift(vec2(100, 60), vec2(100, 60), 4, screen)
  expect viewport.place_under(vec2(100, 60), screen) == vec2(50, 30)
  expect viewport.camera(screen).size == vec2(64, 40)
}

test "the map can't be dragged off the screen" {
  var viewport = Viewport()
  viewport.shift(vec2(0, 0), vec2(9_000, -9_000), 2, screen)
  expect viewport.camera(screen).top_left == vec2(0, 80)
}
