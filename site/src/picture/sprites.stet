// Draws a quad for each item, as `draw_quads` does, but as one long list of triangles. A GPU that's
// drawn in software, as the tests' is, takes seconds over a few thousand instances.
import gpu
import graphics { Blend, RenderPass }
import shading { Quad, Rgba, Vec2, vec2 }

const corners = [vec2(-1, -1), vec2(1, -1), vec2(-1, 1), vec2(-1, 1), vec2(1, -1), vec2(1, 1)]

pub inline fn draw<T: Plain>(
  edit pass: RenderPass,
  items: gpu.Buffer<T>,
  blend: Blend,
  place: pure fn(T) -> Quad,
  color: pure fn(Vec2, T) -> Rgba?,
) {
  camera = pass.camera
  pass.draw(
    :triangles,
    6 * items.size,
    1,
    blend,
    (number, _) => {
      item = try items.items().get(number / 6)
      (quad, corner) = (place(item), corners[number % 6])
      at = quad.center + quad.across * corner.x + quad.down * corner.y
      (camera.project(at), (at, item))
    },
    (_, value, _) => color(value.0, value.1),
  )
}
