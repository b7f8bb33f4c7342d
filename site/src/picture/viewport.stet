// The part of the map that's on the screen. Sizes and points on the screen are in its pixels.
import shading { Camera2d, Vec2, clamp }
import ../rules/geometry { map_size }

pub const most_zoom: F32 = 8
const close_zoom: F32 = 6.5

pub type Viewport { pub readonly center: Vec2 = map_size / 2, pub readonly zoom: F32 = 1 }

pub fn Viewport.new() -> Viewport { Viewport {} }

// Zoomed out, the whole map just fits.
fn Viewport.pixels_per_cell(self, screen: Vec2) -> F32 {
  @zoom * min(screen.x / map_size.x, screen.y / map_size.y)
}

pub fn Viewport.camera(self, screen: Vec2) -> Camera2d {
  size = screen / @pixels_per_cell(screen)
  half = (size / 2).min(map_size / 2)
  Camera2d { top_left: @center.max(half).min(map_size - half) - size / 2, size }
}

pub fn Viewport.place_under(self, point: Vec2, screen: Vec2) -> Vec2 {
  @camera(screen).top_left + point / @pixels_per_cell(screen)
}

// Zooms by `scale`, and brings the place that was under `from` to `to`.
pub fn Viewport.shift(edit self, from: Vec2, to: Vec2, scale: F32, screen: Vec2) {
  held = @place_under(from, screen)
  @zoom_by(scale)
  @center = held + (screen / 2 - to) / @pixels_per_cell(screen)
}

pub fn Viewport.zoom_by(edit self, scale: F32) { @zoom = clamp(@zoom * scale, 1, most_zoom) }

pub fn Viewport.show_all(edit self) { @zoom = 1 }

pub fn Viewport.center_on(edit self, at: Vec2) { @center = at }

// Moves part of the way toward a close view of this place.
pub fn Viewport.close_in(edit self, at: Vec2, share: F32) {
  @center = @center.mix(at, share)
  @zoom += (close_zoom - @zoom) * share
}
