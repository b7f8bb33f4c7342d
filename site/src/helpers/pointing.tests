// Helpers that use the mouse on the map. Places are measured in cells.
import shading { Vec2, vec2 }
import test_tabs { BrowserTab, css }
import ../rules/geometry { map_size }
import ./reading { chosen_name }

pub const map = "canvas.map"

pub fn middle_of(column: Int, row: Int) -> Vec2 { vec2(F32(column), F32(row)) + 0.5 }

// Where a place is on the screen, while the whole map shows.
pub fn pixel_of(tab: BrowserTab, x: F64, y: F64) -> (F64, F64) {
  box = tab.bounding_box(css(map))
  (width, height) = (F64(map_size.x), F64(map_size.y))
  scale = min(box.width / width, box.height / height)
  (box.width / 2.0 + (x - width / 2.0) * scale, box.height / 2.0 + (y - height / 2.0) * scale)
}

pub fn point_at(tab: BrowserTab, at: Vec2) {
  (left, top) = pixel_of(tab, F64(at.x), F64(at.y))
  tab.point_at(css(map), left, top)
}

pub fn tap(tab: BrowserTab, at: Vec2) { drag(tab, at, at) }

pub fn start_drag(tab: BrowserTab, from: Vec2, to: Vec2) {
  point_at(tab, from)
  tab.pointer_down()
  point_at(tab, to)
}

pub fn drag(tab: BrowserTab, from: Vec2, to: Vec2) {
  start_drag(tab, from, to)
  tab.pointer_up()
}

// Taps a place, and reads the card.
pub fn name_at(tab: BrowserTab, at: Vec2) -> Text {
  tap(tab, at)
  chosen_name(tab)
}
