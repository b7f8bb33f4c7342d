// Helpers that look at the picture. Places are measured in cells.
import shading { Camera2d, Vec2, vec2 }
import test_tabs { BrowserTab, css, wait }
import ../picture/figures { Figure }
import ../picture/light { Sun }
import ../picture/scene { Scene }
import ../rules/crops { Course }
import ../rules/geometry { map_size }
import ../rules/parishes { Parish }
import ./pointing { map, pixel_of }

pub fn look(tab: BrowserTab) {
  tab.set_gpu_drawing(true)
  wait(100ms)
  tab.set_gpu_drawing(false)
}

pub data Color { r: Int, g: Int, b: Int }

pub fn color_at(tab: BrowserTab, x: F64, y: F64) -> Color {
  (left, top) = pixel_of(tab, x, y)
  seen = tab.color_at(css(map), left, top)
  Color { r: seen.r, g: seen.g, b: seen.b }
}

pub fn Color.brightness(self) -> Int { (@r + @g + @b) / 3 }

pub fn Color.is_brown(self) -> Bool { @r > @g + 10 and @g > @b and @r < 170 }

pub fn Color.is_green(self) -> Bool { @g > @r + 8 and @g > @b + 15 }

pub fn Color.is_blue(self) -> Bool { @b > @r + 30 }

pub fn Color.is_red(self) -> Bool { @r > @g + 40 and @r > @b + 40 }

pub fn Color.is_golden(self) -> Bool { @r > 170 and @r > @g > @b + 50 }

pub fn Color.is_white(self) -> Bool { min(@r, min(@g, @b)) > 150 }

// Whether something is seen within a cell or two of a place, for things that move.
pub fn is_seen_near(tab: BrowserTab, at: Vec2, is_it: fn(Color) -> Bool) -> Bool {
  List
    .filled_by(49, step => at + vec2(F32(step % 7 - 3), F32(step / 7 - 3)) * 0.5)
    .any(near => is_it(color_at(tab, F64(near.x), F64(near.y))))
}

// A scene for working out where the page has put its figures.
pub fn whole_map_scene(season: F32, seconds: F32 = 0) -> Scene {
  camera = Camera2d { top_left: Vec2.zero(), size: map_size }
  Scene { camera, pixel: 1, sun: Sun.new(0, 45), lens: :seasons, season, seconds }
}

// The patchwork parish's teams at this time of year, but for those that a hedge or a tree may hide.
pub fn teams_in_the_open(course: Course, season: F32) -> List<Figure> {
  estate = Parish.patchwork.estate()
  around = List.filled_by(121, step => vec2(F32(step % 11 - 5), F32(step / 11 - 5)))
  figures.teams(estate, course, whole_map_scene(season)).filter(figure => {
    figure.kind == :team
      and figure.opacity == 1
      and around.all(step => estate.field_at(figure.at + step) is not none)
  })
}

// How much the brightness varies over the width of a ridge, in one direction.
pub fn contrast(tab: BrowserTab, from: Vec2, step: Vec2) -> Int {
  places = List.filled_by(7, count => from + step * F32(count))
  seen = places.map(at => color_at(tab, F64(at.x), F64(at.y)).brightness())
  (seen.max() else 0) - (seen.min() else 0)
}

// The colors down the section, at this fraction of the way along it.
pub fn section_column(tab: BrowserTab, along: F64) -> List<Color> {
  box = tab.bounding_box(css("canvas.section"))
  List.filled_by(box.height.to_int_clamped(0, 300) / 2, row => {
    seen = tab.color_at(css("canvas.section"), box.width * along, F64(row) * 2.0)
    Color { r: seen.r, g: seen.g, b: seen.b }
  })
}
