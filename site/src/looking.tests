// Helpers for the tests that look at the picture. Places are measured in cells.
import shading { Camera2d, Vec2, vec2 }
import test_tabs { BrowserTab, becomes_true, css, open_blank_tab, wait }
import ./picture/figures { Figure }
import ./picture/light { Sun }
import ./picture/scene { Scene }
import ./rules/crops { Course }
import ./rules/hillside
import ./rules/parishes { Parish }

pub const map = "canvas.map"

// Drawing in software is slow, so it's only turned on for a look.
pub fn open_hillside(is_touched: Bool = false) -> BrowserTab {
  tab = open_blank_tab()
  if is_touched { tab.add_touch_screen() }
  tab.add_gpu()
  tab.resize(900, 620)
  tab.set_gpu_drawing(false)
  tab.visit("/")
  tab.set_frame_rate(10)
  wait(200ms)
  tab
}

// Paused, just after starting over.
pub fn open_paused(layout: Str = "A patchwork parish") -> BrowserTab {
  tab = open_hillside()
  tab.click("Pause")
  choose_layout(tab, layout)
  tab
}

pub fn look(tab: BrowserTab) {
  tab.set_gpu_drawing(true)
  wait(100ms)
  tab.set_gpu_drawing(false)
}

// Where a place is on the screen, while the whole map shows.
pub fn pixel_of(tab: BrowserTab, x: F64, y: F64) -> (F64, F64) {
  box = tab.bounding_box(css(map))
  (width, height) = (F64(hillside.size.x), F64(hillside.size.y))
  scale = min(box.width / width, box.height / height)
  (box.width / 2.0 + (x - width / 2.0) * scale, box.height / 2.0 + (y - height / 2.0) * scale)
}

pub data Color { r: Int, g: Int, b: Int }

pub fn color_at(tab: BrowserTab, x: F64, y: F64) -> Color {
  (left, top) = pixel_of(tab, x, y)
  seen = tab.color_at(css(map), left, top)
  Color { r: seen.r, g: seen.g, b: seen.b }
}

pub fn Color.brightness(self) -> Int { (@r + @g + @b) / 3 }

pub fn Color.is_brown(self) -> Bool { @r > @g + 10 and @g > @b and @r < 170 }

pub fn Color.is_green(self) -> Bool { @g > @r + 8 and @g > @b + 15 }

pub fn Color.is_blue(self) -> Bool { @b > @r + 30 }

pub fn Color.is_golden(self) -> Bool { @r > 170 and @r > @g > @b + 50 }

pub fn Color.is_white(self) -> Bool { min(@r, min(@g, @b)) > 150 }

// Whether something is seen within a cell or two of a place, for things that move.
pub fn is_seen_near(tab: BrowserTab, at: Vec2, is_it: fn(Color) -> Bool) -> Bool {
  List
    .filled_by(49, step => at + vec2(F32(step % 7 - 3), F32(step / 7 - 3)) * 0.5)
    .any(near => is_it(color_at(tab, F64(near.x), F64(near.y))))
}

// The patchwork parish's teams at this time of year, but for those that a hedge or a tree may hide.
pub fn teams_in_the_open(course: Course, season: F32) -> List<Figure> {
  camera = Camera2d { top_left: Vec2.zero(), size: hillside.size }
  scene = Scene { camera, pixel: 1, sun: Sun.new(0, 45), lens: :seasons, season, seconds: 0 }
  estate = Parish.patchwork.estate()
  around = List.filled_by(121, step => vec2(F32(step % 11 - 5), F32(step / 11 - 5)))
  figures.teams(estate, course, scene).filter(figure => {
    figure.kind == :team
      and figure.opacity == 1
      and around.all(step => estate.field_at(figure.at + step) is not none)
  })
}

pub fn Color.is_red(self) -> Bool { @r > @g + 40 and @r > @b + 40 }

pub fn date(tab: BrowserTab) -> Text { tab.texts(css(".date > *")).join(", ") }

pub fn choose_layout(tab: BrowserTab, layout: Str) {
  tab.click("Start over")
  tab.click(layout)
}

pub fn start_on_bare_hill(tab: BrowserTab) { choose_layout(tab, "A bare hill to hedge") }

// Plows for this many more years, and pauses.
pub fn plow_for(tab: BrowserTab, years: Int) {
  tab.click("Centuries")
  wait(50ms * years)
  tab.click("Pause")
}

pub fn set_out_for(tab: BrowserTab, year: Str) {
  tab.type("Go to year", year)
  tab.click("Go")
}

pub fn is_jumping(tab: BrowserTab) -> Bool { tab.count(css("progress")) > 0 }

pub fn arrive(tab: BrowserTab) { expect becomes_true(10s, () => not is_jumping(tab)) }

pub fn go_to(tab: BrowserTab, year: Int) {
  set_out_for(tab, "{year}")
  arrive(tab)
}

// The highest bank, the deepest cut, the chalky land and the yield.
pub fn ledger_figures(tab: BrowserTab) -> List<Text> {
  tab.texts(css(".figures dd, .harvest strong"))
}

pub fn history_lines(tab: BrowserTab) -> List<Text> { tab.texts(css(".history li")) }

// The points of the yield chart.
pub fn chart(tab: BrowserTab) -> List<Text> {
  points = tab.attribute(css(".harvest polyline"), "points") else panic("no chart")
  points.split(' ').map(point => Text(point))
}

pub fn point_at(tab: BrowserTab, at: Vec2) {
  (left, top) = pixel_of(tab, F64(at.x), F64(at.y))
  tab.point_at(css(map), left, top)
}

pub fn tap(tab: BrowserTab, at: Vec2) { drag(tab, at, at) }

pub fn start_drag(tab: BrowserTab, from: Vec2, to: Vec2) {
  point_at(tab, from)
  tab.pointer_down()
  point_at(tab, to)
}

pub fn drag(tab: BrowserTab, from: Vec2, to: Vec2) {
  start_drag(tab, from, to)
  tab.pointer_up()
}

// How much the brightness varies over the width of a ridge, in one direction.
pub fn contrast(tab: BrowserTab, from: Vec2, step: Vec2) -> Int {
  places = List.filled_by(7, count => from + step * F32(count))
  seen = places.map(at => color_at(tab, F64(at.x), F64(at.y)).brightness())
  (seen.max() else 0) - (seen.min() else 0)
}

// The colors down the section, at this fraction of the way along it.
pub fn section_column(tab: BrowserTab, along: F64) -> List<Color> {
  box = tab.bounding_box(css("canvas.section"))
  List.filled_by(box.height.to_int_clamped(0, 300) / 2, row => {
    seen = tab.color_at(css("canvas.section"), box.width * along, F64(row) * 2.0)
    Color { r: seen.r, g: seen.g, b: seen.b }
  })
}
