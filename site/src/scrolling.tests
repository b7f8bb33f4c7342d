// A touch that scrolls the page changes nothing else.
import test_tabs { BrowserTab, css, wait }
import ./looking { choose_layout, history_lines, map, open_hillside, pixel_of }

with test_tabs

// Paused, just after starting over, with the pasture of Town Close chosen.
fn open_on_town_close() -> BrowserTab {
  tab = open_hillside(is_touched: true)
  tab.resize(390, 800)
  tab.click("Pause")
  choose_layout(tab, "A patchwork parish")
  (left, top) = pixel_of(tab, 20.0, 125.0)
  tab.finger_down(css(map), left, top)
  tab.finger_up()
  expect tab.texts(css(".field h2")) == ["Town Close"]
  tab
}

// Scrolls a control to the middle of the window, if the page goes so far, and puts a finger on it.
fn touch(tab: BrowserTab, control: Str, along: F64) {
  tab.scroll_by(css("html"), 0.0, tab.bounding_box(control).y - 400.0)
  box = tab.bounding_box(control)
  tab.finger_down(control, box.width * along, box.height / 2.0)
}

// Whether the page scrolled.
fn swipe(tab: BrowserTab, control: Str, along: F64, down: F64) -> Bool {
  touch(tab, control, along)
  box = tab.bounding_box(control)
  tab.finger_move(control, box.width * along, box.height / 2.0 + down)
  tab.finger_up()
  tab.bounding_box(control).y != box.y
}

test "a swipe up from Direction's track leaves pasture alone, and a tap there plows it up" {
  set_time_limit(10m)
  tab = open_on_town_close()
  for pace in ["Pause", "Centuries"] {
    tab.click(pace)
    for _ in 0..4 {
      expect swipe(tab, "Direction", 0.8, -200.0)
      wait(100ms)
      expect tab.attribute("Pasture", "aria-pressed") == "true" and tab.value("Direction") == "90"
      expect history_lines(tab).is_empty() and tab.is_disabled("Undo")
    }
  }

  tab.click("Pause")
  choose_layout(tab, "A patchwork parish")
  expect tab.count(css("dialog")) == 0

  while tab.texts(css(".field h2")) != ["Town Close"] { tab.press("n") }
  expect swipe(tab, "Direction", 0.8, -200.0)
  touch(tab, "Direction", 0.8)
  tab.finger_up()
  expect history_lines(tab) == ["Year 1 Town Close went from pasture to ridges at 294°."]
}
