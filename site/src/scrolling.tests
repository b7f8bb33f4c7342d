// A touch that scrolls the page changes nothing else.
import test_tabs { BrowserTab, css, wait }
import ./helpers/opening { choose_layout, open_hillside, patchwork }
import ./helpers/pointing { map, pixel_of }
import ./helpers/reading { chosen_name, history_lines }
import ./helpers/tabbing { names_of }

with test_tabs

// Paused, just after starting over, with the pasture of Town Close chosen.
fn open_on_town_close() -> BrowserTab {
  tab = open_hillside(is_touched: true)
  tab.resize(390, 800)
  tab.click("Pause")
  choose_layout(tab, patchwork)
  (left, top) = pixel_of(tab, 20.0, 125.0)
  tab.finger_down(css(map), left, top)
  tab.finger_up()
  expect chosen_name(tab) == "Town Close"
  tab
}

// Scrolls a control to the middle of the window, if the page goes so far, and puts a finger on it.
fn touch(tab: BrowserTab, control: Str, along: F64) {
  tab.scroll_by(css("html"), 0.0, tab.bounding_box(control).y - 400.0)
  box = tab.bounding_box(control)
  tab.finger_down(control, box.width * along, box.height / 2.0)
}

// Whether the page scrolled.
fn swipe(tab: BrowserTab, control: Str, along: F64, down: F64) -> Bool {
  touch(tab, control, along)
  box = tab.bounding_box(control)
  tab.finger_move(control, box.width * along, box.height / 2.0 + down)
  tab.finger_up()
  tab.bounding_box(control).y != box.y
}

test "a swipe up from Direction's track leaves pasture alone, and a tap there plows it up" {
  set_time_limit(10m)
  tab = open_on_town_close()
  for pace in ["Pause", "Centuries"] {
    tab.click(pace)
    for _ in 0..4 {
      expect swipe(tab, "Direction", 0.8, -200.0)
      wait(100ms)
      expect tab.attribute("Pasture", "aria-pressed") == "true" and tab.value("Direction") == "90"
      expect history_lines(tab).is_empty() and tab.is_disabled("Undo")
    }
  }

  tab.click("Pause")
  choose_layout(tab, patchwork)
  expect tab.count(css("dialog")) == 0

  while chosen_name(tab) != "Town Close" { tab.press("n") }
  expect swipe(tab, "Direction", 0.8, -200.0)
  touch(tab, "Direction", 0.8)
  tab.finger_up()
  expect history_lines(tab) == ["Year 1 Town Close went from pasture to ridges at 294°."]
}

// This finds the controls for itself, so as to try any new one too.
test "a scroll from any control of the panel leaves all that the page shows as it was" {
  set_time_limit(10m)
  tab = open_on_town_close()
  controls = names_of(tab, "aside :is(input, button)")
  expect ["Direction", "Sun's height", "Heavy plow", "Ridges"].all(it => controls.has(it))
  before = tab.screen()
  for control in controls {
    for (along, down) in [(0.2, 120.0), (0.7, -120.0)] {
      has_scrolled = swipe(tab, control, along, down)
      expect tab.screen() == before

      // The page may already be at its end.
      expect has_scrolled or down < 0.0
    }
  }
}

test "after a scroll from a slider, a finger still slides it, and the keys still move it" {
  set_time_limit(10m)
  tab = open_on_town_close()
  for slider in names_of(tab, "[type=range]") {
    expect swipe(tab, slider, 0.7, 120.0)
    touch(tab, slider, 0.5)
    tab.finger_move(slider, 0.0, 10.0)
    tab.finger_up()
    least = tab.attribute(slider, "min")?.to_int() else panic("no minimum")
    expect tab.value(slider) == "{least}"

    expect swipe(tab, slider, 0.7, 120.0)
    tab.press_in(slider, "right")
    expect tab.value(slider) == "{least + 1}"
  }

  expect history_lines(tab) == ["Year 1 Town Close went from pasture to ridges at 1°."]
}
