// What someone who has only a keyboard can do.
import shading { vec2 }
import test_tabs { BrowserTab, css, open_tab }
import ./helpers/looking { color_at, look }
import ./helpers/opening { open_hillside }
import ./helpers/pointing { drag }
import ./helpers/reading { chosen_name }
import ./helpers/tabbing { tab_to }
import ./page/tools { Tool }

with test_tabs

test "the keyboard can pause, choose a field and open the help" {
  set_time_limit(10m)
  tab = open_tab("/")
  tab.press("1")
  tab.press("n")
  expect tab.attribute("Pause", "aria-pressed") == "true"
  expect chosen_name(tab) == "Middle Linch"
  tab.press("?")
  expect tab.is_visible("Choose the next field")
  for control in [
    "Heavy plow",
    "Go to year",
    "Change from here",
    "Keep for comparison",
    "Forget it",
  ] {
    expect tab.has_text(css(".help"), "“{control}”")
  }

  tab.click("Back to the fields")
  expect not tab.is_visible("Choose the next field")
}

test "the keyboard can plant a hedge" {
  set_time_limit(10m)
  tab = open_tab("/")
  tab.press("h")
  tab_to(tab, css(".surface"), most_presses: 20)
  for key in ["enter", "shift+up", "enter"] { tab.press(key) }
  expect tab.is_enabled("Undo")
}

// The section, and the name and direction of each field, which brings the choice round again.
fn survey(tab: BrowserTab) -> List<Text> {
  var seen = tab.texts(css(".key.start"))
  for _ in 0..14 {
    tab.press("n")
    seen.push("{chosen_name(tab)}, {tab.value("Direction")}")
  }

  seen
}

fn choose_with_keys(tab: BrowserTab, tool: Tool) {
  tab.press_in(tool.label, "enter")
  tab.focus(css(".surface"))
}

test "with any tool, the keys draw what the mouse does" {
  set_time_limit(10m)
  tool = each(Tool.all.filter(tool => tool != :move))
  tab = open_tab("/")
  untouched = survey(tab)

  tab.reload()
  tab.click(tool.label)
  drag(tab, vec2(129.5, 90.5), vec2(129.5, 50.5))
  by_mouse = survey(tab)

  // The cross starts at (128, 80), in the middle of the map.
  tab.reload()
  choose_with_keys(tab, tool)
  for key in ["right", "shift+down", "enter"] { tab.press(key) }
  for _ in 0..4 { tab.press("shift+up") }
  tab.press("enter")
  expect survey(tab) == by_mouse and by_mouse != untouched
}

test "Enter twice in one place is a tap, and Escape or leaving the map breaks a stroke off" {
  set_time_limit(10m)
  tab = open_tab("/")
  choose_with_keys(tab, :hedge)
  for key in ["enter", "shift+up", "escape", "enter", "enter"] { tab.press(key) }
  expect chosen_name(tab) == "Middle Linch" and tab.is_disabled("Undo")

  for key in ["enter", "shift+left", "tab", "shift+tab", "enter"] { tab.press(key) }
  expect tab.is_disabled("Undo")
}

test "the cross is drawn, and takes a zoomed-in view with it as far as the edge of the map" {
  set_time_limit(10m)
  tab = open_hillside()
  tab.click("Bare soil")
  tab.click("Zoom in")
  tab.focus(css(".surface"))
  for key in ["shift+up", "shift+up", "shift+up"] { tab.press(key) }
  look(tab)
  expect color_at(tab, 128.0, 80.0).is_white() and color_at(tab, 250.0, 80.0).is_brown()

  for _ in 0..20 { tab.press("shift+right") }
  look(tab)
  expect color_at(tab, 128.0, 80.0).is_brown() and color_at(tab, 254.0, 60.0).is_green()
}
