// What a stroke on the map does, however it begins and ends.
import shading { vec2 }
import test_tabs { BrowserTab, css, open_tab }
import ./helpers/opening { open_on_phone }
import ./helpers/pointing { drag }
import ./helpers/reading { chosen_name }
import ./page/tools { Tool }

with test_tabs

test "a pinch whose first finger slips leaves the section where it was" {
  set_time_limit(10m)
  tab = open_on_phone()
  tab.tap("Section")
  tab.finger_down(css(".surface"), 150.0, 180.0)
  tab.finger_move(css(".surface"), 135.0, 180.0)
  tab.finger_down(css(".surface"), 200.0, 180.0, finger: 2)
  tab.finger_move(css(".surface"), 300.0, 180.0, finger: 2)
  tab.finger_up(finger: 2)
  tab.finger_up()
  expect tab.texts(css(".key.start")) == ["Section, 85 m long"]
}

// The section, the chosen field and its plan, and whether there's anything to undo.
fn made(tab: BrowserTab) -> (List<Text>, Text, Bool) {
  (tab.texts(css(".key.start, .field h2")), tab.value("Direction"), tab.is_enabled("Undo"))
}

// This crosses a hedge, so that every tool has something to change.
fn start_stroke(tab: BrowserTab, tool: Tool) {
  tab.tap(tool.label)
  tab.finger_down(css(".surface"), 100.0, 130.0)
  tab.finger_move(css(".surface"), 180.0, 140.0)
}

type Interruption = second_finger | canceled | another_tool

test "with any tool, a stroke that's broken off changes nothing, and one that's ended does" {
  set_time_limit(10m)
  tool = each(Tool.all.filter(tool => tool != :move))
  tab = open_on_phone()
  before = made(tab)
  for interruption in Interruption.all {
    start_stroke(tab, tool)
    match interruption {
      :second_finger => {
        tab.finger_down(css(".surface"), 250.0, 180.0, finger: 2)
        tab.finger_up(finger: 2)
        tab.finger_up()
      }
      :canceled => tab.cancel_touch()
      :another_tool => {
        tab.press("m")
        tab.finger_up()
      }
    }

    expect made(tab) == before
  }

  start_stroke(tab, tool)
  tab.finger_up()
  expect made(tab) != before
}

test "a drag across a field from hedge to hedge steers it" {
  set_time_limit(10m)
  tab = open_tab("/")
  drag(tab, vec2(165.2, 30.3), vec2(95, 30.3))
  expect chosen_name(tab) == "Upper Linch" and tab.value("Direction") == "270"
}

test "a drag steers the first field that it crosses, whatever it begins on" {
  set_time_limit(10m)
  tab = open_tab("/")

  // These begin in a field, on a hedge, in the woods, off the map, on the green and in the meadow.
  for (from, to, name, direction) in [
    (vec2(150, 20), vec2(230, 20), "Upper Linch", "90"),
    (vec2(165.2, 30.3), vec2(200, 30.3), "Starveacre", "90"),
    (vec2(252, 20), vec2(120, 20), "Starveacre", "270"),
    (vec2(-3, 40), vec2(120, 40), "White Knap", "90"),
    (vec2(62, 135), vec2(62, 90), "Town Close", "0"),
    (vec2(200, 141), vec2(200, 40), "Crooked Lands", "0"),
  ] {
    drag(tab, from, to)
    expect chosen_name(tab) == name and tab.value("Direction") == direction
  }
}
