// What a stroke on the map does, however it begins and ends.
import test_tabs { BrowserTab, css }
import ./helpers/opening { open_on_phone, open_paused }
import ./helpers/pointing { drag, middle_of }
import ./helpers/reading { chosen_name, history_lines }
import ./page/tools { Tool }

with test_tabs

test "on a phone the page fits, a finger draws a hedge, and two fingers zoom without drawing" {
  set_time_limit(10m)
  tab = open_on_phone()
  expect not tab.overflows_horizontally(css("html"))
  tab.tap("Hedge")
  tab.finger_down(css(".surface"), 150.0, 180.0)
  tab.finger_down(css(".surface"), 200.0, 180.0, finger: 2)
  tab.finger_move(css(".surface"), 300.0, 180.0, finger: 2)
  tab.finger_up(finger: 2)
  tab.finger_up()
  expect tab.is_enabled("Zoom out") and tab.is_disabled("Undo")

  tab.finger_down(css(".surface"), 150.0, 180.0)
  tab.finger_move(css(".surface"), 250.0, 200.0)
  tab.finger_up()
  expect tab.is_enabled("Undo")
}

test "a pinch whose first finger slips leaves the section where it was" {
  set_time_limit(10m)
  tab = open_on_phone()
  tab.tap("Section")
  tab.finger_down(css(".surface"), 150.0, 180.0)
  tab.finger_move(css(".surface"), 135.0, 180.0)
  tab.finger_down(css(".surface"), 200.0, 180.0, finger: 2)
  tab.finger_move(css(".surface"), 300.0, 180.0, finger: 2)
  tab.finger_up(finger: 2)
  tab.finger_up()
  expect tab.texts(css(".key.start")) == ["Section, 85 m long"]
}

// The section, the chosen field and its plan, and whether there's anything to undo.
fn made(tab: BrowserTab) -> (List<Text>, Text, Bool) {
  (tab.texts(css(".key.start, .field h2")), tab.value("Direction"), tab.is_enabled("Undo"))
}

// This crosses a hedge, so that every tool has something to change.
fn start_stroke(tab: BrowserTab, tool: Tool) {
  tab.tap(tool.label)
  tab.finger_down(css(".surface"), 100.0, 130.0)
  tab.finger_move(css(".surface"), 180.0, 140.0)
}

type Interruption = second_finger | canceled | another_tool

test "with any tool, a stroke that's broken off changes nothing, and one that's ended does" {
  set_time_limit(10m)
  tool = each(Tool.all.filter(tool => tool != :move))
  tab = open_on_phone()
  before = made(tab)
  for interruption in Interruption.all {
    start_stroke(tab, tool)
    match interruption {
      :second_finger => {
        tab.finger_down(css(".surface"), 250.0, 180.0, finger: 2)
        tab.finger_up(finger: 2)
        tab.finger_up()
      }
      :canceled => tab.cancel_touch()
      :another_tool => {
        tab.press("m")
        tab.finger_up()
      }
    }

    expect made(tab) == before
  }

  start_stroke(tab, tool)
  tab.finger_up()
  expect made(tab) != before
}

fn drag_south_with_plow_and_section(tab: BrowserTab, cells: Int) {
  for tool in ["Plow", "Section"] {
    tab.click(tool)
    drag(tab, middle_of(200, 30), middle_of(200, 30 + cells))
  }
}

test "a drag of two cells is too short to steer a field or draw a section, and one of four isn't" {
  set_time_limit(10m)
  tab = open_paused()
  drag_south_with_plow_and_section(tab, 2)
  expect chosen_name(tab) == "Hanging Close" and history_lines(tab).is_empty()
  expect tab.texts(css(".key.start")) == ["Section, 85 m long"]

  drag_south_with_plow_and_section(tab, 4)
  expect history_lines(tab) == ["Year 1 Starveacre turned from 85° to 180°."]
  expect tab.texts(css(".key.start")) == ["Section, 6 m long"]
}
