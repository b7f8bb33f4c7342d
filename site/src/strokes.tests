// What a stroke on the map does, however it begins and ends.
import test_tabs { BrowserTab, css, open_blank_tab }

with test_tabs

fn open_on_phone() -> BrowserTab {
  tab = open_blank_tab()
  tab.add_touch_screen()
  tab.resize(390, 800)
  tab.visit("/")
  tab
}

test "a pinch whose first finger slips leaves the section where it was" {
  set_time_limit(10m)
  tab = open_on_phone()
  tab.tap("Section")
  tab.finger_down(css(".surface"), 150.0, 180.0)
  tab.finger_move(css(".surface"), 135.0, 180.0)
  tab.finger_down(css(".surface"), 200.0, 180.0, finger: 2)
  tab.finger_move(css(".surface"), 300.0, 180.0, finger: 2)
  tab.finger_up(finger: 2)
  tab.finger_up()
  expect tab.texts(css(".key.start")) == ["Section, 85 m long"]
}
