// What someone who has only a keyboard can do on the map.
import test_tabs { BrowserTab, css, open_tab }

with test_tabs

fn tab_to_map(tab: BrowserTab) {
  for _ in 0..20 {
    if not tab.is_focused(css(".surface")) { tab.press("tab") }
  }

  expect tab.is_focused(css(".surface"))
}

test "the keyboard can plant a hedge" {
  set_time_limit(10m)
  tab = open_tab("/")
  tab.press("h")
  tab_to_map(tab)
  for key in ["enter", "shift+up", "enter"] { tab.press(key) }
  expect tab.is_enabled("Undo")
}
