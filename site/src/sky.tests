// The sun, as the person and "Leave only ghosts" move it.
import test_tabs { open_tab, wait }

with test_tabs

test "the sun stays at the height that's set just after leaving only ghosts" {
  tab = open_tab("/")
  tab.click("Leave only ghosts")
  wait(300ms)
  tab.type("Sun's height", "50")
  wait(4s)
  expect tab.value("Sun's height") == "50"
}
