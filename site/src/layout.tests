// How the controls fit windows of different sizes.
import test_tabs { css, open_tab }

with test_tabs

test "on a tablet, the tools don't cover the zoom buttons" {
  set_time_limit(10m)
  tab = open_tab("/")
  tab.resize(768, 1024)
  expect not tab.bounding_box("Zoom in").overlaps(tab.bounding_box(css(".toolbar .segmented")))
}
