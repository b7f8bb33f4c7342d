// How the controls fit windows of different sizes.
import test_tabs { css, open_tab }
import ./helpers/fitting { is_laid_out_well }
import ./page/tools { Tool }

with test_tabs

test "on a tablet, the tools don't cover the zoom buttons" {
  set_time_limit(10m)
  tab = open_tab("/")
  tab.resize(768, 1024)
  expect not tab.bounding_box("Zoom in").overlaps(tab.bounding_box(css(".toolbar .segmented")))
}

test "at any width and with any tool, the map's controls are on the map and clear of each other" {
  set_time_limit(10m)
  tab = open_tab("/")
  for tool in Tool.all {
    tab.resize(1280, 800)
    tab.click(tool.label)

    // A layout is tightest just above a width at which it changes.
    for width in 301..1_200 by 20 {
      tab.resize(max(width, 320), 800)
      stage = tab.bounding_box(css(".stage"))
      expect is_laid_out_well(tab, ".toolbar > *, .zoomable-buttons", stage)
    }
  }
}

test "in a short window, the help opens at its beginning" {
  set_time_limit(10m)
  tab = open_tab("/")
  tab.resize(800, each(380, 600, 800))
  tab.press("?")
  expect tab.bounding_box(css(".help h2")).y > tab.bounding_box(css(".help")).y
}
