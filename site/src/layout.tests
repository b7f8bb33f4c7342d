// How the controls fit windows of different sizes.
import test_tabs { css, open_tab }
import ./page/tools { Tool }

with test_tabs

test "on a tablet, the tools don't cover the zoom buttons" {
  set_time_limit(10m)
  tab = open_tab("/")
  tab.resize(768, 1024)
  expect not tab.bounding_box("Zoom in").overlaps(tab.bounding_box(css(".toolbar .segmented")))
}

test "at any width and with any tool, the map's controls are on the map and clear of each other" {
  set_time_limit(10m)
  tab = open_tab("/")
  for tool in Tool.all {
    tab.resize(1280, 800)
    tab.click(tool.label)

    // A layout is tightest just above a width at which it changes.
    for width in 301..1_200 by 20 {
      tab.resize(max(width, 320), 800)
      map = tab.bounding_box(css(".stage"))
      boxes = tab.bounding_boxes(css(".toolbar > *, .zoomable-buttons"))
      for later, box in boxes {
        expect map.x <= box.x and box.x + box.width <= map.x + map.width
        expect not boxes[..later].any(other => other.overlaps(box))
      }
    }
  }
}

test "in a short window, the help opens at its beginning" {
  set_time_limit(10m)
  tab = open_tab("/")
  tab.resize(800, each(380, 600, 800))
  tab.press("?")
  expect tab.bounding_box(css(".help h2")).y > tab.bounding_box(css(".help")).y
}
