// Zoomed right out, the whole map is in view.
import shading { vec2 }
import test_tabs { BrowserTab, css, open_blank_tab }
import ./helpers/looking { color_at, look }
import ./helpers/opening { bare_hill, choose_layout, open_hillside, open_paused }
import ./helpers/pointing { map, tap }
import ./helpers/reading { chosen_name, history_lines }

with test_tabs

// These places are shares of the picture's width and height.
fn drag_over_picture(tab: BrowserTab, from: (F64, F64), to: (F64, F64)) {
  box = tab.bounding_box(css(map))
  tab.point_at(css(map), 0.4 + from.0 * (box.width - 1.0), 0.4 + from.1 * (box.height - 1.0))
  tab.pointer_down()
  tab.point_at(css(map), 0.4 + to.0 * (box.width - 1.0), 0.4 + to.1 * (box.height - 1.0))
  tab.pointer_up()
}

// A section ends at the map's edge, and only one from corner to corner is 451 m long.
fn shows_every_corner(tab: BrowserTab) -> Bool {
  tab.press("s")
  [(0.0, 1.0), (1.0, 0.0)].all(((from, to)) => {
    drag_over_picture(tab, (from, 0.0), (to, 1.0))
    tab.texts(css(".key.start")) == ["Section, 451 m long"]
  })
}

test "on a tablet, a laptop or a phone, a hedge from edge to edge of the picture divides the hill" {
  set_time_limit(10m)
  tab = open_paused()
  for (width, height) in [(820, 1_180), (768, 1_024), (1_366, 650), (1_920, 950), (390, 800)] {
    tab.resize(width, height)
    choose_layout(tab, bare_hill)
    if tab.is_visible("Yes, start over") { tab.click("Yes, start over") }
    expect shows_every_corner(tab)

    tab.click("Hedge")
    for (from, to) in [((0.0, 0.5), (1.0, 0.5)), ((0.5, 0.0), (0.5, 1.0))] {
      drag_over_picture(tab, from, to)
      expect history_lines(tab) == ["Year 1 Hedges planted. White Knap is new, in ridges at 10°."]
      tab.click("Undo")
    }

    tab.click("Zoom in")
    tab.click("Move")
    drag_over_picture(tab, (0.5, 0.5), (0.2, 0.3))
    expect not shows_every_corner(tab)
    tab.click("Show all")
    expect shows_every_corner(tab)
  }
}

test "zooming in brings the edge of the screen from the woods into a field" {
  set_time_limit(10m)
  tab = open_hillside()
  tab.click("Bare soil")
  tab.click("Zoom in")
  look(tab)
  expect color_at(tab, 248.0, 8.0).is_brown()
}

test "after Show all, a tap chooses the field that's drawn under it" {
  set_time_limit(10m)
  tab = open_paused()
  tab.click("Bare soil")
  for (width, height) in [(820, 1_180), (1_366, 650)] {
    tab.resize(width, height)
    tab.click("Zoom in")
    tab.click("Move")
    drag_over_picture(tab, (0.5, 0.5), (0.2, 0.3))
    tab.click("Show all")
    look(tab)
    expect color_at(tab, 20.0, 125.0).is_green() and color_at(tab, 20.0, 100.0).is_brown()
    for (at, name) in [(vec2(20, 125), "Town Close"), (vec2(20, 100), "Cuckoo Pen")] {
      tap(tab, at)
      expect chosen_name(tab) == name
    }
  }
}

test "the woods around the map fade into one dark color" {
  set_time_limit(10m)
  tab = open_paused()
  tab.resize(1_366, 400)
  look(tab)
  expect color_at(tab, -8.0, 40.0).is_green() and color_at(tab, 264.0, 40.0).is_green()

  // The stream would run through the last two.
  far = [(-45.0, 5.0), (-200.0, 80.0), (301.0, 80.0), (-60.0, 142.0), (320.0, 143.0)].map(
    ((x, y)) => color_at(tab, x, y)
  )
  expect far.all(color => color == far[0]) and far[0].brightness() < 30
}

test "in a window of any shape, all of the picture fits, and on the first screen unless that's tiny" {
  set_time_limit(10m)
  tab = open_blank_tab()
  if each(false, true) { tab.add_touch_screen() }
  tab.visit("/")
  for width in [320, 390, 568, 700, 701, 1_100, 2_560] {
    for height in [320, 375, 568, 800, 1_400] {
      tab.resize(width, height)
      box = tab.bounding_box(css(map))
      expect 0.0 <= box.x and box.x + box.width <= F64(width)
      is_tiny = (width <= 700 and height < 375) or (width <= 380 and height < 442)
      expect 0.0 < box.height <= F64(height) - (if is_tiny { 0.0 } else { box.y })
    }
  }
}
