// Planting hedges and grubbing them up, as the map and the card show it.
import shading { vec2 }
import test_tabs { wait }
import ./helpers/looking { color_at, contrast, look }
import ./helpers/opening { bare_hill, open_hillside, open_paused }
import ./helpers/pointing { drag, name_at, point_at, start_drag, tap }

with test_tabs

test "a hedge that's drawn springs up and divides its field, until it's undone" {
  set_time_limit(10m)
  tab = open_hillside()
  tab.click("Pause")
  tab.click("Bare soil")
  expect tab.is_disabled("Undo")
  tab.click("Hedge")
  drag(tab, vec2(166, 50.5), vec2(254, 50.5))
  expect name_at(tab, vec2(200, 30)) == "Starveacre"
    and name_at(tab, vec2(200, 60)) == "Mill Furlong"
  wait(1s)
  look(tab)
  expect color_at(tab, 205.3, 50.3).is_green()

  tab.click("Undo")
  wait(2s)
  look(tab)
  expect name_at(tab, vec2(200, 60)) == "Starveacre" and color_at(tab, 205.3, 50.3).is_brown()
}

test "a ring that's drawn with a small gap springs up whole, and is a field of its own" {
  set_time_limit(10m)
  tab = open_paused(layout: bare_hill)
  tab.click("Bare soil")
  tab.click("Hedge")
  start_drag(tab, vec2(128.5, 70.5), vec2(150.5, 70.5))
  for corner in [vec2(150.5, 95.5), vec2(105.5, 95.5), vec2(105.5, 70.5), vec2(124.5, 70.5)] {
    point_at(tab, corner)
  }

  tab.pointer_up()
  expect name_at(tab, vec2(130, 80)) == "White Knap"
    and name_at(tab, vec2(130, 50)) == "Upper Linch"
  wait(1s)
  look(tab)
  expect color_at(tab, 126.5, 70.5).is_green()
}

test "a hedge is shown as it's drawn, over the hill's contours" {
  set_time_limit(10m)
  tab = open_hillside()
  tab.click("Pause")
  tab.click("Bare soil")
  look(tab)
  plain = contrast(tab, vec2(200, 110), vec2(0, 0.45))
  tab.click("Hedge")
  start_drag(tab, vec2(180, 50), vec2(220, 50))
  look(tab)
  expect color_at(tab, 200.0, 50.0).is_green()
  expect contrast(tab, vec2(200, 110), vec2(0, 0.45)) > plain + 5
}

test "grubbing a gap in a hedge joins two fields" {
  set_time_limit(10m)
  tab = open_hillside()
  expect name_at(tab, vec2(130, 15)) == "Upper Linch"
  tab.click("Grub up")
  tap(tab, vec2(165, 30))
  tab.click("Plow")
  expect name_at(tab, vec2(130, 15)) == "Starveacre"
  expect name_at(tab, vec2(62, 137)) == "No field is chosen"
}

test "planting or grubbing in the water meadow changes nothing" {
  set_time_limit(10m)
  tab = open_hillside()
  for tool in ["Hedge", "Grub up"] {
    tab.click(tool)
    drag(tab, vec2(200, 150), vec2(225, 150))
    expect tab.is_disabled("Undo")
  }
}
