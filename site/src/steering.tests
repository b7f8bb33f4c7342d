// Choosing a field, and setting the way that it's plowed, with the Plow tool.
import shading { vec2 }
import test_tabs { open_tab }
import ./helpers/looking { color_at, contrast, is_seen_near, look }
import ./helpers/opening { open_hillside }
import ./helpers/pointing { drag, start_drag, tap }
import ./helpers/reading { chosen_name }
import ./helpers/timing { plow_for }

with test_tabs

test "the chosen field is outlined" {
  set_time_limit(10m)
  tab = open_hillside()
  tab.click("Bare soil")
  tap(tab, vec2(200, 30))
  look(tab)
  expect is_seen_near(tab, vec2(167, 32), color => color.is_golden())
  expect not is_seen_near(tab, vec2(163, 30), color => color.is_golden())
}

test "a drag shows an arrow, and the ridges that rise run along it" {
  set_time_limit(10m)
  tab = open_hillside()
  tab.click("Bare soil")
  start_drag(tab, vec2(190, 55), vec2(230, 55))
  look(tab)
  expect color_at(tab, 210.0, 55.0).is_white()
  tab.pointer_up()
  expect tab.value("Direction") == "90"

  tab.click("Ridges")
  plow_for(tab, 60)
  look(tab)

  // Ridges swing a little, but here they run due east.
  expect contrast(tab, vec2(199, 56), vec2(0, 1))
    > 2 * contrast(tab, vec2(199, 56), vec2(1, 0)) + 10
}

test "a drag across a field from hedge to hedge steers it" {
  set_time_limit(10m)
  tab = open_tab("/")
  drag(tab, vec2(165.2, 30.3), vec2(95, 30.3))
  expect chosen_name(tab) == "Upper Linch" and tab.value("Direction") == "270"
}

test "a drag steers the first field that it crosses, whatever it begins on" {
  set_time_limit(10m)
  tab = open_tab("/")

  // These begin in a field, on a hedge, in the woods, off the map, on the green and in the meadow.
  for (from, to, name, direction) in [
    (vec2(150, 20), vec2(230, 20), "Upper Linch", "90"),
    (vec2(165.2, 30.3), vec2(200, 30.3), "Starveacre", "90"),
    (vec2(252, 20), vec2(120, 20), "Starveacre", "270"),
    (vec2(-3, 40), vec2(120, 40), "White Knap", "90"),
    (vec2(62, 135), vec2(62, 90), "Town Close", "0"),
    (vec2(200, 141), vec2(200, 40), "Crooked Lands", "0"),
  ] {
    drag(tab, from, to)
    expect chosen_name(tab) == name and tab.value("Direction") == direction
  }
}
