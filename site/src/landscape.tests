// What the map shows of the hill, through the seasons and the centuries.
import shading { vec2 }
import test_tabs { wait }
import ./helpers/looking { color_at, contrast, is_seen_near, look, whole_map_scene }
import ./helpers/opening { open_hillside }
import ./helpers/pointing { name_at }
import ./helpers/timing { plow_for }
import ./picture/figures
import ./rules/hillside
import ./rules/parishes { Parish }

with test_tabs

test "the first screen has fields, hedges, woods, pasture and a stream" {
  set_time_limit(10m)
  tab = open_hillside()
  look(tab)
  expect color_at(tab, 200.0, 20.0).is_brown()
  expect color_at(tab, 165.2, 30.3).is_green()
  expect color_at(tab, 248.0, 8.0).is_green()
  expect color_at(tab, 20.0, 125.0).is_green()
  expect color_at(tab, 130.0, F64(hillside.stream_row(130))).is_blue()
}

test "oxen are seen at their plows, sheep in the pasture and roofs in the hamlet" {
  set_time_limit(10m)
  tab = open_hillside()
  look(tab)
  estate = Parish.patchwork.estate()
  scene = whole_map_scene(0.42 + 0.3 / 50, seconds: 0.3)

  team = figures.teams(estate, 0, scene).first_where(it => it.at.x < 80 and 20 < it.at.y < 50)
    else panic("no team")
  expect is_seen_near(tab, team.at + team.facing * 1.5, color => color.is_white())

  // The team leaves dark earth behind it, and has pale stubble ahead.
  (ahead, behind) = (team.at + team.facing * 5, team.at - team.facing * 7)
  expect color_at(tab, F64(behind.x), F64(behind.y)).brightness() + 20
    < color_at(tab, F64(ahead.x), F64(ahead.y)).brightness()
  expect not is_seen_near(tab, vec2(200, 20), color => color.is_white())
  sheep = figures.sheep(figures.grazing_places(estate)[3], scene)
  expect is_seen_near(tab, sheep.at, color => color.is_white())
  expect color_at(tab, 54.0, 130.3).r > color_at(tab, 54.0, 130.3).g + 30
}

test "a plowed field greens over, and ripens" {
  set_time_limit(10m)
  tab = open_hillside()
  wait(11s)
  look(tab)
  expect color_at(tab, 130.0, 20.0).is_green()
  wait(11s)
  look(tab)
  expect color_at(tab, 130.0, 20.0).is_golden()
}

test "two centuries bare the knolls, raise ridges and bank soil against the hedges" {
  set_time_limit(10m)
  tab = open_hillside()
  plow_for(tab, 200)
  tab.click("Bare soil")
  look(tab)
  expect color_at(tab, 192.0, 33.0).is_white() and color_at(tab, 230.0, 52.0).is_brown()

  // Across a ridge, one side faces the sun and the other is in shade.
  expect contrast(tab, vec2(120, 122), vec2(1, 0)) > 15

  tab.click("Crop marks")
  look(tab)
  expect not color_at(tab, 192.0, 33.0).is_green() and color_at(tab, 110.0, 78.5).is_green()

  tab.click("Rise and fall")
  look(tab)
  expect color_at(tab, 192.0, 33.0).is_red() and color_at(tab, 110.0, 78.5).is_blue()
}

test "a grubbed hedge leaves a ghost, which a low sun shows and a high one hides" {
  set_time_limit(10m)
  tab = open_hillside()
  plow_for(tab, 200)
  tab.click("Leave only ghosts")
  wait(3s)
  expect tab.value("Sun's height") == "8"
  look(tab)
  (ghost, tread) = (color_at(tab, 110.0, 62.0), color_at(tab, 110.0, 56.0))
  expect ghost.brightness() + 25 < tread.brightness()

  tab.type("Sun's height", "60")
  tab.type("Sun's bearing", "180")
  look(tab)
  expect color_at(tab, 110.0, 62.0).brightness() >= color_at(tab, 110.0, 56.0).brightness()
  expect name_at(tab, vec2(30, 30)) == name_at(tab, vec2(230, 120))
  expect tab.attribute("Pasture", "aria-pressed") == "true"
}
