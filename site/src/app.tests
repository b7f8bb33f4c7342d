import shading { vec2 }
import test_tabs { css, open_tab, role, wait }
import ./helpers/looking { color_at, contrast, is_seen_near, look, section_column, whole_map_scene }
import ./helpers/opening { bare_hill, choose_layout, open_hillside, open_on_phone, open_paused }
import ./helpers/pointing { drag, name_at, point_at, start_drag, tap }
import ./helpers/reading { accounts, chosen_name, ledger_figures }
import ./helpers/timing { plow_for }
import ./picture/figures
import ./rules/crops
import ./rules/farm { Farm }
import ./rules/hillside
import ./rules/parishes { Parish }
import ./rules/tally { Tally }

with test_tabs

test "the first screen has fields, hedges, woods, pasture and a stream" {
  set_time_limit(10m)
  tab = open_hillside()
  look(tab)
  expect color_at(tab, 200.0, 20.0).is_brown()
  expect color_at(tab, 165.2, 30.3).is_green()
  expect color_at(tab, 248.0, 8.0).is_green()
  expect color_at(tab, 20.0, 125.0).is_green()
  expect color_at(tab, 130.0, F64(hillside.stream_row(130))).is_blue()
}

test "oxen are seen at their plows, sheep in the pasture and roofs in the hamlet" {
  set_time_limit(10m)
  tab = open_hillside()
  look(tab)
  estate = Parish.patchwork.estate()
  scene = whole_map_scene(0.42 + 0.3 / 50, seconds: 0.3)

  team = figures.teams(estate, 0, scene).first_where(it => it.at.x < 80 and 20 < it.at.y < 50)
    else panic("no team")
  expect is_seen_near(tab, team.at + team.facing * 1.5, color => color.is_white())

  // The team leaves dark earth behind it, and has pale stubble ahead.
  (ahead, behind) = (team.at + team.facing * 5, team.at - team.facing * 7)
  expect color_at(tab, F64(behind.x), F64(behind.y)).brightness() + 20
    < color_at(tab, F64(ahead.x), F64(ahead.y)).brightness()
  expect not is_seen_near(tab, vec2(200, 20), color => color.is_white())
  sheep = figures.sheep(figures.grazing_places(estate)[3], scene)
  expect is_seen_near(tab, sheep.at, color => color.is_white())
  expect color_at(tab, 54.0, 130.3).r > color_at(tab, 54.0, 130.3).g + 30
}

test "a plowed field greens over, and ripens" {
  set_time_limit(10m)
  tab = open_hillside()
  wait(11s)
  look(tab)
  expect color_at(tab, 130.0, 20.0).is_green()
  wait(11s)
  look(tab)
  expect color_at(tab, 130.0, 20.0).is_golden()
}

test "the pace sets how fast the years go by" {
  set_time_limit(10m)
  tab = open_hillside()
  expect tab.texts(css(".date > *")) == ["Year 1", "March"]
  wait(4s)
  expect tab.texts(css(".date > *")) == ["Year 13", "April"]
  tab.click("Pause")
  wait(4s)
  expect tab.texts(css(".date > *")) == ["Year 13", "April"]
  tab.click("Centuries")
  wait(2s)
  expect tab.texts(css(".date strong")) == ["Year 53"]
}

test "two centuries bare the knolls, raise ridges and bank soil against the hedges" {
  set_time_limit(10m)
  tab = open_hillside()
  plow_for(tab, 200)
  tab.click("Bare soil")
  look(tab)
  expect color_at(tab, 192.0, 33.0).is_white() and color_at(tab, 230.0, 52.0).is_brown()

  // Across a ridge, one side faces the sun and the other is in shade.
  expect contrast(tab, vec2(120, 122), vec2(1, 0)) > 15

  tab.click("Crop marks")
  look(tab)
  expect not color_at(tab, 192.0, 33.0).is_green() and color_at(tab, 110.0, 78.5).is_green()

  tab.click("Rise and fall")
  look(tab)
  expect color_at(tab, 192.0, 33.0).is_red() and color_at(tab, 110.0, 78.5).is_blue()
}

test "a hedge's shadow falls away from the sun" {
  set_time_limit(10m)
  tab = open_hillside()
  tab.click("Bare soil")
  tab.type("Sun's height", "8")
  tab.type("Sun's bearing", "270")
  look(tab)
  expect color_at(tab, 169.0, 45.0).brightness() + 25 < color_at(tab, 160.0, 45.0).brightness()

  // Dragging the sun to the dial's eastern edge turns the shadow round.
  tab.point_at(role(:img, "The sun's place in the sky"), 0.9, 0.0)
  tab.pointer_down()
  tab.pointer_up()
  expect tab.value("Sun's bearing") == "90"
  look(tab)
  expect color_at(tab, 160.0, 45.0).brightness() + 25 < color_at(tab, 169.0, 45.0).brightness()
}

test "zooming in brings the edge of the screen from the woods into a field" {
  set_time_limit(10m)
  tab = open_hillside()
  tab.click("Bare soil")
  tab.click("Zoom in")
  look(tab)
  expect color_at(tab, 248.0, 8.0).is_brown()
}

test "following a team brings its oxen to the middle of the screen" {
  set_time_limit(10m)
  tab = open_hillside()
  tab.click("Follow a team")
  expect tab.attribute("Furrows", "aria-pressed") == "true"
  wait(3s)
  look(tab)

  // The view lags a little behind the plow, and the oxen are ahead of it. Zoomed out, they'd be too
  // small to cover several of these points.
  around = List.filled_by(209, step => (F64(step % 19 - 9) * 3.0, F64(step / 19 - 5) * 3.0))
  expect around.count(((east, south)) => color_at(tab, 128.0 + east, 80.0 + south).is_white()) >= 3
  expect tab.is_enabled("Zoom out")
  tab.click("Follow a team")
  expect tab.is_disabled("Zoom out")
}

test "the map is drawn again after the browser takes its GPU away" {
  set_time_limit(10m)
  tab = open_hillside()
  plow_for(tab, 20)
  tab.lose_gpu()
  wait(8s)
  look(tab)
  expect color_at(tab, 248.0, 8.0).is_green() and tab.texts(css(".date strong")) == ["Year 21"]
}

test "a hedge that's drawn springs up and divides its field, until it's undone" {
  set_time_limit(10m)
  tab = open_hillside()
  tab.click("Pause")
  tab.click("Bare soil")
  expect tab.is_disabled("Undo")
  tab.click("Hedge")
  drag(tab, vec2(166, 50.5), vec2(254, 50.5))
  expect name_at(tab, vec2(200, 30)) == "Starveacre"
    and name_at(tab, vec2(200, 60)) == "Mill Furlong"
  wait(1s)
  look(tab)
  expect color_at(tab, 205.3, 50.3).is_green()

  tab.click("Undo")
  wait(2s)
  look(tab)
  expect name_at(tab, vec2(200, 60)) == "Starveacre" and color_at(tab, 205.3, 50.3).is_brown()
}

test "a ring that's drawn with a small gap springs up whole, and is a field of its own" {
  set_time_limit(10m)
  tab = open_paused(layout: bare_hill)
  tab.click("Bare soil")
  tab.click("Hedge")
  start_drag(tab, vec2(128.5, 70.5), vec2(150.5, 70.5))
  for corner in [vec2(150.5, 95.5), vec2(105.5, 95.5), vec2(105.5, 70.5), vec2(124.5, 70.5)] {
    point_at(tab, corner)
  }

  tab.pointer_up()
  expect name_at(tab, vec2(130, 80)) == "White Knap"
    and name_at(tab, vec2(130, 50)) == "Upper Linch"
  wait(1s)
  look(tab)
  expect color_at(tab, 126.5, 70.5).is_green()
}

test "a hedge is shown as it's drawn, over the hill's contours" {
  set_time_limit(10m)
  tab = open_hillside()
  tab.click("Pause")
  tab.click("Bare soil")
  look(tab)
  plain = contrast(tab, vec2(200, 110), vec2(0, 0.45))
  tab.click("Hedge")
  start_drag(tab, vec2(180, 50), vec2(220, 50))
  look(tab)
  expect color_at(tab, 200.0, 50.0).is_green()
  expect contrast(tab, vec2(200, 110), vec2(0, 0.45)) > plain + 5
}

test "grubbing a gap in a hedge joins two fields" {
  set_time_limit(10m)
  tab = open_hillside()
  expect name_at(tab, vec2(130, 15)) == "Upper Linch"
  tab.click("Grub up")
  tap(tab, vec2(165, 30))
  tab.click("Plow")
  expect name_at(tab, vec2(130, 15)) == "Starveacre"
  expect name_at(tab, vec2(62, 137)) == "No field is chosen"
}

test "a drag shows an arrow, and the ridges that rise run along it" {
  set_time_limit(10m)
  tab = open_hillside()
  tab.click("Bare soil")
  start_drag(tab, vec2(190, 55), vec2(230, 55))
  look(tab)
  expect color_at(tab, 210.0, 55.0).is_white()
  tab.pointer_up()
  expect tab.value("Direction") == "90"

  tab.click("Ridges")
  plow_for(tab, 60)
  look(tab)

  // Ridges swing a little, but here they run due east.
  expect contrast(tab, vec2(199, 56), vec2(0, 1))
    > 2 * contrast(tab, vec2(199, 56), vec2(1, 0)) + 10
}

test "the chosen field is outlined" {
  set_time_limit(10m)
  tab = open_hillside()
  tab.click("Bare soil")
  tap(tab, vec2(200, 30))
  look(tab)
  expect is_seen_near(tab, vec2(167, 32), color => color.is_golden())
  expect not is_seen_near(tab, vec2(163, 30), color => color.is_golden())
}

test "the section shows deep topsoil above a hedge, and bare chalk below it" {
  set_time_limit(10m)
  tab = open_hillside()
  plow_for(tab, 200)
  tab.click("Bare soil")
  tab.click("Section")
  drag(tab, vec2(110.5, 72.5), vec2(110.5, 92.5))
  expect tab.texts(css(".key.start")) == ["Section, 30 m long"]
  look(tab)
  (above, hedge, below) =
    (section_column(tab, 0.38), section_column(tab, 0.5), section_column(tab, 0.64))
  expect above.count(color => color.is_brown()) > 8 and below.count(color => color.is_brown()) == 0
  expect hedge.count(color => color.is_green()) > 8 and below.count(color => color.is_green()) == 0
  expect below[0].is_blue() and below[below.size - 1].brightness() > 190
  expect color_at(tab, 110.5, 72.5).is_red()

  tab.click("Crop marks")
  look(tab)
  expect section_column(tab, 0.38).count(color => color.is_green()) > 4
  expect section_column(tab, 0.64).count(color => color.is_green()) == 0
}

test "the ledger shows the land changing, and no soil lost" {
  set_time_limit(10m)
  tab = open_hillside()
  whole: List<Text> = ["1,791,609,456 units", "0 lost", "87,154,717,261 units", "0 lost"]
  expect ledger_figures(tab) == ["0.00 m", "0.00 m", "0%", "100%"]
  expect accounts(tab) == whole
  expect tab.is_visible("yields 100%")

  plow_for(tab, 100)
  wait(500ms)
  expect accounts(tab) == whole
  expect tab.has_text(css(".toasts"), "The plow has reached the chalk")

  // The same years, plowed here without the page.
  var farm = Farm.new(hillside.soils(), Parish.patchwork.estate())
  for _ in 0..100 { farm.finish_year() }
  farm.plow_until(crops.tick_at(0.42 + 5.2 / 50))
  tally = Tally.of(farm)
  (bank, cut) = (F64(tally.highest_rise) / 100_000.0, F64(tally.deepest_fall) / 100_000.0)
  expect 0.5 < bank < cut and 0 < tally.chalk and tally.harvest < 100
  expect ledger_figures(tab)
    == ["{bank.to_fixed(2)} m", "{cut.to_fixed(2)} m", "{tally.chalk}%", "{tally.harvest}%"]
  expect tab.is_visible("yields {tally.yields[3]}%")
}

test "a grubbed hedge leaves a ghost, which a low sun shows and a high one hides" {
  set_time_limit(10m)
  tab = open_hillside()
  plow_for(tab, 200)
  tab.click("Leave only ghosts")
  wait(3s)
  expect tab.value("Sun's height") == "8"
  look(tab)
  (ghost, tread) = (color_at(tab, 110.0, 62.0), color_at(tab, 110.0, 56.0))
  expect ghost.brightness() + 25 < tread.brightness()

  tab.type("Sun's height", "60")
  tab.type("Sun's bearing", "180")
  look(tab)
  expect color_at(tab, 110.0, 62.0).brightness() >= color_at(tab, 110.0, 56.0).brightness()
  expect name_at(tab, vec2(30, 30)) == name_at(tab, vec2(230, 120))
  expect tab.attribute("Pasture", "aria-pressed") == "true"
}

test "starting over goes back to the first year, with other hedges" {
  set_time_limit(10m)
  tab = open_hillside()
  plow_for(tab, 20)
  choose_layout(tab, bare_hill)
  expect tab.texts(css(".date strong")) == ["Year 1"]
  expect name_at(tab, vec2(30, 30)) == name_at(tab, vec2(230, 120))
}

test "the keyboard can pause, choose a field and open the help" {
  set_time_limit(10m)
  tab = open_tab("/")
  tab.press("1")
  tab.press("n")
  expect tab.attribute("Pause", "aria-pressed") == "true"
  expect chosen_name(tab) == "Middle Linch"
  tab.press("?")
  expect tab.is_visible("Choose the next field")
  for control in [
    "Heavy plow",
    "Go to year",
    "Change from here",
    "Keep for comparison",
    "Forget it",
  ] {
    expect tab.has_text(css(".help"), "“{control}”")
  }

  tab.click("Back to the fields")
  expect not tab.is_visible("Choose the next field")
}

test "on a phone the page fits, a finger draws a hedge, and two fingers zoom without drawing" {
  set_time_limit(10m)
  tab = open_on_phone()
  expect not tab.overflows_horizontally(css("html"))
  tab.tap("Hedge")
  tab.finger_down(css(".surface"), 150.0, 180.0)
  tab.finger_down(css(".surface"), 200.0, 180.0, finger: 2)
  tab.finger_move(css(".surface"), 300.0, 180.0, finger: 2)
  tab.finger_up(finger: 2)
  tab.finger_up()
  expect tab.is_enabled("Zoom out") and tab.is_disabled("Undo")

  tab.finger_down(css(".surface"), 150.0, 180.0)
  tab.finger_move(css(".surface"), 250.0, 200.0)
  tab.finger_up()
  expect tab.is_enabled("Undo")
}

test "clicking and typing at random breaks nothing" {
  set_time_limit(10m)
  tab = open_tab("/")
  tab.run_random_steps(40)
  expect accounts(tab).count(text => text == "0 lost") == 2
}

test "a browser without WebGPU is told so" {
  expect open_tab("/").is_visible("This page needs WebGPU.")
}
