import shading { vec2 }
import test_tabs { open_tab, wait }
import ./looking { color_at, is_seen_near, look, open_hillside }

with test_tabs

test "the first screen has fields, hedges, woods, pasture and a stream" {
  set_time_limit(3m)
  tab = open_hillside()
  look(tab)
  expect color_at(tab, 200.0, 20.0).is_brown()
  expect color_at(tab, 166.5, 30.0).is_green()
  expect color_at(tab, 248.0, 8.0).is_green()
  expect color_at(tab, 20.0, 125.0).is_green()
  expect color_at(tab, 130.0, F64(hillside.stream_row(130))).is_blue()
}

test "oxen are seen at their plows, sheep in the pasture and roofs in the hamlet" {
  set_time_limit(3m)
  tab = open_hillside()
  look(tab)
  estate = Parish.patchwork.estate()
  scene = Scene {
    camera: Camera2d { top_left: Vec2.zero(), size: hillside.size },
    pixel: 1,
    sun: Sun.new(0, 45),
    season: 0.42 + 0.3 / 50,
    seconds: 0.3,
  }

  team = figures.teams(estate, 0, scene).first_where(it => it.at.x < 80 and 20 < it.at.y < 50)
    else panic("no team")
  expect is_seen_near(tab, team.at + team.facing * 1.5, color => color.is_white())
  expect not is_seen_near(tab, vec2(200, 20), color => color.is_white())
  sheep = figures.sheep(figures.grazing_places(estate)[3], scene)
  expect is_seen_near(tab, sheep.at, color => color.is_white())
  expect color_at(tab, 54.0, 130.3).r > color_at(tab, 54.0, 130.3).g + 30
}

test "a plowed field greens over, and ripens" {
  set_time_limit(3m)
  tab = open_hillside()
  wait(11s)
  look(tab)
  expect color_at(tab, 130.0, 20.0).is_green()
  wait(11s)
  look(tab)
  expect color_at(tab, 130.0, 20.0).is_golden()
}

test "a browser without WebGPU is told so" {
  expect open_tab("/").is_visible("This page needs WebGPU.")
}
