import test_tabs { open_tab, wait }
import ./looking { color_at, look, open_hillside }

with test_tabs

test "the first screen has fields, hedges, woods, pasture and a stream" {
  set_time_limit(3m)
  tab = open_hillside()
  look(tab)
  expect color_at(tab, 200.0, 20.0).is_brown()
  expect color_at(tab, 166.5, 30.0).is_green()
  expect color_at(tab, 248.0, 8.0).is_green()
  expect color_at(tab, 20.0, 125.0).is_green()
  expect color_at(tab, 130.0, F64(hillside.stream_row(130))).is_blue()
}

test "a plowed field greens over, and ripens" {
  set_time_limit(3m)
  tab = open_hillside()
  wait(11s)
  look(tab)
  expect color_at(tab, 130.0, 20.0).is_green()
  wait(11s)
  look(tab)
  expect color_at(tab, 130.0, 20.0).is_golden()
}

test "a browser without WebGPU is told so" {
  expect open_tab("/").is_visible("This page needs WebGPU.")
}
