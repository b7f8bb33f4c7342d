// The page as a whole. Each of its subjects has a file of tests beside this one.
import test_tabs { css, open_tab, wait }
import ./helpers/looking { color_at, look }
import ./helpers/opening { open_hillside }
import ./helpers/reading { accounts }
import ./helpers/timing { plow_for }

with test_tabs

test "the map is drawn again after the browser takes its GPU away" {
  set_time_limit(10m)
  tab = open_hillside()
  plow_for(tab, 20)
  tab.lose_gpu()
  wait(8s)
  look(tab)
  expect color_at(tab, 248.0, 8.0).is_green() and tab.texts(css(".date strong")) == ["Year 21"]
}

test "clicking and typing at random breaks nothing" {
  set_time_limit(10m)
  tab = open_tab("/")
  tab.run_random_steps(40)
  expect accounts(tab).count(text => text == "0 lost") == 2
}

test "a browser without WebGPU is told so" {
  expect open_tab("/").is_visible("This page needs WebGPU.")
}
