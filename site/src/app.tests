// The page as a whole. Each of its subjects has a file of tests beside this one.
import shading { vec2 }
import test_tabs { css, open_tab, wait }
import ./helpers/looking { color_at, look }
import ./helpers/opening { open_hillside }
import ./helpers/pointing { name_at }
import ./helpers/reading { accounts, chosen_name, date, history_lines, ledger_figures }
import ./helpers/timing { go_to, plow_for }

with test_tabs

test "the example in README.md works as it's shown" {
  set_time_limit(10m)
  tab = open_hillside()
  wait(2s)
  go_to(tab, 301)
  expect date(tab) == "Year 301, October" and tab.attribute("Pause", "aria-pressed") == "true"
  expect ledger_figures(tab) == ["1.97 m", "2.32 m", "25%", "85%"]
  expect accounts(tab).count(text => text == "0 lost") == 2
  expect chosen_name(tab) == "Hanging Close" and tab.is_visible("yields 57%")

  tab.click("Bare soil")
  look(tab)
  expect color_at(tab, 192.0, 33.0).is_white()

  tab.click("Leave only ghosts")
  wait(3s)
  expect history_lines(tab)
    == ["Year 301 Only ghosts left, with every hedge grubbed up and the land down to grass."]
  expect ledger_figures(tab) == ["1.97 m", "2.32 m", "24%", "86%"]
  look(tab)
  expect color_at(tab, 110.0, 62.0).brightness() + 25 < color_at(tab, 110.0, 56.0).brightness()

  tab.click("Undo")
  expect name_at(tab, vec2(130, 48)) == "Hanging Close" and history_lines(tab).is_empty()
}

test "the map is drawn again after the browser takes its GPU away" {
  set_time_limit(10m)
  tab = open_hillside()
  plow_for(tab, 20)
  tab.lose_gpu()
  wait(8s)
  look(tab)
  expect color_at(tab, 248.0, 8.0).is_green() and tab.texts(css(".date strong")) == ["Year 21"]
}

test "clicking and typing at random breaks nothing" {
  set_time_limit(10m)
  tab = open_tab("/")
  tab.run_random_steps(40)
  expect accounts(tab).count(text => text == "0 lost") == 2
}

test "a browser without WebGPU is told so" {
  expect open_tab("/").is_visible("This page needs WebGPU.")
}
