// The ledger's figures and its chart.
import test_tabs { css, wait }
import ./helpers/opening { open_hillside, open_paused }
import ./helpers/reading { accounts, chart, ledger_figures }
import ./helpers/timing { go_to, plow_for }
import ./rules/dates
import ./rules/farm { Farm }
import ./rules/hillside
import ./rules/parishes { Parish }
import ./rules/tally { Tally }

with test_tabs

test "the ledger shows the land changing, and no soil lost" {
  set_time_limit(10m)
  tab = open_hillside()
  whole: List<Text> = ["1,791,609,456 units", "0 lost", "87,154,717,261 units", "0 lost"]
  expect ledger_figures(tab) == ["0.00 m", "0.00 m", "0%", "100%"]
  expect accounts(tab) == whole
  expect tab.is_visible("yields 100%")

  plow_for(tab, 100)
  wait(500ms)
  expect accounts(tab) == whole
  expect tab.has_text(css(".toasts"), "The plow has reached the chalk")

  // The same years, plowed here without the page.
  var farm = Farm.new(hillside.soils(), Parish.patchwork.estate())
  for _ in 0..100 { farm.finish_year() }
  farm.plow_until(dates.tick_at(0.42 + 5.2 / 50))
  tally = Tally.of(farm)
  (bank, cut) = (F64(tally.highest_rise) / 100_000.0, F64(tally.deepest_fall) / 100_000.0)
  expect 0.5 < bank < cut and 0 < tally.chalk and tally.harvest < 100
  expect ledger_figures(tab)
    == ["{bank.to_fixed(2)} m", "{cut.to_fixed(2)} m", "{tally.chalk}%", "{tally.harvest}%"]
  expect tab.is_visible("yields {tally.yields[3]}%")
}

test "the chart has a point for every fifth year, or fewer after Year 1,200, and one for today" {
  set_time_limit(20m)
  tab = open_paused()
  for (year, points) in [(301, 61), (303, 62), (1_201, 241), (1_401, 261)] {
    go_to(tab, year)
    expect chart(tab).size == points
  }
}
