// When the notices come, and where they're shown.
import test_tabs { BrowserTab, css, wait }
import ./looking { choose_layout, open_hillside, plow_for }

with test_tabs

// Plows as `plow_for` does, and gives each notice that came meanwhile.
fn notices_while_plowing(tab: BrowserTab, years: Int) -> List<Text> {
  var showing = tab.texts(css(".toast")), came = List<Text>()
  tab.click("Centuries")
  for _ in 0..years / 10 {
    wait(500ms)
    now = tab.texts(css(".toast"))
    came += now.filter(notice => not showing.has(notice))
    showing = now
  }

  tab.click("Pause")
  came
}

test "a second hill gets its own notices, once each" {
  set_time_limit(10m)
  tab = open_hillside()
  plow_for(tab, 300)
  choose_layout(tab, "Celtic fields")
  came = notices_while_plowing(tab, 100)
  expect came.size == 2
  expect came[0].contains("The ground has begun to move")
    and came[1].contains("The plow has reached the chalk")
}
