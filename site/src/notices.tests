// When the notices come, and where they're shown.
import test_tabs { BrowserTab, css, wait }
import ./looking { choose_layout, open_hillside, plow_for }

with test_tabs

// Plows as `plow_for` does, and gives each notice that came meanwhile.
fn notices_while_plowing(tab: BrowserTab, years: Int) -> List<Text> {
  var showing = tab.texts(css(".toast")), came = List<Text>()
  tab.click("Centuries")
  for _ in 0..years / 10 {
    wait(500ms)
    now = tab.texts(css(".toast"))
    came += now.filter(notice => not showing.has(notice))
    showing = now
  }

  tab.click("Pause")
  came
}

const controls = "button:not(.toast *), input, .sun svg, dd, .harvest, .title .note"

// Whether no notice lies over anything that this selects.
fn are_clear_of(tab: BrowserTab, selector: Str) -> Bool {
  notices = tab.bounding_boxes(css(".toast"))
  tab.bounding_boxes(css(selector)).all(box => not notices.any(notice => notice.overlaps(box)))
}

test "a second hill gets its own notices, once each, and they cover no control" {
  set_time_limit(10m)
  tab = open_hillside()
  plow_for(tab, 300)
  choose_layout(tab, "Celtic fields")
  came = notices_while_plowing(tab, 100)
  expect came.size == 2
  expect came[0].contains("The ground has begun to move")
    and came[1].contains("The plow has reached the chalk")

  for width in [390, 1280] {
    tab.resize(width, 800)
    expect tab.count(css(".toast")) >= 2 and are_clear_of(tab, controls)
  }
}

// All that the page shows of a hill, from its first year until each notice has come and gone.
fn story(tab: BrowserTab) -> List<Text> {
  notices = notices_while_plowing(tab, 300)
  wait(8s)
  notices + [tab.screen(), tab.attribute(css(".harvest polyline"), "points") else panic("no chart")]
}

test "a hill that's begun again tells the same story as it did the first time" {
  set_time_limit(10m)
  tab = open_hillside()
  tab.click("Pause")
  choose_layout(tab, "A patchwork parish")
  first = story(tab)
  expect first.count(text => text.starts_with("Year ")) == 4

  // A change to the hedges doesn't begin a new hill.
  tab.click("Ridges")
  tab.click("Undo")
  expect notices_while_plowing(tab, 10).is_empty()

  choose_layout(tab, "A patchwork parish")
  tab.click("Yes, start over")
  expect story(tab) == first
}
