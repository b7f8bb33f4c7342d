// When Start over asks first, and what each answer does.
import shading { vec2 }
import test_tabs { BrowserTab, css, wait }
import ./looking { date, drag, open_hillside, plow_for, tap }

with test_tabs

fn choose(tab: BrowserTab, layout: Str) {
  tab.click("Start over")
  tab.click(layout)
}

fn is_asking(tab: BrowserTab) -> Bool {
  tab.is_visible("Your hedges, plans and plowing will be lost.")
}

// The date, the ledger, and the names of the fields on either side of the tests' hedge.
fn survey(tab: BrowserTab) -> List<Text> {
  wait(500ms)
  var seen = [date(tab)] + tab.texts(css(".figures dd"))
  for at in [vec2(200, 30), vec2(200, 60)] {
    tap(tab, at)
    seen += tab.texts(css(".field h2"))
  }

  seen
}

fn plant_hedge(tab: BrowserTab) {
  tab.click("Hedge")
  drag(tab, vec2(166, 50.5), vec2(254, 50.5))
}

test "a hill with a new hedge is only started over once that's agreed, even after Undo" {
  set_time_limit(10m)
  tab = open_hillside()
  tab.click("Pause")
  choose(tab, "Celtic fields")
  celtic = survey(tab)
  choose(tab, "A patchwork parish")
  plow_for(tab, 100)
  unhedged = survey(tab)
  plant_hedge(tab)
  hedged = survey(tab)
  expect hedged != unhedged

  choose(tab, "Celtic fields")
  expect is_asking(tab)
  tab.press("escape")
  expect not is_asking(tab) and survey(tab) == hedged
  tab.click("Undo")
  expect survey(tab) == unhedged

  choose(tab, "Celtic fields")
  expect is_asking(tab)
  tab.click("Yes, start over")
  expect survey(tab) == celtic and celtic[..4] == ["Year 1, March", "0.00 m", "0.00 m", "0%"]
  expect tab.is_disabled("Undo")

  choose(tab, "Strip lynchets")
  expect not is_asking(tab) and survey(tab) != celtic
}
