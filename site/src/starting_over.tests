// What Start over gives, when it asks first, and what each answer does.
import shading { vec2 }
import test_tabs { BrowserTab, css, wait }
import ./helpers/opening { bare_hill, choose_layout, open_hillside, patchwork }
import ./helpers/pointing { drag, name_at, tap }
import ./helpers/reading { date, settled_figures }
import ./helpers/timing { plow_for }

with test_tabs

test "starting over goes back to the first year, with other hedges" {
  set_time_limit(10m)
  tab = open_hillside()
  plow_for(tab, 20)
  choose_layout(tab, bare_hill)
  expect tab.texts(css(".date strong")) == ["Year 1"]
  expect name_at(tab, vec2(30, 30)) == name_at(tab, vec2(230, 120))
}

fn is_asking(tab: BrowserTab) -> Bool {
  tab.is_visible("Your hedges, plans and plowing will be lost.")
}

// The date, the ledger, and the names of the fields on either side of the tests' hedge.
fn survey(tab: BrowserTab) -> List<Text> {
  figures = settled_figures(tab)
  [date(tab)] + figures + [vec2(200, 30), vec2(200, 60)].map(at => name_at(tab, at))
}

fn plant_hedge(tab: BrowserTab) {
  tab.click("Hedge")
  drag(tab, vec2(166, 50.5), vec2(254, 50.5))
}

test "a hill with a new hedge is only started over once that's agreed, even after Undo" {
  set_time_limit(10m)
  tab = open_hillside()
  tab.click("Pause")
  choose_layout(tab, "Celtic fields")
  celtic = survey(tab)
  choose_layout(tab, patchwork)
  plow_for(tab, 100)
  unhedged = survey(tab)
  plant_hedge(tab)
  hedged = survey(tab)
  expect hedged != unhedged

  choose_layout(tab, "Celtic fields")
  expect is_asking(tab)
  tab.press("escape")
  expect not is_asking(tab) and survey(tab) == hedged
  tab.click("Undo")
  expect survey(tab) == unhedged

  choose_layout(tab, "Celtic fields")
  expect is_asking(tab)
  tab.click("Yes, start over")
  expect survey(tab) == celtic and celtic[..4] == ["Year 1, March", "0.00 m", "0.00 m", "0%"]
  expect tab.is_disabled("Undo")

  choose_layout(tab, "Strip lynchets")
  expect not is_asking(tab) and survey(tab) != celtic
}

type Change = hedge | gap | pattern | plow | steering | slider_there_and_back | ghosts

test "any change to a hedge or a plan brings the question, and looking about doesn't" {
  set_time_limit(10m)
  tab = open_hillside()
  for change in Change.all {
    for button in ["Bare soil", "One way", "Zoom in", "Section"] { tab.click(button) }
    drag(tab, vec2(110, 72), vec2(110, 92))
    tab.press("ctrl+z")
    choose_layout(tab, patchwork)
    expect not is_asking(tab)

    match change {
      :hedge => plant_hedge(tab)
      :gap => {
        tab.click("Grub up")
        tap(tab, vec2(165, 30))
      }
      :pattern => tab.click("Ridges")
      :plow => tab.click("Heavy plow")
      :steering => {
        tab.click("Plow")
        drag(tab, vec2(190, 55), vec2(230, 55))
      }
      :slider_there_and_back => for key in ["left", "right"] { tab.press_in("Direction", key) }
      :ghosts => tab.click("Leave only ghosts")
    }

    choose_layout(tab, patchwork)
    expect is_asking(tab)
    tab.click("Yes, start over")
  }
}

test "while it asks, the clock goes on and the shortcuts rest, and refusing changes nothing" {
  set_time_limit(10m)
  tab = open_hillside()
  tab.click("Ridges")
  tab.click("Follow a team")
  tab.click("Years")
  choose_layout(tab, "Celtic fields")
  for key in ["1", "f", "ctrl+z", "?"] { tab.press(key) }
  wait(4s)
  expect date(tab) == "Year 13, April" and tab.count(css("dialog")) == 1

  tab.click("Keep this hill")
  expect date(tab) == "Year 13, April" and not is_asking(tab)
  expect tab.texts(css("header [aria-pressed=true], .field [aria-pressed=true]"))
    == ["Years", "Follow a team", "Ridges"]
  tab.press("ctrl+z")
  expect tab.attribute("One way", "aria-pressed") == "true"
}
