// When the notices come, and where they're shown.
import test_tabs { BrowserTab, css, wait }
import ./helpers/fitting { are_inside, window }
import ./helpers/opening { bare_hill, choose_layout, open_hillside, open_paused, patchwork }
import ./helpers/reading { chart, history_lines }
import ./helpers/timing { go_to, plow_for, run_for }

with test_tabs

// Plows as `plow_for` does, and gives each notice that came meanwhile.
fn notices_while_plowing(tab: BrowserTab, years: Int) -> List<Text> {
  var showing = tab.texts(css(".toast")), came = List<Text>()
  tab.click("Centuries")
  for _ in 0..years / 10 {
    wait(500ms)
    now = tab.texts(css(".toast"))
    came += now.filter(notice => not showing.has(notice))
    showing = now
  }

  tab.click("Pause")
  came
}

const controls = "button:not(.toast *), input, .sun svg, dd, .harvest, .title .note"

// Whether no notice lies over anything that this selects.
fn are_clear_of(tab: BrowserTab, selector: Str) -> Bool {
  notices = tab.bounding_boxes(css(".toast"))
  tab.bounding_boxes(css(selector)).all(box => not notices.any(notice => notice.overlaps(box)))
}

test "a second hill gets its own notices, once each, and they cover no control" {
  set_time_limit(10m)
  tab = open_hillside()
  plow_for(tab, 300)
  choose_layout(tab, "Celtic fields")
  came = notices_while_plowing(tab, 100)
  expect came.size == 2
  expect came[0].contains("The ground has begun to move")
    and came[1].contains("The plow has reached the chalk")

  for width in [390, 1280] {
    tab.resize(width, 800)
    expect tab.count(css(".toast")) >= 2 and are_clear_of(tab, controls)
    expect are_inside(tab, ".toast", window(width, 800))
  }
}

test "a notice writes a late year with no comma, though the bar and the history have one" {
  set_time_limit(10m)
  tab = open_paused(layout: bare_hill)
  tab.click("Pasture")
  go_to(tab, 1_001)
  tab.click("Ridges")
  run_for(tab, "Centuries", 2s)
  expect tab.texts(css(".date strong")) == ["Year 1,041"]
  expect history_lines(tab).last() == "Year 1,001 Upper Linch went from pasture to ridges at 10°."
  expect tab.has_text(css(".toasts"), "Year 1017. The ground has begun to move.")
}

// All that the page shows of a hill, from its first year until each notice has come and gone.
fn story(tab: BrowserTab) -> List<Text> {
  notices = notices_while_plowing(tab, 300)
  wait(8s)
  notices + [tab.screen()] + chart(tab)
}

test "a hill that's begun again tells the same story as it did the first time" {
  set_time_limit(10m)
  tab = open_paused()
  first = story(tab)
  expect first.count(text => text.starts_with("Year ")) == 4

  // A change to the hedges doesn't begin a new hill.
  tab.click("Ridges")
  tab.click("Undo")
  expect notices_while_plowing(tab, 10).is_empty()

  choose_layout(tab, patchwork)
  tab.click("Yes, start over")
  expect story(tab) == first
}

// No more than three show at once, and these are the longest.
fn show_three_notices(tab: BrowserTab) {
  plow_for(tab, 250)
  tab.click("Leave only ghosts")
  tab.click("Undo")
  tab.press("n")
  expect tab.count(css(".toast")) == 3
}

test "at any width, and however the page is scrolled, three notices cover no control" {
  set_time_limit(40m)
  tab = open_hillside(is_touched: each(false, true))
  show_three_notices(tab)
  for height in [380, 660, 800] {
    for width in 301..1_400 by 40 {
      tab.resize(max(width, 320), height)
      for scroll in [250.0, 2_000.0, -4_000.0] {
        tab.scroll_by(css(if width <= 700 { "html" } else { "aside" }), 0.0, scroll)
        expect are_clear_of(tab, controls)
      }

      // They're all on the first screen, or the newest is if that's both narrow and very short.
      wanted = if width > 700 or height > 380 { ".toast" } else { ".toast:first-child" }
      expect are_inside(tab, wanted, window(max(width, 320), height))
    }
  }
}

test "notices leave the buttons of the menu, the question and the help clear" {
  set_time_limit(10m)
  tab = open_hillside()
  show_three_notices(tab)
  for (width, height) in [(320, 568), (390, 660), (390, 800), (701, 380), (844, 390), (1280, 800)] {
    tab.resize(width, height)
    tab.click("Start over")
    expect are_clear_of(tab, "[role=menuitem]")
    tab.click("Celtic fields")
    expect are_clear_of(tab, ".confirm-buttons button")
      and are_inside(tab, ".toast", window(width, height))
    tab.press("escape")
    tab.click("Help")
    tab.scroll_by(css(".help"), 0.0, 2_000.0)
    expect are_clear_of(tab, ".help > button") and are_inside(tab, ".toast", window(width, height))
    tab.press("escape")
    expect are_clear_of(tab, controls)
  }
}
