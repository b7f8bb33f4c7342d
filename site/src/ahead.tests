// What can and can't be done while changes lie ahead, and how they happen again.
import shading { vec2 }
import test_tabs { BrowserTab, css, wait }
import ./helpers/looking { color_at, look }
import ./helpers/opening { bare_hill, choose_layout, open_paused }
import ./helpers/pointing { drag, tap }
import ./helpers/reading { chosen_name, date, history_lines, is_following, ledger_figures }
import ./helpers/timing { arrive, go_to, plow_for, run_for, set_out_for }

with test_tabs

const ghosts = "Only ghosts left, with every hedge grubbed up and the land down to grass."

fn with_ghosts_ahead(year: Int) -> BrowserTab {
  tab = open_paused()
  go_to(tab, 301)
  tab.click("Leave only ghosts")
  go_to(tab, year)
  wait(6s)
  tab
}

type Attempt =
  | plant
  | grub
  | steer
  | pattern
  | direction
  | plow
  | undo
  | undo_by_keys
  | leave_ghosts

// What any of the attempts would alter, if it got through.
fn outlook(tab: BrowserTab) -> List<Text> {
  history_lines(tab).map(line => line.replace(" ahead", ""))
    + tab.texts(css(".field h2, aside [aria-pressed=true]"))
    + ["{tab.is_checked("Heavy plow")}"]
    + [tab.value("Direction"), tab.value("Sun's height"), "{tab.is_enabled("Undo")}"]
}

fn expect_each_refused(tab: BrowserTab, reason: Str) {
  tap(tab, vec2(130, 48))
  tab.click("Bare soil")
  tab.type("Sun's height", "40")
  before = outlook(tab)
  for attempt in Attempt.all {
    match attempt {
      :plant | :grub | :steer => {
        tab.click(["Hedge", "Grub up", "Plow"][Int(attempt)])
        drag(tab, vec2(200, 50.5), vec2(140, 30))
      }
      :pattern => tab.click("Ridges")
      :direction => tab.press_in("Direction", "right")
      :plow => tab.click("Heavy plow")
      :undo => tab.click("Undo")
      :undo_by_keys => tab.press("ctrl+z")
      :leave_ghosts => tab.click("Leave only ghosts")
    }

    expect outlook(tab) == before
    expect tab.count(css(".toast")) == 1 and tab.has_text(css(".toast"), reason)
    tab.click("Dismiss")
  }
}

test "while a change lies ahead nothing can be changed, and it happens again at its date" {
  set_time_limit(10m)
  tab = with_ghosts_ahead(51)
  expect ledger_figures(tab) == ["0.72 m", "0.79 m", "2%", "98%"]
  expect history_lines(tab) == ["Year 301 ahead {ghosts}"]
  expect_each_refused(tab, "Changes lie ahead.")
  look(tab)
  expect color_at(tab, 165.2, 30.3).is_green() and color_at(tab, 200.0, 20.0).is_brown()

  plow_for(tab, 280)
  wait(2s)
  look(tab)
  expect date(tab).starts_with("Year 331,") and history_lines(tab) == ["Year 301 {ghosts}"]
  expect ledger_figures(tab)[..2] == ["1.97 m", "2.32 m"] and tab.count(css(".toast")) == 0
  expect color_at(tab, 200.0, 20.0).is_green() and chosen_name(tab) == "Upper Linch"

  tab.click("Undo")
  expect chosen_name(tab) == "Hanging Close"
  expect history_lines(tab)[1..] == [
    "Year 331 Hedges planted. Upper Linch went from pasture to one-way furrows at 90°. "
      + "11 fields are new.",
  ]
}

test "nor can anything be changed while a jump is under way" {
  set_time_limit(10m)
  tab = open_paused()
  tab.click("Crosswise")
  set_out_for(tab, "100")
  expect_each_refused(tab, "A jump is under way.")
  arrive(tab)
  tab.click("Undo")
  expect tab.attribute("One way", "aria-pressed") == "true" and history_lines(tab).size == 2
}

test "Change from here pauses, and only drops the changes ahead if that's agreed" {
  set_time_limit(10m)
  tab = with_ghosts_ahead(101)
  tab.click("Furrows")
  tab.click("Change from here")
  tab.press("escape")
  expect tab.attribute("Pause", "aria-pressed") == "true"
  tab.click("Change from here")
  tab.click("Keep them")
  expect history_lines(tab) == ["Year 301 ahead {ghosts}"] and tab.is_enabled("Undo")

  tab.click("Change from here")
  tab.click("Yes, drop them")
  expect date(tab) == "Year 101, October" and history_lines(tab).is_empty()
  expect tab.is_disabled("Undo") and not tab.is_visible("Change from here")
  go_to(tab, 301)
  expect ledger_figures(tab) == ["1.97 m", "2.32 m", "25%", "85%"]
  tap(tab, vec2(130, 48))
  expect tab.texts(css(".field .title > *")) == ["Hanging Close", "yields 57%"]

  choose_layout(tab, "Celtic fields")
  expect tab.is_visible("Yes, start over")
}

test "dropping keeps the earlier changes, and the next turn of the slider is a step of its own" {
  set_time_limit(10m)
  tab = open_paused()
  for year in [2, 4] {
    go_to(tab, year)
    tab.press_in("Direction", "right")
  }

  go_to(tab, 3)
  tab.click("Change from here")
  tab.click("Yes, drop them")
  tab.press_in("Direction", "right")
  tab.click("Undo")
  expect history_lines(tab) == ["Year 2 Hanging Close turned from 90° to 91°."]
}

test "following stops at the pasture that lies ahead, and ends there" {
  set_time_limit(10m)
  tab = open_paused(layout: bare_hill)
  go_to(tab, 2)
  run_for(tab, "Furrows", 20s)
  tab.click("Pasture")
  go_to(tab, 2)
  expect tab.attribute("Ridges", "aria-pressed") == "true"
  in_october = ledger_figures(tab)

  tab.click("Follow a team")
  wait(1s)
  expect date(tab) == "Year 2, November" and tab.attribute("Pasture", "aria-pressed") == "true"
  expect not is_following(tab) and ledger_figures(tab) == in_october
}

test "following ends at pasture that's plowed up again within the same frame" {
  set_time_limit(10m)
  tab = open_paused(layout: bare_hill)
  go_to(tab, 9)
  tab.click("Pasture")
  tab.click("Furrows")
  wait(100ms)
  tab.click("Ridges")
  go_to(tab, 2)
  tab.click("Follow a team")
  tab.click("Centuries")
  wait(200ms)
  expect is_following(tab)
  wait(300ms)
  expect not is_following(tab) and tab.attribute("Ridges", "aria-pressed") == "true"

  tab.click("Follow a team")
  wait(300ms)
  expect is_following(tab)
}
