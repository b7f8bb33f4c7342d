// What pausing and choosing a pace do to the date and the soil, as the page shows them.
import shading { vec2 }
import test_tabs { BrowserTab, css, wait }
import ./looking {
  date, drag, is_seen_near, look, open_hillside, plow_for, start_on_bare_hill, tap,
  teams_in_the_open,
}
import ./rules/crops

with test_tabs

const untouched: List<Text> = ["0.00 m", "0.00 m", "0%"]

// The ledger is a little behind the soil, so this waits for it.
fn figures(tab: BrowserTab) -> List<Text> {
  wait(500ms)
  tab.texts(css(".figures dd"))
}

fn run_for(tab: BrowserTab, pace: Str, time: Duration) {
  tab.click(pace)
  wait(time)
  tab.click("Pause")
}

test "trying a plan on the ghosts while paused, and undoing it, leaves them as they were" {
  set_time_limit(10m)
  tab = open_hillside()
  plow_for(tab, 200)
  tab.click("Leave only ghosts")
  plow_for(tab, 20)
  at_pause = figures(tab)
  expect at_pause[0] == "1.61 m"

  tap(tab, vec2(130, 48))
  tab.click("One way")
  expect figures(tab) == at_pause
  tab.click("Undo")
  expect figures(tab) == at_pause
}

test "starting over while paused gives the untouched hill, which is plowed once the clock runs" {
  set_time_limit(10m)
  tab = open_hillside()
  tab.click("Pause")
  start_on_bare_hill(tab)
  expect figures(tab) == untouched

  tab.click("Pasture")
  plow_for(tab, 20)
  expect figures(tab) == untouched and date(tab) == "Year 21, March"
  tab.click("Ridges")
  expect figures(tab) == untouched

  run_for(tab, "Years", 200ms)
  expect figures(tab) == ["0.03 m", "0.03 m", "0%"] and date(tab) == "Year 21, March"
}

test "a pause just after following a team finds the date already in the autumn" {
  set_time_limit(10m)
  tab = open_hillside()
  wait(13s)
  expect date(tab) == "Year 40, June"

  // There are no frames while the GPU is away, so the pause comes before the next one.
  tab.lose_gpu()
  tab.click("Follow a team")
  tab.click("Pause")
  expect date(tab) == "Year 41, October"
}

test "following a team doesn't go on to the autumn while paused" {
  set_time_limit(10m)
  tab = open_hillside()
  tab.click("Follow a team")
  run_for(tab, "Years", 13s)
  at_pause = (figures(tab), date(tab))
  expect date(tab).ends_with("June")

  tab.click("Bare soil")
  expect (figures(tab), date(tab)) == at_pause
}

test "slowing to Furrows stays in the same year, and shows that year's teams" {
  set_time_limit(10m)
  tab = open_hillside()
  plow_for(tab, 100)

  // Some teams have just one white ox, which is too thin to fill a pixel of a smaller window.
  tab.resize(1300, 850)
  var season: F32 = 0.42 + 5.2 / 50
  for year in 102..=105 {
    run_for(tab, "Years", 300ms)
    at_pause = figures(tab)
    expect date(tab) == "Year {year}, April"
    run_for(tab, "Furrows", 200ms)
    expect date(tab) == "Year {year}, April" and figures(tab) == at_pause

    season += 0.3 / 50 + 0.2 / 200
    teams = teams_in_the_open(crops.course_of(year - 1), season)
    look(tab)
    expect teams.size >= 3
    expect teams.all(it => is_seen_near(tab, it.at + it.facing * 1.5, color => color.is_white()))
  }
}

// No claim stops page/state.stet from assigning another world, so this tries every button there is.
test "during a pause, nothing but starting over changes the date or the soil" {
  set_time_limit(10m)
  tab = open_hillside()
  plow_for(tab, 10)
  tab.click("Ridges")
  plow_for(tab, 10)
  at_pause = (figures(tab), date(tab))
  running = ["Furrows", "Years", "Centuries", "Follow a team"]
  buttons = tab.texts(css("button:not([aria-label], [role=menuitem], .toasts *)"))
  expect buttons.has("Undo") and buttons.has("Leave only ghosts")
  for button in buttons {
    if running.has(button) or button == "Start over" { continue }
    tab.click(button)
    expect (figures(tab), date(tab)) == at_pause
  }

  for tool in tab.texts(css(".toolbar button")) {
    tab.click(tool)
    drag(tab, vec2(120, 30), vec2(200, 60))
    expect (figures(tab), date(tab)) == at_pause
  }
}
