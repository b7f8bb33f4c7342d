// What the paces and a pause do to the date and the soil, as the page shows them.
import shading { vec2 }
import test_tabs { BrowserTab, css, wait }
import ./helpers/looking { is_seen_near, look, teams_in_the_open }
import ./helpers/opening { bare_hill, open_hillside, open_paused }
import ./helpers/pointing { drag, tap }
import ./helpers/reading { accounts, date, ledger_figures, settled_figures }
import ./helpers/tabbing { names_of }
import ./helpers/timing { plow_for, run_for }
import ./page/help { shortcut_keys }
import ./rules/crops

with test_tabs

const untouched: List<Text> = ["0.00 m", "0.00 m", "0%", "100%"]

test "the pace sets how fast the years go by" {
  set_time_limit(10m)
  tab = open_hillside()
  expect tab.texts(css(".date > *")) == ["Year 1", "March"]
  wait(4s)
  expect tab.texts(css(".date > *")) == ["Year 13", "April"]
  tab.click("Pause")
  wait(4s)
  expect tab.texts(css(".date > *")) == ["Year 13", "April"]
  tab.click("Centuries")
  wait(2s)
  expect tab.texts(css(".date strong")) == ["Year 53"]
}

test "at two frames a second, five seconds of Centuries pass 20 to 22 years, and not 100" {
  set_time_limit(10m)
  tab = open_paused()
  tab.set_frame_rate(2)
  run_for(tab, "Centuries", 5s)
  expect [20, 21, 22].any(passed => date(tab) == "Year {1 + passed}, March")
}

test "trying a plan on the ghosts while paused, and undoing it, leaves them as they were" {
  set_time_limit(10m)
  tab = open_hillside()
  plow_for(tab, 200)
  tab.click("Leave only ghosts")
  plow_for(tab, 20)
  at_pause = settled_figures(tab)
  expect at_pause[0] == "1.61 m"

  tap(tab, vec2(130, 48))
  tab.click("One way")
  expect settled_figures(tab) == at_pause
  tab.click("Undo")
  expect settled_figures(tab) == at_pause
}

test "starting over while paused gives the untouched hill, which is plowed once the clock runs" {
  set_time_limit(10m)
  tab = open_paused(layout: bare_hill)
  expect settled_figures(tab) == untouched

  tab.click("Pasture")
  plow_for(tab, 20)
  expect settled_figures(tab) == untouched and date(tab) == "Year 21, March"
  tab.click("Ridges")
  expect settled_figures(tab) == untouched

  run_for(tab, "Years", 200ms)
  expect settled_figures(tab) == ["0.03 m", "0.03 m", "0%", "100%"]
    and date(tab) == "Year 21, March"
}

test "a pause just after following a team finds the date already in the autumn" {
  set_time_limit(10m)
  tab = open_hillside()
  wait(13s)
  expect date(tab) == "Year 40, June"

  // There are no frames while the GPU is away, so the pause comes before the next one.
  tab.lose_gpu()
  tab.click("Follow a team")
  tab.click("Pause")
  expect date(tab) == "Year 41, October"
}

test "following a team doesn't go on to the autumn while paused" {
  set_time_limit(10m)
  tab = open_hillside()
  tab.click("Follow a team")
  run_for(tab, "Years", 13s)
  at_pause = (settled_figures(tab), date(tab))
  expect date(tab).ends_with("June")

  tab.click("Bare soil")
  expect (settled_figures(tab), date(tab)) == at_pause
}

test "slowing to Furrows stays in the same year, and shows that year's teams" {
  set_time_limit(10m)
  tab = open_hillside()
  plow_for(tab, 100)

  // Some teams have just one white ox, which is too thin to fill a pixel of a smaller window.
  tab.resize(1300, 850)
  var season: F32 = 0.42 + 5.2 / 50
  for year in 102..=105 {
    run_for(tab, "Years", 300ms)
    at_pause = settled_figures(tab)
    expect date(tab) == "Year {year}, April"
    run_for(tab, "Furrows", 200ms)
    expect date(tab) == "Year {year}, April" and settled_figures(tab) == at_pause

    season += 0.3 / 50 + 0.2 / 200
    teams = teams_in_the_open(crops.course_of(year - 1), season)
    look(tab)
    expect teams.size >= 3
    expect teams.all(it => is_seen_near(tab, it.at + it.facing * 1.5, color => color.is_white()))
  }
}

// No claim stops page/state.stet from assigning another world. So the tests below try every control
// there is, and find them on the page or in the list of shortcuts, so as to try any new one too.
data Pause { tab: BrowserTab, date: Text, figures: List<Text>, accounts: List<Text> }

// In March some teams are at work, so not even following one moves the date.
fn pause_after_20_years() -> Pause {
  tab = open_hillside()
  plow_for(tab, 20)
  expect settled_figures(tab)[0] != untouched[0] and date(tab) == "Year 21, March"
  Pause { tab, date: date(tab), figures: ledger_figures(tab), accounts: accounts(tab) }
}

// Uses a control while all of them are enabled. One that starts the clock is given no time to run.
fn Pause.outlasts(self, use_control: fn(), starts_clock: Bool = false) -> Bool {
  if not @tab.is_visible("Direction") { @tab.press("n") }
  if @tab.is_disabled("Undo") { @tab.press_in("Direction", "right") }
  if not @tab.is_visible("Forget it") { @tab.click("Keep for comparison") }
  if @tab.is_disabled("Zoom out") { @tab.click("Zoom in") }

  use_control()
  if starts_clock { @tab.click("Pause") }
  is_kept =
    settled_figures(@tab) == @figures and accounts(@tab) == @accounts and date(@tab) == @date

  // This closes whatever the control opened.
  @tab.press("escape")
  is_kept and date(@tab) == @date
}

test "during a pause, no button changes the date or the soil" {
  set_time_limit(10m)
  pause = pause_after_20_years()
  tab = pause.tab
  var buttons = List<Text>()
  expect pause.outlasts(() => { buttons = names_of(tab, "button:not(.toast *, .history *)") })
  expect ["Help", "Zoom out", "Undo", "Leave only ghosts", "Forget it"].all(
    button => buttons.has(button)
  )
  for button in buttons {
    starts_clock = button is "Furrows" | "Years" | "Centuries" | "Follow a team"
    expect pause.outlasts(() => tab.click(button), starts_clock: starts_clock)
  }

  // The one line of the history is a jump to this same moment, and its name changes with the plans.
  expect pause.outlasts(() => tab.click(css(".history button")))
  for buttons_in_turn in [
    "Help, Back to the fields",
    "Start over, Celtic fields, Keep this hill",
    "Follow a team, Follow a team, Pause",
  ] {
    expect pause.outlasts(
      () => for button in buttons_in_turn.split_text(", ") { tab.click(button) }
    )
  }
}

test "during a pause, no slider or switch changes the date or the soil, and nor does the sun's dial" {
  set_time_limit(10m)
  pause = pause_after_20_years()
  tab = pause.tab
  sliders = names_of(tab, "input")
  expect sliders.has("Direction") and sliders.has("Sun's bearing") and sliders.has("Heavy plow")
  for slider in sliders {
    expect pause.outlasts(() => tab.press_in(slider, "right"))
    expect pause.outlasts(() => tab.click(slider))
  }

  expect pause.outlasts(() => {
    tab.point_at(css(".sun svg"), 0.4, 0.0)
    tab.pointer_down()
    tab.point_at(css(".sun svg"), 0.0, 0.4)
    tab.pointer_up()
  })
}

test "during a pause, no shortcut changes the date or the soil" {
  set_time_limit(10m)
  pause = pause_after_20_years()
  for keys in shortcut_keys() {
    expect pause.outlasts(
      () => for key in keys.split(' ') { pause.tab.press(key) },
      starts_clock: keys is "2" | "3" | "4" | "f",
    )
  }
}

test "during a pause, no tool changes the date or the soil, by the mouse or by the keys" {
  set_time_limit(10m)
  pause = pause_after_20_years()
  tab = pause.tab
  for tool in tab.texts(css(".toolbar button")) {
    tab.click(tool)
    expect pause.outlasts(() => drag(tab, vec2(120, 30), vec2(200, 60)))
    expect pause.outlasts(() => tap(tab, vec2(130, 48)))
    expect pause.outlasts(() => {
      for key in ["enter", "shift+up", "shift+left", "down", "right", "enter"] {
        tab.press_in(css(".surface"), key)
      }
    })
  }

  expect pause.outlasts(() => tab.scroll_by(css(".surface"), 0.0, 100.0))
}
