// The list of changes, as the page shows it.
import shading { vec2 }
import test_tabs { BrowserTab, css }
import ./helpers/opening { bare_hill, choose_layout, open_paused }
import ./helpers/pointing { drag, middle_of, tap }
import ./helpers/reading { chart, chosen_name, date, history_lines, ledger_figures }
import ./helpers/timing { arrive, go_to, run_for }

with test_tabs

test "a line goes to just after its year's last change, where overdue plowing still waits" {
  set_time_limit(10m)
  tab = open_paused(layout: bare_hill)
  expect history_lines(tab).is_empty() and tab.has_text(css(".history"), "Nothing has been changed")
  tab.click("Pasture")
  go_to(tab, 3)
  run_for(tab, "Furrows", 60s)
  tab.click("Ridges")
  lines: List<Text> = [
    "Year 1 Upper Linch went from ridges to pasture.",
    "Year 3 Upper Linch went from pasture to ridges at 10°.",
  ]

  expect history_lines(tab) == lines
  go_to(tab, 10)
  expect ledger_figures(tab)[0] != "0.00 m"
  tab.click(css(".history li:last-child button"))
  arrive(tab)
  expect date(tab) == "Year 3, January" and tab.attribute("Ridges", "aria-pressed") == "true"
  expect ledger_figures(tab)[..2] == ["0.00 m", "0.00 m"] and history_lines(tab) == lines

  go_to(tab, 3)
  expect history_lines(tab) == [lines[0], lines[1].replace("Year 3", "Year 3 ahead")]
  go_to(tab, 1)
  expect date(tab) == "Year 1, March" and tab.attribute("Pasture", "aria-pressed") == "true"
}

test "changes at one moment share a line, which goes with Undo or with starting over" {
  set_time_limit(10m)
  tab = open_paused()
  go_to(tab, 5)
  tab.click("Hedge")
  drag(tab, vec2(166, 50.5), vec2(254, 50.5))
  tab.type("Direction", "270")
  expect history_lines(tab) == [
    "Year 5 Hedges planted. Hanging Close turned from 90° to 270°. "
      + "Mill Furlong is new, in crosswise furrows at 85°.",
  ]

  for _ in 0..2 { tab.click("Undo") }
  expect history_lines(tab).is_empty()
  tab.click("Ridges")
  choose_layout(tab, "Celtic fields")
  tab.click("Yes, start over")
  expect history_lines(tab).is_empty() and chart(tab) == ["0,2"]
}

fn join_peasecroft_to_cuckoo_pen(tab: BrowserTab) {
  tab.click("Grub up")
  tap(tab, middle_of(59, 85))
}

// Chooses the western part, and returns its name.
fn divide_hanging_close(tab: BrowserTab) -> Text {
  tab.click("Hedge")
  drag(tab, middle_of(110, 40), middle_of(110, 57))
  tap(tab, vec2(102, 48))
  chosen_name(tab)
}

test "a part that's divided off after a join is listed as new, and then its flip is" {
  set_time_limit(10m)
  between_steps = each(0s, 1s)
  tab = open_paused()
  tab.click("Heavy plow")
  go_to(tab, 11)
  join_peasecroft_to_cuckoo_pen(tab)
  run_for(tab, "Furrows", between_steps)
  name = divide_hanging_close(tab)
  line = "Year 11 Hedges planted. Hedges grubbed up. {name} is new, in one-way furrows at 90°."
  expect history_lines(tab)[1..] == [line]

  run_for(tab, "Furrows", between_steps)
  tab.click("Heavy plow")
  expect history_lines(tab)[1..] == ["{line} {name} went to the light plow."]
}

test "a field that Undo brings back isn't taken for one that was made since" {
  set_time_limit(10m)
  tab = open_paused()
  join_peasecroft_to_cuckoo_pen(tab)
  go_to(tab, 2)
  _ = divide_hanging_close(tab)
  go_to(tab, 3)
  for _ in 0..2 { tab.click("Undo") }
  expect history_lines(tab)[2]
    == "Year 3 Hedges planted. Hedges grubbed up. Peasecroft is new, in ridges at 165°."
}

test "a field that Undo brings back began the year with the plow that most of its ground had" {
  set_time_limit(10m)
  tab = open_paused()
  tap(tab, middle_of(75, 85))
  tab.click("Heavy plow")
  go_to(tab, 2)
  join_peasecroft_to_cuckoo_pen(tab)
  go_to(tab, 3)
  tab.click("Undo")
  expect history_lines(tab) == [
    "Year 1 Peasecroft went to the heavy plow.",
    "Year 2 Hedges grubbed up.",
    "Year 3 Hedges planted. Peasecroft is new, in ridges at 165°. "
      + "Peasecroft went to the heavy plow.",
  ]
}

test "flips share a sentence in the map's order, and one that's flipped back is listed too" {
  set_time_limit(10m)
  tab = open_paused()
  for row in [48, 15, 70] {
    tap(tab, middle_of(130, row))
    tab.click("Heavy plow")
  }

  first_line = "Year 1 Upper Linch, Hanging Close and Middle Linch went to the heavy plow."
  expect history_lines(tab) == [first_line]

  go_to(tab, 2)
  tab.click("Heavy plow")
  run_for(tab, "Furrows", 1s)
  tab.click("Heavy plow")
  expect history_lines(tab)
    == [first_line, "Year 2 Middle Linch went to the light plow, and back to the heavy one."]
}

test "a hedge that's grubbed and replanted makes a new field, whose line goes if that's undone at once" {
  set_time_limit(10m)
  is_undone_at_once = each(true, false)
  tab = open_paused(layout: bare_hill)
  tab.click("Hedge")
  drag(tab, middle_of(100, 0), middle_of(100, 150))
  expect history_lines(tab) == ["Year 1 Hedges planted. White Knap is new, in ridges at 10°."]

  go_to(tab, 2)
  tab.click("Grub up")
  tap(tab, middle_of(100, 70))
  tab.click("Hedge")
  drag(tab, middle_of(100, 66), middle_of(100, 74))
  expect history_lines(tab)[1..] == ["Year 2 Starveacre is new, in ridges at 10°."]

  if not is_undone_at_once { run_for(tab, "Furrows", 1s) }
  for _ in 0..2 { tab.click("Undo") }
  if is_undone_at_once {
    expect history_lines(tab).size == 1
  } else {
    expect history_lines(tab)[1..] == ["Year 2 Fields given other names or crops."]
  }
}
