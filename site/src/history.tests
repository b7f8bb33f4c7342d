// The list of changes, as the page shows it.
import shading { vec2 }
import test_tabs { css, wait }
import ./looking {
  arrive, chart, choose_layout, date, drag, go_to, history_lines, ledger_figures, open_paused,
}

with test_tabs

test "a line goes to just after its year's last change, where overdue plowing still waits" {
  set_time_limit(10m)
  tab = open_paused(layout: "A bare hill to hedge")
  expect history_lines(tab).is_empty() and tab.has_text(css(".history"), "Nothing has been changed")
  tab.click("Pasture")
  go_to(tab, 3)
  tab.click("Furrows")
  wait(60s)
  tab.click("Pause")
  tab.click("Ridges")
  lines: List<Text> = [
    "Year 1 Upper Linch went from ridges to pasture.",
    "Year 3 Upper Linch went from pasture to ridges at 10°.",
  ]

  expect history_lines(tab) == lines
  go_to(tab, 10)
  expect ledger_figures(tab)[0] != "0.00 m"
  tab.click(css(".history li:last-child button"))
  arrive(tab)
  expect date(tab) == "Year 3, January" and tab.attribute("Ridges", "aria-pressed") == "true"
  expect ledger_figures(tab)[..2] == ["0.00 m", "0.00 m"] and history_lines(tab) == lines

  go_to(tab, 3)
  expect history_lines(tab) == [lines[0], lines[1].replace("Year 3", "Year 3 ahead")]
  go_to(tab, 1)
  expect date(tab) == "Year 1, March" and tab.attribute("Pasture", "aria-pressed") == "true"
}

test "changes at one moment share a line, which goes with Undo or with starting over" {
  set_time_limit(10m)
  tab = open_paused()
  go_to(tab, 5)
  tab.click("Hedge")
  drag(tab, vec2(166, 50.5), vec2(254, 50.5))
  tab.type("Direction", "270")
  expect history_lines(tab) == [
    "Year 5 Hedges planted. Hanging Close turned from 90° to 270°. "
      + "Mill Furlong is new, in crosswise furrows at 85°.",
  ]

  for _ in 0..2 { tab.click("Undo") }
  expect history_lines(tab).is_empty()
  tab.click("Ridges")
  choose_layout(tab, "Celtic fields")
  tab.click("Yes, start over")
  expect history_lines(tab).is_empty() and chart(tab) == ["0,2"]
}
