// Which moves of the Direction slider are one change, for Undo.
import test_tabs { BrowserTab, wait }
import ./looking { go_to, history_lines, open_paused }

with test_tabs

const bare_hill = "A bare hill to hedge"

fn direction_after_undo(tab: BrowserTab) -> Text {
  tab.click("Undo")
  tab.value("Direction")
}

test "two turns with a jump between them are two steps of Undo, even if the second turns back" {
  set_time_limit(10m)
  tab = open_paused(layout: bare_hill)
  tab.type("Direction", "90")
  go_to(tab, 101)
  tab.type("Direction", each("270", "10"))
  first_line = "Year 1 Upper Linch turned from 10° to 90°."
  expect direction_after_undo(tab) == "90" and history_lines(tab) == [first_line]
  expect direction_after_undo(tab) == "10"
  expect history_lines(tab) == [first_line, "Year 101 Upper Linch turned from 90° to 10°."]
}

fn hold_right_arrow(tab: BrowserTab, presses: Int) {
  for _ in 0..presses {
    tab.press_in("Direction", "right")
    wait(100ms)
  }
}

test "a held arrow key is one step of Undo, and a wait begins another if the clock is running" {
  set_time_limit(10m)
  pace = each("Years", "Pause")
  tab = open_paused(layout: bare_hill)
  tab.click(pace)
  hold_right_arrow(tab, 30)
  expect tab.value("Direction") == "40"
  wait(3s)
  hold_right_arrow(tab, 20)
  expect tab.value("Direction") == "60"
  if pace == "Years" { expect direction_after_undo(tab) == "40" }
  expect direction_after_undo(tab) == "10" and tab.is_disabled("Undo")
}
