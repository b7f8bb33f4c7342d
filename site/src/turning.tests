// Which moves of the Direction slider are one change, for Undo.
import random
import test_tabs { BrowserTab, css, wait }
import ./helpers/opening { bare_hill, open_paused }
import ./helpers/reading { history_lines }
import ./helpers/timing { go_to, set_out_for }

with test_tabs

fn direction_after_undo(tab: BrowserTab) -> Text {
  tab.click("Undo")
  tab.value("Direction")
}

test "two turns with a jump between them are two steps of Undo, even if the second turns back" {
  set_time_limit(10m)
  tab = open_paused(layout: bare_hill)
  tab.type("Direction", "90")
  go_to(tab, 101)
  tab.type("Direction", each("270", "10"))
  first_line = "Year 1 Upper Linch turned from 10° to 90°."
  expect direction_after_undo(tab) == "90" and history_lines(tab) == [first_line]
  expect direction_after_undo(tab) == "10"
  expect history_lines(tab) == [first_line, "Year 101 Upper Linch turned from 90° to 10°."]
}

fn hold_right_arrow(tab: BrowserTab, presses: Int) {
  for _ in 0..presses {
    tab.press_in("Direction", "right")
    wait(100ms)
  }
}

test "a held arrow key is one step of Undo, and a wait begins another if the clock is running" {
  set_time_limit(10m)
  pace = each("Years", "Pause")
  tab = open_paused(layout: bare_hill)
  tab.click(pace)
  hold_right_arrow(tab, 30)
  expect tab.value("Direction") == "40"
  wait(3s)
  hold_right_arrow(tab, 20)
  expect tab.value("Direction") == "60"
  if pace == "Years" { expect direction_after_undo(tab) == "40" }
  expect direction_after_undo(tab) == "10" and tab.is_disabled("Undo")
}

// The things that can come between two moves, none of which changes a plan.
table Interlude | time: Duration | moves_date: Bool | is_jump: Bool {
  short_pause   | 300ms          | false            | false
  long_pause    | 2s             | false            | false
  short_run     | 300ms          | true             | false
  longer_run    | 1.7s           | true             | false
  refused_year  | 0s             | false            | false
  jump_in_place | 0s             | false            | true
  stopped_jump  | 0s             | false            | true
}

fn Interlude.play(self, tab: BrowserTab) {
  match self {
    :short_pause | :long_pause => {}
    :short_run | :longer_run => tab.click("Furrows")
    :refused_year => set_out_for(tab, "soon")
    :jump_in_place => tab.click(css(".history li:last-child button"))
    :stopped_jump => set_out_for(tab, "2000")
  }

  wait(@time)
  tab.click("Pause")
}

test "whatever comes between two turns, they're one step of Undo just when the rule says so" {
  set_time_limit(10m)
  tab = open_paused(layout: bare_hill)
  var rng = random.new(u64(1)), steps: List<Int> = [10]
  tab.press_in("Direction", "right")

  // Each comes once by itself. Then come the pairs that are just two seconds or more, and others.
  var gaps: List<List<Interlude>> = Interlude.all.map(interlude => [interlude])
  gaps += [[:short_run, :longer_run], [:short_run, :long_pause], [], [:short_pause, :long_pause]]
  for _ in 0..8 {
    gaps.push(List.filled_by(2, _ => Interlude.all[rng.below(Interlude.all.size)]))
  }

  for turns, gap in gaps {
    var time = 0s
    for interlude in gap {
      interlude.play(tab)
      time += interlude.time
    }

    tab.press_in("Direction", "right")
    is_one_change =
      not gap.any(it => it.is_jump) and (not gap.any(it => it.moves_date) or time < 2s)
    if not is_one_change { steps.push(11 + turns) }
  }

  for direction in reverse steps { expect direction_after_undo(tab) == "{direction}" }
  expect tab.is_disabled("Undo")
}
