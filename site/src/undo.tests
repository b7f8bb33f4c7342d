// What Undo takes back, and which changes are one step of it.
import random
import shading { Vec2, vec2 }
import test_tabs { BrowserTab, css, open_tab, wait }
import ./helpers/opening { bare_hill, choose_layout, open_hillside, open_paused, patchwork }
import ./helpers/pointing { drag, tap }
import ./helpers/reading { date, history_lines, settled_figures }
import ./helpers/timing { go_to, plow_for, set_out_for }

with test_tabs

// The name, the pattern and the direction of the field that's here.
fn plan_at(tab: BrowserTab, at: Vec2) -> Text {
  tab.click("Plow")
  tap(tab, at)
  shown = tab.texts(css(".field h2")) + tab.texts(css(".field [aria-pressed=true]"))
  "{shown.join(", ")}, {tab.value("Direction")}"
}

// These are north and south in one field, and then in the field to its west.
fn plans(tab: BrowserTab) -> List<Text> {
  [vec2(200, 30), vec2(200, 60), vec2(130, 15)].map(at => plan_at(tab, at))
}

test "each change alters just its own fields, and Undo takes them back in turn, but not the soil" {
  set_time_limit(10m)
  tab = open_hillside()
  tab.click("Pause")
  (starveacre, linch) = ("Starveacre, Crosswise, 85", "Upper Linch, One way, 90")
  first = plans(tab)
  expect first == [starveacre, starveacre, linch]

  tab.click("Hedge")
  drag(tab, vec2(166, 50.5), vec2(254, 50.5))
  divided = plans(tab)
  expect divided == [starveacre, "Mill Furlong, Crosswise, 85", linch]

  tap(tab, vec2(200, 60))
  tab.click("Ridges")
  replanned = plans(tab)
  expect replanned == [starveacre, "Mill Furlong, Ridges, 85", linch]

  plow_for(tab, 20)
  at_pause = (settled_figures(tab), date(tab))
  tab.click("Leave only ghosts")
  expect plans(tab).all(plan => plan.contains("Pasture"))
  for earlier in [replanned, divided, first] {
    tab.click("Undo")
    expect plans(tab) == earlier and (settled_figures(tab), date(tab)) == at_pause
  }

  expect tab.is_disabled("Undo")
}

test "giving pasture a direction plows it up, and starting over leaves nothing to undo" {
  set_time_limit(10m)
  tab = open_hillside()
  tab.click("Pause")
  expect plan_at(tab, vec2(20, 125)).ends_with("Pasture, 90")
  drag(tab, vec2(20, 116), vec2(20, 128))
  expect plan_at(tab, vec2(20, 125)).ends_with("Ridges, 180") and tab.is_enabled("Undo")

  choose_layout(tab, patchwork)
  tab.click("Yes, start over")
  expect plan_at(tab, vec2(20, 125)).ends_with("Pasture, 90") and tab.is_disabled("Undo")
}

test "turning a field by the arrow keys doesn't push a grubbed hedge out of Undo's reach" {
  set_time_limit(10m)
  tab = open_hillside()
  tab.click("Pause")
  first = plans(tab)
  tab.click("Grub up")
  tap(tab, vec2(165, 30))
  for _ in 0..45 { tab.press_in("Direction", "right") }
  expect tab.value("Direction") == "130"

  tab.click("Undo")
  expect tab.value("Direction") == "85"
  tab.click("Undo")
  expect plans(tab) == first
}

test "after leaving only ghosts twice, one Undo brings the hedges back" {
  set_time_limit(10m)
  tab = open_hillside()
  first = plans(tab)
  tab.click("Leave only ghosts")
  tab.click("Leave only ghosts")
  tab.click("Undo")
  expect plans(tab) == first
}

test "a button of the panel that's pressed again takes no further step of Undo" {
  set_time_limit(10m)
  tab = open_tab("/")
  for button in tab.texts(css("aside button")) {
    tab.click(button)
    tab.click(button)
    tab.press("ctrl+z")
    expect tab.is_disabled("Undo")
  }
}

fn shows_plan(tab: BrowserTab, pattern: Str, bearing: Int) -> Bool {
  tab.attribute(pattern, "aria-pressed") == "true" and tab.value("Direction") == "{bearing}"
}

type Move = left | right | ridges | undo

test "Undo has one step for each change, where a run of turns by the slider is one change" {
  set_time_limit(10m)
  tab = open_tab("/")
  var rng = random.new(u64(each(0..4)))

  // The pattern and the direction after each change.
  var seen: List<(Text, Int)> = [("One way", 90)], is_turning = false
  for _ in 0..40 {
    (pattern, bearing) = copy seen[seen.size - 1]
    expect shows_plan(tab, pattern, bearing) and tab.is_enabled("Undo") == (seen.size > 1)
    move = Move.all[rng.below(Move.all.size)]
    match move {
      :undo => {
        tab.press("ctrl+z")
        seen.truncate(max(seen.size - 1, 1))
        is_turning = false
      }
      :ridges => {
        tab.click("Ridges")
        if pattern != "Ridges" {
          seen.push(("Ridges", bearing))
          is_turning = false
        }
      }
      :left | :right => {
        tab.press_in("Direction", move.name)
        if is_turning { _ = seen.pop() }
        turned = (pattern, if move == :left { bearing - 1 } else { bearing + 1 })
        is_turning = seen.last() != turned
        if is_turning { seen.push(turned) }
      }
    }
  }

  for steps, (pattern, bearing) in reverse seen {
    expect shows_plan(tab, pattern, bearing) and tab.is_enabled("Undo") == (steps > 0)
    tab.press("ctrl+z")
  }
}

test "Undo takes back the last 40 changes, and no more" {
  set_time_limit(10m)
  tab = open_paused(layout: bare_hill)
  tab.click("Pasture")
  for _ in 0..40 { tab.click("Heavy plow") }
  for _ in 0..40 {
    expect tab.is_enabled("Undo")
    tab.click("Undo")
  }

  expect tab.is_disabled("Undo") and shows_plan(tab, "Pasture", 10)
  expect not tab.is_checked("Heavy plow")
  expect history_lines(tab) == ["Year 1 Upper Linch went from ridges to pasture."]
}

test "turns of two fields are two steps of Undo" {
  set_time_limit(10m)
  tab = open_tab("/")
  tab.press_in("Direction", "right")
  tab.press("n")
  tab.press_in("Direction", "right")
  tab.click("Undo")
  expect tab.value("Direction") == "90" and tab.is_enabled("Undo")
}

test "a flip is a step of Undo between two turns, and the shortcut works from the switch" {
  set_time_limit(10m)
  tab = open_tab("/")
  tab.press_in("Direction", "right")
  tab.press_in("Heavy plow", "space")
  tab.press_in("Direction", "right")
  for (bearing, is_on) in [("92", true), ("91", true), ("91", false), ("90", false)] {
    expect tab.value("Direction") == bearing and tab.is_checked("Heavy plow") == is_on
    tab.press_in("Heavy plow", "ctrl+z")
  }
}

fn direction_after_undo(tab: BrowserTab) -> Text {
  tab.click("Undo")
  tab.value("Direction")
}

test "two turns with a jump between them are two steps of Undo, even if the second turns back" {
  set_time_limit(10m)
  tab = open_paused(layout: bare_hill)
  tab.type("Direction", "90")
  go_to(tab, 101)
  tab.type("Direction", each("270", "10"))
  first_line = "Year 1 Upper Linch turned from 10° to 90°."
  expect direction_after_undo(tab) == "90" and history_lines(tab) == [first_line]
  expect direction_after_undo(tab) == "10"
  expect history_lines(tab) == [first_line, "Year 101 Upper Linch turned from 90° to 10°."]
}

fn hold_right_arrow(tab: BrowserTab, presses: Int) {
  for _ in 0..presses {
    tab.press_in("Direction", "right")
    wait(100ms)
  }
}

test "a held arrow key is one step of Undo, and a wait begins another if the clock is running" {
  set_time_limit(10m)
  pace = each("Years", "Pause")
  tab = open_paused(layout: bare_hill)
  tab.click(pace)
  hold_right_arrow(tab, 30)
  expect tab.value("Direction") == "40"
  wait(3s)
  hold_right_arrow(tab, 20)
  expect tab.value("Direction") == "60"
  if pace == "Years" { expect direction_after_undo(tab) == "40" }
  expect direction_after_undo(tab) == "10" and tab.is_disabled("Undo")
}

// The things that can come between two moves, none of which changes a plan.
table Interlude | time: Duration | moves_date: Bool | is_jump: Bool {
  short_pause   | 300ms          | false            | false
  long_pause    | 2s             | false            | false
  short_run     | 300ms          | true             | false
  longer_run    | 1.7s           | true             | false
  refused_year  | 0s             | false            | false
  jump_in_place | 0s             | false            | true
  stopped_jump  | 0s             | false            | true
}

fn Interlude.play(self, tab: BrowserTab) {
  match self {
    :short_pause | :long_pause => {}
    :short_run | :longer_run => tab.click("Furrows")
    :refused_year => set_out_for(tab, "soon")
    :jump_in_place => tab.click(css(".history li:last-child button"))
    :stopped_jump => set_out_for(tab, "2000")
  }

  wait(@time)
  tab.click("Pause")
}

test "whatever comes between two turns, they're one step of Undo just when the rule says so" {
  set_time_limit(10m)
  tab = open_paused(layout: bare_hill)
  var rng = random.new(u64(1)), steps: List<Int> = [10]
  tab.press_in("Direction", "right")

  // Each comes once by itself. Then come the pairs that are just two seconds or more, and others.
  var gaps: List<List<Interlude>> = Interlude.all.map(interlude => [interlude])
  gaps += [[:short_run, :longer_run], [:short_run, :long_pause], [], [:short_pause, :long_pause]]
  for _ in 0..8 {
    gaps.push(List.filled_by(2, _ => Interlude.all[rng.below(Interlude.all.size)]))
  }

  for turns, gap in gaps {
    var time = 0s
    for interlude in gap {
      interlude.play(tab)
      time += interlude.time
    }

    tab.press_in("Direction", "right")
    is_one_change =
      not gap.any(it => it.is_jump) and (not gap.any(it => it.moves_date) or time < 2s)
    if not is_one_change { steps.push(11 + turns) }
  }

  for direction in reverse steps { expect direction_after_undo(tab) == "{direction}" }
  expect tab.is_disabled("Undo")
}
