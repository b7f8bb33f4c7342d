// What the controls ask of the estate. No claim reaches these, since they're handlers of the page.
import random
import shading { Vec2, vec2 }
import test_tabs { BrowserTab, css, open_tab }
import ./helpers/opening { choose_layout, open_hillside, patchwork }
import ./helpers/pointing { drag, tap }
import ./helpers/reading { date, settled_figures }
import ./helpers/timing { plow_for }

with test_tabs

// The name, the pattern and the direction of the field that's here.
fn plan_at(tab: BrowserTab, at: Vec2) -> Text {
  tab.click("Plow")
  tap(tab, at)
  shown = tab.texts(css(".field h2")) + tab.texts(css(".field [aria-pressed=true]"))
  "{shown.join(", ")}, {tab.value("Direction")}"
}

// These are north and south in one field, and then in the field to its west.
fn plans(tab: BrowserTab) -> List<Text> {
  [vec2(200, 30), vec2(200, 60), vec2(130, 15)].map(at => plan_at(tab, at))
}

test "each change alters just its own fields, and Undo takes them back in turn, but not the soil" {
  set_time_limit(10m)
  tab = open_hillside()
  tab.click("Pause")
  (starveacre, linch) = ("Starveacre, Crosswise, 85", "Upper Linch, One way, 90")
  first = plans(tab)
  expect first == [starveacre, starveacre, linch]

  tab.click("Hedge")
  drag(tab, vec2(166, 50.5), vec2(254, 50.5))
  divided = plans(tab)
  expect divided == [starveacre, "Mill Furlong, Crosswise, 85", linch]

  tap(tab, vec2(200, 60))
  tab.click("Ridges")
  replanned = plans(tab)
  expect replanned == [starveacre, "Mill Furlong, Ridges, 85", linch]

  plow_for(tab, 20)
  at_pause = (settled_figures(tab), date(tab))
  tab.click("Leave only ghosts")
  expect plans(tab).all(plan => plan.contains("Pasture"))
  for earlier in [replanned, divided, first] {
    tab.click("Undo")
    expect plans(tab) == earlier and (settled_figures(tab), date(tab)) == at_pause
  }

  expect tab.is_disabled("Undo")
}

test "giving pasture a direction plows it up, and starting over leaves nothing to undo" {
  set_time_limit(10m)
  tab = open_hillside()
  tab.click("Pause")
  expect plan_at(tab, vec2(20, 125)).ends_with("Pasture, 90")
  drag(tab, vec2(20, 116), vec2(20, 128))
  expect plan_at(tab, vec2(20, 125)).ends_with("Ridges, 180") and tab.is_enabled("Undo")

  choose_layout(tab, patchwork)
  tab.click("Yes, start over")
  expect plan_at(tab, vec2(20, 125)).ends_with("Pasture, 90") and tab.is_disabled("Undo")
}

test "turning a field by the arrow keys doesn't push a grubbed hedge out of Undo's reach" {
  set_time_limit(10m)
  tab = open_hillside()
  tab.click("Pause")
  first = plans(tab)
  tab.click("Grub up")
  tap(tab, vec2(165, 30))
  for _ in 0..45 { tab.press_in("Direction", "right") }
  expect tab.value("Direction") == "130"

  tab.click("Undo")
  expect tab.value("Direction") == "85"
  tab.click("Undo")
  expect plans(tab) == first
}

test "after leaving only ghosts twice, one Undo brings the hedges back" {
  set_time_limit(10m)
  tab = open_hillside()
  first = plans(tab)
  tab.click("Leave only ghosts")
  tab.click("Leave only ghosts")
  tab.click("Undo")
  expect plans(tab) == first
}

test "a button of the panel that's pressed again takes no further step of Undo" {
  set_time_limit(10m)
  tab = open_tab("/")
  for button in tab.texts(css("aside button")) {
    tab.click(button)
    tab.click(button)
    tab.press("ctrl+z")
    expect tab.is_disabled("Undo")
  }
}

fn shows_plan(tab: BrowserTab, pattern: Str, bearing: Int) -> Bool {
  tab.attribute(pattern, "aria-pressed") == "true" and tab.value("Direction") == "{bearing}"
}

type Move = left | right | ridges | undo

test "Undo has one step for each change, where a run of turns by the slider is one change" {
  set_time_limit(10m)
  tab = open_tab("/")
  var rng = random.new(u64(each(0..4)))

  // The pattern and the direction after each change.
  var seen: List<(Text, Int)> = [("One way", 90)], is_turning = false
  for _ in 0..40 {
    (pattern, bearing) = copy seen[seen.size - 1]
    expect shows_plan(tab, pattern, bearing) and tab.is_enabled("Undo") == (seen.size > 1)
    move = Move.all[rng.below(Move.all.size)]
    match move {
      :undo => {
        tab.press("ctrl+z")
        seen.truncate(max(seen.size - 1, 1))
        is_turning = false
      }
      :ridges => {
        tab.click("Ridges")
        if pattern != "Ridges" {
          seen.push(("Ridges", bearing))
          is_turning = false
        }
      }
      :left | :right => {
        tab.press_in("Direction", move.name)
        if is_turning { _ = seen.pop() }
        turned = (pattern, if move == :left { bearing - 1 } else { bearing + 1 })
        is_turning = seen.last() != turned
        if is_turning { seen.push(turned) }
      }
    }
  }

  for steps, (pattern, bearing) in reverse seen {
    expect shows_plan(tab, pattern, bearing) and tab.is_enabled("Undo") == (steps > 0)
    tab.press("ctrl+z")
  }
}

test "turns of two fields are two steps of Undo" {
  set_time_limit(10m)
  tab = open_tab("/")
  tab.press_in("Direction", "right")
  tab.press("n")
  tab.press_in("Direction", "right")
  tab.click("Undo")
  expect tab.value("Direction") == "90" and tab.is_enabled("Undo")
}
