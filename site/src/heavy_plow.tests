// The switch on a field's card, and what the heavy plow makes of the hill.
import shading { vec2 }
import test_tabs { BrowserTab, css }
import ./helpers/fitting { are_inside, is_laid_out_well }
import ./helpers/opening { bare_hill, open_hillside, open_paused }
import ./helpers/pointing { drag, tap }
import ./helpers/reading {
  chosen_name, history_lines, kept, ledger_figures, present, settled_figures,
}
import ./helpers/tabbing { press_by_keys, tab_to }
import ./helpers/timing { go_to, go_to_301_by_keys }

with test_tabs

const switch = "Heavy plow"

fn figures_in(tab: BrowserTab, year: Int) -> List<Text> {
  go_to(tab, year)
  ledger_figures(tab)
}

// This goes round every field, and back to the one that was chosen.
fn fields_switched_on(tab: BrowserTab) -> List<Text> {
  var seen = List<Text>(), heavy = List<Text>()
  loop {
    name = chosen_name(tab)
    if seen.has(name) { return heavy.sorted() }
    seen.push(name)
    if tab.is_checked(switch) { heavy.push(name) }
    tab.press("n")
  }
}

test "the heavy plow builds a bank faster than the light one that's kept beside it" {
  set_time_limit(10m)
  tab = open_paused(layout: bare_hill)
  tab.click("One way")
  tab.type("Direction", "90")
  expect figures_in(tab, 101) == ["0.86 m", "0.89 m", "4%", "97%"]
  tab.click("Keep for comparison")
  go_to(tab, 1)
  tab.click(switch)
  expect history_lines(tab) == [
    "Year 1 Upper Linch went from ridges to one-way furrows at 90°. "
      + "Upper Linch went to the heavy plow.",
  ]

  go_to(tab, 101)
  expect present(tab) == ["Year 101, October", "1.35 m", "1.18 m", "6%", "96%"]
  expect kept(tab) == ["Year 101, October", "0.86 m", "0.89 m", "4%", "97%"]
  go_to(tab, 201)
  expect present(tab) == ["Year 201, October", "2.01 m", "1.83 m", "14%", "91%"]
}

test "the switch stays on through pasture, where it plows nothing, and another direction" {
  set_time_limit(10m)
  tab = open_paused(layout: bare_hill)
  tab.click(switch)
  tab.click("Pasture")
  expect tab.is_checked(switch) and figures_in(tab, 51) == ["0.00 m", "0.00 m", "0%", "100%"]

  go_to(tab, 1)
  tab.click("One way")
  tab.type("Direction", "270")
  expect figures_in(tab, 101) == ["0.94 m", "0.69 m", "2%", "98%"]
  go_to(tab, 1)
  tab.click(switch)
  expect figures_in(tab, 101) == ["0.42 m", "0.53 m", "2%", "99%"]
}

test "a flip in Year 101 lies ahead of Year 51, and Undo takes it back" {
  set_time_limit(10m)
  tab = open_paused(layout: bare_hill)
  go_to(tab, 101)
  tab.click(switch)
  expect settled_figures(tab) == ["0.64 m", "0.67 m", "1%", "97%"]
  expect figures_in(tab, 201) == ["0.82 m", "1.03 m", "5%", "95%"]

  go_to(tab, 51)
  expect not tab.is_checked(switch)
  tab.click(switch)
  expect not tab.is_checked(switch) and tab.has_text(css(".toast"), "Changes lie ahead.")
  expect history_lines(tab) == ["Year 101 ahead Upper Linch went to the heavy plow."]

  go_to(tab, 101)
  expect tab.is_checked(switch)
  tab.click("Undo")
  expect not tab.is_checked(switch) and history_lines(tab).is_empty()
  expect figures_in(tab, 201) == ["0.85 m", "1.03 m", "5%", "95%"]
}

test "each field has its own switch, which its parts keep, and a join goes by the larger" {
  set_time_limit(10m)
  tab = open_paused()
  tab.click(switch)
  expect history_lines(tab) == ["Year 1 Hanging Close went to the heavy plow."]
  expect fields_switched_on(tab) == ["Hanging Close"]
  tab.click(switch)
  expect history_lines(tab).is_empty()

  tab.click(switch)
  tab.click("Hedge")
  drag(tab, vec2(110.5, 40), vec2(110.5, 57))
  expect fields_switched_on(tab) == ["Hanging Close", "Mill Furlong"]
  tap(tab, vec2(130, 48))
  tab.click(switch)
  expect fields_switched_on(tab) == ["Mill Furlong"]

  tab.click("Grub up")
  drag(tab, vec2(110.5, 41), vec2(110.5, 56))
  tab.click("Plow")
  for at in [vec2(102, 48), vec2(130, 48)] {
    tap(tab, at)
    expect chosen_name(tab) == "Hanging Close" and not tab.is_checked(switch)
  }

  expect history_lines(tab).is_empty()
}

test "on a phone and by the keys alone, the switch goes on, and starting over puts it off" {
  set_time_limit(10m)
  tab = open_paused()
  tab.resize(390, 800)
  tab_to(tab, switch)
  tab.press("space")
  expect tab.is_checked(switch) and chosen_name(tab) == "Hanging Close"
  for width in [320, 701, 1280, 390] {
    tab.resize(width, 800)
    (card, parts) = (tab.bounding_box(css(".field")), ".field :is(h2, .note, button, svg, label)")
    expect are_inside(tab, parts, card)
    expect is_laid_out_well(tab, parts, card, holders: ["html", ".field", ".plow"])
  }

  press_by_keys(tab, "Start over")
  tab.press("enter")
  press_by_keys(tab, "Yes, start over")
  expect not tab.is_checked(switch) and chosen_name(tab) == "Hanging Close"
  go_to_301_by_keys(tab)
  expect ledger_figures(tab) == ["1.97 m", "2.32 m", "25%", "85%"]
}

test "a finger flips the switch among the ghosts, which stay in pasture" {
  set_time_limit(10m)
  tab = open_hillside(is_touched: true)
  tab.resize(390, 800)
  tab.tap("Pause")
  tab.tap("Leave only ghosts")
  tab.press("n")
  tab.tap(switch)
  expect tab.is_checked(switch) and tab.attribute("Pasture", "aria-pressed") == "true"
  expect history_lines(tab)[0].ends_with("down to grass. Upper Linch went to the heavy plow.")
}
