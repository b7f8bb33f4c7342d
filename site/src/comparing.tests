// Keeping a date for comparison, in the ledger, the section and the rise and fall.
import shading { vec2 }
import test_tabs { BrowserTab, css, wait }
import ./helpers/fitting { is_laid_out_well, window }
import ./helpers/looking { Color, color_at, look, section_column }
import ./helpers/opening { open_paused }
import ./helpers/pointing { drag }
import ./helpers/reading { history_lines, kept, ledger_figures, present }
import ./helpers/tabbing { press_by_keys }
import ./helpers/timing { go_to, go_to_301_by_keys, plow_for }

with test_tabs

fn legend(tab: BrowserTab) -> Text { tab.texts(css(".legend")).join("") }

const in_301: List<Text> = ["Year 301, October", "1.97 m", "2.32 m", "25%", "85%"]

fn is_violet(color: Color) -> Bool { color.b > color.g + 50 and color.r > color.g + 25 }

// How many of the section's samples the kept line lies above the ground, which may be negative.
fn kept_line_height(tab: BrowserTab, along: F64) -> Int? {
  column = section_column(tab, along)
  line = try column.find_where(color => is_violet(color))
  ground = try column.find_where(color => is_violet(color) or color.r > color.b)
  if ground < line { return ground - line }
  (try column[line..].find_where(color => not is_violet(color) and color.r > color.b)) - 1
}

fn is_unmoved(color: Color) -> Bool { not color.is_red() and not color.is_blue() }

test "throwing uphill from Year 101 is compared with the Year 301 that was kept" {
  set_time_limit(10m)
  tab = open_paused()
  go_to(tab, 301)
  tab.click("Keep for comparison")
  go_to(tab, 101)
  tab.type("Direction", "270")
  expect tab.count(css("dialog")) == 0
  expect history_lines(tab) == ["Year 101 Hanging Close turned from 90° to 270°."]
  go_to(tab, 301)
  expect present(tab) == ["Year 301, October", "1.97 m", "2.32 m", "22%", "87%"]
  expect kept(tab) == in_301 and tab.is_visible("yields 94%")

  tab.click("Rise and fall")
  tab.click("Section")
  drag(tab, vec2(110.5, 28.5), vec2(110.5, 72.5))
  look(tab)
  expect legend(tab).ends_with("Measured from the kept ground of Year 301, October.")
  expect color_at(tab, 105.0, 41.0).is_blue() and color_at(tab, 105.0, 56.5).is_red()
  for (x, y) in [(192.0, 33.0), (105.0, 78.5), (105.0, 64.0), (105.0, 34.0)] {
    expect is_unmoved(color_at(tab, x, y))
  }

  tab.click("Bare soil")
  look(tab)
  expect tab.texts(css(".key.kept")) == ["The kept ground of Year 301, October"]
  expect [0.05, 0.15, 0.85, 0.95].all(along => kept_line_height(tab, along) is some(0..=1))
  expect kept_line_height(tab, 0.27) is some(height) and height < -2
  expect kept_line_height(tab, 0.65) is some(rise) and rise > 2

  go_to(tab, 101)
  tab.click("Undo")
  expect history_lines(tab).is_empty()
  go_to(tab, 301)
  expect present(tab) == in_301 and kept(tab) == in_301 and tab.is_visible("yields 57%")
}

test "keeping takes the place of what was kept, has its own date's figures, and outlasts a drop" {
  set_time_limit(10m)
  tab = open_paused()
  tab.click("Keep for comparison")
  expect kept(tab) == ["Year 1, March", "0.00 m", "0.00 m", "0%", "100%"]

  // This is too short a time for the ledger to have caught up.
  plow_for(tab, 6)
  tab.click("Keep for comparison")
  wait(500ms)
  in_7 = present(tab)
  expect kept(tab) == in_7 and in_7[0] == "Year 7, March" and in_7[1] != "0.00 m"

  tab.click("Ridges")
  go_to(tab, 2)
  tab.click("Change from here")
  tab.click("Yes, drop them")
  expect kept(tab) == in_7 and present(tab) != in_7
}

test "on a phone and by the keys alone, one hill is compared with another, and then forgotten" {
  set_time_limit(10m)
  tab = open_paused()
  tab.resize(390, 800)
  go_to_301_by_keys(tab)
  press_by_keys(tab, "Keep for comparison")
  press_by_keys(tab, "Start over")
  for key in ["down", "enter"] { tab.press(key) }
  go_to_301_by_keys(tab)
  expect present(tab) == ["Year 301, October", "1.33 m", "2.02 m", "19%", "90%"]
  expect kept(tab) == in_301 and tab.is_visible(css(".key.kept"))
  parts =
    ".compared :is(dt, dd, p), aside :is(button, input), .travel label, .key:is(.kept, .start)"
  holders = ["html", "aside", ".compared", ".keeping"]
  for width in [320, 701, 1280, 390] {
    tab.resize(width, 800)
    expect is_laid_out_well(tab, parts, window(width, 800), holders: holders)
  }

  press_by_keys(tab, "Rise and fall")
  look(tab)
  expect section_column(tab, 0.5).any(color => is_violet(color))
  expect not color_at(tab, 192.0, 33.0).is_red()

  press_by_keys(tab, "Forget it")
  look(tab)
  expect kept(tab).is_empty() and ledger_figures(tab) == ["1.33 m", "2.02 m", "19%", "90%"]
  expect not tab.is_visible(css(".key.kept")) and legend(tab).ends_with("Measured from Year 1.")
  expect not section_column(tab, 0.5).any(color => is_violet(color))
  expect color_at(tab, 192.0, 33.0).is_red()
}
