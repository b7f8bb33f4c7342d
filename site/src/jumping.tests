// Going to a year, as the page shows it.
import shading { vec2 }
import test_tabs { BrowserTab, css, open_tab, wait }
import ./helpers/looking { color_at, look }
import ./helpers/opening { bare_hill, choose_layout, open_paused }
import ./helpers/pointing { drag }
import ./helpers/reading { accounts, chart, date, history_lines, ledger_figures }
import ./helpers/timing { go_to, is_jumping, plow_for, set_out_for }

with test_tabs

fn pace(tab: BrowserTab) -> List<Text> { tab.texts(css("header [aria-pressed=true]")) }

test "a jump goes forward or back to the start of a year, and passes the notices in silence" {
  set_time_limit(10m)
  tab = open_paused()
  tab.focus("Go to year")
  for key in ["3", "0", "1"] { tab.press(key) }
  expect tab.value("Go to year") == "301" and pace(tab) == ["Pause"]

  go_to(tab, 301)
  expect date(tab) == "Year 301, October" and pace(tab) == ["Pause"]
  expect ledger_figures(tab) == ["1.97 m", "2.32 m", "25%", "85%"]
  expect tab.texts(css(".field .title > *")) == ["Hanging Close", "yields 57%"]
  wait(1s)
  expect tab.count(css(".toast")) == 0
  whole_chart = chart(tab)
  expect whole_chart.first() == "0,2" and whole_chart.last() == "270,17" and whole_chart.size > 30

  // The chart is as wide for one century as for three, and a later point would lie past its edge.
  go_to(tab, 101)
  expect ledger_figures(tab) == ["1.10 m", "1.21 m", "6%", "95%"]
  expect chart(tab).last() == "270,7" and chart(tab).size == whole_chart.size / 3 + 1
  go_to(tab, 1)
  expect date(tab) == "Year 1, March" and chart(tab) == ["0,2"]
  expect ledger_figures(tab) == ["0.00 m", "0.00 m", "0%", "100%"]

  // The first notice is due by Year 40.
  plow_for(tab, 40)
  expect tab.count(css(".toast")) == 0
  go_to(tab, 301)
  expect ledger_figures(tab) == ["1.97 m", "2.32 m", "25%", "85%"] and chart(tab) == whole_chart
  expect history_lines(tab).is_empty()
}

test "a jump that's stopped skips the notices that it passed, and the rest still come" {
  set_time_limit(10m)
  tab = open_paused()
  set_out_for(tab, "2000")
  while ledger_figures(tab)[0] < "0.30 m" { wait(4ms) }
  tab.click("Centuries")
  wait(3s)
  expect tab.count(css(".toast")) == 1 and tab.has_text(css(".toast"), "reached the chalk")
}

test "a year that's refused changes nothing, and the clock runs on" {
  set_time_limit(10m)
  tab = open_paused()
  tab.click("Follow a team")
  tab.click("Years")
  for second, (typed, reason) in [
    ("0", "That's before the hill was first plowed."),
    ("2001", "That's too far ahead."),
    ("2.5", "That isn't a whole number."),
    ("soon", "That isn't a whole number."),
    ("", "No year is given."),
  ] {
    set_out_for(tab, typed)
    wait(1s)
    expect tab.texts(css(".travel [role=alert]")) == ["{reason} Type a year from 1 to 2,000."]
    expect date(tab).starts_with("Year {3 * second + 4},")
    expect pace(tab) == ["Years", "Follow a team"]
  }

  go_to(tab, 2)
  expect tab.count(css(".travel [role=alert]")) == 0 and pace(tab) == ["Pause"]
}

test "a long jump shows its progress, and a pace or starting over stops it" {
  set_time_limit(10m)
  tab = open_paused()
  set_out_for(tab, "2000")
  wait(20ms)
  expect tab.name_of(css("progress")) == "Going to Year 2,000" and pace(tab).is_empty()
  expect tab.value(css("progress")) == "25" and date(tab) == "Year 26, October"
  tab.click("Pause")
  wait(1s)
  expect date(tab) == "Year 26, October" and not is_jumping(tab) and pace(tab) == ["Pause"]

  set_out_for(tab, "2000")
  tab.click("Years")
  wait(1s)
  expect date(tab) == "Year 29, October" and not is_jumping(tab)

  set_out_for(tab, "2000")
  choose_layout(tab, bare_hill)
  wait(1s)
  expect date(tab) == "Year 1, March" and not is_jumping(tab)
}

test "once Year 2,000 is reached, a return is a few steps, and later years come in reach" {
  set_time_limit(20m)
  tab = open_paused()
  set_out_for(tab, "2000")
  wait(100ms)
  tab.click("Pause")
  go_to(tab, 2_000)
  expect date(tab) == "Year 2,000, October"
  expect accounts(tab) == ["1,791,609,456 units", "0 lost", "87,154,717,261 units", "0 lost"]

  // The tests' clock stands still while soil is moved. This is time for four steps of five years.
  for year in ["1,999", "301"] {
    set_out_for(tab, year)
    wait(18ms)
    expect date(tab) == "Year {year}, October" and not is_jumping(tab)
  }

  expect ledger_figures(tab) == ["1.97 m", "2.32 m", "25%", "85%"]
  go_to(tab, 2_000)
  plow_for(tab, 10)
  go_to(tab, 1)
  set_out_for(tab, "2011")
  expect tab.has_text(css(".travel [role=alert]"), "from 1 to 2,010.")
  go_to(tab, 2_010)
  expect date(tab) == "Year 2,010, October"

  choose_layout(tab, bare_hill)
  set_out_for(tab, "2010")
  expect tab.has_text(css(".travel [role=alert]"), "from 1 to 2,000.")
}

test "a jump keeps the view, the sun, the section line and Undo's steps" {
  set_time_limit(10m)
  tab = open_paused()
  tab.click("Ridges")
  tab.click("Section")
  drag(tab, vec2(110.5, 72.5), vec2(110.5, 92.5))
  tab.type("Sun's height", "8")
  tab.click("Follow a team")
  wait(1s)
  for year in [9, 4] {
    go_to(tab, year)
    expect pace(tab) == ["Pause"] and tab.is_enabled("Zoom out") and tab.is_enabled("Undo")
    expect tab.value("Sun's height") == "8"
    expect tab.texts(css(".key.start")) == ["Section, 30 m long"]
  }
}

test "the map is that of the date that a jump comes to" {
  set_time_limit(10m)
  tab = open_paused()
  tab.click("Bare soil")
  go_to(tab, 201)
  look(tab)
  expect color_at(tab, 192.0, 33.0).is_white()
  go_to(tab, 2)
  look(tab)
  expect color_at(tab, 192.0, 33.0).is_brown()
}

test "a jump needs no GPU" {
  set_time_limit(10m)
  tab = open_tab("/")
  go_to(tab, 12)
  expect date(tab) == "Year 12, October"
}
