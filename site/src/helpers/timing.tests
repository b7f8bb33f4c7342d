// Helpers that move the date, by a pace or by a jump.
import test_tabs { BrowserTab, becomes_true, css, wait }
import ./tabbing { tab_to }

pub fn run_for(tab: BrowserTab, pace: Str, time: Duration) {
  tab.click(pace)
  wait(time)
  tab.click("Pause")
}

// Plows for this many more years, and pauses.
pub fn plow_for(tab: BrowserTab, years: Int) { run_for(tab, "Centuries", 50ms * years) }

pub fn set_out_for(tab: BrowserTab, year: Str) {
  tab.type("Go to year", year)
  tab.click("Go")
}

pub fn is_jumping(tab: BrowserTab) -> Bool { tab.count(css("progress")) > 0 }

pub fn arrive(tab: BrowserTab) { expect becomes_true(10s, () => not is_jumping(tab)) }

pub fn go_to(tab: BrowserTab, year: Int) {
  set_out_for(tab, "{year}")
  arrive(tab)
}

pub fn go_to_301_by_keys(tab: BrowserTab) {
  tab_to(tab, "Go to year")
  for key in ["end", "backspace", "backspace", "backspace", "3", "0", "1", "enter"] {
    tab.press(key)
  }

  arrive(tab)
}
