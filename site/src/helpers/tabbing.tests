// Helpers that go round the page with the Tab key.
import test_tabs { BrowserTab, css }

pub fn tab_to(tab: BrowserTab, target: Str, most_presses: Int = 50) {
  for _ in 0..most_presses {
    if not tab.is_focused(target) { tab.press("tab") }
  }

  expect tab.is_focused(target)
}

// Goes round the page with Tab, and presses Enter there.
pub fn press_by_keys(tab: BrowserTab, label: Str) {
  tab_to(tab, label)
  tab.press("enter")
}

// The name of each one that matches, which is found by going round the page with Tab.
pub fn names_of(tab: BrowserTab, selector: Str) -> List<Text> {
  var names = List<Text>()
  for _ in 0..2 * tab.count(css("button, input, [tabindex]")) {
    tab.press("tab")
    focused = css("{selector}:focus")
    if tab.count(focused) == 1 and not names.has(tab.name_of(focused)) {
      names.push(tab.name_of(focused))
    }
  }

  expect names.size == tab.count(css(selector))
  names
}
