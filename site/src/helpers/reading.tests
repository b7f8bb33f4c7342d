// Helpers that read what the bar and the panel say.
import test_tabs { BrowserTab, css }

pub fn date(tab: BrowserTab) -> Text { tab.texts(css(".date > *")).join(", ") }

// The highest bank, the deepest cut, the chalky land and the yield.
pub fn ledger_figures(tab: BrowserTab) -> List<Text> {
  tab.texts(css(".figures dd, .harvest strong"))
}

pub fn present(tab: BrowserTab) -> List<Text> { tab.texts(css(".compared dd:not(.kept)")) }

pub fn kept(tab: BrowserTab) -> List<Text> { tab.texts(css(".compared dd.kept")) }

// The points of the yield chart.
pub fn chart(tab: BrowserTab) -> List<Text> {
  points = tab.attribute(css(".harvest polyline"), "points") else panic("no chart")
  points.split(' ').map(point => Text(point))
}

pub fn history_lines(tab: BrowserTab) -> List<Text> { tab.texts(css(".history li")) }
