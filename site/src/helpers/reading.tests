// Helpers that read what the bar and the panel say.
import test_tabs { BrowserTab, css, wait }

pub fn date(tab: BrowserTab) -> Text { tab.texts(css(".date > *")).join(", ") }

pub fn is_following(tab: BrowserTab) -> Bool {
  tab.attribute("Follow a team", "aria-pressed") == "true"
}

pub fn chosen_name(tab: BrowserTab) -> Text { tab.texts(css(".field h2")).join("") }

// The two columns of a comparison each have a date, and then the four figures.
pub fn present(tab: BrowserTab) -> List<Text> { tab.texts(css(".compared dd:not(.kept)")) }

pub fn kept(tab: BrowserTab) -> List<Text> { tab.texts(css(".compared dd.kept")) }

// Today's highest bank, deepest cut, chalky land and yield, whether or not a date is kept.
pub fn ledger_figures(tab: BrowserTab) -> List<Text> {
  compared = present(tab)
  ground = if compared.is_empty() { tab.texts(css(".figures dd")) } else { compared[1..4] }
  ground + tab.texts(css(".harvest strong"))
}

// Except in a jump, the ledger is a little behind the soil, so this waits for it.
pub fn settled_figures(tab: BrowserTab) -> List<Text> {
  wait(500ms)
  ledger_figures(tab)
}

// The units of topsoil and how many are lost, and then the same for subsoil.
pub fn accounts(tab: BrowserTab) -> List<Text> { tab.texts(css(".accounts dd")) }

// The points of the yield chart.
pub fn chart(tab: BrowserTab) -> List<Text> {
  points = tab.attribute(css(".harvest polyline"), "points") else panic("no chart")
  points.split(' ').map(point => Text(point))
}

pub fn history_lines(tab: BrowserTab) -> List<Text> { tab.texts(css(".history li")) }
