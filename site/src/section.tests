// The soil and the hedges that the section shows.
import shading { vec2 }
import test_tabs { BrowserTab, css }
import ./helpers/looking { color_at, look, section_column }
import ./helpers/opening { bare_hill, open_hillside, open_paused }
import ./helpers/pointing { drag, middle_of }
import ./helpers/timing { go_to, plow_for }

with test_tabs

test "the section shows deep topsoil above a hedge, and bare chalk below it" {
  set_time_limit(10m)
  tab = open_hillside()
  plow_for(tab, 200)
  tab.click("Bare soil")
  tab.click("Section")
  drag(tab, vec2(110.5, 72.5), vec2(110.5, 92.5))
  expect tab.texts(css(".key.start")) == ["Section, 30 m long"]
  look(tab)
  (above, hedge, below) =
    (section_column(tab, 0.38), section_column(tab, 0.5), section_column(tab, 0.64))
  expect above.count(color => color.is_brown()) > 8 and below.count(color => color.is_brown()) == 0
  expect hedge.count(color => color.is_green()) > 8 and below.count(color => color.is_green()) == 0
  expect below[0].is_blue() and below[below.size - 1].brightness() > 190
  expect color_at(tab, 110.5, 72.5).is_red()

  tab.click("Crop marks")
  look(tab)
  expect section_column(tab, 0.38).count(color => color.is_green()) > 4
  expect section_column(tab, 0.64).count(color => color.is_green()) == 0
}

// Grass is too short to count.
fn has_hedge(tab: BrowserTab, along: F64) -> Bool {
  section_column(tab, along).count(color => color.is_green()) > 4
}

// For each of four sections, each a row below the last, whether it shows a hedge where they cross.
fn hedges_shown(tab: BrowserTab) -> List<Bool> {
  List.filled_by(4, lower => {
    drag(tab, middle_of(148, 60 + lower), middle_of(118, 90 + lower))
    look(tab)
    has_hedge(tab, F64(40 - lower) / 60.0)
  })
}

test "a section straight across a slanting hedge shows it, until it's grubbed up" {
  set_time_limit(10m)
  tab = open_paused(layout: bare_hill)
  tab.click("Bare soil")
  tab.click("Hedge")
  drag(tab, middle_of(48, 0), middle_of(198, 150))
  tab.click("Section")
  expect hedges_shown(tab) == [true, true, true, true] and not has_hedge(tab, 0.5)

  drag(tab, middle_of(148, 60), middle_of(133, 75))
  look(tab)
  expect not [0.33, 0.67, 0.99].any(along => has_hedge(tab, along))

  go_to(tab, 301)
  expect hedges_shown(tab) == [true, true, true, true]
  tab.click("Leave only ghosts")
  expect hedges_shown(tab) == [false, false, false, false]
}
