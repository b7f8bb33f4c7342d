// The soil and the hedges that the section shows.
import shading { vec2 }
import test_tabs { BrowserTab, css }
import ./helpers/looking { color_at, look, section_column }
import ./helpers/opening { bare_hill, open_hillside, open_paused }
import ./helpers/pointing { drag }
import ./helpers/timing { go_to, plow_for }

with test_tabs

test "the section shows deep topsoil above a hedge, and bare chalk below it" {
  set_time_limit(10m)
  tab = open_hillside()
  plow_for(tab, 200)
  tab.click("Bare soil")
  tab.click("Section")
  drag(tab, vec2(110.5, 72.5), vec2(110.5, 92.5))
  expect tab.texts(css(".key.start")) == ["Section, 30 m long"]
  look(tab)
  (above, hedge, below) =
    (section_column(tab, 0.38), section_column(tab, 0.5), section_column(tab, 0.64))
  expect above.count(color => color.is_brown()) > 8 and below.count(color => color.is_brown()) == 0
  expect hedge.count(color => color.is_green()) > 8 and below.count(color => color.is_green()) == 0
  expect below[0].is_blue() and below[below.size - 1].brightness() > 190
  expect color_at(tab, 110.5, 72.5).is_red()

  tab.click("Crop marks")
  look(tab)
  expect section_column(tab, 0.38).count(color => color.is_green()) > 4
  expect section_column(tab, 0.64).count(color => color.is_green()) == 0
}

fn draw(tab: BrowserTab, from: (Int, Int), to: (Int, Int)) {
  drag(tab, vec2(F32(from.0), F32(from.1)) + 0.5, vec2(F32(to.0), F32(to.1)) + 0.5)
}

// Grass is too short to count.
fn has_hedge(tab: BrowserTab, along: F64) -> Bool {
  section_column(tab, along).count(color => color.is_green()) > 4
}

// For each of four sections, each a row below the last, whether it shows a hedge where they cross.
fn hedges_shown(tab: BrowserTab) -> List<Bool> {
  List.filled_by(4, lower => {
    draw(tab, (148, 60 + lower), (118, 90 + lower))
    look(tab)
    has_hedge(tab, F64(40 - lower) / 60.0)
  })
}

test "a section straight across a slanting hedge shows it, until it's grubbed up" {
  set_time_limit(10m)
  tab = open_paused(layout: bare_hill)
  tab.click("Bare soil")
  tab.click("Hedge")
  draw(tab, (48, 0), (198, 150))
  tab.click("Section")
  expect hedges_shown(tab) == [true, true, true, true] and not has_hedge(tab, 0.5)

  draw(tab, (148, 60), (133, 75))
  look(tab)
  expect not [0.33, 0.67, 0.99].any(along => has_hedge(tab, along))

  go_to(tab, 301)
  expect hedges_shown(tab) == [true, true, true, true]
  tab.click("Leave only ghosts")
  expect hedges_shown(tab) == [false, false, false, false]
}
