// The hedges that the section shows.
import shading { vec2 }
import test_tabs { BrowserTab }
import ./helpers/looking { look, section_column }
import ./helpers/opening { bare_hill, open_paused }
import ./helpers/pointing { drag }
import ./helpers/timing { go_to }

with test_tabs

fn draw(tab: BrowserTab, from: (Int, Int), to: (Int, Int)) {
  drag(tab, vec2(F32(from.0), F32(from.1)) + 0.5, vec2(F32(to.0), F32(to.1)) + 0.5)
}

// Grass is too short to count.
fn has_hedge(tab: BrowserTab, along: F64) -> Bool {
  section_column(tab, along).count(color => color.is_green()) > 4
}

// For each of four sections, each a row below the last, whether it shows a hedge where they cross.
fn hedges_shown(tab: BrowserTab) -> List<Bool> {
  List.filled_by(4, lower => {
    draw(tab, (148, 60 + lower), (118, 90 + lower))
    look(tab)
    has_hedge(tab, F64(40 - lower) / 60.0)
  })
}

test "a section straight across a slanting hedge shows it, until it's grubbed up" {
  set_time_limit(10m)
  tab = open_paused(layout: bare_hill)
  tab.click("Bare soil")
  tab.click("Hedge")
  draw(tab, (48, 0), (198, 150))
  tab.click("Section")
  expect hedges_shown(tab) == [true, true, true, true] and not has_hedge(tab, 0.5)

  draw(tab, (148, 60), (133, 75))
  look(tab)
  expect not [0.33, 0.67, 0.99].any(along => has_hedge(tab, along))

  go_to(tab, 301)
  expect hedges_shown(tab) == [true, true, true, true]
  tab.click("Leave only ghosts")
  expect hedges_shown(tab) == [false, false, false, false]
}
