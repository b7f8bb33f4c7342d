// What following a team does to the date and the view, as the page shows them.
import shading { vec2 }
import test_tabs { BrowserTab, css, wait }
import ./helpers/looking { color_at, look }
import ./helpers/opening { bare_hill, choose_layout, open_hillside, open_paused }
import ./helpers/pointing { tap }
import ./helpers/reading { date, is_following }
import ./helpers/timing { plow_for }
import ./rules/parishes { Parish }

with test_tabs

// The view closes in on a team, so that even one white ox covers several points near its middle.
fn shows_team(tab: BrowserTab) -> Bool {
  look(tab)
  around = List.filled_by(33 * 33, step => (F64(step % 33 - 16) * 2.0, F64(step / 33 - 16) * 2.0))
  tab.is_enabled("Zoom out")
    and around.count(((east, south)) => color_at(tab, 128.0 + east, 80.0 + south).is_white()) >= 3
}

test "following a team brings its oxen to the middle of the screen" {
  set_time_limit(10m)
  tab = open_hillside()
  tab.click("Follow a team")
  expect tab.attribute("Furrows", "aria-pressed") == "true"
  wait(3s)
  look(tab)

  // The view lags a little behind the plow, and the oxen are ahead of it. Zoomed out, they'd be too
  // small to cover several of these points.
  around = List.filled_by(209, step => (F64(step % 19 - 9) * 3.0, F64(step / 19 - 5) * 3.0))
  expect around.count(((east, south)) => color_at(tab, 128.0 + east, 80.0 + south).is_white()) >= 3
  expect tab.is_enabled("Zoom out")
  tab.click("Follow a team")
  expect tab.is_disabled("Zoom out")
}

test "on the bare hill, following goes straight to a team, and on to the next year's" {
  set_time_limit(10m)
  tab = open_paused(layout: bare_hill)
  tab.click("Follow a team")
  wait(1s)
  expect date(tab) == "Year 2, December" and shows_team(tab)
  wait(73900ms)
  expect date(tab) == "Year 3, November" and shows_team(tab)
}

test "following in a November with no team at work goes on to that year's first" {
  set_time_limit(10m)
  tab = open_paused(layout: bare_hill)
  tab.click("Furrows")
  wait(140s)
  expect date(tab) == "Year 2, November"
  tab.click("Follow a team")
  wait(1s)
  expect date(tab) == "Year 2, December"
}

test "following in April leaves the date alone while teams are at work, drawn or not" {
  set_time_limit(10m)
  tab = open_hillside()
  wait(4500ms)
  expect date(tab) == "Year 15, April"
  tab.click("Follow a team")
  wait(2s)
  expect date(tab) == "Year 15, April"

  tab.click("Bare soil")
  wait(1s)
  expect date(tab) == "Year 15, April"
}

test "at the faster paces, following leaves the date to the clock" {
  set_time_limit(10m)
  tab = open_hillside()
  tab.click("Follow a team")
  tab.click("Years")
  wait(13s)
  expect date(tab) == "Year 40, June" and is_following(tab)
  tab.click("Centuries")
  wait(1s)
  expect date(tab) == "Year 60, June"

  tab.click("Furrows")
  wait(1s)
  expect date(tab) == "Year 61, October"
}

test "over the ghosts, following changes nothing and says why, until they're undone" {
  set_time_limit(10m)
  tab = open_hillside()
  plow_for(tab, 300)
  tab.click("Leave only ghosts")
  tab.click("Crop marks")
  tab.click("Follow a team")
  wait(1s)
  expect date(tab) == "Year 301, June" and not is_following(tab)
  expect tab.texts(css("header [aria-pressed=true], .choices [aria-pressed=true]"))
    == ["Pause", "Crop marks"]
  expect tab.has_text(css(".toasts"), "No field is plowed")

  tab.click("Undo")
  tab.click("Follow a team")
  wait(1s)
  expect date(tab) == "Year 302, October" and shows_team(tab)
}

test "starting over ends the following, and shows the whole map" {
  set_time_limit(10m)
  tab = open_hillside()
  tab.click("Follow a team")
  wait(1s)
  expect is_following(tab) and tab.is_enabled("Zoom out")
  choose_layout(tab, bare_hill)
  wait(1s)
  expect date(tab) == "Year 1, March" and not is_following(tab) and tab.is_disabled("Zoom out")
}

type Grassing = pasture_button | undo | ghosts

test "however the last plowed field goes down to grass, the following ends for good" {
  set_time_limit(10m)
  tab = open_hillside()
  choose_layout(tab, bare_hill)
  tab.click("Pasture")
  for way in Grassing.all {
    for pace in ["Pause", "Furrows", "Years"] {
      tap(tab, vec2(130, 48))
      tab.click("Ridges")
      tab.click("Follow a team")
      tab.click(pace)
      expect is_following(tab)
      tab.click(match way {
        :pasture_button => "Pasture"
        :undo => "Undo"
        :ghosts => "Leave only ghosts"
      })

      expect not is_following(tab)
    }
  }

  tab.click("Undo")
  expect not is_following(tab)
}

test "the following goes on when one field of several goes down to grass" {
  set_time_limit(10m)
  tab = open_hillside()
  tab.click("Follow a team")
  tab.click("Pasture")
  wait(200ms)
  expect is_following(tab) and tab.is_enabled("Undo")
}

test "however the view was moved, starting over shows the whole map" {
  set_time_limit(10m)
  tab = open_hillside()
  for button in ["Follow a team", "Zoom in"] {
    for parish in Parish.all {
      tab.click(button)
      wait(200ms)
      expect tab.is_enabled("Zoom out")
      choose_layout(tab, parish.label)
      wait(200ms)
      expect date(tab) == "Year 1, March" and not is_following(tab) and tab.is_disabled("Zoom out")
    }
  }
}
