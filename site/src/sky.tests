// The sun, as the person and "Leave only ghosts" move it.
import test_tabs { open_tab, role, wait }
import ./helpers/looking { color_at, look }
import ./helpers/opening { open_hillside }

with test_tabs

test "a hedge's shadow falls away from the sun" {
  set_time_limit(10m)
  tab = open_hillside()
  tab.click("Bare soil")
  tab.type("Sun's height", "8")
  tab.type("Sun's bearing", "270")
  look(tab)
  expect color_at(tab, 169.0, 45.0).brightness() + 25 < color_at(tab, 160.0, 45.0).brightness()

  // Dragging the sun to the dial's eastern edge turns the shadow round.
  tab.point_at(role(:img, "The sun's place in the sky"), 0.9, 0.0)
  tab.pointer_down()
  tab.pointer_up()
  expect tab.value("Sun's bearing") == "90"
  look(tab)
  expect color_at(tab, 160.0, 45.0).brightness() + 25 < color_at(tab, 169.0, 45.0).brightness()
}

test "the sun stays at the height that's set just after leaving only ghosts" {
  tab = open_tab("/")
  tab.click("Leave only ghosts")
  wait(300ms)
  tab.type("Sun's height", "50")
  wait(4s)
  expect tab.value("Sun's height") == "50"
}

type Way = dial | slider | arrow_key

test "however and whenever its height is set, the sun stops setting" {
  set_time_limit(10m)
  tab = open_tab("/")
  way = each(Way.all)
  for tenths in 0..25 by 4 {
    tab.type("Sun's height", "60")
    tab.click("Leave only ghosts")
    wait(100ms * tenths)
    match way {
      :dial => {
        tab.point_at(role(:img, "The sun's place in the sky"), 0.4, 0.0)
        tab.pointer_down()
        tab.pointer_up()
      }
      :slider => tab.type("Sun's height", "35")
      :arrow_key => tab.press_in("Sun's height", "left")
    }

    height = tab.value("Sun's height")
    wait(4s)
    expect tab.value("Sun's height") == height
  }
}
