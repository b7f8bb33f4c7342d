// The sun, as the person and "Leave only ghosts" move it.
import test_tabs { open_tab, role, wait }

with test_tabs

test "the sun stays at the height that's set just after leaving only ghosts" {
  tab = open_tab("/")
  tab.click("Leave only ghosts")
  wait(300ms)
  tab.type("Sun's height", "50")
  wait(4s)
  expect tab.value("Sun's height") == "50"
}

type Way = dial | slider | arrow_key

test "however and whenever its height is set, the sun stops setting" {
  set_time_limit(10m)
  tab = open_tab("/")
  way = each(Way.all)
  for tenths in 0..25 by 4 {
    tab.type("Sun's height", "60")
    tab.click("Leave only ghosts")
    wait(100ms * tenths)
    match way {
      :dial => {
        tab.point_at(role(:img, "The sun's place in the sky"), 0.4, 0.0)
        tab.pointer_down()
        tab.pointer_up()
      }
      :slider => tab.type("Sun's height", "35")
      :arrow_key => tab.press_in("Sun's height", "left")
    }

    height = tab.value("Sun's height")
    wait(4s)
    expect tab.value("Sun's height") == height
  }
}
