// Helpers that open the page, and begin a hill on it.
import test_tabs { BrowserTab, open_blank_tab, wait }

// Drawing in software is slow, so it's only turned on for a look.
pub fn open_hillside(is_touched: Bool = false) -> BrowserTab {
  tab = open_blank_tab()
  if is_touched { tab.add_touch_screen() }
  tab.add_gpu()
  tab.resize(900, 620)
  tab.set_gpu_drawing(false)
  tab.visit("/")
  tab.set_frame_rate(10)
  wait(200ms)
  tab
}

// Paused, just after starting over.
pub fn open_paused(layout: Str = "A patchwork parish") -> BrowserTab {
  tab = open_hillside()
  tab.click("Pause")
  choose_layout(tab, layout)
  tab
}

pub fn open_on_phone() -> BrowserTab {
  tab = open_blank_tab()
  tab.add_touch_screen()
  tab.resize(390, 800)
  tab.visit("/")
  tab
}

pub fn choose_layout(tab: BrowserTab, layout: Str) {
  tab.click("Start over")
  tab.click(layout)
}

pub fn start_on_bare_hill(tab: BrowserTab) { choose_layout(tab, "A bare hill to hedge") }
