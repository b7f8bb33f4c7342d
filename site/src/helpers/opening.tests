// Helpers that open the page, and begin a hill on it.
import test_tabs { BrowserTab, open_blank_tab, wait }

pub const patchwork = "A patchwork parish"
pub const bare_hill = "A bare hill to hedge"

// Drawing in software is slow, so it's only turned on for a look.
pub fn open_hillside(is_touched: Bool = false) -> BrowserTab {
  tab = open_blank_tab()
  if is_touched { tab.add_touch_screen() }
  tab.add_gpu()
  tab.resize(900, 620)
  tab.set_gpu_drawing(false)
  tab.visit("/")
  tab.set_frame_rate(10)
  wait(200ms)
  tab
}

// Paused, just after starting over.
pub fn open_paused(layout: Str = patchwork) -> BrowserTab {
  tab = open_hillside()
  tab.click("Pause")
  choose_layout(tab, layout)
  tab
}

// This has no GPU, so the clock stands still.
pub fn open_on_phone() -> BrowserTab {
  tab = open_blank_tab()
  tab.add_touch_screen()
  tab.resize(390, 800)
  tab.visit("/")
  tab
}

pub fn choose_layout(tab: BrowserTab, layout: Str) {
  tab.click("Start over")
  tab.click(layout)
}
