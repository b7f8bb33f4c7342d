import test_tabs { css, open_blank_tab, open_tab, wait }

with test_tabs

test "the hillside is drawn, in the brown of its topsoil" {
  tab = open_blank_tab()
  tab.add_gpu()
  tab.resize(512, 320)
  tab.visit("/")
  wait(50ms)
  color = tab.color_at(css("canvas"), 256.0, 160.0)
  expect color.r > color.g > color.b > 20
}

test "a browser without WebGPU is told so" {
  expect open_tab("/").is_visible("This page needs WebGPU.")
}
