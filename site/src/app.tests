import test_tabs { css, open_tab, wait }

test "the canvas shows a blue sky over a brown field" with test_tabs {
  tab = open_tab("/")
  wait(100ms)
  (sky, soil) =
    (tab.color_at(css("canvas"), 400.0, 20.0), tab.color_at(css("canvas"), 300.0, 600.0))
  expect sky.b > sky.g > sky.r and soil.r > soil.g > soil.b
}
