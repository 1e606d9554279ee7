import test_tabs { css, open_tab }

test "the page survives being clicked at random" with test_tabs {
  set_time_limit(120s)
  tab = open_tab("/")
  tab.set_frame_rate(10)
  tab.run_random_steps(40)
  expect tab.count(css("h1")) == 1
}
