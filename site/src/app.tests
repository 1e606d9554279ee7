import test_tabs { css, open_tab }

test "the page shows the living room" with test_tabs {
  expect open_tab("/").attribute(css("svg"), "aria-label") == "The living room"
}
