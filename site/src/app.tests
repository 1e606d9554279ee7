import test_tabs { css, open_tab }

test "the page opens on the title, with the rules and four cakes" with test_tabs {
  tab = open_tab("/?room=nonsense")
  expect tab.texts(css("h1")) == ["Who Ate the Cake"]
  expect tab.count(css(".rules li")) == 4
  expect tab.has_text(
    css(".rules"),
    "Your eyes slow down over the plate, and she notices if she's watching.",
  )
  expect tab.texts(css(".cake b"))
    == ["Sponge cake", "Carrot cake", "Birthday cake", "Wedding cake"]
}

test "the page survives being clicked at random" with test_tabs {
  set_time_limit(120s)
  tab = open_tab("/")
  tab.set_frame_rate(10)
  tab.run_random_steps(40)
  expect tab.count(css("h1")) == 1
}
