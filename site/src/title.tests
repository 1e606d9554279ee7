import test_tabs { css, open_tab }

with test_tabs

test "the page opens on the title, with the rules and four cakes" {
  tab = open_tab("/?room=nonsense")
  expect tab.texts(css("h1")) == ["Who Ate the Cake"]
  expect tab.count(css(".rules li")) == 4
  expect tab.has_text(
    css(".rules"),
    "Your eyes slow down over the plate, and she notices if she's watching.",
  )
  expect tab.texts(css(".cake b"))
    == ["Sponge cake", "Carrot cake", "Birthday cake", "Wedding cake"]
}

test "each cake sets up its own night, and the player can back out" {
  tab = open_tab("/?room=1")
  tab.click("Wedding cake, 0 of 3 stars")
  expect tab.is_visible("Who ate the wedding cake?") and tab.is_visible("Bed at 8:30")
  expect tab.texts(css(".places small")).count(text => text == "Blames you") == 2
  tab.click("All cakes")
  expect tab.is_visible("Which cake was it?")
}
