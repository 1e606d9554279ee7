import test_tabs { BrowserTab, css, open_tab, wait }
import ./playing { begin, play_cunningly }

with test_tabs

fn stars_shown(tab: BrowserTab) -> List<Int> {
  [1, 2, 3, 4].map(n => tab.count(css(".cake:nth-child({n}) .won")))
}

test "each cake sets up its own night, and the player can back out" {
  tab = open_tab("/?room=1")
  tab.click("Wedding cake, 0 of 3 stars")
  expect tab.is_visible("Who ate the wedding cake?") and tab.is_visible("Bed at 8:30")
  expect tab.texts(css(".places small")).count(text => text == "Blames you") == 2
  tab.click("All cakes")
  expect tab.is_visible("Which cake was it?")
}

test "stars outlast a reload, and a worse game doesn't take them away" {
  set_time_limit(120s)
  tab = begin(room: 4)
  _ = play_cunningly(tab, room: 4)
  tab.reload()
  expect stars_shown(tab) == [3, 0, 0, 0]
  tab.click("Sponge cake, 3 of 3 stars")
  tab.click("Act natural")
  wait(73s)
  expect tab.has_text(css("h1"), "Caught")
  tab.click("All cakes")
  expect stars_shown(tab) == [3, 0, 0, 0]
}

test "a game that's given up wins nothing, and its clock stops" {
  tab = begin()
  wait(5s)
  tab.click("Pause")
  tab.click("All cakes")
  wait(80s)
  expect stars_shown(tab) == [0, 0, 0, 0] and tab.is_visible("Which cake was it?")
}

test "saved stars that make no sense are ignored" {
  tab = open_tab("/")
  tab.store(:local, "who-ate-the-cake", `{"stars_by_night":{"carrot":2}}`)
  expect stars_shown(tab) == [0, 2, 0, 0]
  tab.store(:local, "who-ate-the-cake", `{"stars_by_night":{"carrot":9}}`)
  tab.reload()
  expect stars_shown(tab) == [0, 0, 0, 0]
}
