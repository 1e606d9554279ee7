// The best stars, as they're saved and as the title shows them.
import test_tabs { BrowserTab, css, open_tab, wait }
import ./playing { Replay, begin }
import ./rules/players { flawless_presses }

with test_tabs

fn stars_shown(tab: BrowserTab) -> List<Int> {
  [1, 2, 3, 4].map(n => tab.count(css(".cake:nth-child({n}) .won")))
}

test "stars outlast a reload, and a worse game doesn't take them away" {
  set_time_limit(120s)
  var replay = Replay.cunning(:sponge, 4)
  tab = replay.tab
  _ = replay.play_to_report()
  tab.reload()
  expect stars_shown(tab) == [3, 0, 0, 0]
  tab.click("Sponge cake, 3 of 3 stars")
  tab.click("Act natural")
  wait(73s)
  expect tab.has_text(css("h1"), "Caught")
  tab.click("All cakes")
  expect stars_shown(tab) == [3, 0, 0, 0]
}

test "each game's stars are saved under its own cake, and leave the others alone" {
  set_time_limit(120s)
  games = [
    (Night.wedding, 24, [0, 0, 0, 2]),
    (:birthday, 56, [0, 0, 1, 2]),
    (:sponge, 4, [3, 0, 1, 2]),
  ]
  for (night, room, stars) in games {
    var replay = Replay.cunning(night, room)
    tab = replay.tab
    _ = replay.play_to_report()
    tab.reload()
    expect stars_shown(tab) == stars
    tab.close()
  }
}

test "a better game raises the stars, and keeps what another tab saved while it was played" {
  set_time_limit(120s)
  var replay = Replay(:carrot, 2, flawless_presses(:carrot, 2))
  tab = replay.tab
  tab.store(
    :local,
    "who-ate-the-cake",
    `{"stars_by_night":{"carrot":1,"wedding":3}}`,
    is_heard: false,
  )
  _ = replay.play_to_report()
  tab.reload()
  expect stars_shown(tab) == [0, 2, 0, 3]
  expect tab.is_visible("Carrot cake, 2 of 3 stars")
}

test "a worse game doesn't replace the stars that another tab saved while it was played" {
  set_time_limit(120s)
  var replay = Replay.cunning(:birthday, 56)
  tab = replay.tab
  tab.store(:local, "who-ate-the-cake", `{"stars_by_night":{"birthday":3}}`, is_heard: false)
  _ = replay.play_to_report()
  tab.reload()
  expect stars_shown(tab) == [0, 0, 3, 0]
}

test "a game that's given up wins nothing, and its clock stops" {
  tab = begin()
  wait(5s)
  tab.click("Pause")
  tab.click("All cakes")
  wait(80s)
  expect stars_shown(tab) == [0, 0, 0, 0] and tab.is_visible("Which cake was it?")
}

test "saved stars that make no sense are ignored" {
  tab = open_tab("/")
  tab.store(:local, "who-ate-the-cake", `{"stars_by_night":{"carrot":2}}`)
  expect stars_shown(tab) == [0, 2, 0, 0]
  tab.store(:local, "who-ate-the-cake", `{"stars_by_night":{"carrot":9}}`)
  tab.reload()
  expect stars_shown(tab) == [0, 0, 0, 0]
}

test "stars that couldn't be saved are saved when they're won again" {
  set_time_limit(120s)
  var replay = Replay.cunning(:sponge, 4)
  tab = replay.tab
  tab.set_storage_full(true)
  _ = replay.play_to_report()
  expect tab.stored(:local, "who-ate-the-cake") is none
  tab.set_storage_full(false)
  replay.start_again()
  _ = replay.play_to_report()
  tab.reload()
  expect stars_shown(tab) == [3, 0, 0, 0]
}

fn saved_stars(stars: Int) -> Text { "\{\"stars_by_night\":\{\"birthday\":{stars}}}" }

test "a game's stars are weighed against what's really saved, whatever the page last heard" {
  set_time_limit(120s)
  for (heard, really_saved, best) in [(0, 0, 1), (0, 2, 2), (1, 0, 1), (3, 0, 1), (3, 2, 2)] {
    var replay = Replay.cunning(:birthday, 56)
    tab = replay.tab
    tab.store(:local, "who-ate-the-cake", saved_stars(heard))
    tab.store(:local, "who-ate-the-cake", saved_stars(really_saved), is_heard: false)

    // This game wins one star.
    _ = replay.play_to_report()
    expect tab.stored(:local, "who-ate-the-cake") == saved_stars(best)
    tab.store(:local, "who-ate-the-cake", none)
    tab.close()
  }
}
