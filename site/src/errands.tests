// Winks, errands and her second thoughts, as the player sees them.
import test_tabs { css }
import ./playing { Replay, drawn_x }
import ./rules/night { Night }
import ./rules/players { hold, hold_from, tap }

with test_tabs

test "the cat swaps a clue against him for a hairball" {
  set_time_limit(120s)
  var replay = Replay(:carrot, 0, [tap(1.7s), tap(2.3s)])
  replay.play_until(2.1s)
  expect replay.card("cat") == "Ready" and replay.card("piano") == "Blames you"
  replay.play_until(2.8s)
  expect replay.card("cat") == "Away"
  replay.play_until(5s)
  expect replay.card("cat") == "Blames cat" and replay.card("piano") == "Blames cat"
  replay.play_until(30s)
  expect replay.tab.texts(css(".speech")) == ["A hairball! Is that marzipan?"]
  expect replay.her_lines() == [
    "7:29 Biscuit wouldn't look at the piano. I found a hairball, mostly marzipan.",
    "7:39 Biscuit's eyes lingered on the plant. I found the cake plate, licked clean.",
  ]
}

test "a second search finds what the cat left in an emptied place" {
  set_time_limit(120s)
  var replay = Replay(:carrot, 8, [tap(8.5s), tap(12.5s), hold(13.8s, 15.8s)])
  replay.play_until(7s)
  expect replay.card("armchair") == "Searched"
  replay.play_until(16s)
  expect replay.card("armchair") == "Blames cat"
  replay.play_until(25s)
  expect replay.card("armchair") == "Searched"
  expect replay.her_lines() == [
    "7:06 I had a hunch about the armchair. I found a tuft of gray fur, stiff with icing.",
    "7:24 Biscuit was staring at the armchair. I found a hairball, mostly marzipan.",
    "7:26 I kept looking round at Biscuit. He would hardly meet my eye.",
    "7:40 Biscuit's eyes lingered on the piano. I found the cake plate, licked clean.",
  ]
}

test "the toddler moves the plate to an emptied place, and leaves his bib" {
  set_time_limit(120s)
  var replay = Replay(:birthday, 8, [tap(0.1s), tap(1.7s), tap(11.1s)])
  replay.play_until(11s)
  expect replay.card("toddler") == "Ready" and replay.card("piano") == "The plate!"
  replay.play_until(18s)
  expect replay.card("toddler") == "Away" and replay.card("piano") == "Blames toddler"
  expect not replay.tab.texts(css(".places small")).has("The plate!")
  replay.play_until(23s)
  expect replay.card("armchair") == "The plate!" and replay.card("piano") == "Searched"
  expect replay.tab.texts(css(".speech")) == ["Whose bib is this? It's all icing!"]
  expect replay.her_lines() == [
    "7:05 I had a hunch about the armchair. I found a little sock, full of sprinkles.",
    "7:21 Biscuit's eyes lingered on the piano. I found a bib, smeared with icing.",
    "7:29 I kept looking round at Biscuit. He would hardly meet my eye.",
    "7:38 Biscuit's eyes lingered on the armchair. I found the cake plate, licked clean.",
  ]

  // The lanes' middles are 169 and 39 down. He carried it from tick 1,607 to tick 2,215, of 8,000.
  band = replay.tab.attribute(css("polyline.band"), "points") else ""
  expect band.starts_with("80.0,169.0 260.8,169.0 329.2,39.0 ") and band.ends_with(" 980.0,39.0")
  expect replay.tab.texts(css(".lane.plate text")) == ["Armchair", "Piano"]
}

test "she finds the plate if the toddler sets out too late" {
  set_time_limit(120s)
  var replay = Replay(:birthday, 8, [tap(12.4s), tap(17.3s)])
  replay.play_until(18s)
  expect replay.card("toddler") == "Away"
  expect replay.her_lines() == [
    "7:05 I had a hunch about the armchair. I found a little sock, full of sprinkles.",
    "7:21 Biscuit's eyes lingered on the piano. I found the cake plate, licked clean.",
  ]
}

test "she finds nothing where a helper is away, and finds its clue there later" {
  set_time_limit(120s)
  var replay = Replay(:wedding, 22, [tap(0.1s), tap(9.7s), hold(22s, 24s)])
  replay.play_until(10.9s)
  expect replay.tab.texts(css("[aria-current=true] b")) == ["Toddler"]
  replay.play_until(12s)
  expect replay.card("toddler") == "Away"
  expect replay.tab.texts(css("[aria-current=true] b")) != ["Toddler"]
  expect replay.tab.texts(css(".count")) == ["0", "0", "1"]
  replay.play_until(25s)
  expect replay.card("toddler") == "Blames toddler"
  expect replay.her_lines()[..3] == [
    "7:05 I had a hunch about the armchair. I found his name tag, caked in crumbs.",
    "7:21 Biscuit's eyes lingered on the piano. I found a bib, smeared with icing.",
    "7:30 Biscuit was staring at the toddler. I found two extremely sticky hands.",
  ]
}

test "the cat takes over from the toddler, and there's no second errand" {
  set_time_limit(120s)
  var replay = Replay(:wedding, 8, [tap(0.1s), tap(1.2s), tap(4.6s), tap(5.7s), tap(9.8s)])
  replay.play_until(1s)
  expect replay.card("toddler") == "Ready" and replay.card("cat") == "Blames cat"
  replay.play_until(2s)
  expect replay.card("toddler") == "Blames toddler" and replay.card("cat") == "Ready"
  expect replay.card("curtains") == "Blames you"
  expect replay.follow_card("toddler") == ["Blames toddler"]
  expect replay.her_lines() == [
    "7:05 I had a hunch about the armchair. I found a little sock, full of sprinkles.",
    "7:11 I had a hunch about the curtains. I found a hairball, mostly marzipan.",
    "7:24 Biscuit's eyes lingered on the piano. I found the cake plate, licked clean.",
  ]
}

test "a press that's too long is no wink" {
  for name in ["cat", "piano"] {
    var replay = Replay(:carrot, 0, [hold(1.7s, 2s), tap(2.5s)])
    expect replay.follow_card(name) == [if name == "cat" { "Blames cat" } else { "Blames you" }]
    expect replay.heading() == "Caught at 7:13"
    replay.tab.close()
  }
}

test "a press whose end she sees is no wink, and the cat stays ready" {
  for (name, said) in [("cat", "Blames cat, Ready"), ("piano", "Blames you")] {
    var replay = Replay(:carrot, 0, [tap(1.7s), hold(2.8s, 3s)])
    expect replay.follow_card(name).join(", ") == said
    expect replay.heading() == "Caught at 7:13"
    replay.tab.close()
  }
}

test "nobody helps on the sponge cake" {
  for name in ["cat", "toddler"] {
    var replay = Replay(:sponge, 0, [tap(1.7s), tap(2.3s)])
    expect replay.follow_card(name) == ["Blames {name}"]
    expect replay.heading() == "Caught at 7:13"
    replay.tab.close()
  }
}

// How many times the cat and the toddler are each drawn in the room.
fn faces(replay: Replay) -> List<Int> {
  [`ellipse[fill="#aab3c4"]`, `circle[fill="#f4c29c"]`].map(
    face => replay.tab.count(css(".stage > svg {face}"))
  )
}

test "a wink shuts one eye for a moment, and a longer press doesn't" {
  var replay = Replay(:carrot, 0, [tap(0.5s), hold(1.7s, 2s)])
  for (time, open_eyes) in [(0.6s, 2), (0.7s, 1), (1s, 1), (1.1s, 2), (2.1s, 2)] {
    replay.play_until(time)
    expect replay.tab.count(css(".stage > svg .pupil")) == open_eyes
  }
}

test "the cat leaves her stool, crosses the room and comes back" {
  var replay = Replay(:carrot, 0, [tap(1.7s), tap(2.3s)])
  replay.play_until(2.1s)
  expect replay.tab.count(css(".helper")) == 0 and replay.tab.count(css(".eager")) == 1

  // She has had 39 ticks, at 26 mm a tick.
  replay.play_until(2.8s)
  expect replay.tab.attribute(css(".helper"), "transform") == "translate(1036.4 430) scale(1 1)"
  expect playing.drawn_in(replay.tab, ".helper") == "cat" and faces(replay) == [1, 1]
  replay.play_until(3.4s)
  expect replay.tab.attribute(css(".helper"), "transform") == "translate(1019.2 430) scale(-1 1)"
  replay.play_until(5s)
  expect replay.tab.count(css(".helper, .eager")) == 0 and faces(replay) == [1, 1]
}

test "the plate is drawn once: where it began, in the toddler's hands, and where he hides it" {
  set_time_limit(120s)
  var replay = Replay(:birthday, 8, [tap(0.1s), tap(1.7s), tap(11.1s)])
  hidden_plate = ".stage > svg > g:has(> g > .alarm)"
  replay.play_until(16s)
  expect replay.tab.count(css(".alarm")) == 1 and drawn_x(replay.tab, hidden_plate) == 1105.0

  // He has carried it for 193 ticks, at 14 mm a tick.
  replay.play_until(18s)
  expect replay.tab.count(css(".alarm")) == 1 and replay.tab.count(css(".helper .alarm")) == 1
  expect drawn_x(replay.tab, ".helper") == 834.8 and faces(replay) == [1, 1]
  expect playing.drawn_in(replay.tab, ".helper") == "toddler"
  replay.play_until(23s)
  expect replay.tab.count(css(".alarm")) == 1 and drawn_x(replay.tab, hidden_plate) == 255.0
}

test "a helper that she has searched can still be ready, and its picture stays faded" {
  set_time_limit(120s)
  var replay = Replay(:birthday, 1, [hold(0s, 15.4s), tap(15.5s)])
  replay.play_until(15.4s)
  expect replay.card("toddler") == "Searched"
  replay.play_until(15.8s)
  expect replay.card("toddler") == "Ready" and replay.tab.texts(css(".bare b")) == ["Toddler"]
}

test "Ready and Away can be read on a phone, and don't move the room" {
  set_time_limit(120s)
  sizes = [(320, 568), (390, 844), (740, 360), (1280, 720)]
  var replay = Replay(:carrot, 0, [tap(1.7s), tap(2.3s)])
  stages = sizes.map(((width, height)) => {
    replay.tab.resize(width, height)
    replay.tab.bounding_box(css(".stage"))
  })

  for (time, word) in [(2.1s, "Ready"), (2.8s, "Away")] {
    replay.play_until(time)
    for i, (width, height) in sizes {
      replay.tab.resize(width, height)
      card = replay.tab.bounding_box(css(".place-cat"))
      label = replay.tab.bounding_box(css(".place-cat small", text: word))
      expect label.width >= 30.0 and label.height >= 11.0
      expect card.x <= label.x and label.x + label.width <= card.x + card.width
      expect not replay.tab.overflows_horizontally(css(".place-cat small"))
      expect replay.tab.bounding_box(css(".stage")) == stages[i]
    }
  }
}

test "each cake's briefing explains its own errands" {
  wink = "You get one errand. To wink, tap quickly while your owner isn't watching."
  cat = "Wink at the cat, then at any furniture but the plate's, to swap what's there for a hairball that blames her."
  toddler = "Wink at the toddler, then at searched furniture, to move the plate there and leave a bib that blames him."
  tab = test_tabs.open_tab("/?room=1")
  for night in Night.all {
    tab.click("{night.cake}, 0 of 3 stars")
    expected: List<Text> = match night {
      :sponge => []
      :carrot => [wink, cat]
      :birthday => [wink, toddler]
      :wedding => [wink, cat, toddler]
    }

    expect tab.texts(css(".briefing li")) == expected
    tab.click("All cakes")
  }
}

test "a tap that's over between two frames is a wink too, unless she's watching or it's paused" {
  // He keeps his eyes on the cat, letting go for one frame before each tap.
  var replay = Replay(:carrot, 0, [hold(1.7s, 3s), hold(3.1s, 5.2s)])
  replay.play_until(3.1s)
  replay.tab.press("space")
  replay.play_until(5.3s)
  replay.tab.press("escape")
  replay.tab.key_down("space")
  replay.tab.key_up("space")
  expect replay.card("cat") == "Blames cat" and replay.tab.texts(css(".in-sight b")) == ["Cat"]
  expect replay.tab.is_visible("Her back is turned") and not replay.tab.is_visible("Nobody move.")

  // Nor is any other key a wink.
  replay.tab.press("a")
  expect replay.card("cat") == "Blames cat"
  replay.tab.press("space")
  expect replay.card("cat") == "Ready"
}

fn has_purple(replay: Replay, name: Str) -> Bool {
  style =
    replay.tab.attribute(css(".place-{name} .avoiding"), "style") else panic("there's no such bar")
  width = style.cut(':').1?.cut('%').0.trim().to_float() else panic("it has no width")
  width > 0.0
}

// Plays on to this time, or until the board goes, and checks this bar in every frame.
fn expect_no_purple(edit replay: Replay, name: Str, until: Duration = 90s) {
  while replay.now < until and replay.tab.count(css(".places")) == 1 {
    expect not has_purple(replay, name)
    replay.play_a_frame()
  }
}

fn stars(replay: Replay) -> Int { replay.tab.count(css(".goals .won")) }

test "she comes back to the plate's new place, if he slows on it and then avoids it" {
  set_time_limit(120s)
  var replay = Replay(:birthday, 38, [tap(0.1s), tap(7.1s), hold_from(17s)])
  expect_no_purple(edit replay, "plant", until: 24.1s)
  replay.play_until(27s)
  expect has_purple(replay, "plant")
  expect replay.tab.texts(css(".advice"))
    == ["You're avoiding the plant. Drift past it while she's watching."]
  replay.play_until(69s)
  expect replay.tab.texts(css(".speech")) == ["I'll try the plant again."]
  expect replay.her_lines().last()
    == "8:13 Biscuit wouldn't look at the plant. I found the cake plate, licked clean."
  expect replay.heading() == "Caught at 8:13" and stars(replay) == 0
}

test "drifting past a reopened place clears its avoidance" {
  set_time_limit(120s)
  var replay = Replay(:birthday, 38, [tap(0.1s), tap(7.1s), hold(17s, 27s)])
  replay.play_until(27s)
  expect has_purple(replay, "plant")
  replay.play_until(31s)
  expect not has_purple(replay, "plant")
  _ = replay.play_to_report()
  expect replay.heading() == "Bedtime" and stars(replay) == 1
}

test "the plate's new place stays settled if his eyes never slow on it" {
  set_time_limit(120s)
  var replay = Replay(:birthday, 38, [tap(0.1s), tap(7.1s), hold_from(10s)])
  expect_no_purple(edit replay, "plant")
  expect replay.heading() == "Bedtime" and stars(replay) == 1
}

test "a place that the plate is only carried past is reopened, until she searches it again" {
  set_time_limit(120s)
  var replay = Replay(:birthday, 30, [tap(0.1s), tap(7.2s), hold(9.5s, 13.5s), hold_from(16s)])
  expect_no_purple(edit replay, "plant", until: 27s)
  expect replay.card("sofa") == "Searched" and has_purple(replay, "sofa")
  expect_no_purple(edit replay, "plant", until: 70s)
  expect replay.tab.texts(css(".places li:has(.lens) b")) == ["Sofa"]
  expect_no_purple(edit replay, "plant", until: 79s)
  expect not has_purple(replay, "sofa")
  expect_no_purple(edit replay, "plant")
  expect replay.her_lines().filter(line => line.contains("the sofa"))
    == ["7:12 I had a hunch about the sofa. I found the cake ribbon, clawed to shreds."]
  expect replay.heading() == "Bedtime" and stars(replay) == 1
}

test "neither a stare nor a hairball reopens a place" {
  set_time_limit(120s)
  var replay = Replay(:carrot, 8, [tap(8.5s), tap(12.5s), hold(13.8s, 14.6s), hold_from(15.4s)])
  expect_no_purple(edit replay, "armchair", until: 20s)
  expect replay.card("armchair") == "Blames cat"
  expect_no_purple(edit replay, "armchair")
  lines = replay.her_lines()
  expect not lines.any(line => line.contains("hairball"))
  expect lines.last()
    == "7:57 Biscuit wouldn't look at the piano. I found the cake plate, licked clean."
}

const frame_them =
  "Freeze on something that blames the cat or the toddler, and let her see you stare."

const keep_her_busy =
  "No hidden clue blames the others. Freeze on a searched place to keep her busy."

test "once she has found all that blames the others, he's told to keep her busy" {
  set_time_limit(120s)
  var replay = Replay(:wedding, 67, [
    hold(1.9s, 2.9s),
    hold(9.3s, 9.5s),
    hold(13.6s, 22.6s),
    tap(29s),
    hold(35.7s, 36.7s),
    hold(37.1s, 46.1s),
  ])
  replay.play_until(30s)
  expect replay.card("curtains") == "Blames cat" and replay.advice() == frame_them
  replay.play_until(47.3s)
  expect replay.tab.texts(css(".places small")).sorted().join(", ")
    == "Blames you, Blames you, Searched, Searched, Searched, Searched, The plate!"
  expect replay.advice() == keep_her_busy
  replay.play_until(49s)
  expect replay.advice() == "She's after the plate! Let her see you stare at something else."
}

test "the advice counts a ready helper's clue and a hairball, but not the clue of one that's away" {
  set_time_limit(120s)
  var replay = Replay(:wedding, 46, [
    hold(6.6s, 10.4s), hold(16.6s, 28.3s), hold(31.9s, 41s), hold(44.9s, 51.1s), hold(54.7s, 60.4s),
    tap(60.8s), tap(64.3s),
  ])
  replay.play_until(63s)
  expect replay.card("cat") == "Ready" and replay.card("sofa") == "Searched"
  expect not replay.tab.texts(css(".places small")).any(it => it is "Blames cat" | "Blames toddler")
  expect replay.advice() == frame_them
  replay.play_until(65s)
  expect replay.card("cat") == "Away" and replay.advice() == keep_her_busy
  replay.play_until(66s)
  expect replay.card("cat") == "Away" and replay.card("sofa") == "Blames cat"
  expect replay.advice() == frame_them
}
