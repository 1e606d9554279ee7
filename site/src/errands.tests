// What the cat and the toddler do once they're sent, as the cards and her report show it.
import test_tabs { css }
import ./playing { Replay }
import ./rules/players { hold, tap }

with test_tabs

test "the cat swaps a clue against him for a hairball" {
  set_time_limit(120s)
  var replay = Replay(:carrot, 0, [tap(1.7s), tap(2.3s)])
  replay.play_until(2.1s)
  expect replay.card("cat") == "Ready" and replay.card("piano") == "Blames you"
  replay.play_until(2.8s)
  expect replay.card("cat") == "Away"
  replay.play_until(5s)
  expect replay.card("cat") == "Blames cat" and replay.card("piano") == "Blames cat"
  replay.play_until(30s)
  expect replay.speech() == "A hairball! Is that marzipan?"
  expect replay.her_lines() == [
    "7:29 Biscuit wouldn't look at the piano. I found a hairball, mostly marzipan.",
    "7:39 Biscuit's eyes lingered on the plant. I found the cake plate, licked clean.",
  ]
}

test "a second search finds what the cat left in an emptied place" {
  set_time_limit(120s)
  var replay = Replay(:carrot, 8, [tap(8.5s), tap(12.5s), hold(13.8s, 15.8s)])
  replay.play_until(7s)
  expect replay.card("armchair") == "Searched"
  replay.play_until(16s)
  expect replay.card("armchair") == "Blames cat"
  replay.play_until(25s)
  expect replay.card("armchair") == "Searched"
  expect replay.her_lines() == [
    "7:06 I had a hunch about the armchair. I found a tuft of gray fur, stiff with icing.",
    "7:24 Biscuit was staring at the armchair. I found a hairball, mostly marzipan.",
    "7:26 I kept looking round at Biscuit. He would hardly meet my eye.",
    "7:40 Biscuit's eyes lingered on the piano. I found the cake plate, licked clean.",
  ]
}

test "the toddler moves the plate to an emptied place, and leaves his bib" {
  set_time_limit(120s)
  var replay = Replay(:birthday, 8, [tap(0.1s), tap(1.7s), tap(11.1s)])
  replay.play_until(11s)
  expect replay.card("toddler") == "Ready" and replay.card("piano") == "The plate!"
  replay.play_until(18s)
  expect replay.card("toddler") == "Away" and replay.card("piano") == "Blames toddler"
  expect not replay.tab.texts(css(".places small")).has("The plate!")
  replay.play_until(23s)
  expect replay.card("armchair") == "The plate!" and replay.card("piano") == "Searched"
  expect replay.speech() == "Whose bib is this? It's all icing!"
  expect replay.her_lines() == [
    "7:05 I had a hunch about the armchair. I found a little sock, full of sprinkles.",
    "7:21 Biscuit's eyes lingered on the piano. I found a bib, smeared with icing.",
    "7:29 I kept looking round at Biscuit. He would hardly meet my eye.",
    "7:38 Biscuit's eyes lingered on the armchair. I found the cake plate, licked clean.",
  ]

  // The lanes' middles are 169 and 39 down. He carried it from tick 1,607 to tick 2,215, of 8,000.
  band = replay.tab.attribute(css("polyline.band"), "points") else ""
  expect band.starts_with("80.0,169.0 260.8,169.0 329.2,39.0 ") and band.ends_with(" 980.0,39.0")
  expect replay.tab.texts(css(".lane.plate text")) == ["Armchair", "Piano"]
}

test "she finds the plate if the toddler sets out too late" {
  set_time_limit(120s)
  var replay = Replay(:birthday, 8, [tap(12.4s), tap(17.3s)])
  replay.play_until(18s)
  expect replay.card("toddler") == "Away"
  expect replay.her_lines() == [
    "7:05 I had a hunch about the armchair. I found a little sock, full of sprinkles.",
    "7:21 Biscuit's eyes lingered on the piano. I found the cake plate, licked clean.",
  ]
}

test "she finds nothing where a helper is away, and finds its clue there later" {
  set_time_limit(120s)
  var replay = Replay(:wedding, 22, [tap(0.1s), tap(9.7s), hold(22s, 24s)])
  replay.play_until(10.9s)
  expect replay.tab.texts(css("[aria-current=true] b")) == ["Toddler"]
  replay.play_until(12s)
  expect replay.card("toddler") == "Away"
  expect replay.tab.texts(css("[aria-current=true] b")) != ["Toddler"]
  expect replay.tab.texts(css(".count")) == ["0", "0", "1"]
  replay.play_until(25s)
  expect replay.card("toddler") == "Blames toddler"
  expect replay.her_lines()[..3] == [
    "7:05 I had a hunch about the armchair. I found his name tag, caked in crumbs.",
    "7:21 Biscuit's eyes lingered on the piano. I found a bib, smeared with icing.",
    "7:30 Biscuit was staring at the toddler. I found two extremely sticky hands.",
  ]
}

test "the cat takes over from the toddler, and there's no second errand" {
  set_time_limit(120s)
  var replay = Replay(:wedding, 8, [tap(0.1s), tap(1.2s), tap(4.6s), tap(5.7s), tap(9.8s)])
  replay.play_until(1s)
  expect replay.card("toddler") == "Ready" and replay.card("cat") == "Blames cat"
  replay.play_until(2s)
  expect replay.card("toddler") == "Blames toddler" and replay.card("cat") == "Ready"
  expect replay.card("curtains") == "Blames you"
  expect replay.follow_card("toddler") == ["Blames toddler"]
  expect replay.her_lines() == [
    "7:05 I had a hunch about the armchair. I found a little sock, full of sprinkles.",
    "7:11 I had a hunch about the curtains. I found a hairball, mostly marzipan.",
    "7:24 Biscuit's eyes lingered on the piano. I found the cake plate, licked clean.",
  ]
}

test "nobody helps on the sponge cake" {
  for name in ["cat", "toddler"] {
    var replay = Replay(:sponge, 0, [tap(1.7s), tap(2.3s)])
    expect replay.follow_card(name) == ["Blames {name}"]
    expect replay.heading() == "Caught at 7:13"
    replay.tab.close()
  }
}

test "a helper that arrives in the very tick that a search ends is first" {
  set_time_limit(120s)
  var replay = Replay(:carrot, 8, [tap(1.4s), hold(4s, 12.3s), tap(12.4s)])
  expect replay.her_lines()[0]
    == "7:13 Biscuit was staring at the plant. I found a hairball, mostly marzipan."
}

test "a helper that arrives just after a search ends leaves its clue for later" {
  set_time_limit(120s)
  var replay = Replay(:carrot, 8, [tap(1.4s), hold(4s, 12.4s), tap(12.5s)])
  replay.play_until(14s)
  expect replay.card("plant") == "Blames cat"
  expect replay.her_lines()[0]
    == "7:13 Biscuit was staring at the plant. I found a very small spoon, recently used."
}
