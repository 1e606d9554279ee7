import test_tabs { BrowserTab, css, wait }
import ./playing { Replay, begin, drawn_in, stare_at_toddler }
import ./rules/players { hold, tap }

with test_tabs

fn bars(tab: BrowserTab) -> Text {
  Place.all
    .map(place => tab.attribute(css(".place-{place.name} .bar"), "aria-valuenow") else "")
    .join(" ")
}

fn width(tab: BrowserTab, selector: Str) -> Text { tab.attribute(css(selector), "style") else "" }

test "each card says what its place hides" {
  tab = begin()
  expect tab.texts(css(".places b")).join(" ") == "Curtains Armchair Toddler Sofa Plant Cat Piano"
  expect tab.texts(css(".places small")).join(", ")
    == "Blames toddler, Blames toddler, Blames toddler, Blames cat, The plate!, Blames cat, Blames cat"
  expect tab.texts(css(".in-sight b")) == ["Toddler"]
}

test "the key says what each part of a bar is for" {
  tab = begin()
  expect tab.texts(css(".legend span")) == ["Her hunch", "You stared or lingered", "You avoided it"]
  expect tab.texts(css(".legend span:has(.looks)")) == ["You stared or lingered"]
}

test "the bars move only while she watches, and the lens follows her goal" {
  tab = stare_at_toddler()
  wait(2900ms)
  expect bars(tab) == "409 434 418 437 438 437 424"
  expect tab.texts(css("[aria-current=true] b")) == ["Armchair"]
  expect width(tab, ".lens").contains("57%")
  wait(3s)
  expect bars(tab) == "409 434 1018 437 438 437 424"
  expect tab.texts(css("[aria-current=true] b")) == ["Toddler"]
  wait(6s)
  expect bars(tab) == "419 444 1018 447 448 447 434"
  expect width(tab, ".place-toddler .hunch").contains("29.8%")
  expect width(tab, ".place-toddler .looks").contains("42.8%")
  expect width(tab, ".place-plant .avoiding").contains("0.7%")
  expect width(tab, ".doubt").contains("57.5%")
}

test "the tally counts her clues, and a searched place says so" {
  tab = stare_at_toddler()
  wait(12s)
  expect tab.texts(css(".tally li")) == ["Cat: 0", "Toddler: 0", "You: 0"]
  wait(11s)
  expect tab.texts(css(".tally li")) == ["Cat: 0", "Toddler: 1", "You: 1"]
  expect tab.texts(css(".emptied b")) == ["Toddler"]
  expect tab.texts(css(".place-toddler small")) == ["Searched"]
}

test "a helper that she has searched can still be ready, and its picture stays faded" {
  set_time_limit(120s)
  var replay = Replay(:birthday, 1, [hold(0s, 15.4s), tap(15.5s)])
  replay.play_until(15.4s)
  expect replay.card("toddler") == "Searched"
  replay.play_until(15.8s)
  expect replay.card("toddler") == "Ready" and replay.tab.texts(css(".bare b")) == ["Toddler"]
}

test "an empty place's card keeps a faded picture for the last thing that she took from it" {
  set_time_limit(120s)
  var replay = Replay(:carrot, 48, [tap(8.5s), tap(12.5s), hold(13.8s, 15.8s)])
  faded_card = ".place-armchair.bare"

  // She has taken the sock.
  replay.play_until(7s)
  expect replay.card("armchair") == "Searched" and drawn_in(replay.tab, faded_card) == "toddler"
  replay.play_until(16s)
  expect replay.card("armchair") == "Blames cat" and replay.tab.count(css(faded_card)) == 0

  // And now the hairball.
  replay.play_until(25s)
  expect replay.card("armchair") == "Searched" and drawn_in(replay.tab, faded_card) == "cat"
}
