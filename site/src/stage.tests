// What she says aloud, and the warning of when she's looking.
import test_tabs { css, wait }
import ./playing { Replay, begin, drawn_x }
import ./rules/players { hold_from }

with test_tabs

test "she warns before she looks, and stands still while she does" {
  // In this room she comes in by the armchair, walks to it, and is searching when she turns.
  tab = begin()
  expect tab.is_visible("Her back is turned") and tab.count(css(".figure.walking")) == 1
  expect drawn_x(tab, ".owner") == 255.0
  wait(2500ms)
  expect tab.is_visible("She's turning round…") and tab.count(css(".figure.turning")) == 1
  stands_at = drawn_x(tab, ".owner")
  wait(1s)
  expect tab.is_visible("She's watching you") and tab.count(css(".figure.watching")) == 1
  wait(1500ms)
  expect drawn_x(tab, ".owner") == stands_at
  wait(500ms)
  expect tab.is_visible("Her back is turned")
}

test "when she calls bedtime, nobody's face is beside her words, even just after a clue" {
  set_time_limit(120s)
  tab = begin(room: 18)
  tab.key_down("space")
  wait(69900ms)
  expect tab.count(css(".speech.outcry > svg")) == 1
  wait(1s)
  expect tab.texts(css(".speech")) == ["Right. Bedtime, all of you."]
  expect tab.count(css(".speech svg")) == 0 and tab.count(css(".outcry")) == 0
}

test "she melts when his eyes rest on her, and he doesn't look shifty" {
  var replay = Replay(:sponge, 2, [hold_from(2s)])
  replay.play_until(4s)
  expect replay.speech() == "Oh, don't give me those eyes."
  expect replay.tab.count(css(".owner .heart")) == 2
  expect replay.tab.attribute(css(".case .bar"), "aria-valuenow") == "0"
}

test "she only wonders as she watches his eyes drift" {
  var replay = Replay(:sponge, 1, [])
  replay.play_until(3.5s)
  expect replay.speech() == "Hmm…" and replay.tab.count(css(".heart")) == 0
}
