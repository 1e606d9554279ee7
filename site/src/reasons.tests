// The reason that she gives for a search, as the player hears it and reads it.
import test_tabs { css }
import ./playing { Replay, clock }
import ./rules/players { hold, tap }

with test_tabs

const lingered_on_the_plant =
  "7:13 Biscuit's eyes lingered on the plant. I found the cake plate, licked clean."

test "eyes that only slowed over the plate are said to have lingered" {
  var replay = Replay(:sponge, 1, [])
  replay.play_until(6.5s)
  expect clock(replay.tab) == "7:06"
  expect replay.speech() == "Your eyes lingered on the plant."
  expect replay.her_lines() == [lingered_on_the_plant]
  expect replay.heading() == "Caught at 7:13"
}

test "a freeze behind her back doesn't make it a stare" {
  var replay = Replay(:sponge, 1, [hold(1.2s, 1.9s)])
  expect replay.her_lines() == [lingered_on_the_plant]
  expect replay.heading() == "Caught at 7:13"
}

test "a short freeze that she sees makes it a stare" {
  var replay = Replay(:sponge, 1, [hold(4.2s, 4.4s)])
  expect replay.her_lines()
    == ["7:13 Biscuit was staring at the plant. I found the cake plate, licked clean."]
  expect replay.heading() == "Caught at 7:13"
}

test "lingering takes its turn among her other reasons, with its own place's name" {
  set_time_limit(120s)
  var replay = Replay(:sponge, 2, [])
  expect replay.her_lines().map(line => "{line.cut('.').0}") == [
    "7:06 I had a hunch about the piano",
    "7:13 I had a hunch about the cat",
    "7:27 I kept looking round at Biscuit",
    "7:47 Biscuit's eyes lingered on the curtains",
  ]
  expect replay.tab.has_text(
    css(".notebook li:last-child"),
    "I found the cake plate, licked clean.",
  )
}

test "a stare that has faded to nothing doesn't turn later lingering into staring" {
  set_time_limit(120s)
  var replay = Replay(:sponge, 16, [hold(3s, 3.2s)])
  replay.play_until(3.2s)
  expect replay.tab.attribute(css(".place-piano .looks"), "style") != "width: 0%;"
  replay.play_until(23.9s)
  expect clock(replay.tab) == "7:23"
  expect replay.tab.attribute(css(".place-piano .looks"), "style") == "width: 0%;"
  expect replay.her_lines().last()
    == "7:35 Biscuit's eyes lingered on the piano. I found the cake plate, licked clean."
  expect replay.heading() == "Caught at 7:35"
}

// The tie itself is shown in rules/evening.tests.
test "of two hunches that appeal alike, she follows the one on the left" {
  set_time_limit(120s)
  var replay = Replay(:carrot, 22, [])
  expect replay.tab.texts(css(".places li:has(.lens) b")) == ["Curtains"]
  expect replay.her_lines()[0]
    == "7:06 I had a hunch about the curtains. I found a very small spoon, recently used."
}

test "her note gives her latest reason, and not the one that she set out for" {
  set_time_limit(120s)
  var replay = Replay(:carrot, 75, [hold(2.9s, 3.4s), tap(7.5s), hold(9.7s, 12.7s)])
  replay.play_until(6s)
  expect replay.speech() == "You were staring at the piano."
  replay.play_until(16.5s)
  expect replay.speech() == "Why won't you look at the piano?"
  expect replay.her_lines()
    == ["7:17 Biscuit wouldn't look at the piano. I found the cake plate, licked clean."]
}
