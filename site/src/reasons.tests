// Whether she calls it staring or lingering, as the player hears it and reads it.
import test_tabs { BrowserTab, css, wait }
import ./playing { begin, clock, her_lines }

with test_tabs

// Holds Space between these two times, which count from the start of the evening.
fn begin_with_a_press(room: Int, from: Duration, until: Duration) -> BrowserTab {
  tab = begin(room: room)
  wait(from)
  tab.key_down("space")
  wait(until - from)
  tab.key_up("space")
  tab
}

const lingered_on_the_plant =
  "7:13 Biscuit's eyes lingered on the plant. I found the cake plate, licked clean."

test "eyes that only slowed over the plate are said to have lingered" {
  tab = begin()
  wait(6500ms)
  expect clock(tab) == "7:06"
  expect tab.texts(css(".speech")) == ["Your eyes lingered on the plant."]
  expect her_lines(tab) == [lingered_on_the_plant]
  expect tab.has_text(css("h1"), "Caught at 7:13")
}

test "a freeze behind her back doesn't make it a stare" {
  tab = begin_with_a_press(1, 1200ms, 1900ms)
  expect her_lines(tab) == [lingered_on_the_plant]
  expect tab.has_text(css("h1"), "Caught at 7:13")
}

test "a short freeze that she sees makes it a stare" {
  tab = begin_with_a_press(1, 4200ms, 4400ms)
  expect her_lines(tab)
    == ["7:13 Biscuit was staring at the plant. I found the cake plate, licked clean."]
  expect tab.has_text(css("h1"), "Caught at 7:13")
}

test "lingering takes its turn among her other reasons, with its own place's name" {
  set_time_limit(120s)
  tab = begin(room: 2)
  expect her_lines(tab).map(line => "{line.cut('.').0}") == [
    "7:06 I had a hunch about the piano",
    "7:13 I had a hunch about the cat",
    "7:27 I kept looking round at Biscuit",
    "7:47 Biscuit's eyes lingered on the curtains",
  ]
  expect tab.has_text(css(".notebook li:last-child"), "I found the cake plate, licked clean.")
}

test "a stare that has faded to nothing doesn't turn later lingering into staring" {
  set_time_limit(120s)
  tab = begin_with_a_press(16, 3s, 3200ms)
  expect tab.attribute(css(".place-piano .staring"), "style") != "width: 0%;"
  wait(20700ms)
  expect clock(tab) == "7:23"
  expect tab.attribute(css(".place-piano .staring"), "style") == "width: 0%;"
  expect her_lines(tab).last()
    == "7:35 Biscuit's eyes lingered on the piano. I found the cake plate, licked clean."
  expect tab.has_text(css("h1"), "Caught at 7:35")
}
