import test_tabs { css, wait }
import ./playing { begin, clock, play_cunningly, stare_at_toddler }

with test_tabs

test "a dog who's caught reads just the clues that she found, in order" {
  set_time_limit(120s)
  tab = stare_at_toddler()
  wait(41s)
  expect tab.texts(css(".speech")) == ["The PLATE! Biscuit!"]
  wait(3s)
  expect tab.has_text(css("h1"), "Caught at 7:40")
  expect tab.texts(css(".notebook time")) == ["7:12", "7:22", "7:30", "7:40", "7:40"]
  expect tab.texts(css(".notebook li p")) == [
    "Biscuit was staring at the toddler. I found two extremely sticky hands.",
    "I kept looking round at Biscuit. He would hardly meet my eye.",
    "Biscuit wouldn't look at the sofa. I found the cake ribbon, clawed to shreds.",
    "I kept looking round at Biscuit. He would hardly meet my eye.",
    "Biscuit wouldn't look at the plant. I found the cake plate, licked clean.",
  ]
  expect tab.attribute(css(".notebook li:first-child [role=img]"), "aria-label")
    == "Points to the toddler"
  expect tab.texts(css("h2")) == ["“It was you, Biscuit.”"]
  expect tab.count(css(".won")) == 0 and not tab.is_visible("Next cake")
}

test "a key that's held to the end neither skips the report nor sticks in the next game" {
  set_time_limit(120s)
  tab = stare_at_toddler()
  wait(44s)
  tab.key_up("space")
  expect tab.has_text(css("h1"), "Caught")
  tab.click("Play again")
  tab.click("Act natural")
  expect clock(tab) == "7:00" and tab.is_visible("Hold to stare")
  expect tab.texts(css(".count")) == ["0", "0", "0"]
}

test "a cunning dog lasts until bedtime, frames someone, and moves on to the next cake" {
  set_time_limit(120s)
  tab = begin(room: 4)
  evening = play_cunningly(tab, room: 4)
  expect tab.has_text(css("h1"), "Bedtime")
  expect tab.texts(css(".notebook time")) == evening.notes.map(note => clock_time(note.tick))
  expect tab.texts(css(".notebook li p")) == [
    "I had a hunch about the plant. I found a little sock, full of sprinkles.",
    "I had a hunch about the cat. I found cream all over her whiskers.",
    "Biscuit wouldn't look at the piano. I found a very small spoon, recently used.",
    "Biscuit wouldn't look at the toddler. I found two extremely sticky hands.",
    "Biscuit was staring at the sofa. I found the cake ribbon, clawed to shreds.",
  ]
  expect tab.is_visible(
    "That's 2 clues against the cat, 3 against the toddler and 0 against Biscuit."
  )
  expect tab.texts(css("h2")) == ["“It was the toddler.”"]
  expect tab.count(css(".won")) == 3
  tab.click("Next cake")
  expect tab.is_visible("Who ate the carrot cake?") and tab.is_visible("Bed at 8:15")
}
