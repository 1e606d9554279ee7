// What she says aloud, and the warning of when she's looking.
import test_tabs { css, wait }
import ./playing { begin, drawn_x }

with test_tabs

test "she warns before she looks, and stands still while she does" {
  // In this room she comes in by the armchair, walks to it, and is searching when she turns.
  tab = begin()
  expect tab.is_visible("Her back is turned") and tab.count(css(".figure.walking")) == 1
  expect drawn_x(tab, ".owner") == 255.0
  wait(2500ms)
  expect tab.is_visible("She's turning round…") and tab.count(css(".figure.turning")) == 1
  stands_at = drawn_x(tab, ".owner")
  wait(1s)
  expect tab.is_visible("She's watching you") and tab.count(css(".figure.watching")) == 1
  wait(1500ms)
  expect drawn_x(tab, ".owner") == stands_at
  wait(500ms)
  expect tab.is_visible("Her back is turned")
}

test "when she calls bedtime, nobody's face is beside her words, even just after a clue" {
  set_time_limit(120s)
  tab = begin(room: 18)
  tab.key_down("space")
  wait(69900ms)
  expect tab.count(css(".speech.outcry > svg")) == 1
  wait(1s)
  expect tab.texts(css(".speech")) == ["Right. Bedtime, all of you."]
  expect tab.count(css(".speech svg")) == 0 and tab.count(css(".outcry")) == 0
}
