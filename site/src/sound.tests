import test_tabs { BrowserTab, css, wait }
import ./playing { begin, clock }
import ./rules/stash

type Silence {}

Silence is Speaker {
  fn play(self, _cue: Cue) {}
}

with test_tabs, Speaker = Silence {}

// Waits, and returns what the page plays meanwhile.
fn listen(time: Duration) -> List<Cue> {
  already_played = Speaker.play.calls.size
  wait(time)
  Speaker.play.calls[already_played..].map(call => call.args.cue)
}

test "the page plays her warning, even in a tick in which she finds a clue" {
  set_time_limit(120s)
  tab = begin(room: 38, has_sound: true)
  tab.key_down("space")
  expect listen(1900ms) == []
  expect listen(100ms) == [:turning] and clock(tab) == "7:02"
  wait(57900ms)
  expect listen(1s) == [:good_clue, :turning] and clock(tab) == "8:00"
  expect tab.texts(css(".speech")) == [stash.Item.spoon.outcry]
}

test "with the sound off, the page plays nothing" {
  set_time_limit(120s)
  tab = begin(room: 38, has_sound: true)
  tab.click("Turn sound off")
  expect listen(2500ms) == [] and tab.is_visible("She's turning round…")
}

// He's caught at 13.7 s, and the sound button still has the focus.
fn caught_with_the_sound_off(until: Duration) -> BrowserTab {
  tab = begin(room: 1, has_sound: true)
  tab.click("Turn sound off")
  wait(until)
  expect clock(tab) == "7:13" and tab.texts(css(".speech")) == [stash.Item.plate.outcry]
  tab
}

test "a tap of Space just after he's caught leaves the sound off, for the next game too" {
  set_time_limit(120s)
  tab = caught_with_the_sound_off(13_900ms)
  tab.key_down("space")
  wait(100ms)
  tab.key_up("space")
  expect tab.is_visible("Turn sound on")
  wait(3s)
  tab.click("Play again")
  tab.click("Act natural")
  expect listen(2500ms) == [] and tab.is_visible("She's turning round…")
}

test "a click or Enter still works the sound button just after he's caught" {
  set_time_limit(120s)
  tab = caught_with_the_sound_off(14s)
  tab.click("Turn sound on")
  expect tab.is_visible("Turn sound off")
  tab.press("enter")
  expect tab.is_visible("Turn sound on")
  tab.press("enter")
  wait(3s)
  tab.click("Play again")
  tab.click("Act natural")
  expect listen(2500ms) == [:turning]
}
