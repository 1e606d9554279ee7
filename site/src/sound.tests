import test_tabs { BrowserTab, css, open_tab, wait }
import ./playing { clock, first_cake }
import ./rules/stash

type Silence {}

Silence is Speaker {
  fn play(self, _cue: Cue) {}
}

with test_tabs, Speaker = Silence {}

fn begin_with_sound(room: Int) -> BrowserTab {
  tab = open_tab("/?room={room}")
  tab.set_frame_rate(10)
  tab.click(first_cake)
  tab.click("Act natural")
  tab
}

// Waits, and returns what the page plays meanwhile.
fn listen(time: Duration) -> List<Cue> {
  already_played = Speaker.play.calls.size
  wait(time)
  Speaker.play.calls[already_played..].map(call => call.args.cue)
}

test "the page plays her warning, even in a tick in which she finds a clue" {
  set_time_limit(120s)
  tab = begin_with_sound(38)
  tab.key_down("space")
  expect listen(1900ms) == []
  expect listen(100ms) == [:turning] and clock(tab) == "7:02"
  wait(57900ms)
  expect listen(1s) == [:good_clue, :turning] and clock(tab) == "8:00"
  expect tab.texts(css(".speech")) == [stash.Item.spoon.outcry]
}

test "with the sound off, the page plays nothing" {
  set_time_limit(120s)
  tab = begin_with_sound(38)
  tab.click("Turn sound off")
  expect listen(2500ms) == [] and tab.is_visible("She's turning round…")
}
