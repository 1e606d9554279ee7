// What Space, Enter and Escape do at each stage of a game, wherever the focus is.
import test_tabs { BrowserTab, css, open_tab, wait }
import ./playing { begin, clock, first_cake, hold_button, stare_at_toddler }

with test_tabs

// The sound is turned on while nothing can be saved, which adds the notice's button to the page.
fn begin_with_a_notice(room: Int) -> BrowserTab {
  tab = begin(room: room)
  tab.set_storage_full(true)
  tab.click("Turn sound on")
  tab
}

// Taps Space on each of the page's buttons, and fails if one of them is worked.
fn expect_only_the_eyes(tab: BrowserTab, buttons: [Str], is_running: Bool) {
  expect tab.count(css("button:enabled")) == buttons.size
  for button in buttons {
    tab.focus(button)
    tab.key_down("space")
    expect tab.attribute(css(".hold"), "aria-pressed") == "{is_running}"
    tab.key_repeat("space")
    tab.key_up("space")
    expect tab.attribute(css(".hold"), "aria-pressed") == "false"
    expect buttons.all(it => tab.is_visible(it)) and tab.count(css("dialog")) == 0
  }
}

test "while the clock runs, Space works only the eyes, whichever button has the focus" {
  set_time_limit(120s)
  tab = begin_with_a_notice(1)
  expect_only_the_eyes(tab, [hold_button, "Turn sound off", "Pause", "Dismiss"], true)

  // The focus goes with the notice, and Space is still heard.
  tab.click("Dismiss")
  tab.key_down("space")
  expect tab.is_visible("Staring")
  tab.key_up("space")
  tab.press("escape")
  expect tab.is_visible("Nobody move.") and not tab.is_visible("Dismiss")
}

table Ending | room: Int | is_held: Bool | time: Duration | words: Str {
  caught     | 1         | false         | 13_800ms       | "The PLATE! Biscuit!"
  bedtime    | 18        | true          | 70_100ms       | "Right. Bedtime, all of you."
}

test "from the end of a game until her report, Space does nothing" {
  set_time_limit(120s)
  ending = each(Ending.caught, Ending.bedtime)
  tab = begin_with_a_notice(ending.room)
  if ending.is_held { tab.key_down("space") }
  wait(ending.time)
  expect tab.texts(css(".speech")) == [ending.words]
  if ending.is_held { tab.key_up("space") }
  expect_only_the_eyes(tab, ["Turn sound off", "Dismiss"], false)

  // Nor does a press that lasts into her report.
  tab.focus("Turn sound off")
  tab.key_down("space")
  wait(3s)
  tab.key_repeat("space")
  tab.key_up("space")
  tab.click("Play again")
  expect tab.is_visible("Turn sound off")
}

test "Space works the buttons in the briefing, the pause and the report" {
  set_time_limit(120s)
  tab = begin_with_a_notice(1)
  tab.press("escape")
  tab.press_in("Dismiss", "space")
  expect not tab.is_visible("Dismiss")
  tab.press_in("Start again", "space")
  tab.press_in("Turn sound off", "space")
  expect tab.is_visible("Turn sound on")
  tab.press_in("Act natural", "space")
  wait(17s)
  tab.press_in("Play again", "space")
  tab.press_in("All cakes", "space")
  expect tab.is_visible("Which cake was it?")
}

test "the game plays with sound, which can be turned off for good without taking Space from the dog" {
  set_time_limit(120s)
  tab = open_tab("/?room=1")
  tab.click(first_cake)
  tab.click("Act natural")
  wait(2500ms)
  expect tab.is_visible("She's turning round…")
  tab.click("Turn sound off")
  tab.key_down("space")
  expect tab.is_visible("Staring")
  tab.key_up("space")
  tab.reload()
  tab.click(first_cake)
  expect tab.is_visible("Turn sound on")
}

test "Enter holds the button, which has the focus" {
  tab = begin()
  expect tab.is_focused(hold_button)
  tab.key_down("enter")
  expect tab.is_visible("Staring")
  tab.key_up("enter")
  expect tab.is_visible("Hold to stare")
}

test "Escape pauses the game, and a second press carries it on" {
  tab = begin()
  tab.press("escape")
  expect tab.is_visible("Nobody move.")
  tab.press("escape")
  wait(1500ms)
  expect clock(tab) == "7:01"
}

test "a key that's kept down doesn't pause the game again, or carry it on" {
  tab = begin()
  tab.key_down("escape")
  tab.key_repeat("escape")
  expect tab.is_visible("Nobody move.")
  tab.click("Carry on")
  tab.key_repeat("escape")
  expect not tab.is_visible("Nobody move.")
}

test "a key that's holding the eyes when the game is paused doesn't carry it on" {
  for key in ["enter", "space"] {
    tab = begin()
    tab.key_down(key)
    tab.click("Pause")
    tab.key_repeat(key)
    tab.key_up(key)
    expect tab.is_visible("Nobody move.")

    // A fresh press does.
    tab.press(key)
    expect tab.is_visible("Hold to stare") and not tab.is_visible("Nobody move.")
    tab.close()
  }
}

test "a key that's held to the end neither skips the report nor sticks in the next game" {
  set_time_limit(120s)
  tab = stare_at_toddler()
  wait(44s)
  tab.key_up("space")
  expect tab.has_text(css("h1"), "Caught")
  tab.click("Play again")
  tab.click("Act natural")
  expect clock(tab) == "7:00" and tab.is_visible("Hold to stare")
  expect tab.texts(css(".count")) == ["0", "0", "0"]
}
