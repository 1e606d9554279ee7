// The button, whatever is pressing it, and the clock.
import random
import test_tabs { BrowserTab, css, wait }
import ./playing { begin, clock, first_cake, gaze_x, hold_button, stare_at_toddler }

with test_tabs

test "the eyes drift, Space freezes them, and they go on when it's let go" {
  tab = begin()
  wait(400ms)
  tab.key_down("space")
  frozen_at = gaze_x(tab)
  expect 500.0 < frozen_at <= 545.0
  wait(3s)
  expect gaze_x(tab) == frozen_at and tab.is_visible("Staring") and clock(tab) == "7:03"
  tab.key_up("space")
  wait(200ms)
  expect gaze_x(tab) > frozen_at and tab.is_visible("Hold to stare")
}

test "the eyes stay frozen until both the key and the pointer let go, wherever that is" {
  set_time_limit(120s)
  tab = begin()
  tab.point_at(css(".stage"), 50, 50)
  tab.pointer_down()
  tab.key_down("space")
  tab.key_up("space")
  wait(1s)
  expect gaze_x(tab) == 425.0
  tab.point_at(css("h1"), 2, 2)
  tab.pointer_up()
  wait(500ms)
  expect gaze_x(tab) > 425.0
}

test "a finger holds the button" {
  set_time_limit(120s)
  tab = test_tabs.open_blank_tab()
  tab.add_touch_screen()
  tab.visit("/?room=1")
  tab.tap(first_cake)
  tab.tap("Act natural")
  tab.finger_down(hold_button, 20, 20)
  expect tab.is_visible("Staring")
  tab.finger_up()
  expect tab.is_visible("Hold to stare")
}

// Fails unless the eyes stay still from the press to the release, and then move.
fn expect_freezes(tab: BrowserTab, press: fn(), release: fn()) {
  press()
  frozen_at = gaze_x(tab)
  wait(300ms)
  expect gaze_x(tab) == frozen_at
  release()
  wait(200ms)
  expect gaze_x(tab) > frozen_at
}

test "on every cake, Space, Enter and the mouse each freeze the eyes" {
  set_time_limit(120s)
  for night in Night.all {
    tab = begin(night: night)
    expect_freezes(tab, () => tab.key_down("enter"), () => tab.key_up("enter"))
    expect_freezes(tab, () => tab.key_down("space"), () => tab.key_up("space"))
    tab.point_at(css(".stage"), 50, 50)
    expect_freezes(tab, () => tab.pointer_down(), () => tab.pointer_up())
    tab.close()
  }
}

test "a touch that the browser takes over lets go of the button" {
  set_time_limit(120s)
  tab = test_tabs.open_blank_tab()
  tab.add_touch_screen()
  tab.visit("/?room=1")
  tab.tap("Wedding cake, 0 of 3 stars")
  tab.tap("Act natural")
  expect_freezes(tab, () => tab.finger_down(hold_button, 20, 20), () => tab.cancel_touch())
}

test "pausing stops the clock, and carrying on doesn't make up the time" {
  tab = begin()
  wait(2500ms)
  tab.press("escape")
  wait(20s)
  expect clock(tab) == "7:02"
  tab.click("Carry on")
  wait(1s)
  expect clock(tab) == "7:03"
  tab.click("Pause")
  tab.click("Start again")
  expect clock(tab) == "7:00" and tab.is_visible("Act natural")
}

test "at five frames a second, the evening loses time and doesn't jump ahead" {
  tab = begin(frame_rate: 5)
  wait(11s)
  expect clock(tab) == "7:05"
  wait(10s)
  expect clock(tab) == "7:10"
}

test "leaving the tab in mid-stare pauses the game and lets go of the button" {
  tab = begin()
  tab.key_down("space")
  tab.hide()
  tab.show()
  tab.click("Carry on")
  expect tab.is_visible("Hold to stare")
}

// Pauses and carries on between a press and its release, and then lets go during a second pause.
fn expect_held_through_a_pause(tab: BrowserTab, press: fn(), release: fn()) {
  press()
  frozen_at = gaze_x(tab)
  tab.press("escape")
  tab.press("escape")
  wait(500ms)
  expect gaze_x(tab) == frozen_at
  tab.press("escape")
  release()
  tab.press("escape")
  wait(200ms)
  expect gaze_x(tab) > frozen_at
}

test "a key or the mouse that's held right through a pause still freezes the eyes" {
  set_time_limit(120s)
  tab = begin()
  expect_held_through_a_pause(tab, () => tab.key_down("space"), () => tab.key_up("space"))
  expect_held_through_a_pause(tab, () => tab.key_down("enter"), () => tab.key_up("enter"))
  tab.point_at(css(".stage"), 50, 50)
  expect_held_through_a_pause(tab, () => tab.pointer_down(), () => tab.pointer_up())
}

test "a key or the mouse that's pressed while the game waits freezes the eyes from its start" {
  set_time_limit(120s)
  tab = begin()
  tab.press("escape")
  tab.key_down("space")
  tab.click("Carry on")
  wait(500ms)
  expect gaze_x(tab) == 425.0
  tab.key_up("space")
  tab.press("escape")
  tab.click("Start again")
  tab.point_at(css(".stage"), 50, 50)
  tab.pointer_down()
  tab.press_in("Act natural", "enter")
  wait(1500ms)
  expect gaze_x(tab) == 425.0 and clock(tab) == "7:01"
}

test "a pointer that's pressed as the evening ends doesn't stick in the next game" {
  set_time_limit(120s)
  tab = stare_at_toddler()
  wait(41s)
  tab.key_up("space")
  tab.point_at(css(".stage"), 50, 50)
  tab.pointer_down()
  wait(3s)
  tab.pointer_up()
  tab.press_in("Play again", "enter")
  tab.press("enter")
  wait(500ms)
  expect gaze_x(tab) > 425.0
}

test "a mouse that's held until her report shows doesn't stick in the next game" {
  set_time_limit(120s)
  tab = begin()
  tab.point_at(hold_button, 20, 20)
  tab.pointer_down()
  expect tab.is_visible("Staring")
  wait(44s)
  expect tab.has_text(css("h1"), "Caught at 7:40")
  tab.pointer_up()
  tab.click("Play again")
  tab.click("Act natural")
  wait(500ms)
  expect gaze_x(tab) > 425.0 and tab.is_visible("Hold to stare")
}

test "a mouse that's held while the game is given up doesn't stick in the next one" {
  set_time_limit(120s)
  tab = begin()
  tab.point_at(hold_button, 20, 20)
  tab.pointer_down()
  tab.press("escape")
  tab.press_in(css("dialog button", text: "All cakes"), "enter")
  tab.pointer_up()
  tab.click(first_cake)
  tab.click("Act natural")
  wait(500ms)
  expect gaze_x(tab) > 425.0 and tab.is_visible("Hold to stare")
}

type Move = space | escape | main_button | start_again | look_away

fn is_waiting(tab: BrowserTab) -> Bool { tab.count(css("dialog, .briefing")) > 0 }

test "whenever the evening is running, the eyes are frozen just if Space is really down" {
  set_time_limit(120s)
  tab = begin()
  var is_down = false, rng = random.new(1)
  for _ in 0..600 {
    move = Move.all[rng.below(Move.all.size)]
    is_paused = tab.count(css("dialog")) == 1
    match move {
      :space => {
        is_down = not is_down
        if is_down { tab.key_down("space") } else { tab.key_up("space") }
      }
      :escape => tab.press("escape")
      :main_button => tab.click(if is_waiting(tab) { css("button.primary") } else { "Pause" })
      :start_again => if is_paused { tab.click("Start again") }
      :look_away => {
        tab.hide()
        tab.show()
        if is_down { tab.key_up("space") }
        is_down = false
      }
    }

    if not is_waiting(tab) {
      before = gaze_x(tab)
      wait(200ms)
      expect (gaze_x(tab) == before) == is_down
    }
  }
}
