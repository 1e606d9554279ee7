import random
import test_tabs { BrowserTab, css, open_tab, wait }
import ./playing { begin, clock, drawn_x, first_cake, gaze_x, hold_button }
import ./rules/evening { Evening }
import ./rules/night { Night }
import ./rules/notebook
import ./rules/room { Place }

with test_tabs

const first_pupil = ".stage [class*=dog-] > g:nth-of-type(2) g:has(> .pupil)"

test "nothing moves until the player is ready" {
  tab = open_tab("/?room=1")
  tab.click(first_cake)
  wait(5s)
  expect clock(tab) == "7:00" and gaze_x(tab) == 425.0
  expect tab.texts(css(".briefing p"))
    == ["The plate is hidden by the plant. Keep her away from it until 8:10."]
}

test "on every cake, the briefing and the cards say where the plate really is" {
  for night in Night.all {
    tab = open_tab("/?room={Int(night) + 2}")
    tab.click("{night.cake}, 0 of 3 stars")
    stash = Evening(night, Int(night) + 2).stash
    expect tab.texts(css(".briefing b")) == ["the {stash.evidence.name}"]
    for place in Place.all {
      label = match (stash.item_at(place) else panic("the deal fills every place")) {
        :plate => "The plate!"
        :paw_print | :collar => "Blames you"
        :whiskers | :fur | :ribbon | :hairball => "Blames cat"
        :hands | :spoon | :sock | :bib => "Blames toddler"
      }

      expect tab.texts(css(".place-{place.name} small")) == [label]
    }

    tab.close()
  }
}

test "the eyes drift, Space freezes them, and they go on when it's let go" {
  tab = begin()
  wait(400ms)
  tab.key_down("space")
  frozen_at = gaze_x(tab)
  expect 500.0 < frozen_at <= 545.0
  wait(3s)
  expect gaze_x(tab) == frozen_at and tab.is_visible("Staring") and clock(tab) == "7:03"
  tab.key_up("space")
  wait(200ms)
  expect gaze_x(tab) > frozen_at and tab.is_visible("Hold to stare")
}

test "Enter holds the button, which has the focus" {
  tab = begin()
  expect tab.is_focused(hold_button)
  tab.key_down("enter")
  expect tab.is_visible("Staring")
  tab.key_up("enter")
  expect tab.is_visible("Hold to stare")
}

test "the eyes stay frozen until both the key and the pointer let go, wherever that is" {
  set_time_limit(120s)
  tab = begin()
  tab.point_at(css(".stage"), 50, 50)
  tab.pointer_down()
  tab.key_down("space")
  tab.key_up("space")
  wait(1s)
  expect gaze_x(tab) == 425.0
  tab.point_at(css("h1"), 2, 2)
  tab.pointer_up()
  wait(500ms)
  expect gaze_x(tab) > 425.0
}

test "a finger holds the button" {
  set_time_limit(120s)
  tab = test_tabs.open_blank_tab()
  tab.add_touch_screen()
  tab.visit("/?room=1")
  tab.tap(first_cake)
  tab.tap("Act natural")
  tab.finger_down(hold_button, 20, 20)
  expect tab.is_visible("Staring")
  tab.finger_up()
  expect tab.is_visible("Hold to stare")
}

// Fails unless the eyes stay still from the press to the release, and then move.
fn expect_freezes(tab: BrowserTab, press: fn(), release: fn()) {
  press()
  frozen_at = gaze_x(tab)
  wait(300ms)
  expect gaze_x(tab) == frozen_at
  release()
  wait(200ms)
  expect gaze_x(tab) > frozen_at
}

test "on every cake, Space, Enter and the mouse each freeze the eyes" {
  set_time_limit(120s)
  for night in Night.all {
    tab = begin(night: night)
    expect_freezes(tab, () => tab.key_down("enter"), () => tab.key_up("enter"))
    expect_freezes(tab, () => tab.key_down("space"), () => tab.key_up("space"))
    tab.point_at(css(".stage"), 50, 50)
    expect_freezes(tab, () => tab.pointer_down(), () => tab.pointer_up())
    tab.close()
  }
}

test "a touch that the browser takes over lets go of the button" {
  set_time_limit(120s)
  tab = test_tabs.open_blank_tab()
  tab.add_touch_screen()
  tab.visit("/?room=1")
  tab.tap("Wedding cake, 0 of 3 stars")
  tab.tap("Act natural")
  expect_freezes(tab, () => tab.finger_down(hold_button, 20, 20), () => tab.cancel_touch())
}

// The board shows this evening: where they both are, whether she's looking, and what she suspects.
fn expect_board(tab: BrowserTab, evening: Evening) {
  owner = evening.owner
  expect gaze_x(tab) == F64(evening.gaze.position) / 10.0
  expect drawn_x(tab, ".owner") == F64(owner.position) / 10.0
  warning = match owner.attention {
    :busy => "Her back is turned"
    :turning => "She's turning round…"
    :looking => "She's watching you"
  }

  expect tab.texts(css(".warning-light")) == [warning]
  expect tab.texts(css("[aria-current=true] b")) == [owner.goal().label]
  for place in Place.all {
    expect tab.attribute(css(".place-{place.name} .bar"), "aria-valuenow")
      == "{owner.mind.lead(place).suspicion()}"
  }

  expect tab.attribute(css(".case .bar"), "aria-valuenow") == "{owner.mind.doubt}"
  expect tab.texts(css(".count"))
    == [
      notebook.count_against(evening.notes, :cat),
      notebook.count_against(evening.notes, :toddler),
      notebook.count_against(evening.notes, :dog),
    ].map(count => "{count}")
}

test "on every cake, the board keeps in step with the rules while Space is pressed at random" {
  set_time_limit(120s)
  var rng = random.new(1)
  for night in Night.all {
    room_number = rng.below(1_000_000)
    tab = begin(room: room_number, night: night)
    var evening = Evening(night, room_number), is_held = false
    while not evening.is_over() {
      expect_board(tab, evening)
      is_held = not is_held
      if is_held { tab.key_down("space") } else { tab.key_up("space") }
      ticks = 10 * rng.between(1, 20)
      for _ in 0..ticks { _ = evening.step(is_held) }
      wait(10ms * ticks)
    }

    expect clock(tab) == clock_time(evening.now) and tab.count(css(".warning-light")) == 0
    tab.close()
  }
}

test "pausing stops the clock, and carrying on doesn't make up the time" {
  tab = begin()
  wait(2500ms)
  tab.press("escape")
  wait(20s)
  expect clock(tab) == "7:02"
  tab.click("Carry on")
  wait(1s)
  expect clock(tab) == "7:03"
  tab.click("Pause")
  tab.click("Start again")
  expect clock(tab) == "7:00" and tab.is_visible("Act natural")
}

test "leaving the tab in mid-stare pauses the game and lets go of the button" {
  tab = begin()
  tab.key_down("space")
  tab.hide()
  tab.show()
  tab.click("Carry on")
  expect tab.is_visible("Hold to stare")
}

test "a key that's kept down doesn't pause the game again, or carry it on" {
  tab = begin()
  tab.key_down("escape")
  tab.key_repeat("escape")
  expect tab.is_visible("Nobody move.")
  tab.click("Carry on")
  tab.key_repeat("escape")
  expect not tab.is_visible("Nobody move.")
}

test "a key that's holding the eyes when the game is paused doesn't carry it on" {
  for key in ["enter", "space"] {
    tab = begin()
    tab.key_down(key)
    tab.click("Pause")
    tab.key_repeat(key)
    tab.key_up(key)
    expect tab.is_visible("Nobody move.")

    // A fresh press does.
    tab.press(key)
    expect tab.is_visible("Hold to stare") and not tab.is_visible("Nobody move.")
    tab.close()
  }
}

// Pauses and carries on between a press and its release, and then lets go during a second pause.
fn expect_held_through_a_pause(tab: BrowserTab, press: fn(), release: fn()) {
  press()
  frozen_at = gaze_x(tab)
  tab.press("escape")
  tab.press("escape")
  wait(500ms)
  expect gaze_x(tab) == frozen_at
  tab.press("escape")
  release()
  tab.press("escape")
  wait(200ms)
  expect gaze_x(tab) > frozen_at
}

test "a key or the mouse that's held right through a pause still freezes the eyes" {
  set_time_limit(120s)
  tab = begin()
  expect_held_through_a_pause(tab, () => tab.key_down("space"), () => tab.key_up("space"))
  expect_held_through_a_pause(tab, () => tab.key_down("enter"), () => tab.key_up("enter"))
  tab.point_at(css(".stage"), 50, 50)
  expect_held_through_a_pause(tab, () => tab.pointer_down(), () => tab.pointer_up())
}

test "a key or the mouse that's pressed while the game waits freezes the eyes from its start" {
  set_time_limit(120s)
  tab = begin()
  tab.press("escape")
  tab.key_down("space")
  tab.click("Carry on")
  wait(500ms)
  expect gaze_x(tab) == 425.0
  tab.key_up("space")
  tab.press("escape")
  tab.click("Start again")
  tab.point_at(css(".stage"), 50, 50)
  tab.pointer_down()
  tab.press_in("Act natural", "enter")
  wait(1500ms)
  expect gaze_x(tab) == 425.0 and clock(tab) == "7:01"
}

test "a pointer that's pressed as the evening ends doesn't stick in the next game" {
  set_time_limit(120s)
  tab = playing.stare_at_toddler()
  wait(41s)
  tab.key_up("space")
  tab.point_at(css(".stage"), 50, 50)
  tab.pointer_down()
  wait(3s)
  tab.pointer_up()
  tab.press_in("Play again", "enter")
  tab.press("enter")
  wait(500ms)
  expect gaze_x(tab) > 425.0
}

test "a mouse that's held until her report shows doesn't stick in the next game" {
  set_time_limit(120s)
  tab = begin()
  tab.point_at(hold_button, 20, 20)
  tab.pointer_down()
  expect tab.is_visible("Staring")
  wait(44s)
  expect tab.has_text(css("h1"), "Caught at 7:40")
  tab.pointer_up()
  tab.click("Play again")
  tab.click("Act natural")
  wait(500ms)
  expect gaze_x(tab) > 425.0 and tab.is_visible("Hold to stare")
}

test "a mouse that's held while the game is given up doesn't stick in the next one" {
  set_time_limit(120s)
  tab = begin()
  tab.point_at(hold_button, 20, 20)
  tab.pointer_down()
  tab.press("escape")
  tab.press_in(css("dialog button", text: "All cakes"), "enter")
  tab.pointer_up()
  tab.click(first_cake)
  tab.click("Act natural")
  wait(500ms)
  expect gaze_x(tab) > 425.0 and tab.is_visible("Hold to stare")
}

type Move = space | escape | main_button | start_again | look_away

fn is_waiting(tab: BrowserTab) -> Bool { tab.count(css("dialog, .briefing")) > 0 }

test "whenever the evening is running, the eyes are frozen just if Space is really down" {
  set_time_limit(120s)
  tab = begin()
  var is_down = false, rng = random.new(1)
  for _ in 0..600 {
    move = Move.all[rng.below(Move.all.size)]
    is_paused = tab.count(css("dialog")) == 1
    match move {
      :space => {
        is_down = not is_down
        if is_down { tab.key_down("space") } else { tab.key_up("space") }
      }
      :escape => tab.press("escape")
      :main_button => tab.click(if is_waiting(tab) { css("button.primary") } else { "Pause" })
      :start_again => if is_paused { tab.click("Start again") }
      :look_away => {
        tab.hide()
        tab.show()
        if is_down { tab.key_up("space") }
        is_down = false
      }
    }

    if not is_waiting(tab) {
      before = gaze_x(tab)
      wait(200ms)
      expect (gaze_x(tab) == before) == is_down
    }
  }
}

test "Escape pauses the game, and a second press carries it on" {
  tab = begin()
  tab.press("escape")
  expect tab.is_visible("Nobody move.")
  tab.press("escape")
  wait(1500ms)
  expect clock(tab) == "7:01"
}

test "she warns before she looks, and stands still while she does" {
  // In this room she comes in by the armchair, walks to it, and is searching when she turns.
  tab = begin()
  expect tab.is_visible("Her back is turned") and tab.count(css(".figure.walking")) == 1
  expect drawn_x(tab, ".owner") == 255.0
  wait(2500ms)
  expect tab.is_visible("She's turning round…") and tab.count(css(".figure.turning")) == 1
  stands_at = drawn_x(tab, ".owner")
  wait(1s)
  expect tab.is_visible("She's watching you") and tab.count(css(".figure.watching")) == 1
  wait(1500ms)
  expect drawn_x(tab, ".owner") == stands_at
  wait(500ms)
  expect tab.is_visible("Her back is turned")
}

test "she speaks her mind, and the dog is told what to do about it" {
  tab = playing.stare_at_toddler()
  wait(12500ms)
  expect tab.texts(css(".speech")) == ["Why are you so sticky?"]
  expect tab.texts(css(".advice"))
    == ["You're avoiding the plant. Drift past it while she's watching."]
}

test "when she calls bedtime, nobody's face is beside her words, even just after a clue" {
  set_time_limit(120s)
  tab = begin(room: 18)
  tab.key_down("space")
  wait(69900ms)
  expect tab.count(css(".speech.outcry > svg")) == 1
  wait(1s)
  expect tab.texts(css(".speech")) == ["Right. Bedtime, all of you."]
  expect tab.count(css(".speech svg")) == 0 and tab.count(css(".outcry")) == 0
}

test "the game plays with sound, which can be turned off for good without taking Space from the dog" {
  set_time_limit(120s)
  tab = open_tab("/?room=1")
  tab.click(first_cake)
  tab.click("Act natural")
  wait(2500ms)
  expect tab.is_visible("She's turning round…")
  tab.click("Turn sound off")
  tab.key_down("space")
  expect tab.is_visible("Staring")
  tab.key_up("space")
  tab.reload()
  tab.click(first_cake)
  expect tab.is_visible("Turn sound on")
}

test "the plate, the dog's pupils and the arrow are all drawn where they should be" {
  tab = begin()
  expect tab.attribute(css("g:has(> g > .alarm)"), "transform") == "translate(765 400)"
  expect tab.attribute(css(".arrow"), "d")?.starts_with("M54 ") == true

  // He starts at the toddler, 170 of 595 units left of center, and a pupil can move 14 each way.
  expect drawn_x(tab, first_pupil) == -4.0

  // By now his eyes have turned back from the right wall.
  wait(3500ms)
  expect drawn_x(tab, first_pupil) > 5.0
  expect tab.attribute(css(".arrow"), "d")?.starts_with("M-54 ") == true
}
