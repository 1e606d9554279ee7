// Which presses are winks, as the player finds them. What a wink sets going is in errands.tests.
import test_tabs { css }
import ./playing { Replay }
import ./rules/players { hold, tap }

with test_tabs

test "a press that's too long is no wink" {
  for name in ["cat", "piano"] {
    var replay = Replay(:carrot, 0, [hold(1.7s, 2s), tap(2.5s)])
    expect replay.follow_card(name) == [if name == "cat" { "Blames cat" } else { "Blames you" }]
    expect replay.heading() == "Caught at 7:13"
    replay.tab.close()
  }
}

test "a press whose end she sees is no wink, and the cat stays ready" {
  for (name, said) in [("cat", "Blames cat, Ready"), ("piano", "Blames you")] {
    var replay = Replay(:carrot, 0, [tap(1.7s), hold(2.8s, 3s)])
    expect replay.follow_card(name).join(", ") == said
    expect replay.heading() == "Caught at 7:13"
    replay.tab.close()
  }
}

test "a tap that's over between two frames is a wink too, unless she's watching or it's paused" {
  // He keeps his eyes on the cat, letting go for one frame before each tap.
  var replay = Replay(:carrot, 0, [hold(1.7s, 3s), hold(3.1s, 5.2s)])
  replay.play_until(3.1s)
  replay.tab.press("space")
  replay.play_until(5.3s)
  replay.tab.press("escape")
  replay.tab.key_down("space")
  replay.tab.key_up("space")
  expect replay.card("cat") == "Blames cat" and replay.tab.texts(css(".in-sight b")) == ["Cat"]
  expect replay.tab.is_visible("Her back is turned") and not replay.tab.is_visible("Nobody move.")

  // Nor is any other key a wink.
  replay.tab.press("a")
  expect replay.card("cat") == "Blames cat"
  replay.tab.press("space")
  expect replay.card("cat") == "Ready"
}

test "a tap of Space while Enter is down is part of one long press, and no wink" {
  var replay = Replay(:carrot, 0, [])
  replay.play_until(1.7s)
  expect replay.tab.texts(css(".in-sight b")) == ["Cat"]
  replay.tab.key_down("enter")
  replay.tab.press("space")
  replay.play_until(1.8s)
  expect replay.card("cat") == "Blames cat"
  replay.play_until(2.2s)
  replay.tab.key_up("enter")
  replay.play_until(2.5s)
  expect replay.card("cat") == "Blames cat"
}

test "the same tap of Space, without Enter, is a wink" {
  var replay = Replay(:carrot, 0, [])
  replay.play_until(1.7s)
  replay.tab.press("space")
  replay.play_until(1.8s)
  expect replay.card("cat") == "Ready"
}
