// Which searched places she reopens, as the player sees it.
import test_tabs { css }
import ./playing { Replay }
import ./rules/players { hold, hold_from, tap }

with test_tabs

fn has_purple(replay: Replay, name: Str) -> Bool {
  style =
    replay.tab.attribute(css(".place-{name} .avoiding"), "style") else panic("there's no such bar")
  width = style.cut(':').1?.cut('%').0.trim().to_float() else panic("it has no width")
  width > 0.0
}

// Plays on to this time, or until the board goes, and checks this bar in every frame.
fn expect_no_purple(edit replay: Replay, name: Str, until: Duration = 90s) {
  while replay.now < until and replay.tab.count(css(".places")) == 1 {
    expect not has_purple(replay, name)
    replay.play_a_frame()
  }
}

fn stars(replay: Replay) -> Int { replay.tab.count(css(".goals .won")) }

test "she comes back to the plate's new place, if he slows on it and then avoids it" {
  set_time_limit(120s)
  var replay = Replay(:birthday, 38, [tap(0.1s), tap(7.1s), hold_from(17s)])
  expect_no_purple(edit replay, "plant", until: 24.1s)
  replay.play_until(27s)
  expect has_purple(replay, "plant")
  expect replay.tab.texts(css(".advice"))
    == ["You're avoiding the plant. Drift past it while she's watching."]
  replay.play_until(69s)
  expect replay.speech() == "I'll try the plant again."
  expect replay.her_lines().last()
    == "8:13 Biscuit wouldn't look at the plant. I found the cake plate, licked clean."
  expect replay.heading() == "Caught at 8:13" and stars(replay) == 0
}

test "drifting past a reopened place clears its avoidance" {
  set_time_limit(120s)
  var replay = Replay(:birthday, 38, [tap(0.1s), tap(7.1s), hold(17s, 27s)])
  replay.play_until(27s)
  expect has_purple(replay, "plant")
  replay.play_until(31s)
  expect not has_purple(replay, "plant")
  _ = replay.play_to_report()
  expect replay.heading() == "Bedtime" and stars(replay) == 1
}

test "the plate's new place stays settled if his eyes never slow on it" {
  set_time_limit(120s)
  var replay = Replay(:birthday, 38, [tap(0.1s), tap(7.1s), hold_from(10s)])
  expect_no_purple(edit replay, "plant")
  expect replay.heading() == "Bedtime" and stars(replay) == 1
}

test "a place that the plate is only carried past is reopened, until she searches it again" {
  set_time_limit(120s)
  var replay = Replay(:birthday, 30, [tap(0.1s), tap(7.2s), hold(9.5s, 13.5s), hold_from(16s)])
  expect_no_purple(edit replay, "plant", until: 27s)
  expect replay.card("sofa") == "Searched" and has_purple(replay, "sofa")
  expect_no_purple(edit replay, "plant", until: 70s)
  expect replay.tab.texts(css(".places li:has(.lens) b")) == ["Sofa"]
  expect_no_purple(edit replay, "plant", until: 79s)
  expect not has_purple(replay, "sofa")
  expect_no_purple(edit replay, "plant")
  expect replay.her_lines().filter(line => line.contains("the sofa"))
    == ["7:12 I had a hunch about the sofa. I found the cake ribbon, clawed to shreds."]
  expect replay.heading() == "Bedtime" and stars(replay) == 1
}

test "neither a stare nor a hairball reopens a place" {
  set_time_limit(120s)
  var replay = Replay(:carrot, 8, [tap(8.5s), tap(12.5s), hold(13.8s, 14.6s), hold_from(15.4s)])
  expect_no_purple(edit replay, "armchair", until: 20s)
  expect replay.card("armchair") == "Blames cat"
  expect_no_purple(edit replay, "armchair")
  lines = replay.her_lines()
  expect not lines.any(line => line.contains("hairball"))
  expect lines.last()
    == "7:57 Biscuit wouldn't look at the piano. I found the cake plate, licked clean."
}
