// The advice under the room. Each line's own conditions are tested in rules/remarks.tests.
import test_tabs { css, wait }
import ./playing { Replay, stare_at_toddler }
import ./rules/players { hold, hold_from, tap }

with test_tabs

const frame_them =
  "Freeze on something that blames the cat or the toddler, and let her see you stare."

const keep_her_busy =
  "No hidden clue blames the others. Freeze on a searched place to keep her busy."

test "she speaks her mind, and the dog is told what to do about it" {
  tab = stare_at_toddler()
  wait(12500ms)
  expect tab.texts(css(".speech")) == ["Why are you so sticky?"]
  expect tab.texts(css(".advice"))
    == ["You're avoiding the plant. Drift past it while she's watching."]
}

test "once she has found all that blames the others, he's told to keep her busy" {
  set_time_limit(120s)
  var replay = Replay(:wedding, 67, [
    hold(1.9s, 2.9s),
    hold(9.3s, 9.5s),
    hold(13.6s, 22.6s),
    tap(29s),
    hold(35.7s, 36.7s),
    hold(37.1s, 46.1s),
  ])
  replay.play_until(30s)
  expect replay.card("curtains") == "Blames cat" and replay.advice() == frame_them
  replay.play_until(47.3s)
  expect replay.tab.texts(css(".places small")).sorted().join(", ")
    == "Blames you, Blames you, Searched, Searched, Searched, Searched, The plate!"
  expect replay.advice() == keep_her_busy
  replay.play_until(49s)
  expect replay.advice() == "She's after the plate! Let her see you stare at something else."
}

test "the advice counts a ready helper's clue and a hairball, but not the clue of one that's away" {
  set_time_limit(120s)
  var replay = Replay(:wedding, 46, [
    hold(6.6s, 10.4s), hold(16.6s, 28.3s), hold(31.9s, 41s), hold(44.9s, 51.1s), hold(54.7s, 60.4s),
    tap(60.8s), tap(64.3s),
  ])
  replay.play_until(63s)
  expect replay.card("cat") == "Ready" and replay.card("sofa") == "Searched"
  expect not replay.tab.texts(css(".places small")).any(it => it is "Blames cat" | "Blames toddler")
  expect replay.advice() == frame_them
  replay.play_until(65s)
  expect replay.card("cat") == "Away" and replay.advice() == keep_her_busy
  replay.play_until(66s)
  expect replay.card("cat") == "Away" and replay.card("sofa") == "Blames cat"
  expect replay.advice() == frame_them
}

test "the advice doesn't warn of where the toddler is taking the plate, until it's there" {
  set_time_limit(120s)
  var replay = Replay(:birthday, 10, [tap(0.1s), tap(11s), hold_from(11.2s)])
  replay.play_until(20s)
  expect replay.tab.texts(css(".places li:has(.lens) b")) == ["Armchair"]
  expect replay.tab.count(css(".helper .alarm")) == 1
  expect replay.advice() == "You look shifty. Hold your gaze on her while she's watching."
  replay.play_until(22.4s)
  expect replay.card("armchair") == "The plate!"
  expect replay.advice() == "She's after the plate! Let her see you stare at something else."
  _ = replay.play_to_report()
  expect replay.heading() == "Caught at 7:22"
}
