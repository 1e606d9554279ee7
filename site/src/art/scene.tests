// What's drawn in the room.
import test_tabs { css, wait }
import ../playing { Replay, begin, drawn_in, drawn_x }
import ../rules/players { hold, tap }

with test_tabs

const first_pupil = ".stage [class*=dog-] > g:nth-of-type(2) g:has(> .pupil)"

test "the plate, the dog's pupils and the arrow are all drawn where they should be" {
  tab = begin()
  expect tab.attribute(css("g:has(> g > .alarm)"), "transform") == "translate(765 400)"
  expect tab.attribute(css(".arrow"), "d")?.starts_with("M54 ") == true

  // He starts at the toddler, 170 of 595 units left of center, and a pupil can move 14 each way.
  expect drawn_x(tab, first_pupil) == -4.0

  // By now his eyes have turned back from the right wall.
  wait(3500ms)
  expect drawn_x(tab, first_pupil) > 5.0
  expect tab.attribute(css(".arrow"), "d")?.starts_with("M-54 ") == true
}

test "a wink shuts one eye for a moment, and a longer press doesn't" {
  var replay = Replay(:carrot, 0, [tap(0.5s), hold(1.7s, 2s)])
  for (time, open_eyes) in [(0.6s, 2), (0.7s, 1), (1s, 1), (1.1s, 2), (2.1s, 2)] {
    replay.play_until(time)
    expect replay.tab.count(css(".stage > svg .pupil")) == open_eyes
  }
}

// How many times the cat and the toddler are each drawn in the room.
fn faces(replay: Replay) -> List<Int> {
  [`ellipse[fill="#aab3c4"]`, `circle[fill="#f4c29c"]`].map(
    face => replay.tab.count(css(".stage > svg {face}"))
  )
}

test "the cat leaves her stool, crosses the room and comes back" {
  var replay = Replay(:carrot, 0, [tap(1.7s), tap(2.3s)])
  replay.play_until(2.1s)
  expect replay.tab.count(css(".helper")) == 0 and replay.tab.count(css(".eager")) == 1

  // She has had 39 ticks, at 26 mm a tick.
  replay.play_until(2.8s)
  expect replay.tab.attribute(css(".helper"), "transform") == "translate(1036.4 430) scale(1 1)"
  expect drawn_in(replay.tab, ".helper") == "cat" and faces(replay) == [1, 1]
  replay.play_until(3.4s)
  expect replay.tab.attribute(css(".helper"), "transform") == "translate(1019.2 430) scale(-1 1)"
  replay.play_until(5s)
  expect replay.tab.count(css(".helper, .eager")) == 0 and faces(replay) == [1, 1]
}

test "the plate is drawn once: where it began, in the toddler's hands, and where he hides it" {
  set_time_limit(120s)
  var replay = Replay(:birthday, 8, [tap(0.1s), tap(1.7s), tap(11.1s)])
  hidden_plate = ".stage > svg > g:has(> g > .alarm)"
  replay.play_until(16s)
  expect replay.tab.count(css(".alarm")) == 1 and drawn_x(replay.tab, hidden_plate) == 1105.0

  // He has carried it for 193 ticks, at 14 mm a tick.
  replay.play_until(18s)
  expect replay.tab.count(css(".alarm")) == 1 and replay.tab.count(css(".helper .alarm")) == 1
  expect drawn_x(replay.tab, ".helper") == 834.8 and faces(replay) == [1, 1]
  expect drawn_in(replay.tab, ".helper") == "toddler"
  replay.play_until(23s)
  expect replay.tab.count(css(".alarm")) == 1 and drawn_x(replay.tab, hidden_plate) == 255.0
}
