// Which presses are winks, in a whole evening. A wink at the cat makes her ready.
import ./errand { Errand }
import ./evening { Evening }
import ./players { hold, one_tick, play_presses }

// In room 0 the eyes are on the cat after 170 ticks. She turns round after 200, and looks
// after 290.
fn after_a_press(from: Int, until: Int) -> Errand {
  play_presses(:carrot, 0, [hold(one_tick * from, one_tick * until)], ticks: 400).errand
}

expect after_a_press(170, 171) == :ready(:cat)
expect after_a_press(170, 195) == :ready(:cat)
expect after_a_press(170, 196) == :unasked

// Holds the eyes on the cat from tick 170, lets them go for one tick, and then presses again.
fn after_waiting_on_the_cat(from: Int, until: Int) -> Errand {
  presses = [hold(1.7s, one_tick * (from - 1)), hold(one_tick * from, one_tick * until)]
  play_presses(:carrot, 0, presses, ticks: 600).errand
}

test "her warning isn't watching, but one watched tick at either end spoils a wink" {
  expect after_waiting_on_the_cat(280, 290) == :ready(:cat)
  expect after_waiting_on_the_cat(280, 291) == :unasked

  // She turns her back after 510 ticks.
  expect after_waiting_on_the_cat(509, 520) == :unasked
  expect after_waiting_on_the_cat(510, 520) == :ready(:cat)
}

// Lets go for a tick, and winks. Returns whether she was in the way as it began and as it ended,
// and who is ready afterward, unless she watched it.
fn try_a_wink(take evening: Evening) -> (Bool, Bool, Errand)? {
  _ = evening.step(false)
  was_blocked = evening.glimpse().sight == :owner
  for _ in 0..20 {
    if evening.owner.attention == :looking { return none }
    _ = evening.step(true)
  }

  is_blocked = evening.glimpse().sight == :owner
  _ = evening.step(false)
  if evening.is_over() { none } else { (was_blocked, is_blocked, evening.errand) }
}

test "a wink is wasted if she's in the way when it ends, though not if she was when it began" {
  var outcomes = Set<(Bool, Bool)>()
  for seed in 0..5 {
    // He stares at the near edge of the cat's place, so that she walks into his gaze and out again.
    var evening = Evening(:carrot, seed)
    while evening.gaze.position < 8600 { _ = evening.step(false) }
    for _ in 0..30 { _ = evening.step(true) }
    while not evening.is_over() {
      for _ in 0..5 { _ = evening.step(true) }
      (was_blocked, is_blocked, errand) = try_a_wink(evening) else continue
      outcomes.add((was_blocked, is_blocked))
      expect errand == if is_blocked { :unasked } else { :ready(:cat) }
    }
  }

  expect outcomes.size == 4
}
