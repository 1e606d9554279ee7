import ./evening { Evening }
import ./players { hold, one_tick, play_presses, tap }

// In room 0 the eyes are on the cat after 170 ticks. She turns round after 200, and looks
// after 290.
fn after_a_press(from: Int, until: Int) -> Errand {
  play_presses(:carrot, 0, [hold(one_tick * from, one_tick * until)], ticks: 400).errand
}

expect after_a_press(170, 171) == :ready(:cat)
expect after_a_press(170, 195) == :ready(:cat)
expect after_a_press(170, 196) == :unasked

test "a wink makes a helper ready only on the cakes that it helps with" {
  var helps = List<Text>()
  for night in Night.all {
    for place in Place.all {
      var errand = Errand.unasked
      errand.wink_at(place, night, Evening(night, 0).stash)
      if errand is :ready(helper) { helps.push("{night.name} {place.name} {helper.name}") }
    }
  }

  expect helps
    == ["carrot cat cat", "birthday toddler toddler", "wedding toddler toddler", "wedding cat cat"]
}

// Holds the eyes on the cat from tick 170, lets them go for one tick, and then presses again.
fn after_waiting_on_the_cat(from: Int, until: Int) -> Errand {
  presses = [hold(1.7s, one_tick * (from - 1)), hold(one_tick * from, one_tick * until)]
  play_presses(:carrot, 0, presses, ticks: 600).errand
}

test "her warning isn't watching, but one watched tick at either end spoils a wink" {
  expect after_waiting_on_the_cat(280, 290) == :ready(:cat)
  expect after_waiting_on_the_cat(280, 291) == :unasked

  // She turns her back after 510 ticks.
  expect after_waiting_on_the_cat(509, 520) == :unasked
  expect after_waiting_on_the_cat(510, 520) == :ready(:cat)
}

// Lets go for a tick, and winks. Returns whether she was in the way as it began and as it ended,
// and who is ready afterward, unless she watched it.
fn try_a_wink(take evening: Evening) -> (Bool, Bool, Errand)? {
  _ = evening.step(false)
  was_blocked = evening.glimpse().sight == :owner
  for _ in 0..20 {
    if evening.owner.attention == :looking { return none }
    _ = evening.step(true)
  }

  is_blocked = evening.glimpse().sight == :owner
  _ = evening.step(false)
  if evening.is_over() { none } else { (was_blocked, is_blocked, evening.errand) }
}

test "a wink is wasted if she's in the way when it ends, though not if she was when it began" {
  var outcomes = Set<(Bool, Bool)>()
  for seed in 0..5 {
    // He stares at the near edge of the cat's place, so that she walks into his gaze and out again.
    var evening = Evening(:carrot, seed)
    while evening.gaze.position < 8600 { _ = evening.step(false) }
    for _ in 0..30 { _ = evening.step(true) }
    while not evening.is_over() {
      for _ in 0..5 { _ = evening.step(true) }
      (was_blocked, is_blocked, errand) = try_a_wink(evening) else continue
      outcomes.add((was_blocked, is_blocked))
      expect errand == if is_blocked { :unasked } else { :ready(:cat) }
    }
  }

  expect outcomes.size == 4
}

// The cat is sent to the piano, which hides a trace of the dog, as tick 241 ends.
fn sending_the_cat(ticks: Int) -> Evening {
  play_presses(:carrot, 0, [tap(1.7s), tap(2.3s)], ticks: ticks)
}

test "the cat goes there and back at her walking speed, even while she's looking" {
  // It's 1,700 mm each way, which takes 66 ticks at 26 mm a tick.
  expect sending_the_cat(240).errand == :ready(:cat)
  expect sending_the_cat(241).errand is :away(outing) and outing.position == 9350
  expect sending_the_cat(301).errand is :away(Outing { position: 10_910, .. })
  expect sending_the_cat(301).owner.attention == :looking
  expect sending_the_cat(306).hidden_at(:piano)?.suspect == :dog
  expect sending_the_cat(307).hidden_at(:piano) == :hairball
  expect sending_the_cat(372).hidden_at(:cat) is none
  expect sending_the_cat(373).errand == :done and sending_the_cat(373).hidden_at(:cat) == :whiskers
}

test "the cat goes to any furniture but the plate's, and otherwise stays ready" {
  stash = Evening(:carrot, 0).stash
  expect stash.evidence == :plant
  for place in Place.all {
    var errand = Errand.ready(:cat)
    errand.wink_at(place, :carrot, stash)
    if place is :curtains | :armchair | :sofa | :piano {
      expect errand is :away(outing) and outing.target == place
    } else {
      expect errand == :ready(:cat)
    }
  }
}

// The toddler is sent as tick 1,121 ends, to take the plate from the piano to the armchair.
fn sending_the_toddler(ticks: Int) -> Evening {
  play_presses(:birthday, 8, [tap(0.1s), tap(1.7s), tap(11.1s)], ticks: ticks)
}

test "the toddler fetches the plate at half her speed, hides it, and goes home" {
  // At 14 mm a tick, 6,800 mm take 486 ticks, 8,500 take 608, and 1,700 take 122.
  expect sending_the_toddler(1120).errand == :ready(:toddler)
  expect sending_the_toddler(1606).hidden_at(:piano) == :plate
  expect sending_the_toddler(1607).hidden_at(:piano) == :bib
  expect sending_the_toddler(1707).plate_position() == 11_050 - 1400
  expect Place.all.all(place => sending_the_toddler(2214).hidden_at(place) != :plate)
  expect sending_the_toddler(2215).hidden_at(:armchair) == :plate
  expect sending_the_toddler(2336).hidden_at(:toddler) is none
  expect sending_the_toddler(2337).hidden_at(:toddler) == :hands
}

test "the eyes slow over the plate in his hands, and no longer where it was" {
  var evening = sending_the_toddler(1700), slowed_at = Set<Place>()
  while evening.errand.carried_plate() is some(plate) {
    is_over_it = (evening.gaze.position - plate).abs() <= 600
    _ = evening.step(false)
    expect (evening.gaze.pace == :lingering) == is_over_it
    if is_over_it { slowed_at.add(room.place_at(evening.gaze.position)) }
  }

  expect slowed_at.size > 0 and not slowed_at.has(:piano)
}

test "the toddler goes only to furniture that she has emptied, and otherwise stays ready" {
  var stash = Evening(:birthday, 8).stash
  for place in [Place.sofa, :cat, :toddler] { _ = stash.take_from(place) }
  for place in Place.all {
    var errand = Errand.ready(:toddler)
    errand.wink_at(place, :birthday, stash)
    expect if place == :sofa { errand.has_begun() } else { errand == :ready(:toddler) }
  }
}
