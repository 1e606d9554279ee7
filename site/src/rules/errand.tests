import ./evening { Evening }
import ./players { hold, play_presses, tap }

test "a wink makes a helper ready only on the cakes that it helps with" {
  var helps = List<Text>()
  for night in Night.all {
    for place in Place.all {
      var errand = Errand.unasked
      errand.wink_at(place, night, Evening(night, 0).stash)
      if errand is :ready(helper) { helps.push("{night.name} {place.name} {helper.name}") }
    }
  }

  expect helps
    == ["carrot cat cat", "birthday toddler toddler", "wedding toddler toddler", "wedding cat cat"]
}

// The cat is sent to the piano, which hides a trace of the dog, as tick 241 ends.
fn sending_the_cat(ticks: Int) -> Evening {
  play_presses(:carrot, 0, [tap(1.7s), tap(2.3s)], ticks: ticks)
}

test "the cat goes there and back at her walking speed, even while she's looking" {
  // It's 1,700 mm each way, which takes 66 ticks at 26 mm a tick.
  expect sending_the_cat(240).errand == :ready(:cat)
  expect sending_the_cat(241).errand is :away(outing) and outing.position == 9350
  expect sending_the_cat(301).errand is :away(Outing { position: 10_910, .. })
  expect sending_the_cat(301).owner.attention == :looking
  expect sending_the_cat(306).hidden_at(:piano)?.suspect == :dog
  expect sending_the_cat(307).hidden_at(:piano) == :hairball
  expect sending_the_cat(372).hidden_at(:cat) is none
  expect sending_the_cat(373).errand == :done and sending_the_cat(373).hidden_at(:cat) == :whiskers
}

test "the cat can reach a place in the very tick that her search of it ends, and is first" {
  var evening = play_presses(:carrot, 8, [tap(1.4s), hold(4s, 12.3s), tap(12.4s)], ticks: 1316)
  expect evening.hidden_at(:plant) == :spoon and evening.notes.is_empty()
  _ = evening.step(false)
  expect evening.notes.map(note => note.clue) == [:found(:hairball, :plant, :staring)]
}

test "the cat goes to any furniture but the plate's, and otherwise stays ready" {
  stash = Evening(:carrot, 0).stash
  expect stash.last_plate_place == :plant
  for place in Place.all {
    var errand = Errand.ready(:cat)
    errand.wink_at(place, :carrot, stash)
    if place is :curtains | :armchair | :sofa | :piano {
      expect errand is :away(outing) and outing.target == place
    } else {
      expect errand == :ready(:cat)
    }
  }
}

// The toddler is sent as tick 1,121 ends, to take the plate from the piano to the armchair.
fn sending_the_toddler(ticks: Int) -> Evening {
  play_presses(:birthday, 8, [tap(0.1s), tap(1.7s), tap(11.1s)], ticks: ticks)
}

test "the toddler fetches the plate at half her speed, hides it, and goes home" {
  // At 14 mm a tick, 6,800 mm take 486 ticks, 8,500 take 608, and 1,700 take 122.
  expect sending_the_toddler(1120).errand == :ready(:toddler)
  expect sending_the_toddler(1606).hidden_at(:piano) == :plate
  expect sending_the_toddler(1607).hidden_at(:piano) == :bib
  expect sending_the_toddler(1707).plate_position() == 11_050 - 1400
  expect Place.all.all(place => sending_the_toddler(2214).hidden_at(place) != :plate)
  expect sending_the_toddler(2215).hidden_at(:armchair) == :plate
  expect sending_the_toddler(2336).hidden_at(:toddler) is none
  expect sending_the_toddler(2337).hidden_at(:toddler) == :hands
}

test "the eyes slow over the plate in his hands, and no longer where it was" {
  var evening = sending_the_toddler(1700), slowed_at = Set<Place>()
  while evening.errand.carried_plate() is some(plate) {
    is_over_it = (evening.gaze.position - plate).abs() <= 600
    _ = evening.step(false)
    expect (evening.gaze.pace == :lingering) == is_over_it
    if is_over_it { slowed_at.add(room.place_at(evening.gaze.position)) }
  }

  expect slowed_at.size > 0 and not slowed_at.has(:piano)
}

test "the toddler goes only to furniture that she has emptied, and otherwise stays ready" {
  var stash = Evening(:birthday, 8).stash
  for place in [Place.sofa, :cat, :toddler] { _ = stash.take_from(place) }
  for place in Place.all {
    var errand = Errand.ready(:toddler)
    errand.wink_at(place, :birthday, stash)
    expect if place == :sofa { errand.has_begun() } else { errand == :ready(:toddler) }
  }
}
