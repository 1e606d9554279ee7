import ./players { play, results }

fn evening_with_plate_at(plate_place: Place) -> Evening {
  var seed = 0
  while Evening(:sponge, seed).stash.last_plate_place != plate_place { seed += 1 }
  Evening(:sponge, seed)
}

test "staring at the plate leads her straight to it" {
  var evening = evening_with_plate_at(:sofa)
  while not evening.is_over() { _ = evening.step(evening.glimpse().sight == :place(:sofa)) }
  expect evening.is_caught() and evening.now < 1500
  expect evening.notes.map(note => note.clue) == [:found(:plate, :sofa, :staring)]
}

test "she takes away what she finds, so a second search of an empty place gives no clue" {
  var evening = evening_with_plate_at(:piano), searches = 0
  expect evening.hidden_at(:toddler) == :hands
  while searches < 2 and not evening.is_over() {
    is_held = evening.glimpse().sight == :place(:toddler)
    if evening.step(is_held) is some(:search(:toddler, _)) { searches += 1 }
  }

  expect searches == 2 and evening.hidden_at(:toddler) is none
  expect evening.notes.count(note => note.clue.is_from(:toddler)) == 1
}

test "whatever is pressed behind her back, the evening goes the same way" (
  seed: u16,
  presses: [Bool],
) {
  // One dog fidgets until she first looks, and the other keeps still.
  var fidgety = Evening(:carrot, seed), still = Evening(:carrot, seed)
  while still.owner.attention != :looking {
    _ = fidgety.step(presses.get(still.now / 10) else false)
    _ = still.step(true)
  }

  expect fidgety.owner == still.owner and fidgety.notes == still.notes
}

test "doing nothing, or only one thing, almost never gets the dog off" {
  for night in Night.all {
    for style in [players.Style.idle, :stubborn, :adoring, :mashing] {
      counts = results(style, night, 20)
      expect counts[2] + counts[3] <= 3
    }
  }
}

test "simple cunning usually gets him off on the first night, and sometimes on the last" {
  first = results(:cunning, :sponge, 40)
  last = results(:cunning, :wedding, 40)
  expect first[2] + first[3] >= 24
  expect 2 <= last[2] + last[3] <= 16
}

test "three stars can be won on every night" {
  seeds = List.filled_by(400, seed => seed)
  for night in Night.all {
    expect seeds.any(seed => notebook.stars_for(play(:cunning, night, seed).notes) == 3)
  }
}

// The deal and the hunches share a generator, so a proof can't show that they're unrelated.
test "her best first hunch is no more likely to be the plate's place than any other" {
  for night in Night.all {
    var times_first = 0, times_last = 0
    for seed in 0..2100 {
      evening = Evening(night, seed)
      by_hunch = Place.all.sorted_by(place => evening.owner.mind.lead(place).hunch)
      if by_hunch.last() == evening.stash.last_plate_place { times_first += 1 }
      if by_hunch.first() == evening.stash.last_plate_place { times_last += 1 }
    }

    // Chance gives 300 of each, give or take 16.
    expect 250 <= times_first <= 350 and 250 <= times_last <= 350
  }
}

test "when two places appeal to her exactly alike, she takes the one on the left" {
  owner = Evening(:carrot, 22).owner
  expect owner.mind.appeal(:curtains, owner.position)
    == owner.mind.appeal(:armchair, owner.position)
  expect owner.goal() == :curtains
}
