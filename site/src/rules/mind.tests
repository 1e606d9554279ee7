fn open_mind() -> Mind { Mind([300; room.place_count]) }

// Returns how many times she found him shifty.
fn watch_for(edit mind: Mind, ticks: Int, sight: room.Sight, pace: gaze.Pace = :frozen) -> Int {
  var count = 0
  for _ in 0..ticks {
    if mind.watch(Glimpse { sight, pace }) { count += 1 }
  }

  count
}

test "with nothing to go on, she starts with the nearest place" {
  expect open_mind().prime_place(3000) == :armchair
}

test "a stare has to be long enough to pay for the walk" {
  // The piano is 8,900 mm further than the curtains, which costs 178 points, at 5 points a tick.
  var mind = open_mind()
  _ = watch_for(edit mind, 35, :place(:piano))
  expect mind.prime_place(1500) == :curtains
  _ = watch_for(edit mind, 1, :place(:piano))
  expect mind.prime_place(1500) == :piano
  expect mind.lead(:piano).reason() == :staring
}

test "a passing look adds nothing to her suspicion, but guilty lingering does" {
  var mind = open_mind()
  _ = watch_for(edit mind, 60, :place(:sofa), pace: :drifting)
  expect mind.lead(:sofa).suspicion() == 300
  _ = watch_for(edit mind, 60, :place(:sofa), pace: :lingering)
  expect mind.lead(:sofa).suspicion() == 540
}

test "she notices the place that he keeps avoiding, until he looks at it" {
  var mind = open_mind()
  for _ in 0..20 {
    for place in Place.all {
      if place != :plant { _ = watch_for(edit mind, 6, :place(place), pace: :drifting) }
    }
  }

  expect mind.lead(:plant).suspicion() == 300 + 720 - 450
  expect mind.prime_place(1500) == :plant and mind.lead(:plant).reason() == :avoiding
  _ = watch_for(edit mind, 1, :place(:plant), pace: :drifting)
  expect mind.lead(:plant).suspicion() == 300 and mind.lead(:plant).reason() == :hunch
}

test "a searched place can be ignored safely, but a stare brings her back" {
  var mind = open_mind()
  mind.rule_out(:cat)
  _ = watch_for(edit mind, 2000, :owner)
  expect mind.lead(:cat).suspicion() == 100
  _ = watch_for(edit mind, 100, :place(:cat))
  expect mind.lead(:cat).suspicion() == 600
}

// She has searched the sofa, and then seen it ignored for as long as she can count.
fn done_with_the_sofa() -> Mind {
  var mind = open_mind()
  mind.rule_out(:sofa)
  _ = watch_for(edit mind, 2000, :owner)
  mind
}

test "one tick of slow eyes reopens a searched place, and its avoidance starts from nothing" {
  var mind = done_with_the_sofa()
  _ = watch_for(edit mind, 1, :place(:sofa), pace: :lingering)
  _ = watch_for(edit mind, 450, :owner)
  expect mind.lead(:sofa).suspicion() == 100
  _ = watch_for(edit mind, 150, :owner)
  expect mind.lead(:sofa).suspicion() == 250 and mind.lead(:sofa).reason() == :avoiding

  // A look clears the avoidance, but leaves the place open.
  _ = watch_for(edit mind, 1, :place(:sofa), pace: :drifting)
  expect mind.lead(:sofa).avoiding() == 0
  _ = watch_for(edit mind, 2000, :owner)
  expect mind.lead(:sofa).suspicion() == 1000
}

test "only slow eyes on the place itself reopen it" (glimpse: Glimpse) {
  var mind = done_with_the_sofa()
  _ = mind.watch(glimpse)
  _ = watch_for(edit mind, 500, :owner)
  is_slow_on_it = glimpse == Glimpse { sight: :place(:sofa), pace: :lingering }
  expect mind.lead(:sofa).avoiding() == if is_slow_on_it { 50 } else { 0 }
}

test "each search settles a place, whatever went before, and it can then be reopened again" {
  var mind = open_mind()
  _ = watch_for(edit mind, 1, :place(:sofa), pace: :lingering)
  for hunch in [100, 33, 11] {
    mind.rule_out(:sofa)
    _ = watch_for(edit mind, 500, :owner)
    expect mind.lead(:sofa).suspicion() == hunch
    _ = watch_for(edit mind, 1, :place(:sofa), pace: :lingering)
    _ = watch_for(edit mind, 500, :owner)
    expect mind.lead(:sofa).suspicion() == hunch + 50
  }
}

test "she finds him shifty if he won't meet her eye, and a look now and then prevents it" {
  var shifty = open_mind(), honest = open_mind()
  expect watch_for(edit shifty, 800, :place(:cat)) == 0
  expect watch_for(edit shifty, 1, :place(:cat)) == 1
  for _ in 0..10 {
    expect watch_for(edit honest, 500, :place(:cat)) == 0
    expect watch_for(edit honest, 100, :owner) == 0
  }

  expect honest.doubt == 0
}
