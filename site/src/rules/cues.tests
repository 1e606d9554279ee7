import ./players { reaction_ticks, wants_to_hold }

test "her warning sounds even if she finds a clue just as she turns round" {
  var evening = Evening(:wedding, 4), is_held = false
  while evening.now < 3630 {
    if evening.now % reaction_ticks == 0 { is_held = wants_to_hold(:cunning, evening) }
    _ = evening.step(is_held)
  }

  expect evening.notes.last()?.tick == 3630 and evening.owner.attention == :turning
  expect cues_for(evening, :busy) == [:good_clue, :turning]
}
