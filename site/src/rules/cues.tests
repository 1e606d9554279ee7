import ./players { ScriptedPlayer }

test "her warning sounds even if she finds a clue just as she turns round" {
  var evening = Evening(:wedding, 4), player = ScriptedPlayer(:cunning)
  while evening.now < 3630 { _ = evening.step(player.holds(evening)) }
  expect evening.notes.last()?.tick == 3630 and evening.owner.attention == :turning
  expect cues_for(evening, :busy) == [:good_clue, :turning]
}
