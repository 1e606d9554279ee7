// The moments that make a sound.
import ./evening { Evening }
import ./owner { Attention }

pub type Cue = turning | good_clue | bad_clue | caught | bedtime

// The sound for the tick that has just been played, given her attention before it.
pub fn cue_for(evening: Evening, attention_before: Attention) -> Cue? {
  // Her warning sounds just when she starts to turn, whatever else happens in that tick.
  claim (result == some(:turning))
    == (attention_before == :busy and evening.owner.attention == :turning and not evening.is_over())

  if evening.is_caught() { return :caught }
  if evening.is_over() { return :bedtime }
  if evening.notes.last() is some(note) and note.tick == evening.now {
    return if note.clue.suspect() == :dog { :bad_clue } else { :good_clue }
  }

  if attention_before == :busy and evening.owner.attention == :turning { :turning } else { none }
}

// The evening is worked out in playing.tests.
test "each warning and each clue sounds once" {
  var evening = Evening(:sponge, 1), heard = List<Text>()
  while not evening.is_over() {
    before = evening.owner.attention
    _ = evening.step(true)
    if cue_for(evening, before) is some(cue) { heard.push(cue.name) }
  }

  expect heard.join(" ")
    == "turning turning good_clue turning turning bad_clue turning good_clue turning turning bad_clue caught"
}
