// The moments that make a sound.
import ./evening { Evening }
import ./owner { Attention }

pub type Cue = turning | good_clue | bad_clue | caught | bedtime

// The sounds for the tick that has just been played, given her attention before it.
pub fn cues_for(evening: Evening, attention_before: Attention) -> List<Cue> {
  // Her warning sounds just when she starts to turn, whatever else happens in that tick.
  claim result.has(:turning)
    == (attention_before == :busy and evening.owner.attention == :turning and not evening.is_over())

  if evening.is_caught() { return [:caught] }
  if evening.is_over() { return [:bedtime] }
  var cues = List<Cue>()
  if evening.notes.last() is some(note) and note.tick == evening.now {
    cues.push(if note.clue.suspect() == :dog { :bad_clue } else { :good_clue })
  }

  if attention_before == :busy and evening.owner.attention == :turning { cues.push(:turning) }
  cues
}

// The evening is worked out in playing.tests.
test "each warning and each clue sounds once" {
  var evening = Evening(:sponge, 1), heard = List<Text>()
  while not evening.is_over() {
    before = evening.owner.attention
    _ = evening.step(true)
    for cue in cues_for(evening, before) { heard.push(cue.name) }
  }

  expect heard.join(" ")
    == "turning turning good_clue turning turning bad_clue turning good_clue turning turning bad_clue caught"
}
