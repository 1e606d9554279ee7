// What the owner says aloud as she goes, and what the dog tells himself.
import ./evening { Evening }
import ./mind { most_doubt }
import ./notebook { Clue }
import ./room { Place }

// How long she goes on about a new clue.
const outcry_ticks = 250

// The clue that she has only just written down, and is still going on about.
pub fn fresh_clue(evening: Evening) -> Clue? {
  if is_bedtime(evening) { return none }
  note = try evening.notes.last()
  if evening.now - note.tick < outcry_ticks { some(note.clue) } else { none }
}

pub fn remark(evening: Evening) -> Text {
  // The page shows a fresh clue's suspect beside her words, so they have to be about that clue.
  claim if fresh_clue(evening) is some(clue) { result == outcry(clue) }

  // She speaks of staring only if that's her reason, and names the place that it's her reason for.
  claim if result.starts_with("You were staring") {
    evening.owner.reason() == :staring and result.ends_with(" {evening.owner.goal().phrase}.")
  }

  if evening.now == 0 { return "Where is the {evening.night.cake.lower_ascii()}?" }
  if is_bedtime(evening) { return "Right. Bedtime, all of you." }
  if fresh_clue(evening) is some(clue) { return outcry(clue) }
  match evening.owner.attention {
    :busy => about_goal(evening)
    :turning => "Biscuit…?"
    :looking => about_gaze(evening)
  }
}

fn is_bedtime(evening: Evening) -> Bool { evening.is_over() and not evening.is_caught() }

fn outcry(clue: Clue) -> Text {
  match clue {
    :shiftiness => "You can't even look at me!"
    :found(item, _, _) => item.outcry
  }
}

fn about_goal(evening: Evening) -> Text {
  goal = evening.owner.goal()
  if evening.owner.has_searched(goal) { return "I'll try {goal.phrase} again." }
  match evening.owner.reason() {
    :hunch => "Maybe {goal.phrase}…"
    :staring => "You were staring at {goal.phrase}."
    :lingering => "Your eyes lingered on {goal.phrase}."
    :avoiding => "Why won't you look at {goal.phrase}?"
  }
}

fn about_gaze(evening: Evening) -> Text {
  glimpse = evening.glimpse()
  if glimpse.pace == :drifting { return "Hmm…" }
  match glimpse.sight {
    :owner => "Oh, don't give me those eyes."
    :place(place) => "What is it about {place.phrase}?"
  }
}

// The most pressing thing for the player to do.
pub fn advice(evening: Evening) -> Text {
  // He's sent after a clue against the others only while there's one for her to find, and is told
  // that there's none only when that's so. A helper that's away has its own clue with it.
  spec is_one_hidden = any place in Place.all {
    evening.stash.item_at(place)?.suspect is some(:cat | :toddler)
      and not (evening.errand is :away(outing) and outing.helper.home == place)
  }

  claim if result.starts_with("Freeze on something") { is_one_hidden }
  claim if result.starts_with("No hidden clue") { not is_one_hidden }

  owner = evening.owner
  if evening.glimpse().sight is :place(place)
      and evening.hidden_at(place) == :plate
      and evening.gaze.pace == :frozen
      and owner.attention == :looking {
    return "Not there! Let go!"
  }

  if would_incriminate(evening, owner.goal()) { return how_to_lure_her(evening) }
  if evening.plate_place() is some(place) and owner.mind.lead(place).avoiding() > 0 {
    return "You're avoiding {place.phrase}. Drift past it while she's watching."
  }

  if owner.mind.doubt > most_doubt / 2 {
    return "You look shifty. Hold your gaze on her while she's watching."
  }

  if Place.all.any(place => would_frame(evening, place)) {
    return "Freeze on something that blames the cat or the toddler, and let her see you stare."
  }

  "No hidden clue blames the others. Freeze on a searched place to keep her busy."
}

fn how_to_lure_her(evening: Evening) -> Text {
  claim result.starts_with("She's after") or result.starts_with("There's a clue")

  goal = evening.owner.goal()
  is_plate = evening.hidden_at(goal) == :plate
  decoys = Place.all.filter(place => not would_incriminate(evening, place))
  if evening.owner.is_past_luring(decoys, evening.night.tempo) {
    target = if is_plate { "the plate" } else { goal.phrase }
    return "She's after {target}, which you keep avoiding! Let her see you drift past."
  }

  if is_plate {
    return "She's after the plate! Let her see you stare at something else."
  }

  "There's a clue against you at {goal.phrase}. Lure her away."
}

fn would_incriminate(evening: Evening, place: Place) -> Bool {
  evening.hidden_at(place)?.suspect == :dog
}

fn would_frame(evening: Evening, place: Place) -> Bool {
  evening.hidden_at(place) is some(item) and item.suspect != :dog
}
