// Her explanation at the end. It's made from her notes alone, so it can't mention what she missed.
import ./night { clock_time }
import ./notebook { Accusation, Clue, Note, accuse, count_against, has_plate, is_plate_found }
import ./stash { Suspect }

// One note, as the player reads it.
pub data Line { time: Text, lead_up: Text, discovery: Text, clue: Clue }

pub fn explanation(notes: [Note]) -> List<Line> {
  // There's a line for each note, in the same order, and no others.
  claim result.size == notes.size
  claim every i, note in notes {
    result[i].clue == note.clue
      and result[i].time == clock_time(note.tick)
      and result[i].lead_up == lead_up(note.clue)
      and result[i].discovery == discovery(note.clue)
  }

  notes.map(note => Line {
    time: clock_time(note.tick),
    lead_up: lead_up(note.clue),
    discovery: discovery(note.clue),
    clue: note.clue,
  })
}

// What she saw in the dog that led her to a clue.
fn lead_up(clue: Clue) -> Text {
  // It names the place that she searched, and the reason that she had.
  claim if clue is :found(_, place, reason) {
    result.ends_with(" {place.phrase}.") and match reason {
      :hunch => result.starts_with("I had a hunch")
      :staring => result.starts_with("Biscuit was staring")
      :lingering => result.starts_with("Biscuit's eyes lingered")
      :avoiding => result.starts_with("Biscuit wouldn't look")
    }
  }

  match clue {
    :shiftiness => "I kept looking round at Biscuit."
    :found(_, place, :hunch) => "I had a hunch about {place.phrase}."
    :found(_, place, :staring) => "Biscuit was staring at {place.phrase}."
    :found(_, place, :lingering) => "Biscuit's eyes lingered on {place.phrase}."
    :found(_, place, :avoiding) => "Biscuit wouldn't look at {place.phrase}."
  }
}

fn discovery(clue: Clue) -> Text {
  // It names the thing that she found, and claims no find if there wasn't one.
  claim result.starts_with("I found") == (clue != :shiftiness)
  claim if clue is :found(item, _, _) { result.ends_with(" {item.phrase}.") }

  match clue {
    :shiftiness => "He would hardly meet my eye."
    :found(item, _, _) => "I found {item.phrase}."
  }
}

// How she gets from the clues to her accusation.
pub fn summing_up(notes: [Note]) -> Text {
  claim result.starts_with("The plate") == has_plate(notes)
  claim if not has_plate(notes) and not notes.is_empty() {
    result.contains(" {count_against(notes, :cat).with_noun("clue", "clues")} against the cat")
      and result.contains(" {count_against(notes, :toddler)} against the toddler")
      and result.contains(" {count_against(notes, :dog)} against Biscuit")
  }

  if is_plate_found(notes) {
    return "The plate settles it. Nobody else licks a plate like that."
  }

  if notes.is_empty() { return "A whole evening of searching, and not one clue." }
  dog = count_against(notes, :dog)
  cat = count_against(notes, :cat)
  toddler = count_against(notes, :toddler)
  tally = "That's {cat.with_noun("clue", "clues")} against the cat, {toddler} against the toddler and {dog} against Biscuit."
  if dog == max(cat, toddler) { "{tally} It's a tie, but he has done this before." } else { tally }
}

pub table accusation_text(accusation: Accusation) -> Str {
  :dog             => "It was you, Biscuit."
  :cat             => "It was the cat."
  :toddler         => "It was the toddler."
  :cat_and_toddler => "They were in it together."
  :nobody          => "Did I eat it myself?"
}

// Her words name whoever she accuses, and nobody else.
claim every accusation: Accusation {
  words = accusation_text(accusation)
  words.contains("Biscuit") == (accusation == :dog)
    and words.contains("the cat") == (accusation == :cat)
    and words.contains("the toddler") == (accusation == :toddler)
    and words.contains("together") == (accusation == :cat_and_toddler)
}

pub fn accused(accusation: Accusation) -> List<Suspect> {
  // The lineup has whoever she accuses, once each, and nobody else.
  claim result.count_of(:dog) == if accusation == :dog { 1 } else { 0 }
  claim result.count_of(:cat) == if accusation is :cat | :cat_and_toddler { 1 } else { 0 }
  claim result.count_of(:toddler) == if accusation is :toddler | :cat_and_toddler { 1 } else { 0 }

  match accusation {
    :dog => [:dog]
    :cat => [:cat]
    :toddler => [:toddler]
    :cat_and_toddler => [:cat, :toddler]
    :nobody => []
  }
}

// Unless she has the plate, nobody stands in the lineup while another has more clues against them.
pub proof fn lineup_has_the_most_clues(notes: [Note]) {
  claim every suspect in accused(accuse(notes)) {
    count_against(notes, suspect) > 0 and every other: Suspect {
      has_plate(notes) or count_against(notes, other) <= count_against(notes, suspect)
    }
  }
}

pub fn aftermath(notes: [Note]) -> Str {
  match accuse(notes) {
    :dog if is_plate_found(notes) => "You sleep in the kitchen. It was worth it."
    :dog => "She never found the plate, but she didn't need to. No treats for a week."
    :cat => "You get a treat for being so good. The cat will remember this."
    :toddler => "The toddler gets a bath. You get to lick the high chair."
    :cat_and_toddler => "Two innocents are in disgrace, and you sleep on the big bed."
    :nobody => "She lies awake, wondering. You sleep very well."
  }
}
