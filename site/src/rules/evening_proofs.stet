// What's proved of whole games. A function here that plays a list of Inputs is never called. It's
// proved to return true for any list, and so for every way of pressing the button.
part of evening

// What the player does in a tick, and whether a tap came and went just before it.
pub data Input { has_tapped: Bool, is_held: Bool }

// However the button is pressed, staring is her reason for a place, on her way there or in her
// notes, only if she has watched him hold his eyes on it.
pub fn she_saw_any_stare(night: Night, seed: Int, inputs: [Input], place: Place) -> Bool {
  claim result

  var evening = Evening(night, seed), has_seen_it = false
  for input in inputs {
    // Until she has seen it, no stare gets into her mind.
    invariant has_seen_it or not evening.owner.recalls_stare_at(place)

    // And so none gets into her notes.
    invariant has_seen_it or not has_noted_stare_at(evening.notes, place)

    if input.has_tapped { evening.let_go_between_ticks() }
    is_watching = evening.owner.attention == :looking and not evening.is_over()
    _ = evening.step(input.is_held)
    if is_watching and input.is_held and evening.glimpse().sight == :place(place) {
      has_seen_it = true
    }
  }

  says_so = evening.owner.goal() == place and evening.owner.reason() == :staring
  has_seen_it or not (says_so or has_noted_stare_at(evening.notes, place))
}

fn has_noted_stare_at(notes: [Note], place: Place) -> Bool {
  notes.any(note => note.clue is :found(_, at, :staring) and at == place)
}

// However the button is pressed, a searched place is reopened just if she has watched his eyes slow
// on it since her last search there. Otherwise, avoiding it counts for nothing.
pub fn only_slow_eyes_reopen(night: Night, seed: Int, inputs: [Input], place: Place) -> Bool {
  claim result

  var evening = Evening(night, seed), is_searched = false, has_slowed_since = false
  for input in inputs {
    invariant evening.owner.mind.lead(place).was_ever_searched == is_searched

    // What she has in mind keeps step with what an onlooker would have seen.
    invariant evening.owner.mind.lead(place).is_reopened == has_slowed_since

    if input.has_tapped { evening.let_go_between_ticks() }
    is_watching = evening.owner.attention == :looking and not evening.is_over()
    finding = evening.step(input.is_held)
    is_slow_on_it = evening.glimpse() == Glimpse { sight: :place(place), pace: :lingering }
    if is_searched and is_watching and is_slow_on_it { has_slowed_since = true }
    if finding is some(:search(searched, _)) and searched == place {
      is_searched = true
      has_slowed_since = false
    }
  }

  lead = evening.owner.mind.lead(place)
  lead.is_reopened == has_slowed_since
    and (not is_searched or has_slowed_since or lead.suspicion() == lead.hunch + lead.looks)
}

// However the button is pressed, no place is reopened before the toddler has picked up the plate.
pub fn only_a_moved_plate_reopens(night: Night, seed: Int, inputs: [Input], place: Place) -> Bool {
  claim result

  var evening = Evening(night, seed), has_moved = false
  for input in inputs {
    // His eyes slow only where the plate was dealt, and a search there ends the game.
    invariant has_moved or evening.errand.carried_plate() is none
    invariant has_moved
      or evening.is_caught()
      or not evening.owner.has_searched(evening.stash.last_plate_place)
    invariant has_moved or not evening.owner.mind.lead(place).is_reopened

    if input.has_tapped { evening.let_go_between_ticks() }
    _ = evening.step(input.is_held)
    if evening.errand.carried_plate() is not none { has_moved = true }
  }

  has_moved or not evening.owner.mind.lead(place).is_reopened
}

// In a tick when she isn't looking, the button changes nothing that she thinks, does or writes.
pub proof fn button_is_unseen_behind_her_back(evening: Evening) {
  require evening.owner.attention != :looking
  claim evening_after_step(evening, true).owner == evening_after_step(evening, false).owner
  claim evening_after_step(evening, true).notes == evening_after_step(evening, false).notes
}

// The game ends early just when the plate is in her notes.
pub proof fn caught_means_plate_was_found(evening: Evening) {
  claim evening.is_caught() == has_plate(evening.notes)
}

// A finished evening wins a star just if he lasted until bedtime without being caught.
pub proof fn a_star_means_he_lasted(evening: Evening) {
  require evening.is_over()
  claim (stars_for(evening.notes) >= 1)
    == (evening.now == evening.night.bedtime and not evening.is_caught())
}

// A claim about the page's vars needs an example, to show that there's such a thing as an evening.
pub spec fn example_evening() -> Evening {
  owner = Owner(Mind([400; room.place_count]), Place.cat.middle)
  Evening { night: :sponge, stash: example_stash(), gaze: Gaze(:toddler), owner }
}
