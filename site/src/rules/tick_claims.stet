// What Evening.step claims of each tick, given the evening before it and after it.
part of evening

spec fn is_search_of(finding: Finding?, place: Place) -> Bool {
  finding is some(:search(searched, _)) and searched == place
}

// The errand and the hiding places as her search ends, since a helper that's away moves first.
spec fn after_the_helper(before: Evening) -> (Errand, Stash) {
  if before.is_over() { return (before.errand, before.stash) }
  errand_after_step(before.errand, before.stash, before.night.tempo.walk)
}

// An evening that's over stays just as it is.
spec fn moves_the_clock(before: Evening, after: Evening) -> Bool {
  after.night == before.night
    and if before.is_over() { identical(after, before) } else { after.now == before.now + 1 }
}

// Holding freezes the eyes, and otherwise they move as Gaze.step says.
spec fn moves_the_eyes(before: Evening, after: Evening, is_held: Bool) -> Bool {
  if before.is_over() { return true }
  speed = after.night.tempo.gaze
  is_held == (after.gaze.position == before.gaze.position)
    and after.gaze == gaze_after_step(before.gaze, is_held, speed, before.plate_position())
}

// Free eyes slow down just when they're within 600 mm of the plate, even while it's being carried.
spec fn slows_the_eyes_at_the_plate(before: Evening, after: Evening, is_held: Bool) -> Bool {
  every plate: Position {
    if not before.is_over() and not is_held and before.is_plate_at(plate) {
      (after.gaze.pace == :lingering) == (plate - 600 <= before.gaze.position <= plate + 600)
    }
  }
}

// All that the owner is shown is where the eyes now are and how they're moving, and she finds him
// shifty only while she's looking.
spec fn shows_her_only_the_eyes(before: Evening, after: Evening, finding: Finding?) -> Bool {
  if finding == some(:shiftiness) and before.owner.attention != :looking { return false }
  if before.is_over() { return true }
  glimpse = after.gaze.seen_from(before.owner.position)
  (after.owner, finding) == owner_after_step(before.owner, glimpse, after.night.tempo)
}

// A searched place is reopened when she sees his eyes slow on it, until she next searches it.
spec fn reopens_only_by_slow_eyes(before: Evening, after: Evening, finding: Finding?) -> Bool {
  every place: Place {
    (was, now) = (before.owner.mind.lead(place), after.owner.mind.lead(place))
    sees_them_slow = before.owner.attention == :looking
      and not before.is_over()
      and after.glimpse() == Glimpse { sight: :place(place), pace: :lingering }
    now.was_ever_searched == (was.was_ever_searched or is_search_of(finding, place))
      and now.is_reopened
        == (not is_search_of(finding, place)
          and (was.is_reopened or (was.was_ever_searched and sees_them_slow)))
  }
}

// She's standing at her goal as a search ends.
spec fn ends_a_search_at_her_goal(before: Evening, after: Evening, finding: Finding?) -> Bool {
  some(:search(place, _)) = finding else return true
  place == before.owner.goal() and after.owner.position == place.stand
}

spec fn leaves_nothing_where_she_searched(after: Evening, finding: Finding?) -> Bool {
  every place: Place {
    not is_search_of(finding, place) or after.hidden_at(place) is none
  }
}

// A note is only ever added at the end, at the moment that she finds its clue. A search finds
// whatever is at its place, and one that finds nothing gets no note.
spec fn notes_what_she_finds(before: Evening, after: Evening, finding: Finding?) -> Bool {
  (errand, stash) = after_the_helper(before)
  match finding {
    none => after.notes == before.notes
    some(:shiftiness) => after.notes == before.notes + [Note { tick: after.now, clue: :shiftiness }]
    some(:search(place, reason)) => match stash.item_at(place) {
      some(item) if not errand.is_away_from(place) =>
        after.notes == before.notes + [Note { tick: after.now, clue: :found(item, place, reason) }]
      else => after.notes == before.notes
    }
  }
}

// She takes away what she finds, and nothing else moves unless a helper moves it. No search finds
// the plate while it's being carried.
spec fn takes_what_she_finds(before: Evening, after: Evening, finding: Finding?) -> Bool {
  if after.errand.carried_plate() is not none and after.is_caught() { return false }
  (errand, stash) = after_the_helper(before)
  after.stash.last_plate_place == stash.last_plate_place and every place: Place {
    is_taken = is_search_of(finding, place) and not errand.is_away_from(place)
    after.stash.item_at(place) == if is_taken { none } else { stash.item_at(place) }
  }
}

// Press.step, which tells a wink from any other press, is told whether she's watching.
spec fn follows_the_press(before: Evening, after: Evening, is_held: Bool) -> Bool {
  if before.is_over() { return true }
  after.press == press_after_step(before.press, is_held, before.owner.attention == :looking)
}

// Only a wink makes a helper ready or sends it, and it's aimed where the eyes were as it ended.
spec fn sends_helpers_only_by_a_wink(before: Evening, after: Evening, is_held: Bool) -> Bool {
  (errand, _) = after_the_helper(before)
  has_winked = before.press is :brief(_) and not is_held and not after.is_over()
  if has_winked and before.glimpse().sight is :place(place) {
    after.errand == errand_after_wink_at(errand, place, after.night, after.stash)
  } else {
    after.errand == errand
  }
}
