// One whole game, which joins the dog's eyes, the owner and her notebook, a tick at a time.
import random { Rng }
import ./errand { Errand }
import ./gaze { Gaze, Glimpse }
import ./mind { Hunch, Mind }
import ./night { Night }
import ./notebook { Clue, Note, has_plate, is_plate_found, stars_for, times_found }
import ./owner { Finding, Owner }
import ./room { Place, Position, Sight }
import ./stash { Item, Stash, example_stash }
import ./what_if {
  errand_after_step, errand_after_wink_at, evening_after_step, gaze_after_step, owner_after_step,
  press_after_step,
}
import ./wink { Press }

pub type Evening {
  pub readonly night: Night,
  pub readonly stash: Stash,
  pub readonly gaze: Gaze,
  pub readonly owner: Owner,
  pub readonly notes: List<Note> = [],
  pub readonly now: Int = 0,
  pub readonly errand: Errand = :unasked,
  // The tick of his latest wink, whether or not it did anything.
  pub readonly last_wink: Int? = none,
  press: Press = :up,
}
  claim 0 <= @now <= @night.bedtime

  // Her notes are in the order that she made them.
  claim every note in @notes { 0 < note.tick <= @now }
  claim every i in 1..@notes.size { @notes[i - 1].tick < @notes[i].tick }

  // She has searched each place that she says she found something at.
  claim every note in @notes {
    if note.clue is :found(_, place, _) { @owner.has_searched(place) }
  }

  // There's exactly one plate, which is hidden, or in the toddler's hands, or in hers.
  claim Int(@stash.has(:plate))
      + Int(@errand.carried_plate() is not none)
      + times_found(@notes, :plate)
    == 1

  // She finds a thing only once, and then it's no longer in the room.
  claim every item in Item.all { times_found(@notes, item) + Int(@stash.has(item)) <= 1 }

  // She can't find what a helper leaves before it has been left.
  claim every item in Item.all {
    if item is :hairball | :bib {
      @errand.may_have_left(item) or times_found(@notes, item) == 0
    }
  }

  // An errand that's under way can always be finished, and nobody helps on the sponge cake.
  claim has_plate(@notes) or @errand.fits(@stash)
  claim if @night == :sponge { @errand == :unasked }

  // A place is empty only if she took something from it.
  claim every place in Place.all {
    @stash.item_at(place) is not none or @notes.any(note => note.clue.is_from(place))
  }

  // Until there's an errand, there's one note for each place that she has searched, and just those
  // places are empty.
  claim @errand.has_begun() or every place in Place.all {
    @notes.count(note => note.clue.is_from(place)) == if @owner.has_searched(place) { 1 } else { 0 }
      and (@stash.item_at(place) is none) == @owner.has_searched(place)
  }

pub fn Evening.new(night: Night, seed: Int) -> Evening {
  claim never panics
  claim result.night == night and result.now == 0 and result.notes.is_empty()
  claim result.errand == :unasked
  claim result.owner.attention == :busy and result.owner.ticks_searched == 0

  // Her hunches begin about level, and are just the numbers that are drawn next after the deal.
  claim result.owner.mind.is_open()
  claim result.owner.mind == mind_drawn_blind(seed, night.traces)

  // The plate does decide where she comes in, which is never near it.
  claim room.distance(result.owner.position, result.stash.last_plate_place.middle) >= 2 * room.share

  var rng = random.new(seed)
  stash = Stash.deal(edit rng, night.traces)

  // She comes in at the far side of the room from the plate.
  start = if stash.last_plate_place.middle < room.width / 2 { Place.cat } else { Place.armchair }
  owner = Owner(Mind(first_hunches(edit rng)), start.middle)
  Evening { night, stash, gaze: Gaze(:toddler), owner }
}

// It's given only the generator, so that her hunches can owe nothing to what's hidden.
fn first_hunches(edit rng: Rng) -> [Hunch; room.place_count] {
  var hunches: [Hunch; room.place_count] = [0; room.place_count]
  for i in 0..room.place_count { hunches[i] = rng.between(390, 440) }
  hunches
}

pub fn Evening.glimpse(self) -> Glimpse { @gaze.seen_from(@owner.position) }

pub fn Evening.has_eye_contact(self) -> Bool {
  @owner.attention == :looking and @glimpse().sight == :owner
}

// What a search of this place would find, if it ended now. A helper takes its own clue along.
pub fn Evening.hidden_at(self, place: Place) -> Item? {
  if @errand.is_away_from(place) { none } else { @stash.item_at(place) }
}

// The plate is in the place that hides it, or else it's wherever the toddler has got to. This is
// kept apart from the code that it checks.
spec fn Evening.is_plate_at(self, position: Position) -> Bool {
  if @stash.has(:plate) {
    any place in Place.all { @stash.item_at(place) == :plate and place.middle == position }
  } else {
    @errand is :away(outing) and outing.helper == :toddler and outing.position == position
  }
}

// The furniture that the plate is at, unless it's being carried. Once she has found it, this is
// where she did.
pub fn Evening.plate_place(self) -> Place? {
  claim has_plate(@notes)
    or every place: Place { (result == place) == (@hidden_at(place) == :plate) }

  if @errand.carried_plate() is none { some(@stash.last_plate_place) } else { none }
}

pub fn Evening.plate_position(self) -> Position {
  claim has_plate(@notes) or @is_plate_at(result)

  @errand.carried_plate() else @stash.last_plate_place.middle
}

pub fn Evening.is_caught(self) -> Bool { is_plate_found(@notes) }

pub fn Evening.is_over(self) -> Bool {
  // Nothing ends an evening but the plate and bedtime, and each of them does.
  claim result == (has_plate(@notes) or @now >= @night.bedtime)

  @is_caught() or @now == @night.bedtime
}

// Plays one tick, and returns what she turned up in it, even if that's an empty place.
pub fn Evening.step(edit self, is_held: Bool) -> Finding? {
  claim never panics
  claim if old @is_over() { identical(self, old self) } else { @now == old @now + 1 }
  claim @night == old @night
  claim if not old @is_over() { is_held == (@gaze.position == old @gaze.position) }
  claim if not old @is_over() {
    @gaze == gaze_after_step(old @gaze, is_held, @night.tempo.gaze, old @plate_position())
  }

  // Free eyes slow down just when they're within 600 mm of the plate, even while it's being
  // carried.
  claim every plate: Position {
    if not old @is_over() and not is_held and old @is_plate_at(plate) {
      (@gaze.pace == :lingering) == (plate - 600 <= old @gaze.position <= plate + 600)
    }
  }

  // All that the owner is shown is where the eyes now are and how they're moving.
  claim if not old @is_over() {
    (@owner, result)
      == owner_after_step(old @owner, @gaze.seen_from(old @owner.position), @night.tempo)
  }

  // A searched place is reopened when she sees his eyes slow on it, until she next searches it.
  claim every place: Place {
    (before, after) = (old @owner.mind.lead(place), @owner.mind.lead(place))
    is_just_searched = result is some(:search(searched, _)) and searched == place
    sees_them_slow = old @owner.attention == :looking
      and not old @is_over()
      and @glimpse() == Glimpse { sight: :place(place), pace: :lingering }
    after.was_ever_searched == (before.was_ever_searched or is_just_searched)
      and after.is_reopened
        == (not is_just_searched
          and (before.is_reopened or (before.was_ever_searched and sees_them_slow)))
  }

  // A helper that's away moves before her search ends.
  spec moved = if old @is_over() {
    (old @errand, old @stash)
  } else {
    errand_after_step(old @errand, old @stash, (old @night).tempo.walk)
  }

  // A note is only ever added at the end, at the moment that she finds its clue. A search finds
  // whatever is at its place, and one that finds nothing gets no note.
  claim match result {
    none => @notes == old @notes
    some(:shiftiness) => @notes == old @notes + [Note { tick: @now, clue: :shiftiness }]
    some(:search(place, reason)) => match moved.1.item_at(place) {
      some(item) if not moved.0.is_away_from(place) =>
        @notes == old @notes + [Note { tick: @now, clue: :found(item, place, reason) }]
      else => @notes == old @notes
    }
  }

  // She takes away what she finds, and nothing else moves unless a helper moves it.
  claim @stash.last_plate_place == moved.1.last_plate_place
  claim every place: Place {
    is_taken =
      result is some(:search(searched, _)) and searched == place and not moved.0.is_away_from(place)
    @stash.item_at(place) == if is_taken { none } else { moved.1.item_at(place) }
  }

  // No search finds the plate while it's being carried.
  claim if @errand.carried_plate() is not none { not @is_caught() }

  // Only a wink makes a helper ready or sends it, and it's aimed where the eyes were as it ended.
  claim if not old @is_over() {
    @press == press_after_step(old @press, is_held, old @owner.attention == :looking)
  }

  claim @errand == match old @glimpse().sight {
    :place(place) if old @press is :brief(_) and not is_held and not @is_over() =>
      errand_after_wink_at(moved.0, place, @night, @stash)
    else => moved.0
  }

  claim if result == some(:shiftiness) { old @owner.attention == :looking }
  claim if result is some(:search(place, _)) {
    place == old @owner.goal() and @owner.position == place.stand and @hidden_at(place) is none
  }

  if @is_over() { return none }
  @now += 1
  aim = @glimpse().sight
  has_winked = @press.step(is_held, @owner.attention == :looking)
  @gaze.step(is_held, @night.tempo.gaze, @plate_position())
  @errand.step(edit @stash, @night.tempo.walk)
  glimpse = @gaze.seen_from(@owner.position)
  finding = @owner.step(glimpse, @night.tempo)
  if collect_clue(finding, edit @stash, @errand) is some(clue) {
    @notes.push(Note { tick: @now, clue })
  }

  if has_winked and not @is_over() { @wink(aim) }
  finding
}

// A press can be over before any tick has seen it. Then it freezes nothing, but is still a wink.
pub fn Evening.let_go_between_ticks(edit self) {
  claim never panics
  claim self == Evening { ..old self, errand: @errand, last_wink: @last_wink }
  claim @errand == match @glimpse().sight {
    :place(place) if @press == :up and @owner.attention != :looking and not @is_over() =>
      errand_after_wink_at(old @errand, place, @night, @stash)
    else => old @errand
  }

  if @press == :up and @owner.attention != :looking and not @is_over() { @wink(@glimpse().sight) }
}

fn Evening.wink(edit self, aim: Sight) {
  @last_wink = @now
  if aim is :place(place) { @errand.wink_at(place, @night, @stash) }
}

// She takes away whatever a search turns up.
fn collect_clue(finding: Finding?, edit stash: Stash, errand: Errand) -> Clue? {
  match try finding {
    :shiftiness => Clue.shiftiness
    :search(place, _) if errand.is_away_from(place) => none
    :search(place, reason) => Clue.found(try stash.take_from(place), place, reason)
  }
}

// In a tick when she isn't looking, the button changes nothing that she thinks, does or writes.
pub proof fn button_is_unseen_behind_her_back(evening: Evening) {
  require evening.owner.attention != :looking
  claim evening_after_step(evening, true).owner == evening_after_step(evening, false).owner
  claim evening_after_step(evening, true).notes == evening_after_step(evening, false).notes
}

// However the button is pressed, staring is her reason for a place, on her way there or in her
// notes, only if she has watched him hold his eyes on it.
pub fn she_saw_any_stare(night: Night, seed: Int, presses: [Bool], place: Place) -> Bool {
  claim result

  var evening = Evening(night, seed), has_seen_it = false
  for is_held in presses {
    // Until she has seen it, no stare gets into her mind.
    invariant has_seen_it or not evening.owner.recalls_stare_at(place)

    // And so none gets into her notes.
    invariant has_seen_it or not has_noted_stare_at(evening.notes, place)

    is_watching = evening.owner.attention == :looking and not evening.is_over()
    _ = evening.step(is_held)
    if is_watching and is_held and evening.glimpse().sight == :place(place) { has_seen_it = true }
  }

  says_so = evening.owner.goal() == place and evening.owner.reason() == :staring
  has_seen_it or not (says_so or has_noted_stare_at(evening.notes, place))
}

fn has_noted_stare_at(notes: [Note], place: Place) -> Bool {
  notes.any(note => note.clue is :found(_, at, :staring) and at == place)
}

// However the button is pressed, a searched place is reopened just if she has watched his eyes slow
// on it since her last search there. Otherwise, avoiding it counts for nothing.
pub fn only_slow_eyes_reopen(night: Night, seed: Int, inputs: [Input], place: Place) -> Bool {
  claim result

  var evening = Evening(night, seed), is_searched = false, has_slowed_since = false
  for input in inputs {
    invariant evening.owner.mind.lead(place).was_ever_searched == is_searched

    // What she has in mind keeps step with what an onlooker would have seen.
    invariant evening.owner.mind.lead(place).is_reopened == has_slowed_since

    if input.has_tapped { evening.let_go_between_ticks() }
    is_watching = evening.owner.attention == :looking and not evening.is_over()
    finding = evening.step(input.is_held)
    is_slow_on_it = evening.glimpse() == Glimpse { sight: :place(place), pace: :lingering }
    if is_searched and is_watching and is_slow_on_it { has_slowed_since = true }
    if finding is some(:search(searched, _)) and searched == place {
      is_searched = true
      has_slowed_since = false
    }
  }

  lead = evening.owner.mind.lead(place)
  lead.is_reopened == has_slowed_since
    and (not is_searched or has_slowed_since or lead.suspicion() == lead.hunch + lead.looks)
}

// However the button is pressed, no place is reopened before the toddler has picked up the plate.
pub fn only_a_moved_plate_reopens(night: Night, seed: Int, inputs: [Input], place: Place) -> Bool {
  claim result

  var evening = Evening(night, seed), has_moved = false
  for input in inputs {
    // His eyes slow only where the plate was dealt, and a search there ends the game.
    invariant has_moved or evening.errand.carried_plate() is none
    invariant has_moved
      or evening.is_caught()
      or not evening.owner.has_searched(evening.stash.last_plate_place)
    invariant has_moved or not evening.owner.mind.lead(place).is_reopened

    if input.has_tapped { evening.let_go_between_ticks() }
    _ = evening.step(input.is_held)
    if evening.errand.carried_plate() is not none { has_moved = true }
  }

  has_moved or not evening.owner.mind.lead(place).is_reopened
}

// What the player does in a tick, and whether a tap came and went just before it.
pub data Input { has_tapped: Bool, is_held: Bool }

// The game ends early just when the plate is in her notes.
pub proof fn caught_means_plate_was_found(evening: Evening) {
  claim evening.is_caught() == has_plate(evening.notes)
}

// A finished evening wins a star just if he lasted until bedtime without being caught.
pub proof fn a_star_means_he_lasted(evening: Evening) {
  require evening.is_over()
  claim (stars_for(evening.notes) >= 1)
    == (evening.now == evening.night.bedtime and not evening.is_caught())
}

// The mind that she'd have if the deal were thrown away unseen.
fn mind_drawn_blind(seed: Int, traces: Size) -> Mind {
  claim never panics

  var rng = random.new(seed)
  _ = Stash.deal(edit rng, traces)
  Mind(first_hunches(edit rng))
}

// A claim about the page's vars needs an example, to show that there's such a thing as an evening.
pub spec fn example_evening() -> Evening {
  owner = Owner(Mind([400; room.place_count]), Place.cat.middle)
  Evening { night: :sponge, stash: example_stash(), gaze: Gaze(:toddler), owner }
}
