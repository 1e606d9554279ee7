// One whole game, which joins the dog's eyes, the owner and her notebook, a tick at a time.
// tick_claims.stet spells out what `step` claims, and evening_proofs.stet is about whole games.
import random { Rng }
import ./errand { Errand }
import ./gaze { Gaze, Glimpse }
import ./mind { Hunch, Mind }
import ./night { Night }
import ./notebook { Clue, Note, has_plate, is_plate_found, stars_for, times_found }
import ./owner { Finding, Owner }
import ./room { Place, Position, Sight }
import ./stash { Item, Stash, example_stash }
import ./what_if {
  errand_after_step, errand_after_wink_at, evening_after_step, gaze_after_step, owner_after_step,
  press_after_step,
}
import ./wink { Press }

part tick_claims, evening_proofs

pub type Evening {
  pub readonly night: Night,
  pub readonly stash: Stash,
  pub readonly gaze: Gaze,
  pub readonly owner: Owner,
  pub readonly notes: List<Note> = [],
  pub readonly now: Int = 0,
  pub readonly errand: Errand = :unasked,
  // The tick of his latest wink, whether or not it did anything.
  pub readonly last_wink: Int? = none,
  press: Press = :up,
}
  claim 0 <= @now <= @night.bedtime

  // Her notes are in the order that she made them.
  claim every note in @notes { 0 < note.tick <= @now }
  claim every i in 1..@notes.size { @notes[i - 1].tick < @notes[i].tick }

  // She has searched each place that she says she found something at.
  claim every note in @notes {
    if note.clue is :found(_, place, _) { @owner.has_searched(place) }
  }

  // There's exactly one plate, which is hidden, or in the toddler's hands, or in hers.
  claim Int(@stash.has(:plate))
      + Int(@errand.carried_plate() is not none)
      + times_found(@notes, :plate)
    == 1

  // She finds a thing only once, and then it's no longer in the room.
  claim every item in Item.all { times_found(@notes, item) + Int(@stash.has(item)) <= 1 }

  // She can't find what a helper leaves before it has been left.
  claim every item in Item.all {
    if item is :hairball | :bib {
      @errand.may_have_left(item) or times_found(@notes, item) == 0
    }
  }

  // An errand that's under way can always be finished, and nobody helps on the sponge cake.
  claim has_plate(@notes) or @errand.fits(@stash)
  claim if @night == :sponge { @errand == :unasked }

  // A place is empty only if she took something from it.
  claim every place in Place.all {
    @stash.item_at(place) is not none or @notes.any(note => note.clue.is_from(place))
  }

  // Until there's an errand, there's one note for each place that she has searched, and just those
  // places are empty.
  claim @errand.has_begun() or every place in Place.all {
    @notes.count(note => note.clue.is_from(place)) == if @owner.has_searched(place) { 1 } else { 0 }
      and (@stash.item_at(place) is none) == @owner.has_searched(place)
  }

// Plays one tick, and returns what she turned up in it, even if that's an empty place.
pub fn Evening.step(edit self, is_held: Bool) -> Finding? {
  claim never panics
  claim moves_the_clock(old self, self)
  claim moves_the_eyes(old self, self, is_held)
  claim slows_the_eyes_at_the_plate(old self, self, is_held)
  claim shows_her_only_the_eyes(old self, self, result)
  claim reopens_only_by_slow_eyes(old self, self, result)
  claim ends_a_search_at_her_goal(old self, self, result)
  claim leaves_nothing_where_she_searched(self, result)
  claim notes_what_she_finds(old self, self, result)
  claim takes_what_she_finds(old self, self, result)
  claim follows_the_press(old self, self, is_held)
  claim sends_helpers_only_by_a_wink(old self, self, is_held)

  if @is_over() { return none }
  @now += 1
  aim = @glimpse().sight
  has_winked = @press.step(is_held, @owner.attention == :looking)
  @gaze.step(is_held, @night.tempo.gaze, @plate_position())
  @errand.step(edit @stash, @night.tempo.walk)
  glimpse = @gaze.seen_from(@owner.position)
  finding = @owner.step(glimpse, @night.tempo)
  if collect_clue(finding, edit @stash, @errand) is some(clue) {
    @notes.push(Note { tick: @now, clue })
  }

  if has_winked and not @is_over() { @wink(aim) }
  finding
}

// Call this at the end of any press. One that no tick has seen froze nothing, but is still a wink.
// If a tick has seen it, `press` isn't `up`, so this does nothing and the next `step` judges it.
pub fn Evening.let_go_between_ticks(edit self) {
  claim never panics
  claim self == Evening { ..old self, errand: @errand, last_wink: @last_wink }
  claim @errand == match @glimpse().sight {
    :place(place) if @press == :up and @owner.attention != :looking and not @is_over() =>
      errand_after_wink_at(old @errand, place, @night, @stash)
    else => old @errand
  }

  if @press == :up and @owner.attention != :looking and not @is_over() { @wink(@glimpse().sight) }
}

fn Evening.wink(edit self, aim: Sight) {
  @last_wink = @now
  if aim is :place(place) { @errand.wink_at(place, @night, @stash) }
}

// She takes away whatever a search turns up.
fn collect_clue(finding: Finding?, edit stash: Stash, errand: Errand) -> Clue? {
  match try finding {
    :shiftiness => Clue.shiftiness
    :search(place, _) if errand.is_away_from(place) => none
    :search(place, reason) => Clue.found(try stash.take_from(place), place, reason)
  }
}

pub fn Evening.new(night: Night, seed: Int) -> Evening {
  claim never panics
  claim result.night == night and result.now == 0 and result.notes.is_empty()
  claim result.errand == :unasked
  claim result.owner.attention == :busy and result.owner.ticks_searched == 0

  // Her hunches begin about level, and are just the numbers that are drawn next after the deal.
  claim result.owner.mind.is_open()
  claim result.owner.mind == mind_drawn_blind(seed, night.traces)

  // The plate does decide where she comes in, which is never near it.
  claim room.distance(result.owner.position, result.stash.last_plate_place.middle) >= 2 * room.share

  var rng = random.new(seed)
  stash = Stash.deal(edit rng, night.traces)

  // She comes in at the far side of the room from the plate.
  start = if stash.last_plate_place.middle < room.width / 2 { Place.cat } else { Place.armchair }
  owner = Owner(Mind(first_hunches(edit rng)), start.middle)
  Evening { night, stash, gaze: Gaze(:toddler), owner }
}

// It's given only the generator, so that her hunches can owe nothing to what's hidden.
fn first_hunches(edit rng: Rng) -> [Hunch; room.place_count] {
  var hunches: [Hunch; room.place_count] = [0; room.place_count]
  for i in 0..room.place_count { hunches[i] = rng.between(390, 440) }
  hunches
}

// The mind that she'd have if the deal were thrown away unseen.
fn mind_drawn_blind(seed: Int, traces: Size) -> Mind {
  claim never panics

  var rng = random.new(seed)
  _ = Stash.deal(edit rng, traces)
  Mind(first_hunches(edit rng))
}

pub fn Evening.glimpse(self) -> Glimpse { @gaze.seen_from(@owner.position) }

pub fn Evening.has_eye_contact(self) -> Bool {
  @owner.attention == :looking and @glimpse().sight == :owner
}

// What a search of this place would find, if it ended now. A helper takes its own clue along.
pub fn Evening.hidden_at(self, place: Place) -> Item? {
  if @errand.is_away_from(place) { none } else { @stash.item_at(place) }
}

// The furniture that the plate is at, unless it's being carried. Once she has found it, this is
// where she did.
pub fn Evening.plate_place(self) -> Place? {
  claim has_plate(@notes)
    or every place: Place { (result == place) == (@hidden_at(place) == :plate) }

  if @errand.carried_plate() is none { some(@stash.last_plate_place) } else { none }
}

// The plate is in the place that hides it, or else it's wherever the toddler has got to. This is
// kept apart from the code that it checks.
spec fn Evening.is_plate_at(self, position: Position) -> Bool {
  if @stash.has(:plate) {
    any place in Place.all { @stash.item_at(place) == :plate and place.middle == position }
  } else {
    @errand is :away(outing) and outing.helper == :toddler and outing.position == position
  }
}

pub fn Evening.plate_position(self) -> Position {
  claim has_plate(@notes) or @is_plate_at(result)

  @errand.carried_plate() else @stash.last_plate_place.middle
}

pub fn Evening.is_caught(self) -> Bool { is_plate_found(@notes) }

pub fn Evening.is_over(self) -> Bool {
  // Nothing ends an evening but the plate and bedtime, and each of them does.
  claim result == (has_plate(@notes) or @now >= @night.bedtime)

  @is_caught() or @now == @night.bedtime
}
