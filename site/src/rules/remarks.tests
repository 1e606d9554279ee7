import ./gaze { Glimpse }
import ./mind { Mind, Reason }
import ./night { Night }
import ./players { RandomPlayer, ScriptedPlayer, Style, hold_from, play_presses, tap }
import ./reasoning

// The dog stares at the toddler from the start. The evening is worked out in playing.tests.
fn staring_until(tick: Int) -> Evening { play_presses(:sponge, 1, [hold_from(0s)], ticks: tick) }

expect remark(staring_until(0)) == "Where is the sponge cake?"
expect remark(staring_until(100)) == "Maybe the armchair…"
expect remark(staring_until(250)) == "Biscuit…?"
expect remark(staring_until(400)) == "What is it about the toddler?"
expect remark(staring_until(600)) == "You were staring at the toddler."
expect remark(staring_until(1231)) == "Why are you so sticky?"
expect remark(staring_until(1800)) == "I'll try the toddler again."
expect remark(staring_until(2211)) == "You can't even look at me!"
expect remark(staring_until(2500)) == "Why won't you look at the sofa?"
expect remark(staring_until(5000)) == "The PLATE! Biscuit!"

expect advice(staring_until(100)).starts_with("Freeze on")
expect advice(staring_until(1100)).starts_with("You look shifty")
expect advice(staring_until(1200)).starts_with("You're avoiding the plant")

expect advice(staring_until(3100))
  == "She's after the plate, which you keep avoiding! Let her see you drift past."

test "the dog is warned when she's after one of his traces" {
  var evening = Evening(:carrot, 1)
  while not evening.is_over() and evening.owner.goal() != :curtains {
    _ = evening.step(evening.glimpse().sight == :place(:curtains))
  }

  expect advice(evening) == "There's a clue against you at the curtains. Lure her away."
}

test "the dog is warned when she sees him stare at the plate" {
  var evening = Evening(:sponge, 1)
  for _ in 0..310 { _ = evening.step(evening.glimpse().sight == :place(:plant)) }
  expect advice(evening) == "Not there! Let go!"
  for _ in 0..250 { _ = evening.step(true) }
  expect advice(evening) == "She's after the plate! Let her see you stare at something else."
}

// He stares at anything harmless if he's told to, and waits on her goal if he's to drift past it.
fn obeys(evening: Evening) -> Bool {
  goal = evening.owner.goal()
  sight = evening.glimpse().sight
  if advice(evening).ends_with("drift past.") {
    return sight == :place(goal) and evening.owner.attention != :looking
  }

  sight is :place(place) and evening.hidden_at(place)?.suspect != :dog
}

test "a dog who does as he's told gets her off a plate that he has been avoiding" {
  // Left alone, she finds it at tick 4,062.
  var evening = staring_until(3100)
  expect evening.owner.goal() == :plant
  for _ in 0..1000 { _ = evening.step(obeys(evening)) }
  expect not evening.is_caught()
}

// Her mind once he has stared at this place for the whole of the look that's beginning.
fn after_a_stare(evening: Evening, place: Place) -> Mind {
  var mind = evening.owner.mind
  for _ in 0..evening.night.tempo.glance {
    _ = mind.watch(Glimpse { sight: :place(place), pace: :frozen })
  }

  mind
}

// Whether, whichever harmless place he stared at, avoidance would keep her goal ahead of it.
fn is_staring_useless(evening: Evening) -> Bool {
  (goal, from) = (evening.owner.goal(), evening.owner.position)
  Place.all.filter(place => not is_dangerous(evening, place)).all(place => {
    mind = after_a_stare(evening, place)
    mind.lead(goal).avoiding() > 0 and mind.appeal(place, from) <= mind.appeal(goal, from)
  })
}

fn is_dangerous(evening: Evening, place: Place) -> Bool {
  evening.hidden_at(place) is some(:plate | :paw_print | :collar)
}

test "he's told to drift past her goal just when avoiding it has made a stare elsewhere useless" (
  seed: u16,
  night: Night,
  style: Style,
) {
  set_time_limit(120s)
  var evening = Evening(night, seed), player = ScriptedPlayer(style)
  while not evening.is_over() {
    was_turning = evening.owner.attention == :turning
    _ = evening.step(player.holds(evening))
    if not was_turning or evening.owner.attention != :looking { continue }
    words = advice(evening)
    if words == "Not there! Let go!" { continue }
    is_in_danger = is_dangerous(evening, evening.owner.goal())
    is_useless = is_in_danger and is_staring_useless(evening)
    expect words.ends_with("drift past.") == is_useless
    expect (words.ends_with("stare at something else.") or words.ends_with("Lure her away."))
      == (is_in_danger and not is_useless)
  }
}

test "if she says that his stare sent her to the sofa, her explanation says so too" {
  var evening = Evening(:sponge, 1), player = ScriptedPlayer(:cunning)
  while evening.notes.is_empty() {
    if evening.now == 673 { expect remark(evening) == "You were staring at the sofa." }
    _ = evening.step(player.holds(evening))
  }

  expect evening.now == 1302
  expect reasoning.explanation(evening.notes)[0].lead_up == "Biscuit was staring at the sofa."
}

test "she speaks and writes of a hunch just when his eyes played no part in this trip" (
  seed: u16,
  night: Night,
  style: Style,
) {
  set_time_limit(120s)
  var evening = Evening(night, seed), player = ScriptedPlayer(style)
  var trip: Place? = none, signs = Set<Reason>()
  while not evening.is_over() {
    if evening.owner.attention == :busy {
      goal = evening.owner.goal()
      if trip != goal { signs = Set<Reason>() }
      trip = goal
      lead = evening.owner.mind.lead(goal)
      if lead.reason() != :hunch { signs.add(lead.reason()) }
      if signs.has(:lingering) and lead.has_seen_freeze { signs.add(:staring) }
      words = remark(evening)
      if words.starts_with("Maybe") { expect signs.size == 0 }
      if words.starts_with("You were staring") { expect signs.has(:staring) }
      if words.starts_with("Your eyes lingered") { expect signs.has(:lingering) }
      if words.starts_with("Why won't you") { expect signs.has(:avoiding) }
    }

    if evening.step(player.holds(evening)) is some(:search(_, reason)) {
      expect if reason == :hunch { signs.size == 0 } else { signs.has(reason) }
      trip = none
    }
  }
}

// What she should call his looks at her goal. It goes by the button, and by the bars' yellow parts.
type Witness { stared_at: Set<Place> = Set(), trip: Place? = none, was_a_stare: Bool = false }

// Call this after each tick in which she was watching.
fn Witness.watch(edit self, evening: Evening, is_held: Bool) {
  if is_held and evening.glimpse().sight is :place(place) { @stared_at.add(place) }
}

fn Witness.forget_what_has_faded(edit self, mind: Mind) {
  for place in Place.all {
    if mind.lead(place).looks == 0 { @stared_at.swap_remove(place) }
  }
}

// Call this before each tick in which she's busy.
fn Witness.follow(edit self, goal: Place, mind: Mind) {
  is_from_memory = @trip == goal and mind.lead(goal).reason() == :hunch
  @was_a_stare = @stared_at.has(goal) or (is_from_memory and @was_a_stare)
  @trip = goal
}

test "she calls his looks staring just if she saw a freeze since they last came to nothing" (
  seed: u16,
  night: Night,
) {
  set_time_limit(120s)
  var evening = Evening(night, seed), witness = Witness {}

  // Many of the presses last only a tick or two.
  var player = RandomPlayer(seed, :up_to_one_of([2, 20, 200]), :between(1, 200))
  while not evening.is_over() {
    (attention, goal) = (evening.owner.attention, evening.owner.goal())
    if attention == :busy {
      witness.follow(goal, evening.owner.mind)
      words = remark(evening)
      if words.starts_with("You were staring") or words.starts_with("Your eyes lingered") {
        opening = if witness.was_a_stare { "You were staring at" } else { "Your eyes lingered on" }
        expect words == "{opening} the {goal.name}."
      }
    }

    is_held = player.holds(evening)
    if evening.step(is_held) is some(:search(_, reason)) {
      if reason is not :hunch | :avoiding { expect (reason == :staring) == witness.was_a_stare }
      witness.trip = none
    }

    if attention == :looking { witness.watch(evening, is_held) }
    witness.forget_what_has_faded(evening.owner.mind)
  }
}

test "the advice follows the plate to a place that she has already searched" {
  presses = [tap(0.1s), tap(1.7s), tap(11.1s)]
  after = [1500, 1800, 3700].map(ticks => play_presses(:birthday, 8, presses, ticks: ticks))
  expect after.map(evening => evening.owner.goal()) == [:piano, :piano, :armchair]
  expect after.map(evening => advice(evening).starts_with("She's after the plate"))
    == [true, false, true]
}
