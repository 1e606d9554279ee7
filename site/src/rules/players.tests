// The players that tests use. A ScriptedPlayer reacts to the evening, and a RandomPlayer pays it no
// heed. Each is asked once before each tick, as in `evening.step(player.holds(evening))`.
// Presses at set times are a list of Holds, which `play_presses` plays by the rules alone, and
// which a Replay, in ../playing.tests, plays on the page.
import random { Rng }
import ./evening { Evening }
import ./night { Night }
import ./notebook
import ./room { Place, Sight }

pub type Style = idle | stubborn | adoring | mashing | cunning

// He chooses what to look at, but is only able to react five times a second.
pub type ScriptedPlayer { style: Style, is_held: Bool = false }

pub const reaction_ticks = 20

pub fn ScriptedPlayer.new(style: Style) -> ScriptedPlayer { ScriptedPlayer { style } }

pub fn ScriptedPlayer.holds(edit self, evening: Evening) -> Bool {
  if evening.now % reaction_ticks == 0 { @is_held = wants_to_hold(@style, evening) }
  @is_held
}

fn wants_to_hold(style: Style, evening: Evening) -> Bool {
  sight = evening.glimpse().sight
  match style {
    :idle => false
    :stubborn => sight == :place(:cat)
    :adoring => sight == :owner
    :mashing => evening.now * 7919 / 6100 % 3 == 0
    :cunning => is_worth_holding(sight, evening)
  }
}

// It lures her off anything that would harm the dog, lets her see a brief look at the plate now
// and then, and otherwise meets her eye.
fn is_worth_holding(sight: Sight, evening: Evening) -> Bool {
  owner = evening.owner
  plate_place = evening.stash.last_plate_place
  if is_harmful(owner.goal(), evening) {
    return sight is :place(place) and not is_harmful(place, evening)
  }

  if owner.mind.lead(plate_place).ticks_ignored > 400 {
    is_leaving = evening.gaze.is_going_right == (evening.gaze.position > plate_place.middle)
    return sight == :place(plate_place) and is_leaving and owner.attention != :looking
  }

  sight == :owner
}

fn is_harmful(place: Place, evening: Evening) -> Bool { evening.hidden_at(place)?.suspect == :dog }

pub fn play(style: Style, night: Night, seed: Int) -> Evening {
  var evening = Evening(night, seed), player = ScriptedPlayer(style)
  while not evening.is_over() { _ = evening.step(player.holds(evening)) }
  evening
}

// How many of the games ended with no stars, one, two and three.
pub fn results(style: Style, night: Night, games: Int) -> List<Int> {
  var counts = List.filled(4, 0)
  for seed in 0..games {
    counts[notebook.stars_for(play(style, night, seed).notes)] += 1
  }

  counts
}

// How a number of ticks is drawn.
pub type Lengths = between(Int, Int) | one_of(List<Int>) | up_to_one_of(List<Int>)

fn Lengths.draw(self, edit rng: Rng) -> Int {
  match self {
    :between(least, most) => rng.between(least, most)
    :one_of(lengths) => lengths[rng.below(lengths.size)]
    :up_to_one_of(limits) => rng.between(1, limits[rng.below(limits.size)])
  }
}

// He begins each evening with a press, and draws the length of each press and of each gap.
pub type RandomPlayer {
  rng: Rng,
  presses: Lengths,
  gaps: Lengths,
  is_held: Bool = false,
  next_change: Int = 0,
}

pub fn RandomPlayer.new(seed: Int, take presses: Lengths, take gaps: Lengths) -> RandomPlayer {
  RandomPlayer { rng: random.new(seed), presses, gaps }
}

pub fn RandomPlayer.holds(edit self, evening: Evening) -> Bool {
  if evening.now == 0 or evening.now == @next_change {
    @is_held = evening.now == 0 or not @is_held
    lengths = if @is_held { @presses } else { @gaps }
    @next_change = evening.now + lengths.draw(edit @rng)
  }

  @is_held
}

pub const one_tick = 10ms

// The button is down between these times, which count from "Act natural".
pub data Hold { from: Duration, until: Duration }

pub fn hold(from: Duration, until: Duration) -> Hold { Hold { from, until } }

pub fn tap(at: Duration) -> Hold { hold(at, at + 0.1s) }

// It outlasts the longest evening.
pub fn hold_from(from: Duration) -> Hold { hold(from, 100s) }

// Plays the whole evening, or else just this many ticks of it.
pub fn play_presses(night: Night, seed: Int, presses: [Hold], ticks: Int? = none) -> Evening {
  var evening = Evening(night, seed)
  while not evening.is_over() and ticks != evening.now {
    now = one_tick * evening.now
    _ = evening.step(presses.any(press => press.from <= now < press.until))
  }

  evening
}

pub fn cunning_presses(night: Night, seed: Int) -> List<Hold> {
  var attempt = Attempt { evening: Evening(night, seed) }
  while not attempt.evening.is_over() { attempt.react(wants_to_hold(:cunning, attempt.evening)) }
  attempt.presses
}

// Presses that leave her with no clue at all by bedtime. They're found by trying both choices at
// each reaction, and going on with a random hundred of the attempts that have given nothing away.
// A short press may be a wink, so any attempt that sends a helper by accident is dropped too.
pub fn flawless_presses(night: Night, seed: Int) -> List<Hold> {
  var attempts: List<Attempt> = [Attempt { evening: Evening(night, seed) }], rng = random.new(0)
  loop {
    first = attempts.first() else panic("no way was found in this room")
    if first.evening.is_over() { return first.presses }
    var longer = List<Attempt>()
    for attempt in attempts {
      for is_held in [false, true] {
        var next = copy attempt
        next.react(is_held)
        if next.evening.notes.is_empty() and not next.evening.errand.has_begun() {
          longer.push(next)
        }
      }
    }

    rng.shuffle(edit longer)
    longer.truncate(100)
    attempts = longer
  }
}

type Attempt { evening: Evening, presses: List<Hold> = [] }

fn Attempt.react(edit self, is_held: Bool) {
  from = one_tick * @evening.now
  until = from + one_tick * reaction_ticks
  for _ in 0..reaction_ticks { _ = @evening.step(is_held) }
  if not is_held { return }
  if @presses.last()?.until == from {
    @presses[@presses.size - 1].until = until
  } else {
    @presses.push(hold(from, until))
  }
}
