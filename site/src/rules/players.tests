// Ways to play, which the tests use to check that the game rewards what it should.
import ./evening { Evening }
import ./night { Night }
import ./notebook
import ./room { Place, Sight }

pub type Style = idle | stubborn | adoring | mashing | cunning

// A cunning player chooses what to look at, but is only able to react five times a second.
pub const reaction_ticks = 20

pub fn wants_to_hold(style: Style, evening: Evening) -> Bool {
  sight = evening.glimpse().sight
  match style {
    :idle => false
    :stubborn => sight == :place(:cat)
    :adoring => sight == :owner
    :mashing => evening.now * 7919 / 6100 % 3 == 0
    :cunning => is_worth_holding(sight, evening)
  }
}

// It lures her off anything that would harm the dog, lets her see a brief look at the evidence now
// and then, and otherwise meets her eye.
fn is_worth_holding(sight: Sight, evening: Evening) -> Bool {
  owner = evening.owner
  evidence = evening.stash.evidence
  if is_harmful(owner.goal(), evening) {
    return sight is :place(place) and not is_harmful(place, evening)
  }

  if owner.mind.lead(evidence).ticks_ignored > 400 {
    is_leaving = evening.gaze.is_going_right == (evening.gaze.position > evidence.middle)
    return sight == :place(evidence) and is_leaving and owner.attention != :looking
  }

  sight == :owner
}

fn is_harmful(place: Place, evening: Evening) -> Bool {
  evening.stash.item_at(place).suspect == :dog and not evening.owner.has_searched(place)
}

pub fn play(style: Style, night: Night, seed: Int) -> Evening {
  var evening = Evening(night, seed), is_held = false
  while not evening.is_over() {
    if evening.now % reaction_ticks == 0 { is_held = wants_to_hold(style, evening) }
    _ = evening.step(is_held)
  }

  evening
}

// How many of the games ended with no stars, one, two and three.
pub fn results(style: Style, night: Night, games: Int) -> List<Int> {
  var counts = List.filled(4, 0)
  for seed in 0..games {
    counts[notebook.stars_for(play(style, night, seed).notes)] += 1
  }

  counts
}
