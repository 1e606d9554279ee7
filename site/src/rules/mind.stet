// What the owner suspects, and how watching the dog changes it.
import ./gaze { Glimpse }
import ./room { Place, Position, distance }

// Suspicion is counted in points. Time is counted only in the ticks that she spends watching.
const most_from_looks = 600
const most_from_avoiding = 900
const ticks_before_avoiding_shows = 450
const longest_ignored = ticks_before_avoiding_shows + most_from_avoiding

// A place has to be a point more suspicious to be worth this many more millimeters of walking.
const millimeters_per_point = 50

// Her doubt grows by one in each tick that the dog doesn't meet her eye.
pub const most_doubt = 800
const comfort_of_eye_contact = 5

pub type Hunch = Int where 0 <= it <= 500
pub type Doubt = Int where 0 <= it <= most_doubt
type Looks = Int where 0 <= it <= most_from_looks
type Ignored = Int where 0 <= it <= longest_ignored

// The main reason that she suspects a place.
pub type Reason = hunch | staring | lingering | avoiding

// All that she holds against one place.
pub data Lead {
  hunch: Hunch,
  // What his looks at it have added, whether his eyes were frozen or only slow.
  looks: Looks = 0,
  // Whether she has seen them frozen on it since that last stood at nothing.
  has_seen_freeze: Bool = false,
  ticks_ignored: Ignored = 0,
  was_ever_searched: Bool = false,
  // Whether she has seen his eyes slow on it since she last searched it.
  is_reopened: Bool = false,
} where (looks > 0 or not has_seen_freeze) and (was_ever_searched or not is_reopened)

// Once she has searched a place, she doesn't care that the dog ignores it, until it's reopened.
fn Lead.is_settled(self) -> Bool { @was_ever_searched and not @is_reopened }

pub fn Lead.avoiding(self) -> Int {
  // Avoiding a reopened place counts just as it does for an unsearched one.
  claim result == held_against(self) - @hunch - @looks

  if @is_settled() { 0 } else { max(@ticks_ignored - ticks_before_avoiding_shows, 0) }
}

pub fn Lead.suspicion(self) -> Int { @hunch + @looks + @avoiding() }

pub fn Lead.reason(self) -> Reason {
  // She never gives a reason that she didn't see.
  claim if result == :staring { @looks > 0 and @has_seen_freeze }
  claim if result == :lingering { @looks > 0 and not @has_seen_freeze }
  claim if result == :avoiding { @ticks_ignored > ticks_before_avoiding_shows }

  // The reason that she gives is the stronger one, and she owns up to any long stare or avoidance.
  claim if result is :staring | :lingering { @looks >= @avoiding() }
  claim if result == :avoiding { not @is_settled() and @avoiding() > @looks }
  claim if result == :hunch { @looks < 100 and @avoiding() < 100 }

  worth_mentioning = 100
  if max(@looks, @avoiding()) < worth_mentioning { return :hunch }
  if @looks < @avoiding() { return :avoiding }
  if @has_seen_freeze { :staring } else { :lingering }
}

fn Lead.looked_at(self, interest: Size) -> Lead {
  Lead { ..self, looks: min(@looks + interest, most_from_looks), ticks_ignored: 0 }
}

// An old stare fades from her mind while she watches the dog look somewhere else.
fn Lead.ignored(self, ticks: Size = 1) -> Lead {
  Lead {
    ..self,
    looks: max(@looks - ticks, 0),
    has_seen_freeze: @has_seen_freeze and @looks > ticks,
    ticks_ignored: min(@ticks_ignored + ticks, longest_ignored),
  }
}

fn Lead.after_seeing(self, place: Place, glimpse: Glimpse) -> Lead {
  if glimpse.sight != :place(place) { return @ignored() }
  has_seen_freeze = @has_seen_freeze or glimpse.pace == :frozen
  is_reopened = @is_reopened or (@was_ever_searched and glimpse.pace == :lingering)
  Lead { ..@looked_at(glimpse.pace.interest), has_seen_freeze, is_reopened }
}

pub type Mind { leads: [Lead; room.place_count], pub readonly doubt: Doubt = 0 }

pub fn Mind.new(hunches: [Hunch; room.place_count]) -> Mind {
  // She begins with her hunches, and nothing else.
  claim every place: Place { result.lead(place) == Lead { hunch: hunches[Int(place)] } }
  claim result.doubt == 0

  var leads = [Lead { hunch: 0 }; room.place_count]
  for i in 0..room.place_count { leads[i] = Lead { hunch: hunches[i] } }
  Mind { leads }
}

pub fn Mind.lead(self, place: Place) -> Lead { @leads[Int(place)] }

// Takes in one tick of the dog's face. Returns true if that's the tick in which she decides that
// he's being shifty, after which her doubt starts again from nothing.
pub fn Mind.watch(edit self, glimpse: Glimpse) -> Bool {
  // A stare adds to a place, and so does being ignored. An old stare fades a point at a time.
  claim every place: Place {
    before = old @lead(place)
    after = @lead(place)
    if glimpse.sight == :place(place) {
      after.ticks_ignored == 0
        and after.looks == min(before.looks + glimpse.pace.interest, most_from_looks)
    } else {
      after.looks == max(before.looks - 1, 0)
        and after.ticks_ignored == min(before.ticks_ignored + 1, longest_ignored)
    }
  }

  // One tick of frozen eyes is a stare, which she keeps in mind until his looks come to nothing.
  claim every place: Place {
    is_frozen_on_it = glimpse == Glimpse { sight: :place(place), pace: :frozen }
    @lead(place).has_seen_freeze
      == (@lead(place).looks > 0 and (is_frozen_on_it or old @lead(place).has_seen_freeze))
  }

  // Only slow eyes that rest on a searched place reopen it, and no look settles it again.
  claim every place: Place {
    is_slow_on_it = glimpse == Glimpse { sight: :place(place), pace: :lingering }
    @lead(place).is_reopened
      == (old @lead(place).is_reopened or (old @lead(place).was_ever_searched and is_slow_on_it))
  }

  // Watching leaves her hunches alone, and is no substitute for a search.
  claim every place: Place { @lead(place).hunch == old @lead(place).hunch }
  claim every place: Place {
    @lead(place).was_ever_searched == old @lead(place).was_ever_searched
  }

  // Meeting her eye never makes her doubt him more, and anything else does.
  claim if glimpse.sight == :owner { not result and @doubt <= old @doubt }
  claim if glimpse.sight == :owner and old @doubt > 0 { @doubt < old @doubt }
  claim if glimpse.sight != :owner {
    @doubt == if result { 0 } else { old @doubt + 1 }
  }

  // She finds him shifty just when her doubt is full and he still won't meet her eye.
  claim result == (old @doubt == most_doubt and glimpse.sight != :owner)

  for i in 0..room.place_count { @leads[i] = @leads[i].after_seeing(Place.all[i], glimpse) }
  if glimpse.sight == :owner {
    @doubt = max(@doubt - comfort_of_eye_contact, 0)
    return false
  }

  is_shifty = @doubt == most_doubt
  @doubt = if is_shifty { 0 } else { @doubt + 1 }
  is_shifty
}

// A search settles most of what she held against a place, but a new stare can bring her back.
pub fn Mind.rule_out(edit self, place: Place) {
  claim @lead(place).was_ever_searched and not @lead(place).is_reopened
  claim @lead(place).looks == 0 and @lead(place).hunch <= old @lead(place).hunch / 2
  claim every other: Place { other == place or @lead(other) == old @lead(other) }
  claim @doubt == old @doubt

  @leads[Int(place)] = Lead { hunch: @lead(place).hunch / 3, was_ever_searched: true }
}

// How much she wants to search a place, allowing for the walk.
pub fn Mind.appeal(self, place: Place, from: Position) -> Int {
  @lead(place).suspicion() * millimeters_per_point - distance(from, place.stand)
}

pub fn Mind.prime_place(self, from: Position) -> Place {
  claim every other: Place { @appeal(other, from) <= @appeal(result, from) }

  // She passes over a place only if what more she holds against it wouldn't pay for the extra walk.
  claim every other: Place {
    extra_suspicion = held_against(@lead(other)) - held_against(@lead(result))
    extra_walk = distance(from, other.stand) - distance(from, result.stand)
    extra_suspicion * millimeters_per_point <= extra_walk
  }

  // She never walks past a place that she suspects just as much.
  claim every other: Place {
    if distance(from, other.stand) < distance(from, result.stand) {
      @lead(other).suspicion() < @lead(result).suspicion()
    }
  }

  Place.all.max_by(place => @appeal(place, from)) else panic("the room has no places")
}

// Whether, once she has seen her goal ignored for this much longer, avoidance will have made it
// appeal to her as much as the hardest stare could make any of the decoys.
pub fn Mind.will_be_set_on(
  self,
  goal: Place,
  decoys: [Place],
  from: Position,
  ticks: Size,
) -> Bool {
  var later = self
  later.leads[Int(goal)] = @lead(goal).ignored(ticks: ticks)
  for decoy in decoys {
    later.leads[Int(decoy)] = @lead(decoy).looked_at(most_from_looks)
  }

  later.lead(goal).avoiding() > 0
    and decoys.all(decoy => later.appeal(decoy, from) <= later.appeal(goal, from))
}

// What her suspicion of a place should come to. It's kept apart from the code that it checks.
spec fn held_against(lead: Lead) -> Int {
  does_avoiding_count = not lead.was_ever_searched or lead.is_reopened
  is_avoided = does_avoiding_count and lead.ticks_ignored > ticks_before_avoiding_shows
  for_avoiding = if is_avoided { lead.ticks_ignored - ticks_before_avoiding_shows } else { 0 }
  lead.hunch + lead.looks + for_avoiding
}

// Her hunches are about level, and she holds nothing else against any place.
pub spec fn Mind.is_open(self) -> Bool {
  every place: Place {
    hunch = @lead(place).hunch
    @lead(place) == Lead { hunch } and every other: Place { @lead(other).hunch <= hunch + 50 }
  }
}

// While her mind is open, half a second's stare sends her to any place, from anywhere in the room.
pub fn a_stare_draws_her(edit mind: Mind, place: Place, from: Position) -> Bool {
  claim if old mind.is_open() { result }

  spec at_first = mind
  for ticks in 0..50 {
    invariant not at_first.is_open() or every other: Place {
      hunch = at_first.lead(other).hunch
      mind.lead(other)
        == if other == place {
          Lead { hunch, looks: ticks * 5, has_seen_freeze: ticks > 0 }
        } else {
          Lead { hunch, ticks_ignored: ticks }
        }
    }

    _ = mind.watch(Glimpse { sight: :place(place), pace: :frozen })
  }

  mind.prime_place(from) == place and mind.lead(place).reason() == :staring
}

// If he avoids just one place for long enough, she goes there from anywhere in the room, however
// hard he stares at the others.
pub proof fn avoiding_draws_her(mind: Mind, place: Place, from: Position) {
  require not mind.lead(place).is_settled() and mind.lead(place).ticks_ignored >= 1300
  require every other: Place { mind.lead(other).hunch <= mind.lead(place).hunch + 50 }
  require every other: Place {
    other == place or mind.lead(other).is_settled() or mind.lead(other).ticks_ignored <= 450
  }

  claim mind.prime_place(from) == place
}
