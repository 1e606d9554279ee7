// What the owner suspects, and how watching the dog changes it.
import ./gaze { Glimpse }
import ./room { Place, Position, distance }

// Suspicion is counted in points. Time is counted only in the ticks that she spends watching.
const most_from_staring = 600
const most_from_avoiding = 900
const ticks_before_avoiding_shows = 450
const longest_ignored = ticks_before_avoiding_shows + most_from_avoiding

// A place has to be a point more suspicious to be worth this many more millimeters of walking.
const millimeters_per_point = 50

// Her doubt grows by one in each tick that the dog doesn't meet her eye.
pub const most_doubt = 800
const comfort_of_eye_contact = 5

pub type Hunch = Int where 0 <= it <= 500
pub type Doubt = Int where 0 <= it <= most_doubt
type Staring = Int where 0 <= it <= most_from_staring
type Ignored = Int where 0 <= it <= longest_ignored

// The main reason that she suspects a place.
pub type Reason = hunch | staring | avoiding

// All that she holds against one place.
pub data Lead {
  hunch: Hunch,
  staring: Staring = 0,
  ticks_ignored: Ignored = 0,
  is_searched: Bool = false,
}

// Once she has searched a place, she doesn't care that the dog ignores it.
pub fn Lead.avoiding(self) -> Int {
  if @is_searched { 0 } else { max(@ticks_ignored - ticks_before_avoiding_shows, 0) }
}

pub fn Lead.suspicion(self) -> Int { @hunch + @staring + @avoiding() }

pub fn Lead.reason(self) -> Reason {
  // She never gives a reason that she didn't see.
  claim if result == :staring { @staring > 0 }
  claim if result == :avoiding { @ticks_ignored > ticks_before_avoiding_shows }

  worth_mentioning = 100
  if max(@staring, @avoiding()) < worth_mentioning { return :hunch }
  if @staring >= @avoiding() { :staring } else { :avoiding }
}

fn Lead.looked_at(self, interest: Size) -> Lead {
  Lead { ..self, staring: min(@staring + interest, most_from_staring), ticks_ignored: 0 }
}

// An old stare fades from her mind while she watches the dog look somewhere else.
fn Lead.ignored(self) -> Lead {
  Lead {
    ..self,
    staring: max(@staring - 1, 0),
    ticks_ignored: min(@ticks_ignored + 1, longest_ignored),
  }
}

fn Lead.after_seeing(self, place: Place, glimpse: Glimpse) -> Lead {
  if glimpse.sight == :place(place) { @looked_at(glimpse.pace.interest) } else { @ignored() }
}

pub type Mind { leads: [Lead; room.place_count], pub readonly doubt: Doubt = 0 }

pub fn Mind.new(hunches: [Hunch; room.place_count]) -> Mind {
  claim every place: Place { not result.lead(place).is_searched }

  var leads = [Lead { hunch: 0 }; room.place_count]
  for i in 0..room.place_count { leads[i] = Lead { hunch: hunches[i] } }
  Mind { leads }
}

pub fn Mind.lead(self, place: Place) -> Lead { @leads[Int(place)] }

// Takes in one tick of the dog's face. Returns true if that's the tick in which she decides that
// he's being shifty, after which her doubt starts again from nothing.
pub fn Mind.watch(edit self, glimpse: Glimpse) -> Bool {
  // A stare adds to a place, and so does being ignored.
  claim every place: Place {
    before = old @lead(place)
    after = @lead(place)
    if glimpse.sight == :place(place) {
      after.avoiding() == 0
        and after.staring == min(before.staring + glimpse.pace.interest, most_from_staring)
    } else {
      after.staring <= before.staring
        and after.ticks_ignored == min(before.ticks_ignored + 1, longest_ignored)
    }
  }

  claim every place: Place { @lead(place).is_searched == old @lead(place).is_searched }

  // Meeting her eye never makes her doubt him more, and anything else does.
  claim if glimpse.sight == :owner { not result and @doubt <= old @doubt }
  claim if glimpse.sight != :owner { result or @doubt > old @doubt }

  for i in 0..room.place_count { @leads[i] = @leads[i].after_seeing(Place.all[i], glimpse) }
  if glimpse.sight == :owner {
    @doubt = max(@doubt - comfort_of_eye_contact, 0)
    return false
  }

  is_shifty = @doubt == most_doubt
  @doubt = if is_shifty { 0 } else { @doubt + 1 }
  is_shifty
}

// A search settles most of what she held against a place, but a new stare can bring her back.
pub fn Mind.rule_out(edit self, place: Place) {
  claim @lead(place).is_searched
  claim every other: Place { other == place or @lead(other) == old @lead(other) }
  claim @doubt == old @doubt

  @leads[Int(place)] = Lead { hunch: @lead(place).hunch / 3, is_searched: true }
}

// How much she wants to search a place, allowing for the walk.
pub fn Mind.appeal(self, place: Place, from: Position) -> Int {
  @lead(place).suspicion() * millimeters_per_point - distance(from, place.stand)
}

pub fn Mind.prime_place(self, from: Position) -> Place {
  claim every other: Place { @appeal(other, from) <= @appeal(result, from) }

  // She never walks past a place that she suspects just as much.
  claim every other: Place {
    if distance(from, other.stand) < distance(from, result.stand) {
      @lead(other).suspicion() < @lead(result).suspicion()
    }
  }

  Place.all.max_by(place => @appeal(place, from)) else panic("the room has no places")
}
