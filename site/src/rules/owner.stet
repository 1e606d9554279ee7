// The owner, who walks about and searches, and stops now and then to look at the dog.
import ./gaze { Glimpse }
import ./mind { Mind, Reason }
import ./night { Tempo, Ticks }
import ./room { Place, Position, distance }
import ./what_if { mind_after_rule_out, mind_after_watch, owner_after_step }

pub const search_ticks = 300

// The time between her glances is uneven, so that the player can't just count. It's always shorter
// than a search, which leaves one last chance to lure her away.
const ticks_between_glances: [Ticks; 7] = [200, 280, 240, 290, 220, 270, 250]

// She's `turning` for a moment before she looks, which is the player's warning.
pub type Attention = busy | turning | looking

// What one tick can turn up.
pub type Finding = shiftiness | search(place: Place, reason: Reason)

// Where she's walking to or searching, and why.
data Trip { place: Place, reason: Reason }

type Progress = Int where 0 <= it < search_ticks
type Beat = Int where 0 <= it < 7

pub type Owner {
  pub readonly mind: Mind,
  pub readonly position: Position,
  pub readonly attention: Attention = :busy,
  // How long she has been searching where she stands.
  pub readonly ticks_searched: Progress = 0,
  // How long it is until her attention changes.
  ticks_left: Ticks = ticks_between_glances[0],
  beat: Beat = 0,
  // She keeps this only to explain herself, and it has no say in where she goes.
  trip: Trip? = none,
}
  // Her back is never turned for long enough to fit in a whole search.
  claim if @attention == :busy { @ticks_left < search_ticks }

pub fn Owner.new(mind: Mind, position: Position) -> Owner { Owner { mind, position } }

// She has no plan apart from her suspicions, so she changes course as soon as they do.
pub fn Owner.goal(self) -> Place {
  claim every other: Place {
    @mind.appeal(other, @position) <= @mind.appeal(result, @position)
  }

  @mind.prime_place(@position)
}

// Why she's after her goal. A stare or lingering can fade while she's on her way, and a look can
// clear his avoidance, but that doesn't turn what sent her there into a hunch.
pub fn Owner.reason(self) -> Reason {
  spec at_present = @mind.lead(@goal()).reason()
  spec has_seen_freeze = @mind.lead(@goal()).has_seen_freeze
  claim if at_present != :hunch { result == at_present }
  claim result == at_present
    or @trip == Trip { place: @goal(), reason: result }
    or (result == :staring
      and has_seen_freeze
      and @trip == Trip { place: @goal(), reason: :lingering })
  claim if @trip is some(trip) and trip.place == @goal() and trip.reason != :hunch {
    result != :hunch
  }

  // A freeze that she sees on the way makes it a stare, however little it adds.
  claim if has_seen_freeze { result != :lingering }

  goal = @goal()
  lead = @mind.lead(goal)
  reason = lead.reason()
  if reason == :hunch and @trip is some(trip) and trip.place == goal {
    return if trip.reason == :lingering and lead.has_seen_freeze { :staring } else { trip.reason }
  }

  reason
}

// Whether she has in mind a stare at this place, or is on a trip because of one.
pub spec fn Owner.recalls_stare_at(self, place: Place) -> Bool {
  @mind.lead(place).has_seen_freeze or @trip == Trip { place, reason: :staring }
}

pub fn Owner.is_at_goal(self) -> Bool { @position == @goal().stand }

pub fn Owner.has_searched(self, place: Place) -> Bool { @mind.lead(place).was_ever_searched }

// Whether avoidance will keep her goal ahead of any stare at a decoy, when her next look ends.
pub fn Owner.is_past_luring(self, decoys: [Place], tempo: Tempo) -> Bool {
  ticks_to_watch = if @attention == :looking { @ticks_left } else { tempo.glance }
  @mind.will_be_set_on(@goal(), decoys, @position, ticks_to_watch)
}

pub fn Owner.step(edit self, glimpse: Glimpse, tempo: Tempo) -> Finding? {
  // While she's busy, she's either walking straight to her goal or searching it.
  claim if old @attention == :busy {
    goal = old @goal()
    distance(@position, goal.stand) == max(distance(old @position, goal.stand) - tempo.walk, 0)
  }

  claim if old @attention != :busy {
    @position == old @position and @ticks_searched == old @ticks_searched
  }

  claim if old @attention == :busy and not old @is_at_goal() { @ticks_searched == 0 }
  claim if old @attention == :busy and old @is_at_goal() {
    @ticks_searched == (old @ticks_searched + 1) % search_ticks
  }

  // A search ends just when she has spent the full time at the place that appeals to her most.
  claim (result is some(:search(_, _)))
    == (old @attention == :busy and old @is_at_goal() and old @ticks_searched == search_ticks - 1)
  claim if result is some(:search(place, reason)) {
    @position == place.stand and reason == old @reason() and every other: Place {
      old @mind.appeal(other, @position) <= old @mind.appeal(place, @position)
    }
  }

  claim every place: Place {
    is_just_searched = result is some(:search(searched, _)) and searched == place
    @has_searched(place) == (old @has_searched(place) or is_just_searched)
  }

  // She remembers why she's after a place, until she has searched it or set out for another.
  claim if old @attention != :busy { @trip == old @trip }
  claim if old @attention == :busy and result is none {
    @trip == Trip { place: old @goal(), reason: old @reason() }
  }

  claim if result is some(:search(_, _)) { @trip is none }

  // While she's looking, she takes in just what she's shown.
  claim if old @attention == :looking {
    (@mind, result == some(:shiftiness)) == mind_after_watch(old @mind, glimpse)
  }

  claim if result == some(:shiftiness) { old @attention == :looking and glimpse.sight != :owner }

  // At any other time, all that changes her mind is the end of a search, and only about that place.
  claim if old @attention != :looking and result is none { @mind == old @mind }
  claim if result is some(:search(place, _)) { @mind == mind_after_rule_out(old @mind, place) }

  // She gives the full warning before each look, and then looks for the full time.
  claim if old @ticks_left > 1 {
    @attention == old @attention and @ticks_left == old @ticks_left - 1
  } else {
    match old @attention {
      :busy => @attention == :turning and @ticks_left == tempo.turn
      :turning => @attention == :looking and @ticks_left == tempo.glance
      :looking => @attention == :busy
    }
  }

  finding: Finding? = match @attention {
    :busy => @pursue_goal(tempo)
    :turning => none
    :looking => if @mind.watch(glimpse) { some(:shiftiness) } else { none }
  }

  @count_down(tempo)
  finding
}

fn Owner.pursue_goal(edit self, tempo: Tempo) -> Finding? {
  goal = @goal()
  reason = @reason()
  @trip = Trip { place: goal, reason }
  if @position != goal.stand {
    @position += (goal.stand - @position).clamp(-tempo.walk, tempo.walk)
    @ticks_searched = 0
    return none
  }

  if @ticks_searched < search_ticks - 1 {
    @ticks_searched += 1
    return none
  }

  @trip = none
  @ticks_searched = 0
  @mind.rule_out(goal)
  :search(goal, reason)
}

fn Owner.count_down(edit self, tempo: Tempo) {
  if @ticks_left > 1 {
    @ticks_left -= 1
    return
  }

  match @attention {
    :busy => @switch_to(:turning, tempo.turn)
    :turning => @switch_to(:looking, tempo.glance)
    :looking => {
      @beat = (@beat + 1) % ticks_between_glances.size
      @switch_to(:busy, ticks_between_glances[@beat])
    }
  }
}

fn Owner.switch_to(edit self, attention: Attention, ticks: Ticks) {
  require attention != :busy or ticks < search_ticks

  @attention = attention
  @ticks_left = ticks
}

// Unless she's looking at the dog, it makes no difference to her what his eyes are doing.
pub proof fn learns_only_while_looking(owner: Owner, one: Glimpse, other: Glimpse, tempo: Tempo) {
  require owner.attention != :looking
  claim owner_after_step(owner, one, tempo) == owner_after_step(owner, other, tempo)
}

// Whatever his eyes do, she watches him for a whole glance between starting a search and ending it.
pub fn watches_during_every_search(edit owner: Owner, glimpses: [Glimpse], tempo: Tempo) -> Bool {
  require owner.ticks_searched == 0
  claim result

  var ticks_watched = 0
  for glimpse in glimpses {
    // In mid-search, either she has had her glance, or it will come before the search can end.
    invariant ticks_watched >= 0
    invariant owner.ticks_searched == 0 or ticks_watched >= tempo.glance or match owner.attention {
      :busy => owner.ticks_searched + owner.ticks_left < search_ticks
      :turning => true
      :looking => ticks_watched + owner.ticks_left >= tempo.glance
    }

    if owner.ticks_searched == 0 { ticks_watched = 0 }
    if owner.attention == :looking { ticks_watched += 1 }
    finding = owner.step(glimpse, tempo)
    if finding is some(:search(_, _)) and ticks_watched < tempo.glance { return false }
  }

  true
}
