// A claim can't call a method that edits its value. So each function here calls one on a copy, and
// returns what comes of it, which lets a claim speak of a step without taking it. Each is named
// TYPE_after_METHOD, and the game itself calls none of them.
import ./errand { Errand }
import ./evening { Evening }
import ./gaze { Gaze, Glimpse, Speed }
import ./mind { Mind }
import ./night { Night, Tempo }
import ./owner { Finding, Owner }
import ./room { Place, Position }
import ./stash { Stash }
import ./wink { Press }

pub fn evening_after_step(take evening: Evening, is_held: Bool) -> Evening {
  claim never panics
  claim terminates

  _ = evening.step(is_held)
  evening
}

pub fn press_after_step(take press: Press, is_held: Bool, is_watched: Bool) -> Press {
  _ = press.step(is_held, is_watched)
  press
}

pub fn gaze_after_step(take gaze: Gaze, is_held: Bool, speed: Speed, plate: Position) -> Gaze {
  gaze.step(is_held, speed, plate)
  gaze
}

pub fn errand_after_step(take errand: Errand, take stash: Stash, walk: Speed) -> (Errand, Stash) {
  proved require errand.fits(stash)

  errand.step(edit stash, walk)
  (errand, stash)
}

pub fn errand_after_wink_at(
  take errand: Errand,
  place: Place,
  night: Night,
  stash: Stash,
) -> Errand {
  errand.wink_at(place, night, stash)
  errand
}

pub fn owner_after_step(take owner: Owner, glimpse: Glimpse, tempo: Tempo) -> (Owner, Finding?) {
  finding = owner.step(glimpse, tempo)
  (owner, finding)
}

pub fn mind_after_watch(take mind: Mind, glimpse: Glimpse) -> (Mind, Bool) {
  is_shifty = mind.watch(glimpse)
  (mind, is_shifty)
}

pub fn mind_after_rule_out(take mind: Mind, place: Place) -> Mind {
  mind.rule_out(place)
  mind
}
