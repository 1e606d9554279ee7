// The cat and the toddler, whom a wink can send to tamper with the evidence.
import ./gaze { Speed }
import ./night { Night }
import ./room { Place, Position }
import ./stash { Stash }

pub table Helper | home: Place {
  cat            | :cat
  toddler        | :toddler
}

pub table will_help(helper: Helper, night: Night) -> Bool {
  :cat     | :carrot or :wedding   => true
  :toddler | :birthday or :wedding => true
  _        | _                     => false
}

// Only the toddler has anything to fetch, and what he delivers is the plate.
pub type Leg = fetching | delivering | returning

// A helper that has been sent to `target`, and how far it has got.
pub data Outing { helper: Helper, target: Place, leg: Leg, position: Position }

// There's one errand in an evening.
pub type Errand = unasked | ready(Helper) | away(Outing) | done

pub fn Errand.has_begun(self) -> Bool { self is :away(_) | :done }

pub fn Errand.is_ready_at(self, place: Place) -> Bool {
  self is :ready(helper) and helper.home == place
}

pub fn Errand.is_away_from(self, place: Place) -> Bool {
  self is :away(outing) and outing.helper.home == place
}

// Where the toddler is, while he has the plate in his hands.
pub fn Errand.carried_plate(self) -> Position? {
  if self is :away(Outing { helper: :toddler, leg: :delivering, position, .. }) {
    position
  } else {
    none
  }
}

pub fn Errand.wink_at(edit self, place: Place, night: Night, stash: Stash) {
  if @has_begun() { return }
  if Helper.all.first_where(helper => helper.home == place) is some(helper) {
    if will_help(helper, night) { self = :ready(helper) }
  } else if self is :ready(helper) and can_be_sent(helper, place, stash) {
    leg = if helper == :toddler { Leg.fetching } else { Leg.delivering }
    self = :away(Outing { helper, target: place, leg, position: helper.home.middle })
  }
}

fn can_be_sent(helper: Helper, furniture: Place, stash: Stash) -> Bool {
  match helper {
    :cat => furniture != stash.evidence
    :toddler => stash.item_at(furniture) is none
  }
}

// Where it's going on this leg.
pub fn Outing.next_stop(self, stash: Stash) -> Place {
  match @leg {
    :fetching => stash.evidence
    :delivering => @target
    :returning => @helper.home
  }
}

// Moves a helper that's away on by a tick, given the owner's walking speed.
pub fn Errand.step(edit self, edit stash: Stash, walk: Speed) {
  :away(outing) = self else return
  stop = outing.next_stop(stash)
  stride = if outing.helper == :cat { walk } else { walk / 2 }
  position = outing.position + (stop.middle - outing.position).clamp(-stride, stride)
  if position != stop.middle {
    self = :away(Outing { ..outing, position })
    return
  }

  match outing.leg {
    :fetching => {
      stash.put(stop, :bib)
      self = :away(Outing { ..outing, position, leg: :delivering })
    }
    :delivering => {
      stash.put(stop, if outing.helper == :cat { :hairball } else { :plate })
      self = :away(Outing { ..outing, position, leg: :returning })
    }
    :returning => self = :done
  }
}
