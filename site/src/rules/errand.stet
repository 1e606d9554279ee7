// The cat and the toddler, whom a wink can send to tamper with the evidence.
import ./gaze { Speed }
import ./night { Night }
import ./room { Place, Position }
import ./stash { Stash }

pub table Helper | home: Place {
  cat            | :cat
  toddler        | :toddler
}

pub table will_help(helper: Helper, night: Night) -> Bool {
  :cat     | :carrot or :wedding   => true
  :toddler | :birthday or :wedding => true
  _        | _                     => false
}

pub type Leg = delivering | returning

// A helper that has been sent to `target`, and how far it has got.
pub data Outing { helper: Helper, target: Place, leg: Leg, position: Position }

// There's one errand in an evening.
pub type Errand = unasked | ready(Helper) | away(Outing) | done

pub fn Errand.has_begun(self) -> Bool { self is :away(_) | :done }

pub fn Errand.is_ready_at(self, place: Place) -> Bool {
  self is :ready(helper) and helper.home == place
}

pub fn Errand.is_away_from(self, place: Place) -> Bool {
  self is :away(outing) and outing.helper.home == place
}

pub fn Errand.wink_at(edit self, place: Place, night: Night, stash: Stash) {
  if @has_begun() { return }
  if Helper.all.first_where(helper => helper.home == place) is some(helper) {
    if will_help(helper, night) { self = :ready(helper) }
  } else if self is :ready(:cat) and place != stash.evidence {
    self =
      :away(Outing { helper: :cat, target: place, leg: :delivering, position: Place.cat.middle })
  }
}

// Where it's going on this leg.
pub fn Outing.next_stop(self) -> Place {
  match @leg {
    :delivering => @target
    :returning => @helper.home
  }
}

// Moves a helper that's away on by a tick, given the owner's walking speed.
pub fn Errand.step(edit self, edit stash: Stash, walk: Speed) {
  :away(outing) = self else return
  stop = outing.next_stop()
  position = outing.position + (stop.middle - outing.position).clamp(-walk, walk)
  if position != stop.middle {
    self = :away(Outing { ..outing, position })
    return
  }

  match outing.leg {
    :delivering => {
      stash.put(stop, :hairball)
      self = :away(Outing { ..outing, position, leg: :returning })
    }
    :returning => self = :done
  }
}
