// The cat and the toddler, whom a wink can send to tamper with the evidence.
import ./gaze { Speed }
import ./night { Night }
import ./room { Place, Position, distance }
import ./stash { Item, Stash }

pub table Helper | home: Place {
  cat            | :cat
  toddler        | :toddler
}

pub table will_help(helper: Helper, night: Night) -> Bool {
  :cat     | :carrot or :wedding   => true
  :toddler | :birthday or :wedding => true
  _        | _                     => false
}

// Only the toddler has anything to fetch, and what he delivers is the plate.
pub type Leg = fetching | delivering | returning

// A helper that has been sent to `target`, and how far it has got.
pub data Outing { helper: Helper, target: Place, leg: Leg, position: Position }

// There's one errand in an evening.
pub type Errand = unasked | ready(Helper) | away(Outing) | done

pub fn Errand.has_begun(self) -> Bool { self is :away(_) | :done }

pub fn Errand.is_ready_at(self, place: Place) -> Bool {
  self is :ready(helper) and helper.home == place
}

pub fn Errand.is_away_from(self, place: Place) -> Bool {
  // The claims about a search go by this function, so its own claim names each helper's place.
  claim result == match self {
    :away(Outing { helper: :cat, .. }) => place == :cat
    :away(Outing { helper: :toddler, .. }) => place == :toddler
    else => false
  }

  self is :away(outing) and outing.helper.home == place
}

// Where the toddler is, while he has the plate in his hands.
pub fn Errand.carried_plate(self) -> Position? {
  if self is :away(Outing { helper: :toddler, leg: :delivering, position, .. }) {
    position
  } else {
    none
  }
}

// How an errand and the hiding places stand to each other, until she finds the plate.
pub spec fn Errand.fits(self, stash: Stash) -> Bool {
  (@may_have_left(:hairball) or not stash.has(:hairball))
    and (@may_have_left(:bib) or not stash.has(:bib))
    and stash.has(:plate) == (@carried_plate() is none)
    and if self is :away(outing) and outing.leg != :returning {
      outing.target is not :cat | :toddler and match outing.helper {
        :cat => outing.leg == :delivering and outing.target != stash.last_plate_place
        :toddler => stash.item_at(outing.target) is none
      }
    } else {
      true
    }
}

pub spec fn Errand.may_have_left(self, item: Item) -> Bool {
  match self {
    :away(outing) if outing.helper == :cat => item == :hairball and outing.leg == :returning
    :away(outing) => item == :bib and outing.leg != :fetching
    else => self == :done
  }
}

pub fn Errand.wink_at(edit self, place: Place, night: Night, stash: Stash) {
  spec is_furniture = place is not :cat | :toddler
  claim self == match old self {
    :away(_) | :done => old self
    _ if place == :cat and night is :carrot | :wedding => :ready(:cat)
    _ if place == :toddler and night is :birthday | :wedding => :ready(:toddler)
    :ready(:cat) if is_furniture and place != stash.last_plate_place =>
      :away(Outing { helper: :cat, target: place, leg: :delivering, position: Place.cat.middle })
    :ready(:toddler) if is_furniture and stash.item_at(place) is none => :away(Outing {
      helper: :toddler,
      target: place,
      leg: :fetching,
      position: Place.toddler.middle,
    })
    else => old self
  }

  if @has_begun() { return }
  if Helper.all.first_where(helper => helper.home == place) is some(helper) {
    if will_help(helper, night) { self = :ready(helper) }
  } else if self is :ready(helper) and can_be_sent(helper, place, stash) {
    leg = if helper == :toddler { Leg.fetching } else { Leg.delivering }
    self = :away(Outing { helper, target: place, leg, position: helper.home.middle })
  }
}

fn can_be_sent(helper: Helper, furniture: Place, stash: Stash) -> Bool {
  match helper {
    :cat => furniture != stash.last_plate_place
    :toddler => stash.item_at(furniture) is none
  }
}

// Where it's going on this leg.
pub fn Outing.next_stop(self, stash: Stash) -> Place {
  match @leg {
    :fetching => stash.last_plate_place
    :delivering => @target
    :returning => @helper.home
  }
}

// Moves a helper that's away on by a tick, given the owner's walking speed.
pub fn Errand.step(edit self, edit stash: Stash, walk: Speed) {
  proved require @fits(stash)
  claim @fits(stash)
  claim if old self is not :away(_) { self == old self and stash == old stash }

  // A helper goes straight to its next stop without pausing, and its errand ends only at home.
  claim if old self is :away(before) {
    goal = match (before.helper, before.leg) {
      (_, :fetching) => old stash.last_plate_place.middle
      (_, :delivering) => before.target.middle
      (:cat, :returning) => Place.cat.middle
      (:toddler, :returning) => Place.toddler.middle
    }

    speed = match before.helper {
      :cat => walk
      :toddler => walk / 2
    }

    still_to_go = max(distance(before.position, goal) - speed, 0)
    match self {
      :away(after) => (after.helper, after.target) == (before.helper, before.target)
        and distance(after.position, goal) == still_to_go
        and distance(after.position, before.position) <= speed
        and Int(after.leg) == Int(before.leg) + Int(still_to_go == 0)
      else => self == :done and before.leg == :returning and still_to_go == 0
    }
  }

  // It changes only a place that it has just reached.
  claim every place: Place {
    stash.item_at(place) == match (old self, self) {
      (:away(before), :away(after)) if after.leg != before.leg and after.position == place.middle =>
        some(match (before.helper, before.leg) {
          (:cat, _) => Item.hairball
          (:toddler, :fetching) => Item.bib
          (:toddler, _) => Item.plate
        })
      else => old stash.item_at(place)
    }
  }

  // The toddler destroys nothing, and the cat never touches the plate.
  claim every item: Item {
    is_lost = old stash.has(item) and not stash.has(item)
    if is_lost and old self is :away(before) {
      if before.helper == :cat {
        item != :plate
      } else {
        item == :plate and @carried_plate() is not none
      }
    }
  }

  :away(outing) = self else return
  stop = outing.next_stop(stash)
  stride = if outing.helper == :cat { walk } else { walk / 2 }
  position = outing.position + (stop.middle - outing.position).clamp(-stride, stride)
  if position != stop.middle {
    self = :away(Outing { ..outing, position })
    return
  }

  match outing.leg {
    :fetching => {
      stash.put(stop, :bib)
      self = :away(Outing { ..outing, position, leg: :delivering })
    }
    :delivering => {
      stash.put(stop, if outing.helper == :cat { :hairball } else { :plate })
      self = :away(Outing { ..outing, position, leg: :returning })
    }
    :returning => self = :done
  }
}
