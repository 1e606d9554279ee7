// The cat and the toddler, whom a wink can send to tamper with the evidence.
import ./night { Night }
import ./room { Place }

pub table Helper | home: Place {
  cat            | :cat
  toddler        | :toddler
}

pub table will_help(helper: Helper, night: Night) -> Bool {
  :cat     | :carrot or :wedding   => true
  :toddler | :birthday or :wedding => true
  _        | _                     => false
}

pub type Errand = unasked | ready(Helper)

pub fn Errand.is_ready_at(self, place: Place) -> Bool {
  self is :ready(helper) and helper.home == place
}

pub fn Errand.wink_at(edit self, place: Place, night: Night) {
  if Helper.all.first_where(helper => helper.home == place) is some(helper) {
    if will_help(helper, night) { self = :ready(helper) }
  }
}
