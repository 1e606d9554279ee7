// The most stars that have been won on each night, which are kept in the browser.
import json { Json }
import storage
import ./rules/evening { Evening }
import ./rules/night { Night }
import ./rules/notebook { Stars, stars_for }

data Records { stars_by_night: Map<Text, Stars> = Map() }
Records is Json

fn Records.best(self, night: Night) -> Stars { @stars_by_night.get(night.name) else 0 }

fn Records.add(edit self, evening: Evening) {
  // Its stars go under its own cake if they beat the best there, and no other cake's stars change.
  claim @best(evening.night) == max(old @best(evening.night), stars_for(evening.notes))
  claim every other: Night { other == evening.night or @best(other) == old @best(other) }

  @stars_by_night[evening.night.name] = max(stars_for(evening.notes), @best(evening.night))
}

live saved = storage.slot("who-ate-the-cake", Records {})

pub fn best(night: Night) -> Stars { @saved.value.best(night) }

pub fn record(evening: Evening) {
  if stars_for(evening.notes) == 0 { return }

  // `best` may show stars that never reached the storage, so it can't say whether to save.
  @saved.change(it => it.add(evening))
}
