// The most stars that have been won on each night, which are kept in the browser.
import json { Json }
import storage
import ./rules/night { Night }
import ./rules/notebook { Stars }

data Records { stars_by_night: Map<Text, Stars> = Map() }
Records is Json

live saved = storage.slot("who-ate-the-cake", Records {})

pub fn best(night: Night) -> Stars { @saved.value.stars_by_night.get(night.name) else 0 }

pub fn record(night: Night, stars: Stars) {
  if stars <= best(night) { return }
  @saved.change(
    it => it.stars_by_night[night.name] = max(stars, it.stars_by_night.get(night.name) else 0)
  )
}
