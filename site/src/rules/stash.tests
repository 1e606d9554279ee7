import ./night { Night }

test "a deal hides seven different things, with the night's traces" (seed: u32, night: Night) {
  var rng = random.new(seed)
  stash = Stash.deal(edit rng, night.traces)
  items = Place.all.filter_map(place => stash.item_at(place))
  expect Set.of(items).size == 7
  expect items.count(item => item.suspect == :dog) == night.traces + 1
  expect stash.last_plate_place is not :cat | :toddler
  expect stash.item_at(:cat) == :whiskers and stash.item_at(:toddler) == :hands
}

test "the plate turns up in every piece of furniture" {
  var rng = random.new(1), seen = Set<Place>()
  for _ in 0..60 { seen.add(Stash.deal(edit rng, 1).last_plate_place) }
  expect seen.size == 5
}
