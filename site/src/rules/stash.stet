// What's hidden where. The dog knows all of it, and the owner has to search.
import random { Rng }
import ./room { Place }

pub table Suspect | label: Str {
  cat             | "Cat"
  toddler         | "Toddler"
  dog             | "You"
}

pub table Item | suspect: Suspect | phrase: Str                            | outcry: Str {
  plate        | :dog             | "the cake plate, licked clean"         | "The PLATE! Biscuit!"
  paw_print    | :dog             | "a big paw print in jam"               | "That's a very big paw print."
  collar       | :dog             | "his name tag, caked in crumbs"        | "Isn't this your name tag?"
  whiskers     | :cat             | "cream all over her whiskers"          | "Cream on your whiskers, madam?"
  fur          | :cat             | "a tuft of gray fur, stiff with icing" | "Cat fur. With icing on it!"
  ribbon       | :cat             | "the cake ribbon, clawed to shreds"    | "Who clawed the cake ribbon?"
  hands        | :toddler         | "two extremely sticky hands"           | "Why are you so sticky?"
  spoon        | :toddler         | "a very small spoon, recently used"    | "A tiny spoon. Recently used."
  sock         | :toddler         | "a little sock, full of sprinkles"     | "A sock full of sprinkles!"
  hairball     | :cat             | "a hairball, mostly marzipan"          | "A hairball! Is that marzipan?"
  bib          | :toddler         | "a bib, smeared with icing"            | "Whose bib is this? It's all icing!"
}

// The word that a reader knows each thing by.
spec fn word_for(item: Item) -> Str {
  match item {
    :paw_print => "paw print"
    :collar => "name tag"
    else => item.name
  }
}

// Each thing is described as itself, and never as another.
claim every item: Item {
  every other: Item { item.phrase.contains(word_for(other)) == (other == item) }
}

// Nor does she cry out about one thing when she has found another.
claim every item: Item {
  every other: Item {
    other == item or not item.outcry.lower_ascii().contains(word_for(other))
  }
}

type MinorItem = Item where it != :plate

const traces_of_dog: List<MinorItem> = [:paw_print, :collar]

// A place hides one thing or nothing. `last_plate_place` is where the plate was last put, even if
// it has been taken since. Evening.plate_place is none while the toddler has it.
pub type Stash { items: [Item?; room.place_count], pub readonly last_plate_place: Place }
  claim every place in Place.all { @items[Int(place)] != :plate or place == @last_plate_place }
  claim @last_plate_place is not :cat | :toddler

  // No thing is in two places.
  claim every i in 0..room.place_count {
    every j in 0..i { @items[i] is none or @items[i] != @items[j] }
  }

pub fn Stash.item_at(self, place: Place) -> Item? {
  claim if result == :plate { place == @last_plate_place }

  @items[Int(place)]
}

pub spec fn Stash.has(self, item: Item) -> Bool {
  any place in Place.all { @item_at(place) == item }
}

pub fn Stash.take_from(edit self, place: Place) -> Item? {
  claim result == old @item_at(place) and @item_at(place) is none
  claim every other: Place { other == place or @item_at(other) == old @item_at(other) }
  claim @last_plate_place == old @last_plate_place

  @items[Int(place)].take()
}

// Whatever was hidden there is destroyed.
pub fn Stash.put(edit self, place: Place, item: Item) {
  proved require place is not :cat | :toddler and not @has(item)
  claim @item_at(place) == item
  claim every other: Place { other == place or @item_at(other) == old @item_at(other) }
  claim @last_plate_place == if item == :plate { place } else { old @last_plate_place }

  @items[Int(place)] = item
  if item == :plate { @last_plate_place = place }
}

// Hides the plate in a piece of furniture, and fills the rest with traces and red herrings.
pub fn Stash.deal(edit rng: Rng, traces: Size) -> Stash {
  claim result.item_at(result.last_plate_place) == :plate
  claim every place: Place { result.item_at(place) is not none }
  claim not result.has(:hairball) and not result.has(:bib)
  claim result.item_at(:cat) == :whiskers and result.item_at(:toddler) == :hands

  plate_place = room.furniture[rng.below(room.furniture.size)]
  var spare = draw_spares(edit rng, traces)
  var items: [Item?; room.place_count] = [none; room.place_count]
  for i, place in Place.all {
    items[i] = match place {
      _ if place == plate_place => :plate
      :cat => :whiskers
      :toddler => :hands
      else => spare.pop() else panic("there's an item for each piece of furniture")
    }
  }

  Stash { items, last_plate_place: plate_place }
}

// What goes in the furniture that doesn't hide the plate.
fn draw_spares(edit rng: Rng, traces: Size) -> List<MinorItem> {
  claim result.size == room.furniture.size - 1 and has_no_repeats(result)
  claim every item in result {
    item is :paw_print | :collar | :fur | :spoon | :ribbon | :sock
  }

  var herrings: List<MinorItem> = [:fur, :spoon, :ribbon, :sock]
  rng.shuffle(edit herrings)
  var spare = rng.sample(traces_of_dog, traces) + herrings
  spare.truncate(room.furniture.size - 1)
  rng.shuffle(edit spare)
  spare
}

spec fn has_no_repeats(items: [MinorItem]) -> Bool {
  every i in 0..items.size {
    every j in 0..i { items[i] != items[j] }
  }
}

pub spec fn example_stash() -> Stash {
  Stash {
    items: [:plate, :fur, :hands, :spoon, :ribbon, :whiskers, :sock],
    last_plate_place: :curtains,
  }
}
