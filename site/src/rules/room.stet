// The living room, which the rules treat as a line. Distances are millimeters from the left wall.

pub const width = 11_900
pub const place_count = 7

// Each place has an equal share of the room, and no two shares overlap.
pub const share = 1700

// A gaze that comes this near the owner lands on her, and not on what's behind her.
pub const owner_reach = 420

pub type Position = Int where 0 <= it <= width

// The owner stands a little to one side to search a place, so that the dog can still see it.
pub table Place | label: Str | phrase: Str    | middle: Position | stand: Position {
  curtains      | "Curtains" | "the curtains" | 850              | 1500
  armchair      | "Armchair" | "the armchair" | 2550             | 3200
  toddler       | "Toddler"  | "the toddler"  | 4250             | 4900
  sofa          | "Sofa"     | "the sofa"     | 5950             | 6600
  plant         | "Plant"    | "the plant"    | 7650             | 8300
  cat           | "Cat"      | "the cat"      | 9350             | 8700
  piano         | "Piano"    | "the piano"    | 11_050           | 10_400
}

claim every place: Place { place.phrase == "the {place.name}" }

pub const furniture: List<Place> = [:curtains, :armchair, :sofa, :plant, :piano]

// What the dog's eyes are resting on.
pub type Sight = owner | place(Place)

pub fn distance(from: Position, to: Position) -> Position {
  claim result == max(from, to) - min(from, to)

  (from - to).abs()
}

pub fn place_at(position: Position) -> Place {
  claim distance(position, result.middle) <= share / 2

  Place.all[min(position / share, place_count - 1)]
}

pub fn sight_at(gaze: Position, owner: Position) -> Sight {
  claim (result == :owner) == (owner - owner_reach <= gaze <= owner + owner_reach)
  claim if result is :place(place) { distance(gaze, place.middle) <= share / 2 }

  if distance(gaze, owner) <= owner_reach { :owner } else { :place(place_at(gaze)) }
}

// Wherever she stands, she never hides the middle of the place that she's searching.
claim every place: Place { sight_at(place.middle, place.stand) == :place(place) }
