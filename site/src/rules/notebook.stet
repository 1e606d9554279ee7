// The clues that the owner has written down, and the accusation that they add up to.
import ./mind { Reason }
import ./room { Place }
import ./stash { Item, Suspect }

pub type Clue = shiftiness | found(item: Item, place: Place, reason: Reason)
pub data Note { key tick: Int, clue: Clue }

pub fn Clue.suspect(self) -> Suspect {
  claim result == points_to(self)

  match self {
    :shiftiness => :dog
    :found(item, _, _) => item.suspect
  }
}

pub fn Clue.is_from(self, place: Place) -> Bool { self is :found(_, at, _) and at == place }

pub fn is_plate_found(notes: [Note]) -> Bool {
  claim result == has_plate(notes)

  notes.any(note => note.clue is :found(:plate, _, _))
}

// The claims go by these two, which share nothing with the code that they check.
pub spec fn points_to(clue: Clue) -> Suspect {
  match clue {
    :found(:whiskers | :fur | :ribbon | :hairball, _, _) => :cat
    :found(:hands | :spoon | :sock | :bib, _, _) => :toddler
    :found(:plate | :paw_print | :collar, _, _) | :shiftiness => :dog
  }
}

pub spec fn has_plate(notes: [Note]) -> Bool {
  notes.any(note => note.clue is :found(:plate, _, _))
}

pub spec fn times_found(notes: [Note], item: Item) -> Int {
  notes.count(note => note.clue is :found(found, _, _) and found == item)
}

pub fn count_against(notes: [Note], suspect: Suspect) -> Size {
  claim result == notes.count(note => points_to(note.clue) == suspect)

  notes.count(note => note.clue.suspect() == suspect)
}

pub type Accusation = dog | cat | toddler | cat_and_toddler | nobody

// The plate settles it. Otherwise she goes by the most clues, and a tie goes against the dog.
pub fn accuse(notes: [Note]) -> Accusation {
  spec against_dog = count_against(notes, :dog)
  spec against_cat = count_against(notes, :cat)
  spec against_toddler = count_against(notes, :toddler)
  claim (result == :nobody) == notes.is_empty()
  claim (result == :dog)
    == (has_plate(notes) or (against_dog > 0 and against_dog >= max(against_cat, against_toddler)))
  claim if result == :cat { against_cat > max(against_dog, against_toddler) }
  claim if result == :toddler { against_toddler > max(against_dog, against_cat) }
  claim if result == :cat_and_toddler { against_cat == against_toddler > against_dog }

  // Nobody is ever accused without a clue against them.
  claim if result == :dog { against_dog > 0 }
  claim if result is :cat | :cat_and_toddler { against_cat > 0 }
  claim if result is :toddler | :cat_and_toddler { against_toddler > 0 }

  if notes.is_empty() { return :nobody }
  dog = count_against(notes, :dog)
  cat = count_against(notes, :cat)
  toddler = count_against(notes, :toddler)
  if is_plate_found(notes) or dog >= max(cat, toddler) { return :dog }
  if cat == toddler { return :cat_and_toddler }
  if cat > toddler { :cat } else { :toddler }
}

pub type Stars = Int where 0 <= it <= 3

// One star is for lasting until bedtime, two for escaping the blame as well, and three for getting
// someone else blamed without a single clue against the dog.
pub fn stars_for(notes: [Note]) -> Stars {
  claim (result >= 1) == not has_plate(notes)
  claim (result >= 2) == (accuse(notes) != :dog)
  claim (result == 3)
    == (accuse(notes) != :nobody and every note in notes { points_to(note.clue) != :dog })

  if is_plate_found(notes) { return 0 }
  match accuse(notes) {
    :dog => 1
    :nobody => 2
    else => if count_against(notes, :dog) == 0 { 3 } else { 2 }
  }
}
