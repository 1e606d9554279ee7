pub fn notes_of(items: [Item]) -> List<Note> {
  List.filled_by(items.size, i => Note { tick: i, clue: :found(items[i], :sofa, :hunch) })
}

fn outcome(items: [Item]) -> (Accusation, Int) {
  (accuse(notes_of(items)), stars_for(notes_of(items)))
}

expect outcome([]) == (:nobody, 2)
expect outcome([:fur]) == (:cat, 3)
expect outcome([:fur, :spoon, :hands]) == (:toddler, 3)
expect outcome([:fur, :spoon]) == (:cat_and_toddler, 3)
expect outcome([:fur, :paw_print, :ribbon]) == (:cat, 2)
expect outcome([:fur, :paw_print, :spoon]) == (:dog, 1)
expect outcome([:fur, :ribbon, :whiskers, :plate]) == (:dog, 0)

test "being shifty counts as one clue against the dog" {
  shifty = Note { tick: 9, clue: :shiftiness }
  expect accuse(notes_of([:fur]) + [shifty]) == :dog
  expect accuse(notes_of([:fur, :ribbon]) + [shifty]) == :cat
}
