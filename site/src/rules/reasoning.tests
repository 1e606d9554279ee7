import ./notebook { notes_of }

expect summing_up([]) == "A whole evening of searching, and not one clue."

expect summing_up(notes_of([:fur, :spoon, :sock]))
  == "That's 1 clue against the cat, 2 against the toddler and 0 against Biscuit."

expect summing_up(notes_of([:spoon, :collar])).ends_with("It's a tie, but he has done this before.")
expect summing_up(notes_of([:collar])).ends_with("1 against Biscuit.")
expect summing_up(notes_of([:fur, :plate])).starts_with("The plate settles it.")

expect aftermath(notes_of([:collar])).starts_with("She never found the plate")
expect aftermath(notes_of([:plate])).starts_with("You sleep in the kitchen")
