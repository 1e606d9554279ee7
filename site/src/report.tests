import test_tabs { BrowserTab, css, wait }
import ./playing { Replay, drawn_in, stare_at_toddler }
import ./rules/night { Night }
import ./rules/notebook { Clue, Note }
import ./rules/players { cunning_presses, flawless_presses, hold }
import ./rules/stash { Item }

with test_tabs

// How each thing should read, and whom it blames. It's written out here so as not to share a slip.
table described(item: Item) -> (Str, Str) {
  :plate     => ("the cake plate, licked clean", "dog")
  :paw_print => ("a big paw print in jam", "dog")
  :collar    => ("his name tag, caked in crumbs", "dog")
  :whiskers  => ("cream all over her whiskers", "cat")
  :fur       => ("a tuft of gray fur, stiff with icing", "cat")
  :ribbon    => ("the cake ribbon, clawed to shreds", "cat")
  :hands     => ("two extremely sticky hands", "toddler")
  :spoon     => ("a very small spoon, recently used", "toddler")
  :sock      => ("a little sock, full of sprinkles", "toddler")
  :hairball  => ("a hairball, mostly marzipan", "cat")
  :bib       => ("a bib, smeared with icing", "toddler")
}

fn sentence_for(clue: Clue) -> Text {
  :found(item, place, reason) =
    clue else return "I kept looking round at Biscuit. He would hardly meet my eye."

  opening = match reason {
    :hunch => "I had a hunch about"
    :staring => "Biscuit was staring at"
    :lingering => "Biscuit's eyes lingered on"
    :avoiding => "Biscuit wouldn't look at"
  }

  "{opening} the {place.name}. I found {described(item).0}."
}

// The page lists just these notes, in this order.
fn expect_notebook(tab: BrowserTab, notes: [Note]) {
  expect tab.texts(css(".notebook li p")) == notes.map(note => sentence_for(note.clue))
  expect tab.texts(css(".notebook time"))
    == notes.map(note => "{7 + note.tick / 6000}:{(note.tick / 100 % 60).zero_pad(2)}")
  for i, note in notes {
    picture = ".notebook li:nth-child({i + 1}) [role=img]"
    blamed = if note.clue is :found(item, _, _) { described(item).1 } else { "dog" }
    expect tab.attribute(css(picture), "aria-label") == "Points to the {blamed}"
    expect drawn_in(tab, picture)
      == if note.clue is :found(:plate, _, _) { "plate" } else { blamed }
  }
}

// This game is README.md's example.
test "a dog who's caught reads just the clues that she found, in order" {
  set_time_limit(120s)
  tab = stare_at_toddler()
  wait(41s)
  expect tab.texts(css(".speech")) == ["The PLATE! Biscuit!"]
  wait(3s)
  expect tab.has_text(css("h1"), "Caught at 7:40")
  expect tab.texts(css(".notebook time")) == ["7:12", "7:22", "7:30", "7:40", "7:40"]
  expect tab.texts(css(".notebook li p")) == [
    "Biscuit was staring at the toddler. I found two extremely sticky hands.",
    "I kept looking round at Biscuit. He would hardly meet my eye.",
    "Biscuit wouldn't look at the sofa. I found the cake ribbon, clawed to shreds.",
    "I kept looking round at Biscuit. He would hardly meet my eye.",
    "Biscuit wouldn't look at the plant. I found the cake plate, licked clean.",
  ]
  expect tab.attribute(css(".notebook li:first-child [role=img]"), "aria-label")
    == "Points to the toddler"
  expect verdict(tab) == "“It was you, Biscuit.” [dog] You sleep in the kitchen. It was worth it."
  expect_stars(tab, 0)
  expect tab.count(css(".won")) == 0 and not tab.is_visible("Next cake")
}

test "on every cake, the report lists just the notes that she made" {
  set_time_limit(120s)
  var games = [(Night.sponge, 4), (:carrot, 1), (:birthday, 56), (:wedding, 4), (:wedding, 3)].map(
    ((night, room)) => (night, room, cunning_presses(night, room))
  )

  // These winks send the cat to the curtains, and the toddler to the armchair.
  games.push((:wedding, 8, [hold(1.2s, 1.4s), hold(4.6s, 4.8s)]))
  games.push((:birthday, 8, [hold(0s, 0.2s), hold(11s, 11.2s)]))
  var notes = List<Note>()
  for (night, room, presses) in games {
    var replay = Replay(night, room, presses)
    tab = replay.tab
    evening = replay.play_to_report()
    expect_notebook(tab, evening.notes)
    notes.extend(evening.notes)
    tab.store(:local, "who-ate-the-cake", none)
    tab.close()
  }

  // Between them, these games have every kind of clue, and one from after eight o'clock.
  expect Item.all.all(item => notes.any(note => note.clue is :found(found, _, _) and found == item))
  expect notes.any(note => note.clue == :shiftiness) and notes.any(note => note.tick > 8000)
}

test "a cunning dog lasts until bedtime, frames someone, and moves on to the next cake" {
  set_time_limit(120s)
  var replay = Replay.cunning(:sponge, 4)
  tab = replay.tab
  evening = replay.play_to_report()
  expect tab.has_text(css("h1"), "Bedtime")
  expect tab.texts(css(".notebook time")) == evening.notes.map(note => clock_time(note.tick))
  expect tab.texts(css(".notebook li p")) == [
    "I had a hunch about the plant. I found a little sock, full of sprinkles.",
    "I had a hunch about the cat. I found cream all over her whiskers.",
    "Biscuit wouldn't look at the piano. I found a very small spoon, recently used.",
    "Biscuit wouldn't look at the toddler. I found two extremely sticky hands.",
    "Biscuit was staring at the sofa. I found the cake ribbon, clawed to shreds.",
  ]
  expect tab.is_visible(
    "That's 2 clues against the cat, 3 against the toddler and 0 against Biscuit."
  )
  expect verdict(tab)
    == "“It was the toddler.” [toddler] The toddler gets a bath. You get to lick the high chair."
  expect_stars(tab, 3)
  expect tab.count(css(".won")) == 3
  tab.click("Next cake")
  expect tab.is_visible("Who ate the carrot cake?") and tab.is_visible("Bed at 8:15")
}

// Her accusation, who is in the lineup, and what comes of it.
fn verdict(tab: BrowserTab) -> Text {
  lineup = List
    .filled_by(
      tab.count(css(".lineup > svg")),
      i => drawn_in(tab, ".lineup > svg:nth-child({i + 1})"),
    )
    .join(", ")
  "{tab.texts(css("h2")).join("")} [{lineup}] {tab.texts(css(".aftermath")).join("")}"
}

fn expect_stars(tab: BrowserTab, stars: Int) {
  names = ["Last until bedtime", "Escape the blame", "Frame someone, with no clue against you"]
  expect tab.texts(css(".goals li"))
    == List.filled_by(3, i => "{if i < stars { "Won" } else { "Missed" }}: {names[i]}")
  expect tab.count(css(".goals .won")) == stars
}

test "she accuses the cat, and only the cat is in the lineup" {
  set_time_limit(120s)
  var replay = Replay.cunning(:wedding, 24)
  tab = replay.tab
  _ = replay.play_to_report()
  expect tab.texts(css(".summing-up"))
    == ["That's 3 clues against the cat, 1 against the toddler and 1 against Biscuit."]
  expect verdict(tab)
    == "“It was the cat.” [cat] You get a treat for being so good. The cat will remember this."
  expect_stars(tab, 2)
  expect not tab.is_visible("Next cake")
}

test "she accuses the cat and the toddler together, and the dog isn't in the lineup" {
  set_time_limit(120s)
  var replay = Replay.cunning(:wedding, 19)
  tab = replay.tab
  _ = replay.play_to_report()
  expect tab.texts(css(".summing-up"))
    == ["That's 2 clues against the cat, 2 against the toddler and 1 against Biscuit."]
  expect verdict(tab)
    == "“They were in it together.” [cat, toddler] Two innocents are in disgrace, and you sleep on the big bed."
  expect_stars(tab, 2)
}

test "a tie goes against the dog, who keeps one star for lasting" {
  set_time_limit(120s)
  var replay = Replay.cunning(:birthday, 56)
  tab = replay.tab
  _ = replay.play_to_report()
  expect tab.texts(css(".summing-up")) == [
    "That's 0 clues against the cat, 2 against the toddler and 2 against Biscuit. It's a tie, but he has done this before.",
  ]
  expect verdict(tab)
    == "“It was you, Biscuit.” [dog] She never found the plate, but she didn't need to. No treats for a week."
  expect_stars(tab, 1)
  expect not tab.is_visible("Next cake")
}

test "with no clues, her notes and the lineup are empty, and she accuses nobody" {
  set_time_limit(120s)
  var replay = Replay(:carrot, 2, flawless_presses(:carrot, 2))
  tab = replay.tab
  _ = replay.play_to_report()
  expect_notebook(tab, [])
  expect tab.texts(css(".summing-up")) == ["A whole evening of searching, and not one clue."]
  expect verdict(tab) == "“Did I eat it myself?” [] She lies awake, wondering. You sleep very well."
  expect_stars(tab, 2)
  tab.click("Next cake")
  expect tab.is_visible("Who ate the birthday cake?")
}
