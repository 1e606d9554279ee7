// The briefing, and that the whole board shows what the rules give it.
import random
import test_tabs { BrowserTab, css, open_tab, wait }
import ./playing { begin, clock, drawn_x, first_cake, gaze_x }
import ./rules/evening { Evening }
import ./rules/night { Night }
import ./rules/notebook
import ./rules/room { Place }

with test_tabs

test "nothing moves until the player is ready" {
  tab = open_tab("/?room=1")
  tab.click(first_cake)
  wait(5s)
  expect clock(tab) == "7:00" and gaze_x(tab) == 425.0
  expect tab.texts(css(".briefing p"))
    == ["The plate is hidden by the plant. Keep her away from it until 8:10."]
}

test "on every cake, the briefing and the cards say where the plate really is" {
  for night in Night.all {
    tab = open_tab("/?room={Int(night) + 2}")
    tab.click("{night.cake}, 0 of 3 stars")
    stash = Evening(night, Int(night) + 2).stash
    expect tab.texts(css(".briefing b")) == ["the {stash.last_plate_place.name}"]
    for place in Place.all {
      label = match (stash.item_at(place) else panic("the deal fills every place")) {
        :plate => "The plate!"
        :paw_print | :collar => "Blames you"
        :whiskers | :fur | :ribbon | :hairball => "Blames cat"
        :hands | :spoon | :sock | :bib => "Blames toddler"
      }

      expect tab.texts(css(".place-{place.name} small")) == [label]
    }

    tab.close()
  }
}

test "each cake's briefing explains its own errands" {
  wink = "You get one errand. To wink, tap quickly while your owner isn't watching."
  cat = "Wink at the cat, then at any furniture but the plate's, to swap what's there for a hairball that blames her."
  toddler = "Wink at the toddler, then at searched furniture, to move the plate there and leave a bib that blames him."
  tab = open_tab("/?room=1")
  for night in Night.all {
    tab.click("{night.cake}, 0 of 3 stars")
    expected: List<Text> = match night {
      :sponge => []
      :carrot => [wink, cat]
      :birthday => [wink, toddler]
      :wedding => [wink, cat, toddler]
    }

    expect tab.texts(css(".briefing li")) == expected
    tab.click("All cakes")
  }
}

// The board shows this evening: where they both are, whether she's looking, and what she suspects.
fn expect_board(tab: BrowserTab, evening: Evening) {
  owner = evening.owner
  expect gaze_x(tab) == F64(evening.gaze.position) / 10.0
  expect drawn_x(tab, ".owner") == F64(owner.position) / 10.0
  warning = match owner.attention {
    :busy => "Her back is turned"
    :turning => "She's turning round…"
    :looking => "She's watching you"
  }

  expect tab.texts(css(".warning-light")) == [warning]
  expect tab.texts(css("[aria-current=true] b")) == [owner.goal().label]
  for place in Place.all {
    expect tab.attribute(css(".place-{place.name} .bar"), "aria-valuenow")
      == "{owner.mind.lead(place).suspicion()}"
  }

  expect tab.attribute(css(".case .bar"), "aria-valuenow") == "{owner.mind.doubt}"
  expect tab.texts(css(".count"))
    == [
      notebook.count_against(evening.notes, :cat),
      notebook.count_against(evening.notes, :toddler),
      notebook.count_against(evening.notes, :dog),
    ].map(count => "{count}")
}

test "on every cake, the board keeps in step with the rules while Space is pressed at random" {
  set_time_limit(120s)
  var rng = random.new(1)
  for night in Night.all {
    room_number = rng.below(1_000_000)
    tab = begin(room: room_number, night: night)
    var evening = Evening(night, room_number), is_held = false
    while not evening.is_over() {
      expect_board(tab, evening)
      is_held = not is_held
      if is_held { tab.key_down("space") } else { tab.key_up("space") }
      ticks = 10 * rng.between(1, 20)
      for _ in 0..ticks { _ = evening.step(is_held) }
      wait(10ms * ticks)
    }

    expect clock(tab) == clock_time(evening.now) and tab.count(css(".warning-light")) == 0
    tab.close()
  }
}
