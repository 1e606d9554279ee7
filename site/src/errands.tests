// Winks, errands and her second thoughts, as the player sees them. Times are in milliseconds from
// "Act natural".
import test_tabs { BrowserTab, css, wait }
import ./playing { begin }
import ./rules/night { Night }

with test_tabs

// A game in which Space is held between each pair of times.
type Game { tab: BrowserTab, presses: List<(Int, Int)>, now: Int = 0 }

fn Game.new(night: Night, room: Int, presses: List<(Int, Int)>) -> Game {
  Game { tab: begin(room: room, night: night), presses }
}

fn tap(at: Int) -> (Int, Int) { (at, at + 100) }

fn Game.play_until(edit self, time: Int) {
  while @now < time {
    if @presses.any(press => press.0 == @now) { @tab.key_down("space") }
    wait(100ms)
    @now += 100
    if @presses.any(press => press.1 == @now) { @tab.key_up("space") }
  }
}

fn Game.card(self, name: Str) -> Text { @tab.texts(css(".place-{name} small")).join("") }

// Plays on to her report, and returns all that this card says on the way, in order.
fn Game.follow_card(edit self, name: Str) -> List<Text> {
  var said = List<Text>()
  while @tab.count(css(".warning-light")) == 1 {
    if said.last() != @card(name) { said.push(@card(name)) }
    @play_until(@now + 100)
  }

  wait(3s)
  said
}

fn Game.advice(self) -> Text { @tab.texts(css(".advice")).join("") }

fn Game.heading(self) -> Text {
  @tab.texts(css("h1")).join("").cut_text("Her notes").0.trim()
}

// Plays on to her report, and returns each line with its time.
fn Game.her_lines(edit self) -> List<Text> {
  @play_until(@presses.map(press => press.1).max() else 0)
  playing.her_lines(@tab)
}

test "the cat swaps a clue against him for a hairball" {
  set_time_limit(120s)
  var game = Game(:carrot, 0, [tap(1700), tap(2300)])
  game.play_until(2100)
  expect game.card("cat") == "Ready" and game.card("piano") == "Blames you"
  game.play_until(2800)
  expect game.card("cat") == "Away"
  game.play_until(5000)
  expect game.card("cat") == "Blames cat" and game.card("piano") == "Blames cat"
  game.play_until(30_000)
  expect game.tab.texts(css(".speech")) == ["A hairball! Is that marzipan?"]
  expect game.her_lines() == [
    "7:29 Biscuit wouldn't look at the piano. I found a hairball, mostly marzipan.",
    "7:39 Biscuit's eyes lingered on the plant. I found the cake plate, licked clean.",
  ]
}

test "a second search finds what the cat left in an emptied place" {
  set_time_limit(120s)
  var game = Game(:carrot, 8, [tap(8500), tap(12_500), (13_800, 15_800)])
  game.play_until(7000)
  expect game.card("armchair") == "Searched"
  game.play_until(16_000)
  expect game.card("armchair") == "Blames cat"
  game.play_until(25_000)
  expect game.card("armchair") == "Searched"
  expect game.her_lines() == [
    "7:06 I had a hunch about the armchair. I found a tuft of gray fur, stiff with icing.",
    "7:24 Biscuit was staring at the armchair. I found a hairball, mostly marzipan.",
    "7:26 I kept looking round at Biscuit. He would hardly meet my eye.",
    "7:40 Biscuit's eyes lingered on the piano. I found the cake plate, licked clean.",
  ]
}

test "the toddler moves the plate to an emptied place, and leaves his bib" {
  set_time_limit(120s)
  var game = Game(:birthday, 8, [tap(100), tap(1700), tap(11_100)])
  game.play_until(11_000)
  expect game.card("toddler") == "Ready" and game.card("piano") == "The plate!"
  game.play_until(18_000)
  expect game.card("toddler") == "Away" and game.card("piano") == "Blames toddler"
  expect not game.tab.texts(css(".places small")).has("The plate!")
  game.play_until(23_000)
  expect game.card("armchair") == "The plate!" and game.card("piano") == "Searched"
  expect game.tab.texts(css(".speech")) == ["Whose bib is this? It's all icing!"]
  expect game.her_lines() == [
    "7:05 I had a hunch about the armchair. I found a little sock, full of sprinkles.",
    "7:21 Biscuit's eyes lingered on the piano. I found a bib, smeared with icing.",
    "7:29 I kept looking round at Biscuit. He would hardly meet my eye.",
    "7:38 Biscuit's eyes lingered on the armchair. I found the cake plate, licked clean.",
  ]

  // The lanes' middles are 169 and 39 down. He carried it from tick 1,607 to tick 2,215, of 8,000.
  band = game.tab.attribute(css("polyline.band"), "points") else ""
  expect band.starts_with("80.0,169.0 260.8,169.0 329.2,39.0 ") and band.ends_with(" 980.0,39.0")
  expect game.tab.texts(css(".lane.plate text")) == ["Armchair", "Piano"]
}

test "she finds the plate if the toddler sets out too late" {
  set_time_limit(120s)
  var game = Game(:birthday, 8, [tap(12_400), tap(17_300)])
  game.play_until(18_000)
  expect game.card("toddler") == "Away"
  expect game.her_lines() == [
    "7:05 I had a hunch about the armchair. I found a little sock, full of sprinkles.",
    "7:21 Biscuit's eyes lingered on the piano. I found the cake plate, licked clean.",
  ]
}

test "she finds nothing where a helper is away, and finds its clue there later" {
  set_time_limit(120s)
  var game = Game(:wedding, 22, [tap(100), tap(9700), (22_000, 24_000)])
  game.play_until(10_900)
  expect game.tab.texts(css("[aria-current=true] b")) == ["Toddler"]
  game.play_until(12_000)
  expect game.card("toddler") == "Away"
  expect game.tab.texts(css("[aria-current=true] b")) != ["Toddler"]
  expect game.tab.texts(css(".count")) == ["0", "0", "1"]
  game.play_until(25_000)
  expect game.card("toddler") == "Blames toddler"
  expect game.her_lines()[..3] == [
    "7:05 I had a hunch about the armchair. I found his name tag, caked in crumbs.",
    "7:21 Biscuit's eyes lingered on the piano. I found a bib, smeared with icing.",
    "7:30 Biscuit was staring at the toddler. I found two extremely sticky hands.",
  ]
}

test "the cat takes over from the toddler, and there's no second errand" {
  set_time_limit(120s)
  var game = Game(:wedding, 8, [tap(100), tap(1200), tap(4600), tap(5700), tap(9800)])
  game.play_until(1000)
  expect game.card("toddler") == "Ready" and game.card("cat") == "Blames cat"
  game.play_until(2000)
  expect game.card("toddler") == "Blames toddler" and game.card("cat") == "Ready"
  expect game.card("curtains") == "Blames you"
  expect game.follow_card("toddler") == ["Blames toddler"]
  expect game.her_lines() == [
    "7:05 I had a hunch about the armchair. I found a little sock, full of sprinkles.",
    "7:11 I had a hunch about the curtains. I found a hairball, mostly marzipan.",
    "7:24 Biscuit's eyes lingered on the piano. I found the cake plate, licked clean.",
  ]
}

test "a press that's too long is no wink" {
  for name in ["cat", "piano"] {
    var game = Game(:carrot, 0, [(1700, 2000), tap(2500)])
    expect game.follow_card(name) == [if name == "cat" { "Blames cat" } else { "Blames you" }]
    expect game.heading() == "Caught at 7:13"
    game.tab.close()
  }
}

test "a press whose end she sees is no wink, and the cat stays ready" {
  for (name, said) in [("cat", "Blames cat, Ready"), ("piano", "Blames you")] {
    var game = Game(:carrot, 0, [tap(1700), (2800, 3000)])
    expect game.follow_card(name).join(", ") == said
    expect game.heading() == "Caught at 7:13"
    game.tab.close()
  }
}

test "nobody helps on the sponge cake" {
  for name in ["cat", "toddler"] {
    var game = Game(:sponge, 0, [tap(1700), tap(2300)])
    expect game.follow_card(name) == ["Blames {name}"]
    expect game.heading() == "Caught at 7:13"
    game.tab.close()
  }
}

fn Game.x_of(self, selector: Str) -> F64 {
  playing.x_in(@tab.attribute(css(selector), "transform") else "")
}

// How many times the cat and the toddler are each drawn in the room.
fn Game.faces(self) -> List<Int> {
  [`ellipse[fill="#aab3c4"]`, `circle[fill="#f4c29c"]`].map(
    face => @tab.count(css(".stage > svg {face}"))
  )
}

test "a wink shuts one eye for a moment, and a longer press doesn't" {
  var game = Game(:carrot, 0, [tap(500), (1700, 2000)])
  for (time, open_eyes) in [(600, 2), (700, 1), (1000, 1), (1100, 2), (2100, 2)] {
    game.play_until(time)
    expect game.tab.count(css(".stage > svg .pupil")) == open_eyes
  }
}

test "the cat leaves her stool, crosses the room and comes back" {
  var game = Game(:carrot, 0, [tap(1700), tap(2300)])
  game.play_until(2100)
  expect game.tab.count(css(".helper")) == 0 and game.tab.count(css(".eager")) == 1

  // She has had 39 ticks, at 26 mm a tick.
  game.play_until(2800)
  expect game.tab.attribute(css(".helper"), "transform") == "translate(1036.4 430) scale(1 1)"
  expect playing.drawn_in(game.tab, ".helper") == "cat" and game.faces() == [1, 1]
  game.play_until(3400)
  expect game.tab.attribute(css(".helper"), "transform") == "translate(1019.2 430) scale(-1 1)"
  game.play_until(5000)
  expect game.tab.count(css(".helper, .eager")) == 0 and game.faces() == [1, 1]
}

test "the plate is drawn once: where it began, in the toddler's hands, and where he hides it" {
  set_time_limit(120s)
  var game = Game(:birthday, 8, [tap(100), tap(1700), tap(11_100)])
  hidden_plate = ".stage > svg > g:has(> g > .alarm)"
  game.play_until(16_000)
  expect game.tab.count(css(".alarm")) == 1 and game.x_of(hidden_plate) == 1105.0

  // He has carried it for 193 ticks, at 14 mm a tick.
  game.play_until(18_000)
  expect game.tab.count(css(".alarm")) == 1 and game.tab.count(css(".helper .alarm")) == 1
  expect game.x_of(".helper") == 834.8 and game.faces() == [1, 1]
  expect playing.drawn_in(game.tab, ".helper") == "toddler"
  game.play_until(23_000)
  expect game.tab.count(css(".alarm")) == 1 and game.x_of(hidden_plate) == 255.0
}

test "a helper that she has searched can still be ready, and its picture stays faded" {
  set_time_limit(120s)
  var game = Game(:birthday, 1, [(0, 15_400), tap(15_500)])
  game.play_until(15_400)
  expect game.card("toddler") == "Searched"
  game.play_until(15_800)
  expect game.card("toddler") == "Ready" and game.tab.texts(css(".bare b")) == ["Toddler"]
}

test "Ready and Away can be read on a phone, and don't move the room" {
  set_time_limit(120s)
  sizes = [(320, 568), (390, 844), (740, 360), (1280, 720)]
  var game = Game(:carrot, 0, [tap(1700), tap(2300)])
  stages = sizes.map(((width, height)) => {
    game.tab.resize(width, height)
    game.tab.bounding_box(css(".stage"))
  })

  for (time, word) in [(2100, "Ready"), (2800, "Away")] {
    game.play_until(time)
    for i, (width, height) in sizes {
      game.tab.resize(width, height)
      card = game.tab.bounding_box(css(".place-cat"))
      label = game.tab.bounding_box(css(".place-cat small", text: word))
      expect label.width >= 30.0 and label.height >= 11.0
      expect card.x <= label.x and label.x + label.width <= card.x + card.width
      expect not game.tab.overflows_horizontally(css(".place-cat small"))
      expect game.tab.bounding_box(css(".stage")) == stages[i]
    }
  }
}

test "each cake's briefing explains its own errands" {
  wink = "You get one errand. To wink, tap quickly while your owner isn't watching."
  cat = "Wink at the cat, then at any furniture but the plate's, to swap what's there for a hairball that blames her."
  toddler = "Wink at the toddler, then at searched furniture, to move the plate there and leave a bib that blames him."
  tab = test_tabs.open_tab("/?room=1")
  for night in Night.all {
    tab.click("{night.cake}, 0 of 3 stars")
    expected: List<Text> = match night {
      :sponge => []
      :carrot => [wink, cat]
      :birthday => [wink, toddler]
      :wedding => [wink, cat, toddler]
    }

    expect tab.texts(css(".briefing li")) == expected
    tab.click("All cakes")
  }
}

test "a tap that's over between two frames is a wink too, unless she's watching or it's paused" {
  // He keeps his eyes on the cat, letting go for one frame before each tap.
  var game = Game(:carrot, 0, [(1700, 3000), (3100, 5200)])
  game.play_until(3100)
  game.tab.press("space")
  game.play_until(5300)
  game.tab.press("escape")
  game.tab.key_down("space")
  game.tab.key_up("space")
  expect game.card("cat") == "Blames cat" and game.tab.texts(css(".in-sight b")) == ["Cat"]
  expect game.tab.is_visible("Her back is turned") and not game.tab.is_visible("Nobody move.")

  // Nor is any other key a wink.
  game.tab.press("a")
  expect game.card("cat") == "Blames cat"
  game.tab.press("space")
  expect game.card("cat") == "Ready"
}

// A press that's held from this time until the birthday cake's bedtime.
fn to_the_end(from: Int) -> (Int, Int) { (from, 80_000) }

fn Game.has_purple(self, name: Str) -> Bool {
  style = @tab.attribute(css(".place-{name} .avoiding"), "style") else panic("there's no such bar")
  width = style.cut(':').1?.cut('%').0.trim().to_float() else panic("it has no width")
  width > 0.0
}

// Plays on to this time, or until the board goes, and checks this bar in every frame.
fn Game.expect_no_purple(edit self, name: Str, until: Int = 90_000) {
  while @now < until and @tab.count(css(".places")) == 1 {
    expect not @has_purple(name)
    @play_until(@now + 100)
  }
}

fn Game.stars(self) -> Int { @tab.count(css(".goals .won")) }

test "she comes back to the plate's new place, if he slows on it and then avoids it" {
  set_time_limit(120s)
  var game = Game(:birthday, 38, [tap(100), tap(7100), to_the_end(17_000)])
  game.expect_no_purple("plant", until: 24_100)
  game.play_until(27_000)
  expect game.has_purple("plant")
  expect game.tab.texts(css(".advice"))
    == ["You're avoiding the plant. Drift past it while she's watching."]
  game.play_until(69_000)
  expect game.tab.texts(css(".speech")) == ["I'll try the plant again."]
  expect game.her_lines().last()
    == "8:13 Biscuit wouldn't look at the plant. I found the cake plate, licked clean."
  expect game.heading() == "Caught at 8:13" and game.stars() == 0
}

test "drifting past a reopened place clears its avoidance" {
  set_time_limit(120s)
  var game = Game(:birthday, 38, [tap(100), tap(7100), (17_000, 27_000)])
  game.play_until(27_000)
  expect game.has_purple("plant")
  game.play_until(31_000)
  expect not game.has_purple("plant")
  _ = game.her_lines()
  expect game.heading() == "Bedtime" and game.stars() == 1
}

test "the plate's new place stays settled if his eyes never slow on it" {
  set_time_limit(120s)
  var game = Game(:birthday, 38, [tap(100), tap(7100), to_the_end(10_000)])
  game.expect_no_purple("plant")
  expect game.heading() == "Bedtime" and game.stars() == 1
}

test "a place that the plate is only carried past is reopened, until she searches it again" {
  set_time_limit(120s)
  var game = Game(:birthday, 30, [tap(100), tap(7200), (9500, 13_500), to_the_end(16_000)])
  game.expect_no_purple("plant", until: 27_000)
  expect game.card("sofa") == "Searched" and game.has_purple("sofa")
  game.expect_no_purple("plant", until: 70_000)
  expect game.tab.texts(css(".places li:has(.lens) b")) == ["Sofa"]
  game.expect_no_purple("plant", until: 79_000)
  expect not game.has_purple("sofa")
  game.expect_no_purple("plant")
  expect game.her_lines().filter(line => line.contains("the sofa"))
    == ["7:12 I had a hunch about the sofa. I found the cake ribbon, clawed to shreds."]
  expect game.heading() == "Bedtime" and game.stars() == 1
}

test "neither a stare nor a hairball reopens a place" {
  set_time_limit(120s)
  var game = Game(:carrot, 8, [tap(8500), tap(12_500), (13_800, 14_600), to_the_end(15_400)])
  game.expect_no_purple("armchair", until: 20_000)
  expect game.card("armchair") == "Blames cat"
  game.expect_no_purple("armchair")
  lines = game.her_lines()
  expect not lines.any(line => line.contains("hairball"))
  expect lines.last()
    == "7:57 Biscuit wouldn't look at the piano. I found the cake plate, licked clean."
}

const frame_them =
  "Freeze on something that blames the cat or the toddler, and let her see you stare."

const keep_her_busy =
  "No hidden clue blames the others. Freeze on a searched place to keep her busy."

test "once she has found all that blames the others, he's told to keep her busy" {
  set_time_limit(120s)
  var game = Game(:wedding, 67, [
    (1900, 2900), (9300, 9500), (13_600, 22_600), tap(29_000), (35_700, 36_700), (37_100, 46_100),
  ])
  game.play_until(30_000)
  expect game.card("curtains") == "Blames cat" and game.advice() == frame_them
  game.play_until(47_300)
  expect game.tab.texts(css(".places small")).sorted().join(", ")
    == "Blames you, Blames you, Searched, Searched, Searched, Searched, The plate!"
  expect game.advice() == keep_her_busy
  game.play_until(49_000)
  expect game.advice() == "She's after the plate! Let her see you stare at something else."
}

test "the advice counts a ready helper's clue and a hairball, but not the clue of one that's away" {
  set_time_limit(120s)
  var game = Game(:wedding, 46, [
    (6600, 10_400), (16_600, 28_300), (31_900, 41_000), (44_900, 51_100), (54_700, 60_400),
    tap(60_800), tap(64_300),
  ])
  game.play_until(63_000)
  expect game.card("cat") == "Ready" and game.card("sofa") == "Searched"
  expect not game.tab.texts(css(".places small")).any(it => it is "Blames cat" | "Blames toddler")
  expect game.advice() == frame_them
  game.play_until(65_000)
  expect game.card("cat") == "Away" and game.advice() == keep_her_busy
  game.play_until(66_000)
  expect game.card("cat") == "Away" and game.card("sofa") == "Blames cat"
  expect game.advice() == frame_them
}
