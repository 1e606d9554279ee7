// Winks and errands, as the player sees them. Times are in milliseconds from "Act natural".
import test_tabs { BrowserTab, css, wait }
import ./playing { begin }
import ./rules/night { Night }

with test_tabs

// A game in which Space is held between each pair of times.
type Game { tab: BrowserTab, presses: List<(Int, Int)>, now: Int = 0 }

fn Game.new(night: Night, room: Int, presses: List<(Int, Int)>) -> Game {
  Game { tab: begin(room: room, night: night), presses }
}

fn tap(at: Int) -> (Int, Int) { (at, at + 100) }

fn Game.play_until(edit self, time: Int) {
  while @now < time {
    if @presses.any(press => press.0 == @now) { @tab.key_down("space") }
    wait(100ms)
    @now += 100
    if @presses.any(press => press.1 == @now) { @tab.key_up("space") }
  }
}

fn Game.card(self, name: Str) -> Text { @tab.texts(css(".place-{name} small")).join("") }

// Plays on to her report, and returns all that this card says on the way, in order.
fn Game.follow_card(edit self, name: Str) -> List<Text> {
  var said = List<Text>()
  while @tab.count(css(".warning-light")) == 1 {
    if said.last() != @card(name) { said.push(@card(name)) }
    @play_until(@now + 100)
  }

  wait(3s)
  said
}

fn Game.heading(self) -> Text {
  @tab.texts(css("h1")).join("").cut_text("Her notes").0.trim()
}

test "a press that's too long is no wink" {
  for name in ["cat", "piano"] {
    var game = Game(:carrot, 0, [(1700, 2000), tap(2500)])
    expect game.follow_card(name) == [if name == "cat" { "Blames cat" } else { "Blames you" }]
    expect game.heading() == "Caught at 7:13"
    game.tab.close()
  }
}

test "a press whose end she sees is no wink, and the cat stays ready" {
  for (name, said) in [("cat", "Blames cat, Ready"), ("piano", "Blames you")] {
    var game = Game(:carrot, 0, [tap(1700), (2800, 3000)])
    expect game.follow_card(name).join(", ") == said
    expect game.heading() == "Caught at 7:13"
    game.tab.close()
  }
}

test "nobody helps on the sponge cake" {
  for name in ["cat", "toddler"] {
    var game = Game(:sponge, 0, [tap(1700), tap(2300)])
    expect game.follow_card(name) == ["Blames {name}"]
    expect game.heading() == "Caught at 7:13"
    game.tab.close()
  }
}
