// What the page tests share. A test that works the controls itself starts with `begin`, and one
// that presses Space at set times starts with `Replay`.
import test_tabs { BrowserTab, css, open_tab, wait }
import ./rules/evening { Evening }
import ./rules/night { Night }
import ./rules/players { Hold, one_tick, play_presses }

pub const first_cake = "Sponge cake, 0 of 3 stars"
pub const hold_button = "Hold to freeze your eyes"

// Opens a known room, and begins the evening.
pub fn begin(
  room: Int = 1,
  night: Night = :sponge,
  has_sound: Bool = false,
  frame_rate: Int = 10,
) -> BrowserTab {
  tab = open_tab("/?room={room}")
  tab.set_frame_rate(frame_rate)

  // Without a fake speaker, sound would move the test to Chromium, which is much slower.
  if not has_sound { tab.store(:local, "who-ate-the-cake-muted", "true") }
  tab.click("{night.cake}, 0 of 3 stars")
  tab.click("Act natural")
  tab
}

// Where the spotlight is drawn, in the picture's units.
pub fn gaze_x(tab: BrowserTab) -> F64 { drawn_x(tab, ".spot") }

pub fn drawn_x(tab: BrowserTab, selector: Str) -> F64 {
  transform = tab.attribute(css(selector), "transform") else ""
  inside = transform.strip_prefix("translate(") else panic("it isn't a translation")
  inside.cut(' ').0.to_float() else panic("it has no x")
}

// Whom or what a small picture shows, going by the paint and not by any label.
pub fn drawn_in(tab: BrowserTab, selector: Str) -> Text {
  marks = [
    ("cat", `ellipse[fill="#aab3c4"]`),
    ("toddler", `circle[fill="#f4c29c"]`),
    ("dog", "[class*=dog-]"),
    ("plate", `circle[stroke="#c5cedb"]`),
  ]
  marks
    .filter(((_, mark)) => tab.count(css("{selector} {mark}")) > 0)
    .map(((name, _)) => "{name}")
    .join(" and ")
}

pub fn clock(tab: BrowserTab) -> Text { tab.texts(css("[role=timer]")).join("") }

// In room 1 of the first night, the plate is by the plant, and her hunches from left to right are
// 409, 434, 418, 437, 438, 437 and 424. If the dog stares at the toddler throughout, then by hand:
//
//   3.0 to 5.3 s   She watches, and leaves the armchair for the toddler.
//   9.1 to 11.4 s  She watches again, and has now seen everything else ignored for 460 ticks.
//   12.31 s        She finds the toddler's sticky hands.
//   22.11 s        She finds the dog shifty.
//   30.31 s        She finds the ribbon at the sofa, which he has been avoiding.
//   40.52 s        She finds him shifty again.
//   40.62 s        She finds the plate.
pub fn stare_at_toddler() -> BrowserTab {
  tab = begin()
  tab.key_down("space")
  tab
}

// A game on the page, in which Space is pressed at set times.
pub type Replay {
  pub readonly tab: BrowserTab,
  night: Night,
  room: Int,
  presses: List<Hold>,
  pub readonly now: Duration = 0s,
}

pub fn Replay.new(night: Night, room: Int, take presses: List<Hold>) -> Replay {
  Replay { tab: begin(room: room, night: night), night, room, presses }
}

// Space is pressed just when the cunning player would press it.
pub fn Replay.cunning(night: Night, room: Int) -> Replay {
  Replay(night, room, players.cunning_presses(night, room))
}

pub fn Replay.play_until(edit self, time: Duration) {
  changes = @presses.flat_map(press => [press.from, press.until])
  while @now < time {
    if @presses.any(press => press.from == @now) { @tab.key_down("space") }
    next = changes.filter(change => @now < change < time).min() else time
    wait(next - @now)
    @now = next
    if @presses.any(press => press.until == @now) { @tab.key_up("space") }
  }
}

pub fn Replay.play_a_frame(edit self) { @play_until(@now + 0.1s) }

// Returns the evening that the same presses give by the rules alone.
pub fn Replay.play_to_report(edit self) -> Evening {
  evening = play_presses(@night, @room, @presses)
  @play_until(one_tick * evening.now + 3s)
  expect @tab.count(css(".notebook")) == 1
  evening
}

// Goes from her report to the start of the same game.
pub fn Replay.start_again(edit self) {
  @tab.click("Play again")
  @tab.click("Act natural")
  @now = 0s
}

// Plays on to her report, and returns each line with its time.
pub fn Replay.her_lines(edit self) -> List<Text> {
  _ = @play_to_report()
  times = @tab.texts(css(".notebook time"))
  lines = @tab.texts(css(".notebook li p"))
  List.filled_by(lines.size, i => "{times[i]} {lines[i]}")
}

// Plays on to her report, and returns all that this card says on the way, in order.
pub fn Replay.follow_card(edit self, name: Str) -> List<Text> {
  var said = List<Text>()
  while @tab.count(css(".warning-light")) == 1 {
    if said.last() != @card(name) { said.push(@card(name)) }
    @play_a_frame()
  }

  _ = @play_to_report()
  said
}

pub fn Replay.card(self, name: Str) -> Text { @tab.texts(css(".place-{name} small")).join("") }

pub fn Replay.speech(self) -> Text { @tab.texts(css(".speech")).join("") }

pub fn Replay.advice(self) -> Text { @tab.texts(css(".advice")).join("") }

pub fn Replay.heading(self) -> Text {
  @tab.texts(css("h1")).join("").cut_text("Her notes").0.trim()
}
