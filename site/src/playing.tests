// Steps that the page tests share.
import test_tabs { BrowserTab, css, open_tab, wait }
import ./rules/evening { Evening }
import ./rules/night { Night }
import ./rules/players

pub const first_cake = "Sponge cake, 0 of 3 stars"
pub const hold_button = "Hold to freeze your eyes"

// Opens a known room, and begins the evening.
pub fn begin(room: Int = 1, night: Night = :sponge) -> BrowserTab {
  tab = open_tab("/?room={room}")
  tab.set_frame_rate(10)

  // Sound would move the test to Chromium, which is much slower.
  tab.store(:local, "who-ate-the-cake-muted", "true")
  tab.click("{night.cake}, 0 of 3 stars")
  tab.click("Act natural")
  tab
}

// Where the spotlight is drawn, in the picture's units.
pub fn gaze_x(tab: BrowserTab) -> F64 { x_in(tab.attribute(css(".spot"), "transform") else "") }

pub fn owner_x(tab: BrowserTab) -> F64 { x_in(tab.attribute(css(".owner"), "transform") else "") }

pub fn x_in(transform: Str) -> F64 {
  inside = transform.strip_prefix("translate(") else panic("it isn't a translation")
  inside.cut(' ').0.to_float() else panic("it has no x")
}

// Whom or what a small picture shows, going by the paint and not by any label.
pub fn drawn_in(tab: BrowserTab, selector: Str) -> Text {
  marks = [
    ("cat", `ellipse[fill="#aab3c4"]`),
    ("toddler", `circle[fill="#f4c29c"]`),
    ("dog", "[class*=dog-]"),
    ("plate", `circle[stroke="#c5cedb"]`),
  ]
  marks
    .filter(((_, mark)) => tab.count(css("{selector} {mark}")) > 0)
    .map(((name, _)) => "{name}")
    .join(" and ")
}

pub fn clock(tab: BrowserTab) -> Text { tab.texts(css("[role=timer]")).join("") }

// Waits for her report, and returns each line with its time.
pub fn her_lines(tab: BrowserTab) -> List<Text> {
  expect test_tabs.becomes_true(75s, () => tab.count(css(".notebook")) == 1)
  times = tab.texts(css(".notebook time"))
  lines = tab.texts(css(".notebook li p"))
  List.filled_by(lines.size, i => "{times[i]} {lines[i]}")
}

// In room 1 of the first night, the plate is by the plant, and her hunches from left to right are
// 409, 434, 418, 437, 438, 437 and 424. If the dog stares at the toddler throughout, then by hand:
//
//   3.0 to 5.3 s   She watches, and leaves the armchair for the toddler.
//   9.1 to 11.4 s  She watches again, and has now seen everything else ignored for 460 ticks.
//   12.31 s        She finds the toddler's sticky hands.
//   22.11 s        She finds the dog shifty.
//   30.31 s        She finds the ribbon at the sofa, which he has been avoiding.
//   40.52 s        She finds him shifty again.
//   40.62 s        She finds the plate.
pub fn stare_at_toddler() -> BrowserTab {
  tab = begin()
  tab.key_down("space")
  tab
}

// Presses Space just when the cunning player would, and returns the evening that should result.
pub fn play_cunningly(tab: BrowserTab, night: Night = :sponge, room: Int = 1) -> Evening {
  play_out(tab, Evening(night, room), players.cunning_presses(night, room))
}

// Holds Space or not for each reaction in turn, and waits for the report. It plays the same presses
// by the rules alone, and returns the evening that should result.
pub fn play_out(tab: BrowserTab, take evening: Evening, presses: [Bool]) -> Evening {
  for run in presses.chunks_by(is_held => is_held) {
    (is_held, started) = (run[0], evening.now)
    for _ in 0..run.size * players.reaction_ticks { _ = evening.step(is_held) }
    if is_held { tab.key_down("space") }
    wait(10ms * (evening.now - started))
    if is_held { tab.key_up("space") }
  }

  wait(3s)
  evening
}
