import test_tabs { BrowserTab, css, wait }
import ./playing { Replay, begin, drawn_in, drawn_x, stare_at_toddler }

fn pin_heights(tab: BrowserTab) -> List<Text> {
  count = tab.count(css(".pin"))
  List.filled_by(count, i => {
    transform = tab.attribute(css(".pin:nth-last-child({count - i})"), "transform") else ""
    (transform.cut(' ').1 else "").replace(")", "")
  })
}

// The evening is worked out in playing.tests. A tick is at 80 + 900 * tick / 7000 across, and a
// position is 182 * position / 11,900 down.
test "the chart shows her route, the looks that she saw and the clues" with test_tabs {
  set_time_limit(120s)
  tab = stare_at_toddler()
  wait(44s)
  route = tab.attribute(css("polyline.route"), "points") else ""
  expect route.starts_with("80.0,39.0 82.6,46.3 85.1,48.9 ") and route.ends_with(" 602.3,126.9")

  // She looked round seven times, and each time he was staring at the toddler.
  expect tab.count(css("polyline.glance")) == 7
  first_glance = tab.attribute(css("polyline.route + .glance"), "points") else ""
  expect first_glance.starts_with("118.6,65.0 ") and first_glance.ends_with(" 146.9,65.0")

  expect tab.count(css(".pin")) == 5
  expect tab.attribute(css(".glance + .pin"), "transform") == "translate(238.3 65.0)"

  // The things are in the lanes of the toddler, the sofa and the plant, and the rest on her route.
  expect pin_heights(tab) == ["65.0", "74.9", "91.0", "126.9", "117.0"]
  expect tab.texts(css(".lane.plate text")) == ["Plant"]
  expect tab.attribute(css("polyline.band"), "points") == "80.0,117.0 602.3,117.0 980.0,117.0"
  expect tab.texts(css(".time")).join(" ") == "7:00 7:10 7:20 7:30 7:40 7:50 8:00 8:10"
}

test "a second game's chart has nothing from the first" with test_tabs {
  set_time_limit(120s)
  tab = begin()
  wait(7s)
  tab.click("Pause")
  tab.click("Start again")
  tab.click("Act natural")
  tab.key_down("space")
  wait(44s)
  expect tab.count(css("polyline.glance")) == 7
}

// On this night a tick is at 80 + tick / 10 across.
test "the longest night's chart runs to its own bedtime, with a pin for each clue" with test_tabs {
  set_time_limit(120s)
  var replay = Replay.cunning(:wedding, 24)
  tab = replay.tab
  evening = replay.play_to_report()
  expect tab.texts(css(".time")).join(" ") == "7:00 7:10 7:20 7:30 7:40 7:50 8:00 8:10 8:20 8:30"
  route = tab.attribute(css("polyline.route"), "points") else ""
  expect route.cut_last(' ').1?.starts_with("980.0,") == true

  // A round of busy, turning and looking takes 490 ticks on average.
  expect tab.count(css("polyline.glance")) == 18

  expect tab.count(css(".pin")) == 5
  for i, shown in ["cat", "cat", "cat", "toddler", "dog"] {
    pin = ".pin:nth-last-child({5 - i})"
    expect drawn_x(tab, pin) == F64(800 + evening.notes[i].tick) / 10.0
    expect drawn_in(tab, pin) == shown
  }
}

test "the cat's pin is in the cat's lane, though she stands nearly at the plant" with test_tabs {
  set_time_limit(120s)
  var replay = Replay(:sponge, 2, [])
  expect replay.her_lines()[1].starts_with("7:13 I had a hunch about the cat.")
  expect pin_heights(replay.tab)[..2] == ["169.0", "143.0"]
}
