// Where the parts of the board lie, going by their boxes. Each test is about one part, and tries
// the same windows. Whether each line of words can be read is a matter for test/windows.mjs.
import test_tabs { BoundingBox, BrowserTab, css, open_tab, wait }
import ./playing { Replay, begin, first_cake }
import ./rules/night { Night }
import ./rules/players { tap }

with test_tabs

// board.css has a layout for each of these shapes.
const upright: List<(Int, Int)> = [(320, 568), (360, 640), (390, 844)]
const small_and_wide: List<(Int, Int)> = [(540, 520), (640, 600)]

const roomy: List<(Int, Int)> = [
  (740, 1000), (820, 1100), (1024, 560), (1280, 720), (1366, 650), (1920, 1000),
]

// The browser's bars can take much of a sideways phone's height, so these have a range of heights.
const sideways: List<(Int, Int)> = [(740, 360), (844, 390)]
  + [568, 740, 932].flat_map(width => [280, 310, 340, 370, 400, 430].map(height => (width, height)))

const windows = upright + small_and_wide + roomy + sideways

// Returns the window's box.
fn resize(tab: BrowserTab, size: (Int, Int)) -> BoundingBox {
  tab.resize(size.0, size.1)
  BoundingBox { x: 0.0, y: 0.0, width: F64(size.0), height: F64(size.1) }
}

fn are_inside(tab: BrowserTab, parts: [Str], outer: BoundingBox) -> Bool {
  boxes(tab, parts).all(box => {
    outer.x <= box.x
      and outer.y <= box.y
      and box.x + box.width <= outer.x + outer.width
      and box.y + box.height <= outer.y + outer.height
  })
}

fn are_apart(tab: BrowserTab, these: [Str], those: [Str]) -> Bool {
  others = boxes(tab, those)
  boxes(tab, these).all(box => not others.any(other => box.overlaps(other)))
}

// Each of these selectors has to match something.
fn boxes(tab: BrowserTab, parts: [Str]) -> List<BoundingBox> {
  parts.flat_map(part => {
    found = tab.bounding_boxes(css(part))
    expect not found.is_empty()
    found
  })
}

test "the title has nothing to scroll to at the sides" {
  set_time_limit(120s)
  tab = open_tab("/?room=1")
  for size in windows {
    _ = resize(tab, size)
    expect not tab.overflows_horizontally(css("html"))
  }
}

test "the whole board fits, with the heading and the advice clear of the rest" {
  set_time_limit(120s)

  // The birthday cake has the longest heading.
  night = each(Night.sponge, Night.birthday)
  tab = begin(night: night)
  if night == :sponge {
    wait(1s)
    expect tab.texts(css("h1, .advice")) == [
      "Who ate the sponge cake?",
      "Freeze on something that blames the cat or the toddler, and let her see you stare.",
    ]
  }

  for size in windows {
    frame = resize(tab, size)
    expect are_inside(tab, ["h1", ".places", ".stage", ".case", ".hold", ".advice"], frame)
    expect are_apart(tab, ["h1", ".advice"], [".table", ".clock, .legend"])
    expect are_inside(tab, [".count"], tab.bounding_box(css(".case")))
    expect not tab.overflows_horizontally(css(".case"))
  }
}

test "the key fits under the room, beside or below the longest advice" {
  set_time_limit(120s)
  tab = open_tab("/?room=1")
  tab.click(first_cake)
  expect tab.has_text(css(".advice"), "Freeze on something")

  // A sideways window has no key.
  for size in upright + small_and_wide + roomy {
    frame = resize(tab, size)
    table = tab.bounding_box(css(".table"))
    column = BoundingBox { ..frame, x: table.x, width: table.width + 0.5 }
    words = [".legend", ".advice"]
    expect are_inside(tab, words, frame) and are_inside(tab, words, column)
    expect are_apart(tab, words, [".table"]) and not tab.overflows_horizontally(css("html"))
  }
}

test "the shortest and the longest briefing fit, and leave the cards in view" {
  set_time_limit(120s)
  night = each(Night.sponge, Night.wedding)
  tab = open_tab("/?room=1")
  tab.click("{night.cake}, 0 of 3 stars")
  (words, buttons) = (".briefing :is(p, li)", ".briefing button")
  for size in windows {
    frame = resize(tab, size)
    expect are_inside(tab, [".briefing"], frame) and are_apart(tab, [".briefing"], [".places"])
    expect are_inside(tab, [words, buttons], tab.bounding_box(css(".briefing")))
    expect are_apart(tab, [buttons], [words]) and not tab.overflows_horizontally(css(".briefing"))
  }
}

test "Ready and Away fit on a helper's card, and don't move the room" {
  set_time_limit(120s)
  var replay = Replay(:carrot, 0, [tap(1.7s), tap(2.3s)])
  tab = replay.tab
  stages = windows.map(size => {
    _ = resize(tab, size)
    tab.bounding_box(css(".stage"))
  })

  for (time, word) in [(2.1s, "Ready"), (2.8s, "Away")] {
    replay.play_until(time)
    for i, size in windows {
      _ = resize(tab, size)
      label = tab.bounding_box(css(".place-cat small", text: word))
      expect label.width >= 30.0 and label.height >= 11.0
      expect are_inside(tab, [".place-cat small"], tab.bounding_box(css(".place-cat")))
      expect not tab.overflows_horizontally(css(".place-cat small"))
      expect tab.bounding_box(css(".stage")) == stages[i]
    }
  }
}
