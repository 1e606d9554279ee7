import test_tabs { BrowserTab, css, open_tab, wait }
import ./playing { Replay, first_cake, hold_button }
import ./rules/players { tap }

fn is_in_window(tab: BrowserTab, target: Str, width: Int, height: Int) -> Bool {
  box = tab.bounding_box(target)
  box.x >= 0.0
    and box.y >= 0.0
    and box.x + box.width <= F64(width)
    and box.y + box.height <= F64(height)
}

// Whether every match for `parts` lies wholly inside `whole`.
fn are_inside(tab: BrowserTab, parts: Str, whole: Str) -> Bool {
  outer = tab.bounding_box(css(whole))
  not tab.overflows_horizontally(css(whole)) and tab.bounding_boxes(css(parts)).all(box => {
    outer.x <= box.x
      and outer.y <= box.y
      and box.x + box.width <= outer.x + outer.width
      and box.y + box.height <= outer.y + outer.height
  })
}

fn are_apart(tab: BrowserTab, these: Str, those: Str) -> Bool {
  others = tab.bounding_boxes(css(those))
  tab.bounding_boxes(css(these)).all(box => not others.any(other => box.overlaps(other)))
}

test "the whole board fits on phones and laptops, with nothing to scroll to" with test_tabs {
  set_time_limit(120s)
  tab = open_tab("/?room=1")
  tab.resize(360, 640)
  expect not tab.overflows_horizontally(css("html"))
  tab.click(first_cake)
  tab.click("Act natural")
  for (width, height) in [(360, 640), (844, 390), (820, 1100), (1366, 650), (1920, 1000)] {
    tab.resize(width, height)
    for target in [css(".places"), css(".stage"), css(".case"), css(".advice"), hold_button] {
      expect is_in_window(tab, target, width, height)
    }
  }
}

test "on a phone that's held sideways, the heading and the advice stay clear of the room"
    with test_tabs {
  set_time_limit(120s)
  tab = open_tab("/?room=1")
  tab.click("Birthday cake, 0 of 3 stars")
  tab.click("Act natural")
  for width in [568, 740, 932] {
    for height in 280..=430 by 30 {
      tab.resize(width, height)
      expect not tab.overflows_horizontally(css(".case"))
      for words in [css("h1"), css(".advice")] {
        expect is_in_window(tab, words, width, height)
        expect not tab.bounding_box(words).overlaps(tab.bounding_box(css(".table")))
      }
    }
  }
}

test "the key fits under the room, beside or below the longest advice" with test_tabs {
  set_time_limit(120s)
  tab = open_tab("/?room=1")
  tab.click(first_cake)
  expect tab.has_text(css(".advice"), "Freeze on something")
  for (width, height) in [(320, 568), (360, 640), (390, 844), (740, 1000), (1024, 560)] {
    tab.resize(width, height)
    expect not tab.overflows_horizontally(css("html"))
    table = tab.bounding_box(css(".table"))
    for words in [css(".legend"), css(".advice")] {
      box = tab.bounding_box(words)
      expect is_in_window(tab, words, width, height) and not box.overlaps(table)
      expect table.x <= box.x and box.x + box.width <= table.x + table.width + 0.5
    }
  }
}

test "the longest briefing fits on phones and laptops, and leaves the cards in view"
    with test_tabs {
  set_time_limit(120s)
  tab = open_tab("/?room=1")
  tab.click("Wedding cake, 0 of 3 stars")
  for (width, height) in [
    (320, 568), (390, 844), (568, 280), (844, 390), (820, 1100), (1366, 650),
  ] {
    tab.resize(width, height)
    expect is_in_window(tab, css(".briefing"), width, height)
    expect not tab.overflows_horizontally(css(".briefing"))
    expect not tab.bounding_box(css(".briefing")).overlaps(tab.bounding_box(css(".places")))
  }
}

test "in a small, wide window, the briefing, the heading, the advice and the counts are whole"
    with test_tabs {
  set_time_limit(120s)
  (width, height) = each((640, 600), (540, 520))
  tab = open_tab("/?room=1")
  tab.resize(width, height)
  tab.click(first_cake)
  expect are_inside(tab, ".briefing :is(p, button)", ".briefing")
  tab.click("Act natural")
  wait(1s)
  expect tab.texts(css("h1, .advice")) == [
    "Who ate the sponge cake?",
    "Freeze on something that blames the cat or the toddler, and let her see you stare.",
  ]
  expect is_in_window(tab, css("h1"), width, height)
  expect is_in_window(tab, css(".advice"), width, height)
  expect are_apart(tab, "h1, .advice", ".table, .clock, .legend")
  expect are_inside(tab, ".count", ".case")
}

test "in a small, wide window, the longest briefing's buttons cover none of its words"
    with test_tabs {
  set_time_limit(120s)
  tab = open_tab("/?room=1")
  tab.resize(540, 520)
  tab.click("Wedding cake, 0 of 3 stars")
  expect are_apart(tab, ".briefing button", ".briefing :is(p, li)")
  expect are_apart(tab, ".briefing", ".places")
}

test "Ready and Away can be read on a phone, and don't move the room" with test_tabs {
  set_time_limit(120s)
  sizes = [(320, 568), (390, 844), (740, 360), (1280, 720)]
  var replay = Replay(:carrot, 0, [tap(1.7s), tap(2.3s)])
  stages = sizes.map(((width, height)) => {
    replay.tab.resize(width, height)
    replay.tab.bounding_box(css(".stage"))
  })

  for (time, word) in [(2.1s, "Ready"), (2.8s, "Away")] {
    replay.play_until(time)
    for i, (width, height) in sizes {
      replay.tab.resize(width, height)
      card = replay.tab.bounding_box(css(".place-cat"))
      label = replay.tab.bounding_box(css(".place-cat small", text: word))
      expect label.width >= 30.0 and label.height >= 11.0
      expect card.x <= label.x and label.x + label.width <= card.x + card.width
      expect not replay.tab.overflows_horizontally(css(".place-cat small"))
      expect replay.tab.bounding_box(css(".stage")) == stages[i]
    }
  }
}
