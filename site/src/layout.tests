import test_tabs { BrowserTab, css, open_tab }
import ./playing { first_cake, hold_button }

fn is_in_window(tab: BrowserTab, target: Str, width: Int, height: Int) -> Bool {
  box = tab.bounding_box(target)
  box.x >= 0.0
    and box.y >= 0.0
    and box.x + box.width <= F64(width)
    and box.y + box.height <= F64(height)
}

test "the whole board fits on phones and laptops, with nothing to scroll to" with test_tabs {
  set_time_limit(120s)
  tab = open_tab("/?room=1")
  tab.resize(360, 640)
  expect not tab.overflows_horizontally(css("html"))
  tab.click(first_cake)
  tab.click("Act natural")
  for (width, height) in [(360, 640), (844, 390), (820, 1100), (1366, 650), (1920, 1000)] {
    tab.resize(width, height)
    for target in [css(".places"), css(".stage"), css(".case"), css(".advice"), hold_button] {
      expect is_in_window(tab, target, width, height)
    }
  }
}

test "on a phone that's held sideways, the heading and the advice stay clear of the room"
    with test_tabs {
  set_time_limit(120s)
  tab = open_tab("/?room=1")
  tab.click("Birthday cake, 0 of 3 stars")
  tab.click("Act natural")
  for width in [568, 740, 932] {
    for height in 280..=430 by 30 {
      tab.resize(width, height)
      expect not tab.overflows_horizontally(css(".case"))
      for words in [css("h1"), css(".advice")] {
        expect is_in_window(tab, words, width, height)
        expect not tab.bounding_box(words).overlaps(tab.bounding_box(css(".table")))
      }
    }
  }
}

test "the key fits under the room, beside or below the longest advice" with test_tabs {
  set_time_limit(120s)
  tab = open_tab("/?room=1")
  tab.click(first_cake)
  expect tab.has_text(css(".advice"), "Freeze on something")
  for (width, height) in [(320, 568), (360, 640), (390, 844), (740, 1000), (1024, 560)] {
    tab.resize(width, height)
    expect not tab.overflows_horizontally(css("html"))
    table = tab.bounding_box(css(".table"))
    for words in [css(".legend"), css(".advice")] {
      box = tab.bounding_box(words)
      expect is_in_window(tab, words, width, height) and not box.overlaps(table)
      expect table.x <= box.x and box.x + box.width <= table.x + table.width + 0.5
    }
  }
}

test "the longest briefing fits on phones and laptops, and leaves the cards in view"
    with test_tabs {
  set_time_limit(120s)
  tab = open_tab("/?room=1")
  tab.click("Wedding cake, 0 of 3 stars")
  for (width, height) in [
    (320, 568), (390, 844), (568, 280), (844, 390), (820, 1100), (1366, 650),
  ] {
    tab.resize(width, height)
    expect is_in_window(tab, css(".briefing"), width, height)
    expect not tab.overflows_horizontally(css(".briefing"))
    expect not tab.bounding_box(css(".briefing")).overlaps(tab.bounding_box(css(".places")))
  }
}
